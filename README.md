# Uncertain timeline picture

This command is for reviewing an incident whose logs come from several services. Their clocks
disagree, and many events are only known to lie between two times. It draws each service's events in
a lane of one picture, and shows how vague each one is. It can also zoom in on a window of time,
count what that holds, and correct a service's clock.

## A first picture

    stet build
    tmp/main examples/incident.csv --out incident.ppm

Open incident.ppm in a viewer that reads PPM images, such as GIMP. It has five lanes, and time runs
from left to right along an axis that's labeled in UTC.

- A tick is an exact event. It's a thin line that reaches above and below its lane's band, as all
  seven of `gateway`'s do.
- A smear is a vague event, which may have happened anywhere along it. Every event has the same
  amount of ink, so the vaguer it is, the paler it looks. Each of `payments`' four events is known
  to a second and is dark, while `billing-cron`'s one event is spread over a whole minute.
- Events that overlap add up, as `checkout`'s do around 14:03:15. The key under the axis shows how
  many events' worth of ink each color stands for.
- A band is blank only where none of its events can have happened. Anywhere else it has at least the
  key's faintest color, even if its ink rounds to nothing.

## Your own logs

Give the command one or more CSV files in UTF-8, or pipe one in. Each row has a service and the
earliest and latest times of an event, in RFC 3339 with any offset from UTC. An exact event has the
same time twice. Other columns are ignored, though they have to be valid CSV too.

    service,earliest,latest
    gateway,2027-01-07T14:03:14.25Z,2027-01-07T14:03:14.25Z
    checkout,2027-01-07T15:03:11+01:00,2027-01-07T15:03:15+01:00

Each input needs a header, so an empty or blank one is refused, as it may be a failed export. A
header with no rows is fine beside other logs.

| Option | What it does |
|-|-|
| `-o`, `--out FILE` | Saves the picture or the counts. Without it, they go to standard output. |
| `-l`, `--lane SERVICE` | Names a service ahead of the input, to fix the order of the lanes. It can be repeated. |
| `-w`, `--width PIXELS` | Sets the width of the time axis, from 600 to 20,000. The default is 1,200. |
| `--from TIME`, `--to TIME` | Choose a window, with both ends included. One that's left out is the earliest, or latest, time of any event before it's shifted. |
| `--shift SERVICE=SECONDS` | Adds seconds to both times of each of a service's events, as in `db=+2` or `db=-1.5`. They may have up to nine decimals, and be up to 86400 either way. It can be repeated for other services. |
| `--counts` | Writes each lane's figures as CSV, in place of the picture. |

### Zooming in and counting

    tmp/main examples/incident.csv --from 2027-01-07T14:03:10Z --to 2027-01-07T14:03:20Z --counts

That prints a row for each lane:

    service,events,certain,possible,before,inside,after
    gateway,7,4,4,1.00,4.00,2.00
    checkout,7,5,6,0.00,5.69,1.31
    payments,4,1,2,0.00,1.00,3.00
    postgres,3,0,1,0.69,0.31,2.00
    billing-cron,1,0,1,0.05,0.20,0.75

`events` counts all of the service's events, `certain` those that are wholly in the window, and
`possible` those with any time in it. The window also divides each event's ink into the parts
`before`, `inside` and `after` it, by the area under the event's whole smear. Those three figures
are in events' worth. Each is rounded to two decimals, so together they may miss `events` by 0.01.

With `--out zoomed.ppm` in place of `--counts`, you get a picture of just what's inside the window.
If a lane's events reach outside, its `before` figure is at its left, and its `after` figure at its
right.

### Correcting a clock

    tmp/main examples/incident.csv --shift postgres=+2 --out corrected.ppm

The picture and the counts both go by the shifted times, and a shifted lane has a label like
`(+2 s)` at its right. A shift never moves the window, so ink that it takes past either end is
counted as before or after, even with no `--from` or `--to`. Nor does it move the axis or the bands
in the picture, which only grows at its right and bottom. So you can flip between pictures with
different shifts.

### When a run is refused

`--out` won't replace a log. It refuses an ordinary file whose first row is a header that would be
accepted in an input, whatever its later rows hold.

The command exits with 1 if a row is wrong, an input has no header or there are no events at all,
and with 3 if the output couldn't be written. It exits with 2 for a wrong option, a window that ends
before it starts, a second shift for a service or one for a service with no lane, an input that
can't be read, a picture that would go to a terminal, an `--out` that's a device or a log, or output
that would go to a file that's being read as an input.

## Limits

- A shifted event is cut at the window's end even where the axis runs on past it, so it can vanish
  while its time is still on the axis. A wider `--from` and `--to` bring it back.
- A vague event that fits in one pixel is as dark as a tick, and only shorter. The key doesn't say
  so, and in a day's log such an event can be a minute wide.
- A time in a leap second is drawn and counted in a neighboring second, with no warning, so two
  events can seem to swap places. If `--from` is in one, leaving out `--to` can move the window's
  start by a second.
- Two stray quotes that pair up across rows are valid CSV. They make one cell, so the rows between
  them aren't events, and there's no warning.
- A file that's cut inside its last offset, as from `+05:30` to `+05`, is read with the wrong time.
- `--counts` writes names as they were read, so a terminal's control code or a spreadsheet's formula
  in a log is passed on.
- The check for a log at `--out` looks once, before any input is read, and goes only by the header.
  So a log with no such header, one with a title above it and a file that can't be read are all
  replaced, as earlier pictures and counts are. The check doesn't cover the shell's `>` or `>>`.
- That check holds the file's first row in memory, so a huge file with no line break can use it all.
- Ctrl-C during a save leaves the old file intact, but also a hidden one whose name ends in
  `.saving~`. The next save to the same name clears it.
- Many events that each fill the axis are slow to draw. A million take about 20 seconds at the
  default width, and a wider axis takes longer. Counting them takes under a second.

## What's proved

`stet prove` proves these rules for every input. Most are about one step of the program, and the
next section says what lies between the steps. They go by times as they're drawn, and by ink in
whole units, of which an event has a billion. A column is one pixel of the axis's width, and an
event's share is the ink that it puts in one.

**Reading**

- Nothing is printed or saved until each input has been read, in order, without a mistake.
- No input is read, and nothing is saved, until the file at `--out` has passed the check for a log.
- An input is only accepted if a header was read from it, so an empty or blank one never is.
- Reading goes on to the last row, and gives one event for each row after the header.
- Once a row's times are read, to the nanosecond, its event is exact only if they're the same, even
  in a leap second. No time outside a leap second is moved.
- The rule for a service's name drops the spaces around it, and changes nothing else.
- A new service's lane goes last, and naming a service again, or adding an event, moves no lane.

**Shifts**

- A shift moves both times of each of its service's events by exactly that much, and moves no other
  event. The lanes keep their order.
- A shift for a service with no lane is always refused. Once the shifts have been read, that's the
  only reason to refuse one.
- Shifts are applied once, after the window is chosen and before anything is drawn or counted. So no
  shift changes the times that the axis covers.
- No shift changes the place that's chosen for the left end of the axis and the bands.

**The window and the counts**

- Given both of its ends, the window is the interval of a row that has those times. An end that's
  left out cuts off no event, unless the event is shifted.
- Whatever the window, an event's ink before, inside and after it adds up to exactly a billion
  units. No part is negative, or has ink unless the event's interval reaches there. An exact event
  is wholly in one part.
- A lane's `before`, `inside` and `after` are the sums of its events' parts. `certain` and
  `possible` count just the events that are wholly in the window, and those with any time in it.
  `inside` is between the two.
- Ink is rounded to the nearest hundredth of an event, and a half goes up.

**Ink**

- The axis covers the window, and the ink in a lane's columns adds up to exactly its `inside` ink.
- Each column of a lane holds just the sum of its own service's shares there. A share depends only
  on its event, the window and the axis. If the window cuts the event, it also depends on the
  event's place in its lane.
- An event's shares add up to exactly its inside part, however wide its interval is. None is
  negative. A column gets none unless it holds a time in both the event's interval and the window.
- An exact event in the window has all of its ink in the column that holds its time.
- A tick's ink is a billion units for each exact event that's drawn in its column. A vague event
  adds none, however narrow it is, or however little of it is inside.

**Drawing**

- Each lane is drawn once, in order, on its own strip of pixels. The lanes and the key are all given
  the same scale, whose peak is the fullest column in the picture, or one event if that's more.
- In that strip, a pixel of the band is blank if it holds no time that's both in the window and in
  one of the lane's events. Every other one has the scale's color for its column's ink.
- No name, figure or guide covers a band.
- A column reaches past the band only if it has a tick, and there it has the color for the tick's
  ink.

The proofs are about runs that pass some checks, which are made as the program runs and stop it if
they fail. Each color of the scale is checked to be darker than a blank band by at least 12 of 255
in red. Nothing may be drawn past the picture's edge, and indexes and arithmetic that aren't proved
safe are checked too.

## What's only tested

`stet test --scripts` tests the rest.

- **Between the steps.** Each step is handed the right things: the whole of each file, each row's
  service and times, each lane's own events, and the options as they were given. On generated input,
  the command's picture and counts are compared with those made from the events directly.
- **Reading.** Good input is accepted, and a wrong row or option gets the right message. That covers
  splitting a file into rows, reading times and shifts, and putting every name through the same
  rule.
- **Output.** A log is told from another file, the picture isn't sent to a terminal, `--out` can't
  be a device, and no output is written over an input.
- **The window.** An end that's left out is just at the first or last event. A cut is at the unit
  nearest to the exact area, and the smear keeps its strength up to the window's edge. Many events
  with a few units inside aren't heaped on one pixel.
- **The counts.** The CSV has its rows and figures in the right order, with the right digits and
  quotes.
- **A smear's shape.** The proofs hold for any shape, so only tests show that it's soft. A wide one
  follows the ideal curve, and a narrow one is symmetric, with one low hump. Neither one event nor a
  cluster makes a spike, unless it's only a pixel or two wide.
- **The colors.** The scale is logarithmic, has no jump, and is never lighter for more ink. None of
  its colors fails the check against a blank band's.
- **The picture.** The file has the right header, and each lane's strip is in its place. The title,
  the axis's labels and the key's marks are right. Names, figures and shifts are right, whole and
  clear of each other.
- **Shifts in the picture.** The axis and the bands are on the same pixels with any shifts or none,
  and a shift of zero changes nothing. If a shift takes an event out of the window, the picture
  gives the window and explains its figures.

## Finding your way in the code

src/main.stet runs the steps in order, and each module in src/ begins by saying what it's for. A
module's tests are in the .tests file beside it, and the scripts in test/ try the built program.
NOTES.md has the rules that must always hold, and the smaller ones that this page leaves out.
