# Uncertain timeline picture

Draws log events as a PPM image, with one lane for each service. An event that's only known to lie
in an interval is a soft smear across it, and an exact event is a crisp tick. Every event carries
the same billion units of ink, so the vaguer it is, the paler it looks. It can zoom in on a
window of time, count what that holds, and correct a service's clock.

## Running it

    stet build
    tmp/main examples/incident.csv --out incident.ppm
    tmp/main --lane postgres --width 800 < examples/incident.csv > incident.ppm
    tmp/main examples/incident.csv --from 2027-01-07T14:03:10Z --to 2027-01-07T14:03:20Z --counts
    tmp/main examples/incident.csv --shift postgres=+2 --out corrected.ppm

The input is one or more CSV files in UTF-8, or standard input. Times are RFC 3339, with any offset
from UTC, and an exact event has the same time twice. Other columns are ignored, though they have to
be valid CSV too. Each input needs a header, so an empty or blank one is refused, as it may be a
failed export. A header with no rows is fine beside other logs.

    service,earliest,latest
    gateway,2027-01-07T14:03:14.25Z,2027-01-07T14:03:14.25Z
    checkout,2027-01-07T15:03:11+01:00,2027-01-07T15:03:15+01:00

| Option | What it does |
|-|-|
| `-o`, `--out FILE` | Saves the picture or the counts. Without it, they go to standard output. |
| `-l`, `--lane SERVICE` | Names a service ahead of the input, to fix the order of the lanes. It can be repeated. |
| `-w`, `--width PIXELS` | Sets the width of the time axis, from 600 to 20,000. The default is 1,200. |
| `--from TIME`, `--to TIME` | Choose a window, with both ends included. One that's left out is the earliest, or latest, time of any event before it's shifted. |
| `--shift SERVICE=SECONDS` | Adds seconds to both times of each of a service's events, as in `db=+2` or `db=-1.5`. They may have up to nine decimals, and be up to 86400 either way. It can be repeated for other services. |
| `--counts` | Writes each lane's figures as CSV, in place of the picture. |

The axis covers the window, or else all the events as they were read, and is labeled in UTC. The key
below it shows how many events' worth of ink each color stands for. A lane is blank only where none
of its events can have happened, within the window. Anywhere else it has at least the key's faintest
color, even if its ink rounds to nothing.

A window divides each event's ink into the parts before, inside and after it, by the area under the
event's whole gradient. Only what's inside is drawn. If a lane's events reach outside, the events'
worth that's before the window is written at its left, and what's after at its right.

The picture and the counts both go by the shifted times. A shifted lane has a label like `(+2 s)` at
its right. A shift never moves the window, so ink that it takes past either end is counted as before
or after, even with no `--from` or `--to`. Nor does it move the axis or the bands in the picture,
which only grows at its right and bottom, so you can flip between pictures with different shifts.

`--counts` gives a row for each lane:

    service,events,certain,possible,before,inside,after
    checkout,7,5,6,0.00,5.69,1.31

`events` counts all of the service's events, `certain` those that are wholly in the window, and
`possible` those with any time in it. The last three are the lane's ink in events' worth. Each is
rounded to two decimals, so together they may miss `events` by 0.01.

`--out` won't replace a log. It refuses an ordinary file whose first row is a header that would be
accepted in an input, whatever its later rows hold. It looks once, before any input is read, and
that header is all that it goes by. So it does replace a log that has no such header, or has a title
above it, and a file that can't be read, as it does earlier pictures and counts. This check doesn't
cover the shell's `>` or `>>`.

It exits with 1 if a row is wrong, an input has no header or there are no events at all, and with 3
if the output couldn't be written. It exits with 2 for a wrong option, a window that ends before it
starts, a second shift for a service or one for a service with no lane, an input that can't be read,
a picture that would go to a terminal, an `--out` that's a device or a log, or output that would go
to a file that's being read as an input.

## What's proved

Most of these rules are about one step. That each step is handed the right things is only tested:
the whole of each file, each lane's own events, and `--from` and `--to` as they were given.

**Reading**

- Nothing is printed or saved until each input has been read, in order, without a mistake. That
  good input is accepted is only tested.
- No input is read, and nothing is saved, until the file at `--out` has passed the check for a log.
  Telling a log from another file is only tested.
- An input is only accepted if a header was read from it, so an empty or blank one never is.
- Reading goes on to the last row, and gives one event for each row after the header. Splitting a
  file into rows, and that each event has its row's service and times, are only tested.
- Once a row's times are read, to the nanosecond, its event is exact only if they're the same, even
  in a leap second. No time outside a leap second is moved.
- The rule for a service's name drops the spaces around it, and changes nothing else. That rows and
  `--lane` both go through that rule is only tested.
- A new service's lane goes last, and naming a service again, or adding an event, moves no lane.

**Shifts**

- A shift moves both times of each of its service's events by exactly that much, and moves no other
  event. The lanes keep their order.
- A shift for a service with no lane is always refused. Once the shifts have been read, that's the
  only reason to refuse one.
- Shifts are applied once, after the window is chosen and before anything is drawn or counted. So no
  shift changes the times that the axis covers.
- No shift changes the place that's chosen for the left end of the axis and the bands. That they're
  drawn there is only tested.

Reading a shift's name and seconds, and writing them in a label, are only tested.

**The window and the counts**

- With both `--from` and `--to`, the window is the interval of a row that has those times. An end
  that's left out cuts off no event, unless the event is shifted. So with neither option and no
  shift, every event is in the window. Just where a window begins and ends when either option is
  left out is only tested.
- Whatever the window, an event's ink before, inside and after it adds up to exactly a billion
  units. No part is negative, or has ink unless the event's interval reaches there. An exact event
  is wholly in one part.
- A lane's `before`, `inside` and `after` are the sums of its events' parts. `certain` and
  `possible` count just the events that are wholly in the window, and those with any time in it.
  `inside` is between the two.
- Ink is rounded to the nearest hundredth of an event, and a half goes up.

These go by times as they're drawn, so one in a leap second counts in a neighboring second. That a
cut follows the area under the gradient, and that each figure is written in its place, are only
tested.

**Ink**

A column is one pixel of the axis's width, and an event's share is the ink that it puts in one.

- The axis covers the window, and the ink in a lane's columns adds up to exactly its `inside` ink.
  Where the axis runs on past the window it gets no ink, even if an event is shifted there.
- Each column of a lane holds just the sum of its own service's shares there. A share depends only
  on its event, the window and the axis. If the window cuts the event, it also depends on the
  event's place in its lane.
- An event's shares add up to exactly its inside part, however wide its interval is. None is
  negative. A column gets none unless it holds a time in both the event's interval and the window.
- An exact event in the window has all of its ink in the column that holds its time.
- A tick's ink is a billion units for each exact event that's drawn in its column. A vague event
  adds none, however narrow it is, or however little of it is inside.

These hold for any shape of gradient, so they don't say that it's soft.

**Drawing**

- Each lane is drawn once, in order. The lanes and the key are all given the same scale, whose peak
  is the fullest column in the picture, or one event if that's more.
- A pixel of a lane's band is blank if it holds no time that's both in the window and in one of the
  lane's events. Every other one has the scale's color for its column's ink, and that's never blank:
  each color is checked, as it's made, to be darker by at least 12 of 255 in red.
- No name, figure or guide covers a band.
- A column reaches past the band only if it has a tick, and there it has the color for the tick's
  ink.

These stop at each lane's own strip of pixels. They don't say which color the scale gives to an
amount of ink, or how the strips are joined into a file.

## What's only tested

- Reading the options, the CSV and the times, and which rows are refused with which message. On
  generated input, the command's picture and counts are compared with those made from the events
  directly.
- The gradient's shape: a wide one follows the ideal curve, and a narrow one is symmetric, with one
  low hump. Neither one event nor a cluster makes a spike, unless it's only a pixel or two wide.
- A cut: it's at the unit nearest to the exact area, and the smear keeps its strength up to the
  window's edge. Many events with a few units inside aren't heaped on one pixel.
- The counts' CSV: its order, its digits and which names are quoted.
- The colors: the scale is logarithmic, has no jump, and is never lighter for more ink. None of its
  colors fails the check against a blank lane's.
- The file: its header, and that each lane's pixels are in the right place in it.
- The title, the names, the figures beside the lanes, the axis's labels and the key's marks.
- That the axis and the bands are on the same pixels in the file, with any shifts or none, and that
  names, figures and shifts are whole and clear of each other.
- That a picture gives its window and explains its figures when a shift takes an event out of the
  window, and that a shift of zero changes nothing.
- That the picture isn't sent to a terminal, that `--out` can't be a device, and that no output is
  written over an input.

## What's checked at run time

Indexes and arithmetic that aren't proved safe are checked as the program runs, and so is that
nothing is drawn past the picture's edge. The proofs are about runs that pass those checks.
