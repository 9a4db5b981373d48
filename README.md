# Uncertain timeline picture

Draws log events as a PPM image, with one lane for each service. An event that's only known to lie
in an interval is a soft smear across it, and an exact event is a crisp tick. Every event carries
the same billion units of ink, so the vaguer it is, the paler it looks.

## Running it

    stet build
    tmp/main examples/incident.csv --out incident.ppm
    tmp/main --lane postgres --width 800 < examples/incident.csv > incident.ppm

The input is one or more CSV files in UTF-8, or standard input. Times are RFC 3339, with any offset
from UTC, and an exact event has the same time twice. Other columns are ignored, though they have to
be valid CSV too.

    service,earliest,latest
    gateway,2027-01-07T14:03:14.25Z,2027-01-07T14:03:14.25Z
    checkout,2027-01-07T15:03:11+01:00,2027-01-07T15:03:15+01:00

| Option | What it does |
|-|-|
| `-o`, `--out FILE` | Saves the picture. Without it, the picture goes to standard output. |
| `-l`, `--lane SERVICE` | Names a service ahead of the input, to fix the order of the lanes. It can be repeated. |
| `-w`, `--width PIXELS` | Sets the width of the time axis, from 600 to 20,000. The default is 1,200. |

The axis covers all the events, and is labeled in UTC. The key below it shows how many events' worth
of ink each color stands for.

It exits with 1 if a row is wrong or there are no events, and with 3 if the picture couldn't be
written. It exits with 2 for a wrong option, a file that can't be read, or a picture that would go
to a terminal or over an input.

## What's proved

**Reading**

- No picture is printed or saved until each input has been read, in order, without a mistake. That
  good input is accepted is only tested.
- A file is read to its last row, and gives as many events as it has rows. Splitting it into rows,
  and that each event has its row's service and times, are only tested.
- Once a row's times are read, to the nanosecond, its event is exact only if they're the same, even
  in a leap second. No time outside a leap second is moved.
- The rule for a service's name drops the spaces around it, and changes nothing else. That rows and
  `--lane` both go through that rule is only tested.
- A new service's lane goes last, and naming a service again, or adding an event, moves no lane.

**Ink**

- Every event is on the axis. Each column of a lane holds just the sum of the shares that its own
  service's events have there, and a share depends only on its event and the axis.
- An event's shares add up to exactly a billion units, however wide its interval is. None is
  negative, and it has none in a column that its interval doesn't touch.
- An exact event has all of its ink in the column that holds its time.
- A tick's ink is a billion units for each exact event in its column. A vague event adds none,
  however narrow it is.

These hold for any shape of gradient, so they don't say that it's soft. That the events which were
read are the ones that get inked and drawn is only tested.

**Drawing**

- Each lane is drawn once, in order. The lanes and the key are all given the same scale, whose peak
  is the fullest column in the picture, or one event if that's more.
- Each pixel of a lane's band has the scale's color for its column's ink, and no name or guide
  covers it.
- A column reaches past the band only if it has a tick, and there it has the color for the tick's ink.

These stop at each lane's own strip of pixels. They don't say which color the scale gives to an
amount of ink, or how the strips are joined into a file.

## What's only tested

- Reading the options, the CSV and the times, and which rows are refused with which message. On
  generated input, the command's picture is compared with one that's drawn from the events directly.
- The gradient's shape: a wide one follows the ideal curve, and a narrow one is symmetric, with one
  low hump. Neither one event nor a cluster makes a spike, unless it's only a pixel or two wide.
- The colors: the scale is logarithmic, has no jump, and is never lighter for more ink.
- The file: its header, and that each lane's pixels are in the right place in it.
- The title, the names, the axis's labels and the key's marks.
- That the picture isn't sent to a terminal, or written over an input.

## What's checked at run time

Indexes and arithmetic that aren't proved safe are checked as the program runs, and so is that
nothing is drawn past the picture's edge. The proofs are about runs that pass those checks.
