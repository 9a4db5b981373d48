# Uncertain timeline picture

Draws log events as a PPM image, with one lane for each service. An event that's only known to lie
in an interval is a soft smear across it, and an exact event is a crisp tick. Every event carries
the same billion units of ink, so the vaguer it is, the paler it looks.

## Running it

    stet build
    tmp/main examples/incident.csv --out incident.ppm
    tmp/main --lane postgres --width 800 < examples/incident.csv > incident.ppm

The input is one or more CSV files, or standard input. Times are RFC 3339, with any offset from UTC,
and an exact event has the same time twice. Other columns are ignored.

    service,earliest,latest
    gateway,2027-01-07T14:03:14.25Z,2027-01-07T14:03:14.25Z
    checkout,2027-01-07T15:03:11+01:00,2027-01-07T15:03:15+01:00

| Option | What it does |
|-|-|
| `-o`, `--out FILE` | Saves the picture. Without it, the picture goes to standard output. |
| `-l`, `--lane SERVICE` | Names a service ahead of the input, to fix the order of the lanes. It can be repeated. |
| `-w`, `--width PIXELS` | Sets the width of the time axis, from 600 to 20,000. The default is 1,200. |

The axis covers all the events, and is labeled in UTC. The key below it shows how many events' worth
of ink each color stands for.

It exits with 1 if a row is wrong or there are no events, with 2 for a wrong option or a file that
can't be read, and with 3 if the picture couldn't be written.

## What's proved

These hold for the ink in each column of pixels, before it's turned into color:

- Each event adds exactly a billion units to its lane, however wide its interval is.
- An event adds nothing to a column that its interval doesn't touch, and takes nothing from any.
- An exact event adds all of its ink to the column that holds its time.
- Every event that was read is on the axis, and all of its ink is in its own service's lane.
- A new service's lane goes last, and naming a service again, or adding an event, moves no lane.

## What's only tested

- Reading the options, the CSV and the times, and refusing a wrong row.
- The gradient's shape: it's symmetric, has a flat top and has no spike.
- Turning the ink into colors, and drawing the lanes, ticks, labels and key in the right places.

Indexes and arithmetic that aren't proved safe are checked at run time.
