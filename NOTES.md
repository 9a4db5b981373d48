# Notes

## Rules that must always hold
1. Every event has exactly the same amount of ink, however wide its interval is. Whatever the
   window, its ink before, inside and after it adds up to exactly one event.
2. No pixel outside an event's interval gets any of its ink, and nor does a part (before, inside or
   after) where it can't have happened.
3. An exact event is wholly in one part. Inside the window, it puts all of its ink in the one pixel
   that holds its time.
4. Lanes are in the order in which their services were first named, whatever order the events
   arrive in.
5. No event is left out, and what isn't drawn is counted. If a row can't be read, or an input has
   no header, the user is told which, and gets no picture or counts.
6. A vague event looks like a smear, and never like a spike, unless it fits in a pixel or two. It
   never gets a tick, however little of it is inside the window.
7. The ink that's drawn in a lane is exactly its `inside` ink, before rounding.
8. A shift moves each of its service's events by exactly that much, to the nanosecond, and moves no
   other event.
9. No shift changes the times that the axis covers, or moves the axis or a band in the picture,
   counting from its top left corner.
10. A band's pixel is blank just when none of its lane's events can have happened there, within the
    window. Every other one is darker by at least 12 of 255 in red, green or blue.

A lane is one row of ink that's stretched to the lane's height, so "one pixel" is one column. An
interval includes both of its ends, and a pixel is inside it if it holds any time in it.

## Other rules

### Reading
- Files are read in the order they're given, and a repeated row is another event. A service that no
  `--lane` names is first named by its first row, whatever its events' times are.
- A header's names may be in any order and case. It can't repeat `service`, `earliest` or `latest`,
  but may repeat any other name.
- A stray quote, an unquoted comma or a byte that isn't UTF-8 is refused with its line.
- Spaces around a service's name are dropped, in a row, `--lane` or `--shift`. Names that differ in
  any other way, even in case, are different services.
- Times in a row, `--from` or `--to` are kept to the nanosecond, and finer digits are dropped. An
  offset may also be written as `+05` or `+0530`. A time with no offset is refused, and so is a
  blank one, since it could mean either "exact" or "unknown".
- The axis makes no room for a leap second, so a time in one is drawn in the second after it. But an
  event or a window that begins in one and ends after it begins in the second before, to keep its
  length. An event is counted and shifted from where it's drawn, and an end of the window that's
  left out is taken from there too.

### The window and shifts
- An event's ink is divided to the nearest unit, whatever `--width` is. A figure is the sum of those
  units, rounded with halves up. So three events that each have 0.408333... print as 1.22.
- A window may hold no events, and may be one instant, in which case each pixel is a millisecond.
- An instant holds none of a vague event's ink. So an event that only touches the window, or a
  window of one instant, adds to `possible` and not to `inside`. It's drawn as one column of the
  faintest color.
- A smear that the window cuts keeps its strength up to the edge, and takes no longer to draw than
  one that just fills the window. What's cut off is counted, even if a shift took it out of the
  years 0 to 9999.
- In `--shift`, the service's name is what comes before the last `=`, and its lane may be blank. The
  seconds have no spaces or exponent, and a point needs a digit on each side. A shift of zero is
  checked like any other, and gets no label.

### The picture
- The axis runs on a little past each end of the window, and is blank there. A service that's named
  by `--lane` and has no events gets a blank lane.
- A gradient fades in over the first third of its interval, and out over the last third. Its ends
  have the key's faintest color.
- A tick's ends have the color of its exact events alone, and the band that of all the ink.
- The title gives the window, and a note explains the figures, just if `--from` or `--to` is given
  or a shift takes some of an event outside the window. A lane has a figure on each side that any of
  its events reaches, even if it's 0.00.
- From left to right, a lane has its name, its `before` figure, its band, its `after` figure and its
  shift. Each is whole and clear of the others, so the picture widens to fit them. It always has
  room for the longest `before` figure that any shift could give.
- A character that isn't printable ASCII is drawn as its code, such as `<U+00E9>`.

### Output and refusals
- `--counts` quotes a name only if it holds a comma, a quote, a line feed or a carriage return.
- `/dev/null` is the one device that `--out` may name.
- An input is safe from being written over whether it and the output are named or redirected.
- The check for a log at `--out` follows links, and `/dev/stdout` if that's redirected to a file. A
  header with no rows counts as a log.
- A run that fails leaves the file at `--out` as it was.
- A `--from` that's after `--to` is refused before any input is read, and so is a shift that can't
  be read, is too large or is a service's second. A shift for a service with no lane is refused
  only once the input and the window have been accepted.
