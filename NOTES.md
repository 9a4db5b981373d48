# Notes

## Open questions
None.

## Rules that must always hold
1. Every event has exactly the same amount of ink, however wide its interval is. Whatever the
   window, its ink before, inside and after it adds up to exactly one event.
2. No pixel outside an event's interval gets any of its ink, and nor does a part (before, inside or
   after) where it can't have happened.
3. An exact event is wholly in one part. Inside the window, it puts all of its ink in the one pixel
   that holds its time.
4. Lanes are in the order in which their services were first named, whatever order the events
   arrive in.
5. No event is left out, and what isn't drawn is counted. If a row can't be read, or an input has
   no header, I'm told which, and get no picture or counts.
6. A vague event looks like a smear, and never like a spike, unless it fits in a pixel or two. It
   never gets a tick, however little of it is inside the window.
7. The ink that's drawn in a lane is exactly its `inside` ink, before rounding.
8. A shift moves each of its service's events by exactly that much, to the nanosecond, and moves no
   other event.
9. No shift changes the times that the axis covers, or moves the axis or a band in the picture,
   counting from its top left corner.
10. A band's pixel is blank just when none of its lane's events can have happened there, within the
    window. Every other one is darker by at least 12 of 255 in red, green or blue.

## Other rules
- A lane is one row of ink that's stretched to the lane's height, so "one pixel" is one column.
- A service is first named in a `--lane` option, or else in the first row of input that mentions it.
  The times of the events play no part.
- An interval includes both of its ends. A pixel is inside it if it holds any time in it.
- Times are kept to the nanosecond, and finer digits are dropped. A time with no offset is refused.
  An offset may also be written as `+05` or `+0530`.
- The axis makes no room for a leap second, and a time in one is drawn in the second after it, with
  no warning. But an event that begins in one and ends after it is drawn from the second before, so
  that it keeps its length.
- A blank `earliest` or `latest` is refused, since it could mean either "exact" or "unknown".
- Each file needs its own header, whose names may be in any order and case. Files are read in the
  order they're given, and a repeated row is another event.
- A stray quote, an unquoted comma or a byte that isn't UTF-8 is refused with its line, even in a
  column that's ignored. But two quotes that pair up across rows are valid CSV, and make one cell,
  so the rows between them aren't events.
- A header can't repeat `service`, `earliest` or `latest`, but may repeat any other name.
- Spaces around a service's name are dropped. Names that differ in any other way, even in case, are
  different services.
- A service that's named by `--lane` and has no events gets a blank lane.
- A character that isn't printable ASCII is drawn as its code, such as `<U+00E9>`. Names are never
  shortened, so the picture widens to fit them.
- A gradient fades in over the first third of its interval, and out over the last third. Its ends
  have the key's faintest color, which is one small step darker than a blank lane.
- A tick reaches above and below its lane's band. A vague event never does, even if it fits in one
  pixel. The tick's ends have the color of its exact events alone, and the band that of all the ink.
- A vague event that fits in one pixel is as dark as a tick, and only shorter.
- Color follows a logarithmic scale that all lanes share, and isn't proportional to ink.
- The darkest color stands for the fullest column in the picture, or for one event if that's more.
- If the window is one instant, or there's none and all events are at one instant, each pixel is a
  millisecond.
- `--from` and `--to` are read as a row's `earliest` and `latest` are. If both are given, a window
  that ends before it starts is refused before any input is read.
- A window doesn't see a leap second: an event is counted where it's drawn. So one at 23:59:60.5 is
  inside a window from 00:00:00, and a window from 23:59:60.5 that runs on past the leap second
  begins at 23:59:59.5, as a row does.
- An end of the window that's left out is taken from where the events are drawn with no shift. So a
  shift never changes whether a window is refused.
- With a window, every row is still checked and every service keeps its lane and its place. A window
  may hold no events, but the input may not.
- An event's ink is divided at the window's ends by the area under its whole gradient, to the
  nearest unit, whatever `--width` is. A figure is the sum of those units, rounded to two decimals
  with halves up. So three events that each have 0.408333... print as 1.22.
- An instant holds none of a vague event's ink. So an event that only touches the window, or a
  window of one instant, adds to `possible` and not to `inside`. It's drawn as one column of the
  faintest color.
- A window's axis is that of a log that spans just the window, and its ends stay blank. Only the ink
  inside is drawn, and only that sets the color scale.
- A cut smear reaches the window's edge at the strength that it has there. It takes no longer to
  draw than one that just fills the window. Which columns get its odd units depends on its place in
  its lane, so that those of many events don't pile up.
- A lane has a `before` or `after` figure if any of its events reaches that way, even if it's 0.00.
  The figures are outside the axis. Names, figures and shifts are whole, and cover neither ink nor
  each other.
- Every picture has room between the names and the bands for the longest `before` figure that any
  shift could give, even if it has no figures. Shifts are in a column past the `after` figures.
- With neither `--from` nor `--to`, the picture has no figures, and its title gives no window,
  unless a shift takes some of an event outside the window.
- A shifted event is cut at the window's end, even with no `--from` or `--to`, and even where the
  axis runs on a little past it. The rest is counted as `before` or `after`.
- In `--shift`, the service's name is what comes before the last `=`, and is read as `--lane`'s is.
  The seconds have no spaces or exponent, and a point needs a digit on each side.
- A shift that can't be read or is too large, or a second one for a service, is refused before any
  input is read. One for a service with no lane is refused after, unless the input is refused first.
  A shift of zero is checked like any other, and otherwise changes nothing, not even the label.
- `--shift` gives no service a lane, and moves no lane. A blank lane from `--lane` may be shifted.
- A time in a leap second is shifted from where it's drawn with no shift. An event may be shifted
  out of the years 0 to 9999, and is still counted.
- `--counts` writes a name as it was read, even to a terminal, and quotes it only if it holds a
  comma, a quote, a line feed or a carriage return.
- The picture isn't printed to a terminal, though the counts may be. For either, `--out` can't name
  any device but `/dev/null`.
- Neither is written to a file that's an input, whether the files are named or redirected.
- The check for a log at `--out` follows links, and `/dev/stdout` if that's redirected to a file. A
  header with no rows counts as a log.
- A run that fails leaves the file at `--out` as it was.
