# Notes

## Open questions
- **What is "one pixel" in a lane that's many pixels tall?** Here a lane is one row of ink that's
  stretched to the lane's height, so an exact event fills one column of pixels.
- **Where is a service "first named"?** Here it's in a `--lane` option, or else in the first row of
  input that mentions it. The times of the events play no part.
- **Should a color be proportional to its ink?** Here it isn't, since an event that's spread over
  500 pixels would be invisible beside a tick. The ink adds up exactly, and its color follows a
  logarithmic scale that all lanes share.
- **Should the axis make room for a leap second?** Here it doesn't, so a time in one is drawn in a
  neighboring second. An event at 23:59:60.5 then appears after one at 00:00:00.1, with no warning.
- **Should a vague event that fits in one pixel look less like a tick?** Here it's as dark as one,
  and only shorter. That happens to a 30-second interval on an axis that spans a day.
- **Should bad text in an ignored column stop the picture?** Here a stray quote, an unquoted comma
  or a byte that isn't UTF-8 is refused with its line, even in a log message that's never drawn.

## Rules that must always hold
1. Every event puts exactly the same amount of ink in its lane, however wide its interval is.
2. No pixel outside an event's interval gets any of its ink.
3. An exact event puts all of its ink in the one pixel that holds its time.
4. Lanes are in the order in which their services were first named, whatever order the events
   arrive in.
5. No event is left out or cut off. If a row can't be read, I'm told which, and get no picture.
6. A vague event looks like a smear, and never like a spike. See the question above on narrow ones.

## Other rules
- An interval includes both of its ends. A pixel is inside it if it holds any time in it.
- Times are kept to the nanosecond, and finer digits are dropped. A time with no offset is refused.
  An offset may also be written as `+05` or `+0530`.
- A time in a leap second is drawn in the second after it. But an event that begins in one and ends
  after it is drawn from the second before, so that it keeps its length.
- A blank `earliest` or `latest` is refused, since it could mean either "exact" or "unknown".
- Each file needs its own header, whose names may be in any order and case. An empty file has no
  events. Files are read in the order they're given, and a repeated row is another event.
- A header can't repeat `service`, `earliest` or `latest`, but may repeat any other name.
- Spaces around a service's name are dropped. Names that differ in any other way, even in case, are
  different services.
- A service that's named by `--lane` and has no events gets a blank lane.
- A character that isn't printable ASCII is drawn as its code, such as `<U+00E9>`. Names are never
  shortened, so the picture widens to fit them.
- A gradient fades in over the first third of its interval, and out over the last third.
- A tick reaches above and below its lane's band. A vague event never does, even if it fits in one
  pixel. The tick's ends have the color of its exact events alone, and the band that of all the ink.
- The darkest color stands for the fullest column in the picture, or for one event if that's more.
- If all events are at one instant, each pixel is a millisecond.
- The picture isn't printed to a terminal, so `--out` can't name any device but `/dev/null`.
- The picture isn't written to a file that's an input, whether either is named or redirected.
- A run that fails leaves the file at `--out` as it was.
