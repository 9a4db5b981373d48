# Notes

## Open questions
- **What is "one pixel" in a lane that's many pixels tall?** Here a lane is one row of ink that's
  stretched to the lane's height, so an exact event fills one column of pixels.
- **Where is a service "first named"?** Here it's in a `--lane` option, or else in the first row of
  input that mentions it. The times of the events play no part.
- **Should a color be proportional to its ink?** Here it isn't, since an event that's spread over
  500 pixels would be invisible beside a tick. The ink adds up exactly, and its color follows a
  logarithmic scale that all lanes share.

## Rules that must always hold
1. Every event puts exactly the same amount of ink in its lane, however wide its interval is.
2. No pixel outside an event's interval gets any of its ink.
3. An exact event puts all of its ink in the one pixel that holds its time.
4. Lanes are in the order in which their services were first named, whatever order the events
   arrive in.
5. No event is left out or cut off. If a row can't be read, I'm told which, and get no picture.
6. A vague event looks like a smear, and never like a spike.
