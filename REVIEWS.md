# Reviews

## 2027-01-07, after `--shift` was added

**No bug found.** The cases under "For the owner" all follow NOTES.md, but could hurt a user.

### What I tried
- 3,000 random logs, from nanoseconds to centuries long, with shifts, windows and four widths,
  against a separate model in exact fractions. Every count and tick matched, no smear was missing,
  and no pixel outside an interval was colored. I also looked at seven pictures.
- Shifts at and past the limits, misspelled, repeated, and with odd names. Leap seconds, the ends of
  the years 0 to 9999, and times that are nearly RFC 3339.
- CSV with a byte-order mark, other line ends, a log inside a quoted cell, two logs joined, one log
  given twice, and a file that's cut short.
- Links, pipes, a full disk, a save that fails midway, four runs saving to one file, and piping the
  program into itself.
- A million events, 200,000 lanes counted, 5,000 drawn, 20,000 shifts, and a 100,000-letter name.

### For the owner
1. **A shifted event can vanish while its time is still on the axis.** Take exact events for `api`
   at 14:00:00 and `db` at 15:00:00, and `--shift db=+2`. The axis runs on to 15:00:36, but `db`'s
   lane is blank, with 1.00 at its right. Ink is cut at the last unshifted event, and not "past an
   end of the axis", as the first open question in NOTES.md puts it. If all events are at 14:03:20,
   `db=0.25` hides the tick though 14:03:20.4 is labeled. A wider `--from` and `--to` bring it back.
   Should an event be drawn wherever the axis has a pixel for it?
2. **Flipping between shifts can show the wrong lanes moving.** In examples/incident.csv,
   `--shift postgres=+2` moves the whole axis 36 pixels right, and two seconds are only 39 pixels.
   So the other lanes seem to move nearly two seconds, and `postgres` nearly four. This is the
   second open question. Should the axis keep its pixels?
3. **A zoomed lane can be blank though its events may be in the window.** Five events from 14:00 to
   15:00, in a window from 14:30:00 to 14:30:05, have 0.01 inside, and not one pixel differs from an
   empty lane's. Only the title and the figures at the sides hint at them. Should any ink show?
4. **A file that's cut inside its last offset is read without warning.** If `14:00:00+05:30` is cut
   to `14:00:00+05` as a row's `latest`, an exact event becomes half an hour wide, since `+05` is
   allowed. Should it be?
5. **A log that's piped in can be overwritten.** `cat log.csv | tmp/main --counts --out log.csv`
   replaces the log and exits with 0. The program can't tell where a pipe comes from, but README.md
   says that output over an input is refused. Should `--out` refuse to replace a file that's a log?
6. **With `--from` in a leap second, leaving out `--to` can change the window's start.** Take exact
   events at 2016-12-31T23:59:59.5Z and 23:59:60.7Z, and `--from` at 23:59:60.3Z. The first event is
   counted as certain. With `--to` at the last event's own time, it's counted as before. Should the
   two agree?
7. **Many events that fill the axis are slow to draw.** A million take 21 s at the default width,
   and 200,000 take 65 s at `--width 20000`. Counting the million takes 0.2 s. Is that fast enough?
