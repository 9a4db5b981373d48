# Reviews

## 2027-01-07, after `--shift` was added

**No bug found.** The cases under "For the owner" all follow NOTES.md, but could hurt a user.

### What I tried
- 3,000 random logs, from nanoseconds to centuries long, with shifts, windows and four widths,
  against a separate model in exact fractions. Every count and tick matched, no smear was missing,
  and no pixel outside an interval was colored. I also looked at seven pictures.
- Shifts at and past the limits, misspelled, repeated, and with odd names. Leap seconds, the ends of
  the years 0 to 9999, and times that are nearly RFC 3339.
- CSV with a byte-order mark, other line ends, a log inside a quoted cell, two logs joined, one log
  given twice, and a file that's cut short.
- Links, pipes, a full disk, a save that fails midway, four runs saving to one file, and piping the
  program into itself.
- A million events, 200,000 lanes counted, 5,000 drawn, 20,000 shifts, and a 100,000-letter name.

### For the owner
1. **A shifted event can vanish while its time is still on the axis.** Take exact events for `api`
   at 14:00:00 and `db` at 15:00:00, and `--shift db=+2`. The axis runs on to 15:00:36, but `db`'s
   lane is blank, with 1.00 at its right. Ink is cut at the last unshifted event, and not "past an
   end of the axis", as the first open question in NOTES.md puts it. If all events are at 14:03:20,
   `db=0.25` hides the tick though 14:03:20.4 is labeled. A wider `--from` and `--to` bring it back.
   Should an event be drawn wherever the axis has a pixel for it?
2. **Flipping between shifts can show the wrong lanes moving.** In examples/incident.csv,
   `--shift postgres=+2` moves the whole axis 36 pixels right, and two seconds are only 39 pixels.
   So the other lanes seem to move nearly two seconds, and `postgres` nearly four. This is the
   second open question. Should the axis keep its pixels?
3. **A zoomed lane can be blank though its events may be in the window.** Five events from 14:00 to
   15:00, in a window from 14:30:00 to 14:30:05, have 0.01 inside, and not one pixel differs from an
   empty lane's. Only the title and the figures at the sides hint at them. Should any ink show?
4. **A file that's cut inside its last offset is read without warning.** If `14:00:00+05:30` is cut
   to `14:00:00+05` as a row's `latest`, an exact event becomes half an hour wide, since `+05` is
   allowed. Should it be?
5. **A log that's piped in can be overwritten.** `cat log.csv | tmp/main --counts --out log.csv`
   replaces the log and exits with 0. The program can't tell where a pipe comes from, but README.md
   says that output over an input is refused. Should `--out` refuse to replace a file that's a log?
6. **With `--from` in a leap second, leaving out `--to` can change the window's start.** Take exact
   events at 2016-12-31T23:59:59.5Z and 23:59:60.7Z, and `--from` at 23:59:60.3Z. The first event is
   counted as certain. With `--to` at the last event's own time, it's counted as before. Should the
   two agree?
7. **Many events that fill the axis are slow to draw.** A million take 21 s at the default width,
   and 200,000 take 65 s at `--width 20000`. Counting the million takes 0.2 s. Is that fast enough?

## 2027-01-07, a second look at the same code

**One minor bug**, a wrong exit code. I found no wrong picture or count.

### What I tried
- 1,500 random pictures with shifts and windows, read back from their pixels. Every title, name,
  figure, axis label and key mark matched a separate model. The bands' colors were compared with the
  key's for the exact area, and differed by at most 16 in 255. In five of the worst pictures,
  the large differences were all at a smear's edge.
- Options that are repeated, joined, empty, or begin with a dash, and file names that aren't UTF-8.
- Blank lines, stray control bytes, UTF-16, and the line that's reported after a cell with a break.
- `--out` as a private file, a dangling or looping link, a socket, a device, another descriptor, and
  other spellings of an input's path. Closed and non-blocking streams, and signals during a save.
- 5,000 files with 64 descriptors, and 20 million events in 4.5 GB, which were drawn in 20 s.

### Bug
1. **A block device at `--out` exits with 3, and not 2.** As root, run `mknod blk b 0 0`, and then
   `tmp/main examples/incident.csv --out blk`, with or without `--counts`. README.md gives 2 for "an
   `--out` that's a device", and `/dev/zero` does get 2. The program exits with 3, and says "couldn't
   write the picture" (or "counts"). It still refuses the device, so only a script that tells the
   two codes apart would be misled. That node has no disk behind it, and I didn't try one that has.

### For the owner
1. **Two stray quotes can swallow the rows between them.** This log has three events, but `--counts`
   gives one, with no lane for `db`, and exits with 0. It's valid CSV with one long cell, though
   NOTES.md says that a stray quote is refused. Should a cell that holds what looks like a row get a
   warning?

       service,earliest,latest,message
       api,2027-01-07T14:00:00Z,2027-01-07T14:00:00Z,"connection reset by
       db,2027-01-07T14:00:01Z,2027-01-07T14:00:01Z,failover
       api,2027-01-07T14:00:02Z,2027-01-07T14:00:02Z,by peer"

2. **An empty file among good ones goes unnoticed.** `tmp/main examples/incident.csv empty.csv
   --counts` exits with 0 and no warning. If one service's export failed, it seems to have had no
   events. Should a named file with no header be refused?
3. **In a long log, vague events pass for exact ones.** In a day's log at the default width, events
   that are 59 s wide can be one-pixel lines in a tick's own color. They're 36 pixels tall and a
   tick is 50, and the key doesn't say what that means. Should it?
4. **A leap second can swap cause and effect.** Take exact events for `db` at 2016-12-31T23:59:60.9Z
   and `api` 0.2 s later, at 00:00:00.1Z. With `--to 2017-01-01T00:00:00.5Z`, the later one is
   certain and the earlier one is counted as after. Should a time in a leap second get a warning?
5. **A log's text reaches the terminal or a spreadsheet as it is.** `--counts` passes on a service
   named `ESC[2Jx`, which is the code to clear the screen, or `=1+1`, which is a formula. That
   matters if others can write to the logs. Should such names be escaped?
6. **Ctrl-C during a save leaves a hidden file.** With 600 lanes at `--width 20000`, stopping after
   1.5 s left 615 MB in `.o.ppm.….saving~`. The old picture is intact, and the next save to the
   same name clears it. Should an interrupted run clear it too?

## What became of these

Cases 2, 3 and 5 of the first review are fixed, and so are the bug and case 2 of the second. The
owner has decided that the other cases stay as they are.
