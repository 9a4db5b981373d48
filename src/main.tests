// Tests of the command as a whole. Those of each rule are beside its module, as in shift.tests.
import server/scenarios { CommandResult, run_command, write_file }
import ./command { header, picture_from, with_tool }
import ./picture { expect_labeled, ppm_of }
import ./times { Time }

test "a width that's out of range is refused" with scenarios {
  width = each(599, 20_001)
  with_tool(() => {
    result = run_command("web.csv --width {width}")
    expect result.exit_code == 2 and result.stderr.contains("--width")
  })
}

test "of two things that are wrong, the same one is always reported" with scenarios {
  backward = "--from 2027-01-07T14:00:02Z --to 2027-01-07T14:00:01Z"
  too_large = "--shift web=86401"

  // Each row's first fault is reported ahead of its second, in the order of a run.
  (first, second) = each(
    ("--from noon", "--to noon"),
    ("--to noon", too_large),
    (backward, too_large),
    (too_large, "--out api.csv"),
    ("--out api.csv", "--lane ' '"),
    ("web.csv --out web.csv", "--lane ' '"),
    ("--lane ' '", "titled.csv --out titled.csv"),
    ("bad.csv", "titled.csv --out titled.csv"),
    ("titled.csv --out titled.csv", "bad.csv"),
    ("missing.csv", "bad.csv"),
    ("bad.csv", "missing.csv"),
    ("bad.csv", "--from 2027-01-08T00:00:00Z"),
    ("web.csv --from 2027-01-08T00:00:00Z", "--shift db=1"),
    ("web.csv --shift db=1", "--out missing/out.ppm"),
  )

  with_tool(() => {
    write_file("titled.csv", "exported on Thursday\n{header}")
    alone = run_command(first)
    expect alone.exit_code != 0 and run_command(second) != alone
    expect run_command("{first} {second}") == alone
  })
}

type Name = Int where 0 <= it <= 2
const names = ["web", "Web", "api"]

// An event's times are milliseconds into a minute, and its row is written at some offset from UTC.
type Millisecond = Int where 0 <= it < 60_000
type Offset = Int where -12 <= it <= 9
data Row { name: Name, a: Millisecond, b: Millisecond, is_exact: Bool, offset: Offset }
type Rows = List<Row> where 1 <= it.size <= 6
type Lanes = List<Name> where it.size <= 2

// This is 2027-01-07T14:00:00Z.
const minute_start: i128 = 1_799_330_400 * times.second

fn in_minute(at: Int) -> Time { minute_start + at * times.millisecond }

fn timestamp(at: Millisecond, offset: Offset) -> Text {
  zone = "{if offset < 0 { "-" } else { "+" }}{offset.abs().zero_pad(2)}:00"
  "2027-01-07T{(14 + offset).zero_pad(2)}:00:{(at / 1000).zero_pad(2)}.{(at % 1000).zero_pad(3)}{zone}"
}

fn Row.service(self) -> Str { names[@name] }

fn Row.ends(self) -> (Millisecond, Millisecond) {
  if @is_exact { (@a, @a) } else { (min(@a, @b), max(@a, @b)) }
}

fn Row.line(self) -> Text {
  (earliest, latest) = @ends()
  "{@service()},{timestamp(earliest, @offset)},{timestamp(latest, 0)}\n"
}

fn Row.event(self, shift: Int = 0) -> Interval {
  (earliest, latest) = @ends()
  Interval { earliest: in_minute(earliest + shift), latest: in_minute(latest + shift) }
}

// Expects the command to make of these rows the picture and the counts that the timeline gives.
// The timeline knows of no shifts, so `labels` has what the command adds beside each lane.
fn expect_output(
  arguments: Str,
  rows: Rows,
  timeline: Timeline,
  shown: Window,
  width: Width,
  labels: [Text] = [],
) {
  log = header + rows.map(row => row.line()).join("")
  expected = ppm_of(Plot.of(timeline, shown, width))
  with_tool(() => {
    expect_labeled(picture_from("--width {width} {arguments}", input: log), expected, labels)
    expect run_command("--width {width} {arguments} --counts", input: log)
      == CommandResult { stdout: counts.to_csv(timeline, shown.span) }
  })
}

// The claims begin at a Timeline, so this tests that the options and the rows reach it unchanged.
test "the picture and the counts are of just the lanes, events and window that were given" (
  lanes: Lanes,
  rows: Rows,
  is_wide: Bool,
  from: Millisecond?,
  to: Millisecond?,
) with scenarios {
  width = if is_wide { 777 } else { 600 }
  var timeline = Timeline.new(), arguments = ""
  for name in lanes {
    timeline.name_service(names[name])
    arguments.add(" --lane {names[name]}")
  }

  for row in rows { timeline.add(row.service(), row.event()) }

  // Any events can be drawn with no window.
  extent = timeline.extent() else panic("there are events")
  expect_output(arguments, rows, timeline, Window { span: extent, is_chosen: false }, width)

  if from is some(at) { arguments.add(" --from {timestamp(at, 3)}") }
  if to is some(at) { arguments.add(" --to {timestamp(at, -5)}") }
  earliest = from.map(at => in_minute(at)) else extent.earliest
  latest = to.map(at => in_minute(at)) else extent.latest
  if earliest <= latest and (from is not none or to is not none) {
    chosen = Window { span: Interval { earliest, latest }, is_chosen: true }
    expect_output(arguments, rows, timeline, chosen, width)
  }
}

// Each service's shift, in milliseconds.
type ShiftMilliseconds = Int where -20_000 <= it <= 20_000

// The model adds each shift to the rows by itself, and takes the window from the rows as they were.
test "with shifts, the output is that of the moved events in the unshifted window" (
  rows: Rows,
  shifts: [ShiftMilliseconds; 3],
) with scenarios {
  var moved = Timeline.new(), arguments = "", labels = List<Text>()
  for row in rows {
    shift = shifts[row.name]
    if not moved.lanes.has(row.service()) {
      seconds = "{if shift < 0 { "" } else { "+" }}{F64(shift) / 1000}"
      arguments.add(" --shift {row.service()}={seconds}")
      labels.push(if shift == 0 { "" } else { "({seconds} s)" })
    }

    moved.add(row.service(), row.event(shift))
  }

  span = Interval {
    earliest: rows.map(row => row.event().earliest).min() else panic("there are rows"),
    latest: rows.map(row => row.event().latest).max() else panic("there are rows"),
  }

  is_cut = not span.contains(moved.extent() else panic("there are rows"))
  expect_output(arguments, rows, moved, Window { span, is_chosen: is_cut }, 600, labels)
}
