// These tests run the real main on a simulated machine.
import server/scenarios { CommandResult, run_command }
import ./command { expect_labeled, header, picture_from, with_tool }

test "a width that's out of range is refused" with scenarios {
  width = each(599, 20_001)
  with_tool(() => {
    result = run_command("web.csv --width {width}")
    expect result.exit_code == 2 and result.stderr.contains("--width")
  })
}

type Name = Int where 0 <= it <= 2
const names = ["web", "Web", "api"]

// An event's times are milliseconds into a minute, and its row is written at some offset from UTC.
type Millisecond = Int where 0 <= it < 60_000
type Offset = Int where -12 <= it <= 9
data Row { name: Name, a: Millisecond, b: Millisecond, is_exact: Bool, offset: Offset }
type Rows = List<Row> where 1 <= it.size <= 6
type Lanes = List<Name> where it.size <= 2

// This is 2027-01-07T14:00:00Z.
const minute_start: i128 = 1_799_330_400 * times.second

fn timestamp(at: Millisecond, offset: Offset) -> Text {
  zone = "{if offset < 0 { "-" } else { "+" }}{offset.abs().zero_pad(2)}:00"
  "2027-01-07T{(14 + offset).zero_pad(2)}:00:{(at / 1000).zero_pad(2)}.{(at % 1000).zero_pad(3)}{zone}"
}

// The claims begin at a Timeline, so this tests that the options and the rows reach it unchanged.
test "the picture and the counts are of just the lanes, events and window that were given" (
  lanes: Lanes,
  rows: Rows,
  is_wide: Bool,
  from: Millisecond?,
  to: Millisecond?,
) with scenarios {
  width = if is_wide { 777 } else { 600 }
  var timeline = Timeline.new(), arguments = "--width {width}", csv: Text = header
  for name in lanes {
    timeline.name_service(names[name])
    arguments.add(" --lane {names[name]}")
  }

  for row in rows {
    (earliest, latest) = if row.is_exact {
      (row.a, row.a)
    } else {
      (min(row.a, row.b), max(row.a, row.b))
    }

    csv.add("{names[row.name]},{timestamp(earliest, row.offset)},{timestamp(latest, 0)}\n")
    timeline.add(names[row.name], Interval {
      earliest: minute_start + earliest * times.millisecond,
      latest: minute_start + latest * times.millisecond,
    })
  }

  // Any events can be drawn with no window.
  extent = timeline.extent() else panic("there are events")
  expect_output(arguments, csv, timeline, Window { span: extent, is_chosen: false }, width)

  if from is some(at) { arguments.add(" --from {timestamp(at, 3)}") }
  if to is some(at) { arguments.add(" --to {timestamp(at, -5)}") }
  earliest = from.map(at => minute_start + at * times.millisecond) else extent.earliest
  latest = to.map(at => minute_start + at * times.millisecond) else extent.latest
  if earliest <= latest and (from is not none or to is not none) {
    chosen = Window { span: Interval { earliest, latest }, is_chosen: true }
    expect_output(arguments, csv, timeline, chosen, width)
  }
}

fn expect_output(arguments: Str, csv: Str, timeline: Timeline, shown: Window, width: Width) {
  var expected = List<u8>()
  picture.write_ppm(Plot.of(timeline, shown, width), bytes => expected.extend(bytes))
  with_tool(() => {
    expect picture_from(arguments, input: csv) == expected
    expect run_command("{arguments} --counts", input: csv)
      == CommandResult { stdout: counts.to_csv(timeline, shown.span) }
  })
}

// Each service's shift, in milliseconds.
type ShiftMilliseconds = Int where -20_000 <= it <= 20_000

// The model adds each shift to the rows by itself, and takes the window from the rows as they were.
test "with shifts, the output is that of the moved events in the unshifted window" (
  rows: Rows,
  shifts: [ShiftMilliseconds; 3],
) with scenarios {
  var csv: Text = header, arguments = "--width 600", ends = List<Int>()
  var moved = Timeline.new(), labels = List<Text>()
  for row in rows {
    (name, shift) = (names[row.name], shifts[row.name])
    (earliest, latest) =
      (min(row.a, row.b), if row.is_exact { min(row.a, row.b) } else { max(row.a, row.b) })
    csv.add("{name},{timestamp(earliest, row.offset)},{timestamp(latest, 0)}\n")
    ends.extend([earliest, latest])

    seconds = "{if shift < 0 { "" } else { "+" }}{F64(shift) / 1000}"
    if not moved.lanes.has(name) {
      arguments.add(" --shift {name}={seconds}")
      labels.push(if shift == 0 { "" } else { "({seconds} s)" })
    }

    moved.add(name, in_minute(earliest + shift, latest + shift))
  }

  span = in_minute(ends.min() else panic("there are rows"), ends.max() else panic("there are rows"))
  is_cut = not span.contains(moved.extent() else panic("there are rows"))
  var expected = List<u8>()
  plot = Plot.of(moved, Window { span, is_chosen: is_cut }, 600)
  picture.write_ppm(plot, bytes => expected.extend(bytes))
  with_tool(() => {
    expect_labeled(picture_from(arguments, input: csv), expected, labels)
    expect run_command("{arguments} --counts", input: csv)
      == CommandResult { stdout: counts.to_csv(moved, span) }
  })
}

fn in_minute(earliest: Int, latest: Int) -> Interval {
  Interval {
    earliest: minute_start + earliest * times.millisecond,
    latest: minute_start + latest * times.millisecond,
  }
}
