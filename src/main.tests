// These tests run the real main on a simulated machine.
import server/scenarios { CommandResult, run_command, write_file }
import ./command {
  api_row, counted, expect_counts, header, log_of, picture_from, refusal, with_tool,
}
import ./image { Image }

test "a width that's out of range is refused" with scenarios {
  width = each(599, 20_001)
  with_tool(() => {
    result = run_command("web.csv --width {width}")
    expect result.exit_code == 2 and result.stderr.contains("--width")
  })
}

test "the counts go by the shifted times, and the window isn't shifted" with scenarios {
  rows = [
    "gateway,2027-01-07T14:03:00Z,2027-01-07T14:03:00Z",
    "db,2027-01-07T14:03:08Z,2027-01-07T14:03:08Z",
    "gateway,2027-01-07T14:03:09Z,2027-01-07T14:03:09Z",
    "db,2027-01-07T14:03:14Z,2027-01-07T14:03:22Z",
    "db,2027-01-07T14:03:05Z,2027-01-07T14:03:11Z",
    "gateway,2027-01-07T14:03:59Z,2027-01-07T14:03:59Z",
  ]

  options = "--shift db=+2 --from 2027-01-07T14:03:10Z --to 2027-01-07T14:03:20Z"
  expect_counts(options, rows, ["gateway,3,0,0,2.00,0.00,1.00", "db,3,1,3,0.50,2.00,0.50"])
}

test "each service has its own shift, in every input" with scenarios {
  first = log_of([
    "cron,2027-01-07T14:03:00Z,2027-01-07T14:03:59Z",
    "api,2027-01-07T14:03:12Z,2027-01-07T14:03:21Z",
    "db,2027-01-07T14:03:21Z,2027-01-07T14:03:21Z",
  ])

  second = log_of([
    "api,2027-01-07T14:03:21Z,2027-01-07T14:03:21Z",
    "db,2027-01-07T14:03:17Z,2027-01-07T14:03:20Z",
  ])

  ends = "--from 2027-01-07T14:03:10.5Z --to 2027-01-07T14:03:19.25Z"
  with_tool(() => {
    write_file("a.csv", first)
    write_file("b.csv", second)
    expect run_command("--counts --shift db=0.25 --shift api=-4.5 {ends} a.csv b.csv") == counted([
      "cron,1,0,1,0.06,0.18,0.76",
      "api,2,1,2,0.25,1.75,0.00",
      "db,2,0,1,0.00,0.75,1.25",
    ])
  })
}

test "a nanosecond's shift counts, and --shift names a service as --lane does" with scenarios {
  rows = [
    "edge,2027-01-07T14:03:00Z,2027-01-07T14:03:00Z",
    "zone=eu,2027-01-07T14:03:20Z,2027-01-07T14:03:20Z",
    "Db,2027-01-07T14:03:10Z,2027-01-07T14:03:10Z",
    "db,2027-01-07T14:03:10Z,2027-01-07T14:03:10Z",
    "edge,2027-01-07T14:03:59Z,2027-01-07T14:03:59Z",
  ]

  shifts = "--shift ' zone=eu =0.000000001' --shift db=-0.000000001 --shift edge=-0"
  expect_counts("{shifts} --from 2027-01-07T14:03:10Z --to 2027-01-07T14:03:20Z", rows, [
    "edge,2,0,0,1.00,0.00,1.00",
    "zone=eu,1,0,0,0.00,0.00,1.00",
    "Db,1,1,1,0.00,1.00,0.00",
    "db,1,0,0,1.00,0.00,0.00",
  ])
}

test "a blank lane may be shifted, and lanes keep their places" with scenarios {
  rows = [
    "gateway,2027-01-07T14:03:00Z,2027-01-07T14:03:00Z",
    "db,2027-01-07T14:03:12Z,2027-01-07T14:03:18Z",
    "db,2027-01-07T14:03:30Z,2027-01-07T14:03:30Z",
    "gateway,2027-01-07T14:03:59Z,2027-01-07T14:03:59Z",
  ]

  expect_counts("--shift db=-1.5 --shift quiet=86400 --lane quiet", rows, [
    "quiet,0,0,0,0.00,0.00,0.00",
    "gateway,2,2,2,0.00,2.00,0.00",
    "db,2,2,2,0.00,2.00,0.00",
  ])
}

const unreadable_shift =
  "--shift needs SERVICE=SECONDS, such as db=+2 or db=-1.5, with up to 9 decimals"

test "a wrong shift is refused, and the message says what's wrong" with scenarios {
  (shifts, message) = each(
    ("--shift postgress=+2", "--shift names postgress, which has no lane"),
    ("--shift db=1 --shift 'café 1=0'", "--shift names café 1, which has no lane"),
    ("--shift db=2s", unreadable_shift),
    ("--shift db bad.csv", unreadable_shift),
    ("--shift db=-86400.000000001", "--shift can't be more than 86400 seconds either way"),
    ("--shift db=1 --shift db=1", "--shift is given twice for db"),
  )

  log = log_of([
    "gateway,2027-01-07T14:03:00Z,2027-01-07T14:03:00Z",
    "db,2027-01-07T14:03:12Z,2027-01-07T14:03:18Z",
    "gateway,2027-01-07T14:03:59Z,2027-01-07T14:03:59Z",
  ])

  with_tool(() => {
    expect run_command("{each("--counts", "")} {shifts}", input: log) == refusal(2, message)
  })
}

// Expects a picture to be the plain one, but for a label beside each lane that has one.
fn expect_labeled(file: [u8], plain: [u8], labels: [Text]) {
  var image = Image.read(file)
  for lane, label in labels {
    if not label.is_empty() { image.erase(71 + 60 * lane, label) }
  }

  expect image.is_widened(Image.read(plain))
  if labels.all(label => label.is_empty()) { expect file == plain }
}

test "a shifted picture is that of rewritten rows, and a zero changes nothing" with scenarios {
  log = log_of(["db,2027-01-07T14:00:01Z,2027-01-07T14:00:04.5Z"]) + api_row
  rewritten = log_of(["db,2027-01-07T14:00:03.5Z,2027-01-07T14:00:07Z"]) + api_row
  with_tool(() => {
    plain = picture_from("", input: rewritten)
    expect_labeled(picture_from("--shift db=02.50", input: log), plain, ["(+2.5 s)", ""])
    expect picture_from("--shift db=-0 --shift api=0.0", input: log) == picture_from("", input: log)
  })
}

test "a shift doesn't move an end that's left out, so what passes it is counted" with scenarios {
  // Unshifted, db's event has the first and last times.
  (options, counts_of_db) = each(
    ("--shift db=+3", "db,1,0,1,0.00,0.75,0.25"),
    ("--shift db=-3", "db,1,0,1,0.25,0.75,0.00"),
    ("--shift db=+3 --from 2027-01-07T14:03:00Z", "db,1,0,1,0.00,0.75,0.25"),
    ("--shift db=-3 --to 2027-01-07T14:03:09Z", "db,1,0,1,0.25,0.75,0.00"),
    ("--shift db=86400", "db,1,0,0,0.00,0.00,1.00"),
  )

  expect_counts(options, ["db,2027-01-07T14:03:00Z,2027-01-07T14:03:09Z"], [counts_of_db])
}

test "a shift doesn't save a run that would be refused without it" with scenarios {
  with_tool(() => {
    expect run_command("web.csv --shift web=10 --from 2027-01-07T14:00:06Z")
      == refusal(2, "the window ends before it starts")
    expect run_command("--shift web=1", input: header) == refusal(1, "there are no events to draw")
  })
}

test "a time in a leap second is shifted from where it's drawn" with scenarios {
  // These are drawn at 00:00:00.5, and from 23:59:59.5.
  rows = [
    "tick,2016-12-31T23:59:60.5Z,2016-12-31T23:59:60.5Z",
    "smear,2016-12-31T23:59:60.5Z,2017-01-01T00:00:00.2Z",
  ]

  ends = "--from 2017-01-01T00:00:01.5Z --to 2017-01-01T00:00:02.2Z"
  expect_counts("--shift tick=1 --shift smear=2 {ends}", rows, [
    "tick,1,1,1,0.00,1.00,0.00",
    "smear,1,1,1,0.00,1.00,0.00",
  ])
}

test "an event that's shifted out of the years 0 to 9999 is still counted" with scenarios {
  rows = [
    "first,0000-01-01T00:00:00Z,0000-01-03T00:00:00Z",
    "last,9999-12-31T23:59:59.999999999Z,9999-12-31T23:59:59.999999999Z",
  ]

  shifts = "--shift first=-86400 --shift last=86400"
  expect_counts(shifts, rows, ["first,1,0,1,0.50,0.50,0.00", "last,1,0,0,0.00,0.00,1.00"])
  with_tool(() => {
    expect picture_from(shifts, input: log_of(rows)).starts_with("P6\n")
  })
}

type Name = Int where 0 <= it <= 2
const names = ["web", "Web", "api"]

// An event's times are milliseconds into a minute, and its row is written at some offset from UTC.
type Millisecond = Int where 0 <= it < 60_000
type Offset = Int where -12 <= it <= 9
data Row { name: Name, a: Millisecond, b: Millisecond, is_exact: Bool, offset: Offset }
type Rows = List<Row> where 1 <= it.size <= 6
type Lanes = List<Name> where it.size <= 2

// This is 2027-01-07T14:00:00Z.
const minute_start: i128 = 1_799_330_400 * times.second

fn timestamp(at: Millisecond, offset: Offset) -> Text {
  zone = "{if offset < 0 { "-" } else { "+" }}{offset.abs().zero_pad(2)}:00"
  "2027-01-07T{(14 + offset).zero_pad(2)}:00:{(at / 1000).zero_pad(2)}.{(at % 1000).zero_pad(3)}{zone}"
}

// The claims begin at a Timeline, so this tests that the options and the rows reach it unchanged.
test "the picture and the counts are of just the lanes, events and window that were given" (
  lanes: Lanes,
  rows: Rows,
  is_wide: Bool,
  from: Millisecond?,
  to: Millisecond?,
) with scenarios {
  width = if is_wide { 777 } else { 600 }
  var timeline = Timeline.new(), arguments = "--width {width}", csv: Text = header
  for name in lanes {
    timeline.name_service(names[name])
    arguments.add(" --lane {names[name]}")
  }

  for row in rows {
    (earliest, latest) = if row.is_exact {
      (row.a, row.a)
    } else {
      (min(row.a, row.b), max(row.a, row.b))
    }

    csv.add("{names[row.name]},{timestamp(earliest, row.offset)},{timestamp(latest, 0)}\n")
    timeline.add(names[row.name], Interval {
      earliest: minute_start + earliest * times.millisecond,
      latest: minute_start + latest * times.millisecond,
    })
  }

  // Any events can be drawn with no window.
  extent = timeline.extent() else panic("there are events")
  expect_output(arguments, csv, timeline, Window { span: extent, is_chosen: false }, width)

  if from is some(at) { arguments.add(" --from {timestamp(at, 3)}") }
  if to is some(at) { arguments.add(" --to {timestamp(at, -5)}") }
  earliest = from.map(at => minute_start + at * times.millisecond) else extent.earliest
  latest = to.map(at => minute_start + at * times.millisecond) else extent.latest
  if earliest <= latest and (from is not none or to is not none) {
    chosen = Window { span: Interval { earliest, latest }, is_chosen: true }
    expect_output(arguments, csv, timeline, chosen, width)
  }
}

fn expect_output(arguments: Str, csv: Str, timeline: Timeline, shown: Window, width: Width) {
  var expected = List<u8>()
  picture.write_ppm(Plot.of(timeline, shown, width), bytes => expected.extend(bytes))
  with_tool(() => {
    expect picture_from(arguments, input: csv) == expected
    expect run_command("{arguments} --counts", input: csv)
      == CommandResult { stdout: counts.to_csv(timeline, shown.span) }
  })
}

// Each service's shift, in milliseconds.
type ShiftMilliseconds = Int where -20_000 <= it <= 20_000

// The model adds each shift to the rows by itself, and takes the window from the rows as they were.
test "with shifts, the output is that of the moved events in the unshifted window" (
  rows: Rows,
  shifts: [ShiftMilliseconds; 3],
) with scenarios {
  var csv: Text = header, arguments = "--width 600", ends = List<Int>()
  var moved = Timeline.new(), labels = List<Text>()
  for row in rows {
    (name, shift) = (names[row.name], shifts[row.name])
    (earliest, latest) =
      (min(row.a, row.b), if row.is_exact { min(row.a, row.b) } else { max(row.a, row.b) })
    csv.add("{name},{timestamp(earliest, row.offset)},{timestamp(latest, 0)}\n")
    ends.extend([earliest, latest])

    seconds = "{if shift < 0 { "" } else { "+" }}{F64(shift) / 1000}"
    if not moved.lanes.has(name) {
      arguments.add(" --shift {name}={seconds}")
      labels.push(if shift == 0 { "" } else { "({seconds} s)" })
    }

    moved.add(name, in_minute(earliest + shift, latest + shift))
  }

  span = in_minute(ends.min() else panic("there are rows"), ends.max() else panic("there are rows"))
  is_cut = not span.contains(moved.extent() else panic("there are rows"))
  var expected = List<u8>()
  plot = Plot.of(moved, Window { span, is_chosen: is_cut }, 600)
  picture.write_ppm(plot, bytes => expected.extend(bytes))
  with_tool(() => {
    expect_labeled(picture_from(arguments, input: csv), expected, labels)
    expect run_command("{arguments} --counts", input: csv)
      == CommandResult { stdout: counts.to_csv(moved, span) }
  })
}

fn in_minute(earliest: Int, latest: Int) -> Interval {
  Interval {
    earliest: minute_start + earliest * times.millisecond,
    latest: minute_start + latest * times.millisecond,
  }
}
