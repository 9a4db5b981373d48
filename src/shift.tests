// How shifts are read and applied. How they look is tested in picture.tests.
import server/scenarios { run_command, write_file }
import ./command {
  api_row, counted, expect_counts, header, log_of, picture_from, refusal, with_tool,
}
import ./picture { expect_labeled }
import ./timeline { NoLane, Timeline }
import ./times { CalendarTime, Interval, second }

// Reading and writing a shift

fn read_one(seconds: Str) -> Shift { read_all(["db={seconds}"])["db"] }

test "seconds are read exactly, with or without a sign" {
  expect read_one(each("2", "+2", "2.0", "2.000000000", "0000000000000000000000002")) == 2 * second
  expect read_one("+0.25") == 250_000_000
  expect read_one("-1.5") == -1_500_000_000
  expect read_one("-0.000000001") == -1
  expect read_one("86399.999999999") == 86_399_999_999_999
  expect read_one(each("0", "-0", "+0.0")) == 0
}

test "a shift is at most a day either way" {
  expect read_one("86400") == 86_400 * second
  expect read_one("-86400.000000000") == -86_400 * second
  size = each("86400.000000001", "86401", "9223372036.854775808", "99999999999999999999999")
  expect read_one("{each("", "+", "-")}{size}") fails :too_large
}

test "seconds that are written any other way are refused" {
  for seconds in ["", "+", "-", ".", ".5", "-.5", "2.", "1.2.3", "1.-2", "+-2", "-+2", "--2"] {
    expect read_one(seconds) fails :unreadable
  }

  for seconds in [
    "2s", "1e3", "1,5", "1_000", "0x10", "inf", " 2", "2 ", "−2", "２", "1.0000000000",
  ] {
    expect read_one(seconds) fails :unreadable
  }
}

test "the name is what comes before the last =, without the spaces around it" {
  expect read_all([" zone=eu\u{a0}=0.000000001", "db=0", "Db=-0.000000002"])
    == Map.of_pairs([("zone=eu", 1), ("db", 0), ("Db", -2)])
  expect read_all([each("", "db", "2", "=2", " =2", "db=2=")]) fails :unreadable
}

test "a second shift for a service is refused, even if it's the same or zero" {
  expect read_all(["db={each(0, 1)}", "api=1", " db ={each(0, 1)}"]) fails :repeated("db")
}

test "a shift is written with a sign, and no needless zeros" {
  written = each("+2", "-1.5", "+0.25", "+100", "-10.01", "-0.000000001", "+86400")
  expect text(read_one(written)) == written
}

test "any shift reads back as itself" (shift: Shift) { expect read_one(text(shift)) == shift }

// Moving the events

test "a shift moves its own service's events, even out of the calendar, and no others" (
  a: CalendarTime,
  b: CalendarTime,
  shift: Shift,
) {
  (earliest, latest) = (min(a, b), max(a, b))
  event = Interval { earliest, latest }
  var timeline = Timeline.new()
  for service in ["web", "db", "api", "db"] { timeline.add(service, event) }
  timeline.shift(Map.of_pairs([("api", 0), ("db", shift)]))

  moved = Interval { earliest: earliest + shift, latest: latest + shift }
  expect timeline.lanes.keys() == ["web", "db", "api"]
  expect timeline.lanes.values() == [[event], [moved, moved], [event]]
}

test "each service has its own shift, in every input" with scenarios {
  first_log = log_of([
    "cron,2027-01-07T14:03:00Z,2027-01-07T14:03:59Z",
    "api,2027-01-07T14:03:12Z,2027-01-07T14:03:21Z",
    "db,2027-01-07T14:03:21Z,2027-01-07T14:03:21Z",
  ])

  second_log = log_of([
    "api,2027-01-07T14:03:21Z,2027-01-07T14:03:21Z",
    "db,2027-01-07T14:03:17Z,2027-01-07T14:03:20Z",
  ])

  ends = "--from 2027-01-07T14:03:10.5Z --to 2027-01-07T14:03:19.25Z"
  with_tool(() => {
    write_file("a.csv", first_log)
    write_file("b.csv", second_log)
    expect run_command("--counts --shift db=0.25 --shift api=-4.5 {ends} a.csv b.csv") == counted([
      "cron,1,0,1,0.06,0.18,0.76",
      "api,2,1,2,0.25,1.75,0.00",
      "db,2,0,1,0.00,0.75,1.25",
    ])
  })
}

test "a nanosecond's shift counts, and --shift names a service as --lane does" with scenarios {
  rows = [
    "edge,2027-01-07T14:03:00Z,2027-01-07T14:03:00Z",
    "zone=eu,2027-01-07T14:03:20Z,2027-01-07T14:03:20Z",
    "Db,2027-01-07T14:03:10Z,2027-01-07T14:03:10Z",
    "db,2027-01-07T14:03:10Z,2027-01-07T14:03:10Z",
    "edge,2027-01-07T14:03:59Z,2027-01-07T14:03:59Z",
  ]

  shifts = "--shift ' zone=eu =0.000000001' --shift db=-0.000000001 --shift edge=-0"
  expect_counts("{shifts} --from 2027-01-07T14:03:10Z --to 2027-01-07T14:03:20Z", rows, [
    "edge,2,0,0,1.00,0.00,1.00",
    "zone=eu,1,0,0,0.00,0.00,1.00",
    "Db,1,1,1,0.00,1.00,0.00",
    "db,1,0,0,1.00,0.00,0.00",
  ])
}

test "a shifted picture is that of rewritten rows, and a zero changes nothing" with scenarios {
  log = log_of(["db,2027-01-07T14:00:01Z,2027-01-07T14:00:04.5Z"]) + api_row
  rewritten = log_of(["db,2027-01-07T14:00:03.5Z,2027-01-07T14:00:07Z"]) + api_row
  with_tool(() => {
    plain = picture_from("", input: rewritten)
    expect_labeled(picture_from("--shift db=02.50", input: log), plain, ["(+2.5 s)", ""])
    expect picture_from("--shift db=-0 --shift api=0.0", input: log) == picture_from("", input: log)
  })
}

test "a time in a leap second is shifted from where it's drawn" with scenarios {
  // These are drawn at 00:00:00.5, and from 23:59:59.5.
  rows = [
    "tick,2016-12-31T23:59:60.5Z,2016-12-31T23:59:60.5Z",
    "smear,2016-12-31T23:59:60.5Z,2017-01-01T00:00:00.2Z",
  ]

  ends = "--from 2017-01-01T00:00:01.5Z --to 2017-01-01T00:00:02.2Z"
  expect_counts("--shift tick=1 --shift smear=2 {ends}", rows, [
    "tick,1,1,1,0.00,1.00,0.00",
    "smear,1,1,1,0.00,1.00,0.00",
  ])
}

test "an event that's shifted out of the years 0 to 9999 is still counted" with scenarios {
  rows = [
    "first,0000-01-01T00:00:00Z,0000-01-03T00:00:00Z",
    "last,9999-12-31T23:59:59.999999999Z,9999-12-31T23:59:59.999999999Z",
  ]

  shifts = "--shift first=-86400 --shift last=86400"
  expect_counts(shifts, rows, ["first,1,0,1,0.50,0.50,0.00", "last,1,0,0,0.00,0.00,1.00"])
  with_tool(() => {
    expect picture_from(shifts, input: log_of(rows)).starts_with("P6\n")
  })
}

// Shifts and lanes

test "a shift needs a lane, though that may be blank" {
  var timeline = Timeline.new()
  timeline.name_service("db")
  expect timeline.shift(Map.of_pairs([("db", 1), ("Db", 0)])) fails NoLane { service: "Db" }
  timeline.shift(Map.of_pairs([("db", 1)]))
  expect timeline.lanes.values() == [[]]
}

test "a blank lane may be shifted, and lanes keep their places" with scenarios {
  rows = [
    "gateway,2027-01-07T14:03:00Z,2027-01-07T14:03:00Z",
    "db,2027-01-07T14:03:12Z,2027-01-07T14:03:18Z",
    "db,2027-01-07T14:03:30Z,2027-01-07T14:03:30Z",
    "gateway,2027-01-07T14:03:59Z,2027-01-07T14:03:59Z",
  ]

  expect_counts("--shift db=-1.5 --shift quiet=86400 --lane quiet", rows, [
    "quiet,0,0,0,0.00,0.00,0.00",
    "gateway,2,2,2,0.00,2.00,0.00",
    "db,2,2,2,0.00,2.00,0.00",
  ])
}

// Shifts and the window

test "the counts go by the shifted times, and the window isn't shifted" with scenarios {
  rows = [
    "gateway,2027-01-07T14:03:00Z,2027-01-07T14:03:00Z",
    "db,2027-01-07T14:03:08Z,2027-01-07T14:03:08Z",
    "gateway,2027-01-07T14:03:09Z,2027-01-07T14:03:09Z",
    "db,2027-01-07T14:03:14Z,2027-01-07T14:03:22Z",
    "db,2027-01-07T14:03:05Z,2027-01-07T14:03:11Z",
    "gateway,2027-01-07T14:03:59Z,2027-01-07T14:03:59Z",
  ]

  options = "--shift db=+2 --from 2027-01-07T14:03:10Z --to 2027-01-07T14:03:20Z"
  expect_counts(options, rows, ["gateway,3,0,0,2.00,0.00,1.00", "db,3,1,3,0.50,2.00,0.50"])
}

test "a shift doesn't move an end that's left out, so what passes it is counted" with scenarios {
  // Unshifted, db's event has the first and last times.
  (options, counts_of_db) = each(
    ("--shift db=+3", "db,1,0,1,0.00,0.75,0.25"),
    ("--shift db=-3", "db,1,0,1,0.25,0.75,0.00"),
    ("--shift db=+3 --from 2027-01-07T14:03:00Z", "db,1,0,1,0.00,0.75,0.25"),
    ("--shift db=-3 --to 2027-01-07T14:03:09Z", "db,1,0,1,0.25,0.75,0.00"),
    ("--shift db=86400", "db,1,0,0,0.00,0.00,1.00"),
  )

  expect_counts(options, ["db,2027-01-07T14:03:00Z,2027-01-07T14:03:09Z"], [counts_of_db])
}

test "with no window, even a nanosecond past the unshifted events is counted" with scenarios {
  rows = [
    "api,2027-01-07T14:03:00Z,2027-01-07T14:03:00Z",
    "db,2027-01-07T14:03:00Z,2027-01-07T14:03:09Z",
    "cron,2027-01-07T14:03:09Z,2027-01-07T14:03:09Z",
  ]

  expect_counts("--shift api=-1 --shift db=+3 --shift cron=0.000000001", rows, [
    "api,1,0,0,1.00,0.00,0.00",
    "db,1,0,1,0.00,0.75,0.25",
    "cron,1,0,0,0.00,0.00,1.00",
  ])
}

// Refusals

const unreadable_shift =
  "--shift needs SERVICE=SECONDS, such as db=+2 or db=-1.5, with up to 9 decimals"

test "a wrong shift is refused, and the message says what's wrong" with scenarios {
  (shifts, message) = each(
    ("--shift postgress=+2", "--shift names postgress, which has no lane"),
    ("--shift db=1 --shift 'café 1=0'", "--shift names café 1, which has no lane"),
    ("--shift db=2s", unreadable_shift),
    ("--shift db bad.csv", unreadable_shift),
    ("--shift db=-86400.000000001", "--shift can't be more than 86400 seconds either way"),
    ("--shift db=1 --shift db=1", "--shift is given twice for db"),
  )

  log = log_of([
    "gateway,2027-01-07T14:03:00Z,2027-01-07T14:03:00Z",
    "db,2027-01-07T14:03:12Z,2027-01-07T14:03:18Z",
    "gateway,2027-01-07T14:03:59Z,2027-01-07T14:03:59Z",
  ])

  with_tool(() => {
    expect run_command("{each("--counts", "")} {shifts}", input: log) == refusal(2, message)
  })
}

test "a shift doesn't save a run that would be refused without it" with scenarios {
  with_tool(() => {
    expect run_command("web.csv --shift web=10 --from 2027-01-07T14:00:06Z")
      == refusal(2, "the window ends before it starts")
    expect run_command("--shift web=1", input: header) == refusal(1, "there are no events to draw")
  })
}
