import server/scenarios { run_command }
import ./command { counted, expect_counts, header, log_of, refusal, with_tool }
import ./times { stamp }

fn at(seconds: u8) -> Stamp { Stamp { time: Int(seconds) * times.second, is_leap: false } }

fn between(earliest: Stamp, latest: Stamp) -> Interval {
  Interval.between(earliest, latest) else panic("in order")
}

fn timeline_of(events: [Interval]) -> Timeline {
  var timeline = Timeline.new()
  for index, event in events { timeline.add("service {index}", event) }
  timeline
}

// Choosing the ends

test "--from and --to are read as a row's times are" with scenarios {
  option = each("--from", "--to")
  with_tool(() => {
    expect run_command("--counts web.csv {option} ' 2027-01-07 19:30:05+0530 '")
      == counted(["web,1,1,1,0.00,1.00,0.00"])
    for time in ["''", "noon", "2027-01-07T14:00:05", "9999-12-31T23:59:59-01:00"] {
      expect run_command("web.csv {option} {time}")
        == refusal(2, "{option} isn't a time such as 2027-01-07T14:03:20.5Z")
    }
  })
}

test "an end that's left out is the first or last time of any event" (from: u8?, to: u8?) {
  timeline = timeline_of([between(at(70), at(200)), between(at(50), at(60))])
  (earliest, latest) = (from else 50, to else 200)
  if earliest > latest {
    expect Window.of(timeline, from.map(at), to.map(at)) fails :backward
  } else {
    expect Window.of(timeline, from.map(at), to.map(at)).span == between(at(earliest), at(latest))
  }
}

test "with no --to, the window ends at the last event" with scenarios {
  var rows: List<Str> = ["old,2027-01-07T14:01:00Z,2027-01-07T14:02:00Z"]
  rows.grow_by(10, "batch,2027-01-07T14:03:00Z,2027-01-07T14:04:00Z")
  rows.push("api,2027-01-07T14:09:00Z,2027-01-07T14:09:00Z")
  expect_counts("--from 2027-01-07T14:03:10Z --width {each(600, 20_000)}", rows, [
    "old,1,0,0,1.00,0.00,0.00",
    "batch,10,0,10,0.47,9.53,0.00",
    "api,1,1,1,0.00,1.00,0.00",
  ])
}

test "a window with an event's own times just holds it, even in a leap second" {
  (earliest, latest) = each(
    (stamp("2016-12-31T23:59:59.9Z"), stamp("2016-12-31T23:59:60.1Z")),
    (stamp("2016-12-31T23:59:60.5Z"), stamp("2017-01-01T00:00:00.2Z")),
  )

  event = between(earliest, latest)
  window = Window.of(timeline_of([event]), each(none, some(earliest)), each(none, some(latest)))
  expect window.span == event
}

test "a window can end in the leap second that the first event is in" {
  event = between(stamp("2016-12-31T23:59:60.2Z"), stamp("2016-12-31T23:59:60.4Z"))
  expect Window.of(timeline_of([event]), none, stamp("2016-12-31T23:59:60.4Z")).span == event
}

// What a window holds

test "a window divides each lane's ink" with scenarios {
  rows = [
    "gateway,2027-01-07T14:03:02Z,2027-01-07T14:03:02Z",
    "checkout,2027-01-07T14:03:06Z,2027-01-07T14:03:14Z",
    "gateway,2027-01-07T14:03:15Z,2027-01-07T14:03:15Z",
    "checkout,2027-01-07T14:03:14Z,2027-01-07T14:03:23Z",
    "postgres,2027-01-07T14:03:00Z,2027-01-07T14:03:30Z",
    "payments,2027-01-07T14:03:12Z,2027-01-07T14:03:13Z",
    "gateway,2027-01-07T14:03:52Z,2027-01-07T14:03:52Z",
    "cron,2027-01-07T14:03:18Z,2027-01-07T14:03:30Z",
  ]

  options = "--from 2027-01-07T14:03:10Z --to 2027-01-07T14:03:20Z"
  expect_counts(options, rows, [
    "gateway,3,1,1,1.00,1.00,1.00",
    "checkout,2,0,2,0.50,1.25,0.25",
    "postgres,1,0,1,0.25,0.50,0.25",
    "payments,1,1,1,0.00,1.00,0.00",
    "cron,1,0,1,0.00,0.05,0.95",
  ])
}

test "a window includes both of its ends, to the nanosecond" with scenarios {
  rows = [
    "ticks,2027-01-07T14:03:09.999999999Z,2027-01-07T14:03:09.999999999Z",
    "ticks,2027-01-07T14:03:10Z,2027-01-07T14:03:10Z",
    "ticks,2027-01-07T14:03:20Z,2027-01-07T14:03:20Z",
    "ticks,2027-01-07T14:03:20.000000001Z,2027-01-07T14:03:20.000000001Z",
    "touches,2027-01-07T14:03:00Z,2027-01-07T14:03:10Z",
    "touches,2027-01-07T14:03:20Z,2027-01-07T14:03:25Z",
    "misses,2027-01-07T14:03:00Z,2027-01-07T14:03:09.999999999Z",
    "fills,2027-01-07T14:03:10Z,2027-01-07T14:03:20Z",
    "spills,2027-01-07T14:03:10Z,2027-01-07T14:03:20.000000001Z",
  ]

  options = "--from 2027-01-07T15:03:10+01:00 --to 2027-01-07T14:03:20Z"
  expect_counts(options, rows, [
    "ticks,4,2,2,1.00,2.00,1.00",
    "touches,2,0,2,1.00,0.00,1.00",
    "misses,1,0,0,1.00,0.00,0.00",
    "fills,1,1,1,0.00,1.00,0.00",
    "spills,1,0,1,0.00,1.00,0.00",
  ])
}

test "a year-long event is counted in a millisecond's window" with scenarios {
  rows = [
    "audit,2026-01-01T00:00:00Z,2027-01-01T00:00:00Z",
    "api,2026-07-02T12:00:00.0005Z,2026-07-02T12:00:00.0015Z",
  ]

  options = "--width 20000 --from 2026-07-02T12:00:00Z --to 2026-07-02T12:00:00.001Z"
  expect_counts(options, rows, [
    "audit,1,0,1,0.50,0.00,0.50",
    "api,1,0,1,0.00,0.50,0.50",
  ])
}

test "long events are possible in a window that has little of their ink" with scenarios {
  var rows = List<Str>()
  rows.grow_by(5, "cron,2027-01-07T14:00:00Z,2027-01-07T15:00:00Z")
  options = "--from 2027-01-07T14:30:00Z --to 2027-01-07T14:30:05Z"
  expect_counts(options, rows, ["cron,5,0,5,2.50,0.01,2.49"])
}

test "a window may be one instant, and hold no events" with scenarios {
  rows = [
    "late,2027-01-07T14:04:00Z,2027-01-07T14:04:05Z",
    "early,2027-01-07T14:03:00Z,2027-01-07T14:03:05Z",
    "late,2027-01-07T14:05:00Z,2027-01-07T14:05:00Z",
  ]

  options = "--from 2027-01-07T14:03:30Z --to 2027-01-07T14:03:30Z"
  expect_counts(options, rows, [
    "late,2,0,0,0.00,0.00,2.00",
    "early,1,0,0,1.00,0.00,0.00",
  ])
}

test "an event in a leap second is counted where it's drawn" with scenarios {
  rows = [
    "early,2016-12-31T23:59:59.9Z,2016-12-31T23:59:59.9Z",
    "tick,2016-12-31T23:59:60.5Z,2016-12-31T23:59:60.5Z",
    "smear,2016-12-31T23:59:60.5Z,2017-01-01T00:00:00.5Z",
  ]

  expect_counts("--from 2017-01-01T00:00:00Z", rows, [
    "early,1,0,0,1.00,0.00,0.00",
    "tick,1,1,1,0.00,1.00,0.00",
    "smear,1,0,1,0.50,0.50,0.00",
  ])
}

// Refusals

test "a window that ends before it starts is refused" with scenarios {
  options = each(
    "--to 2027-01-07T14:02:59Z",
    "--from 2027-01-07T14:03:05.000000001Z",
    "--from 2027-01-07T14:03:02Z --to 2027-01-07T14:03:01Z",
    "--from 2027-01-07T14:03:02Z --to 2027-01-07T14:03:01Z bad.csv",
    "--from 2017-01-01T00:00:00.2Z --to 2016-12-31T23:59:60.5Z",
  )

  log = log_of(["api,2027-01-07T14:03:00Z,2027-01-07T14:03:05Z"])
  with_tool(() => {
    expect run_command("{each("--counts", "")} {options}", input: log)
      == refusal(2, "the window ends before it starts")
  })
}

test "with a window, every row is still checked and there has to be one" with scenarios {
  options = "{each("--counts", "")} --from 2027-01-07T14:03:10Z --to 2027-01-07T14:03:20Z"
  log = log_of([
    "api,2027-01-07T14:03:12Z,2027-01-07T14:03:13Z",
    "api,2027-01-07T14:09:05Z,2027-01-07T14:09:00Z",
  ])

  with_tool(() => {
    expect run_command(options, input: log)
      == refusal(1, "standard input, line 3: earliest is after latest")
    expect run_command(options, input: header) == refusal(1, "there are no events to draw")
  })
}

expect Window.of(Timeline.new(), each(none, some(at(1))), at(2)) fails :no_events
