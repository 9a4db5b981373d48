fn stamp(text: Str) -> Stamp { times.parse(text) else panic("valid") }

fn at(seconds: u8) -> Stamp { Stamp { time: Int(seconds) * times.second, is_leap: false } }

fn between(earliest: Stamp, latest: Stamp) -> Interval {
  Interval.between(earliest, latest) else panic("in order")
}

fn timeline_of(events: [Interval]) -> Timeline {
  var timeline = Timeline.new()
  for index, event in events { timeline.add("service {index}", event) }
  timeline
}

test "an end that's left out is the first or last time of any event" (from: u8?, to: u8?) {
  timeline = timeline_of([between(at(70), at(200)), between(at(50), at(60))])
  (earliest, latest) = (from else 50, to else 200)
  if earliest > latest {
    expect Window.of(timeline, from.map(at), to.map(at)) fails :backward
  } else {
    expect Window.of(timeline, from.map(at), to.map(at)).span == between(at(earliest), at(latest))
  }
}

expect Window.of(Timeline.new(), each(none, some(at(1))), at(2)) fails :no_events

test "a window with an event's own times just holds it, even in a leap second" {
  (earliest, latest) = each(
    (stamp("2016-12-31T23:59:59.9Z"), stamp("2016-12-31T23:59:60.1Z")),
    (stamp("2016-12-31T23:59:60.5Z"), stamp("2017-01-01T00:00:00.2Z")),
  )

  event = between(earliest, latest)
  window = Window.of(timeline_of([event]), each(none, some(earliest)), each(none, some(latest)))
  expect window.span == event
}

test "a window can end in the leap second that the first event is in" {
  event = between(stamp("2016-12-31T23:59:60.2Z"), stamp("2016-12-31T23:59:60.4Z"))
  expect Window.of(timeline_of([event]), none, stamp("2016-12-31T23:59:60.4Z")).span == event
}
