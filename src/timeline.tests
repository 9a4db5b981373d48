import server/scenarios { run_command }
import ./command { api_row, header, picture_from, refusal, web_row, with_tool }
import ./times { CalendarTime }

type Service = web | queue | database
type Step = named(Service) | event(Service, Interval)

test "lanes are in the order of first mention, and hold their own events" (steps: List<Step>) {
  var timeline = Timeline.new(), names = List<Text>(), added = List<(Text, Interval)>()
  for step in steps {
    match step {
      :named(service) => {
        timeline.name_service(service.name)
        names.push_unique(service.name)
      }
      :event(service, event) => {
        timeline.add(service.name, event)
        names.push_unique(service.name)
        added.push((service.name, event))
      }
    }
  }

  expect timeline.lanes.keys() == names
  for name, events in timeline.lanes {
    expect events == added.filter(pair => pair.0 == name).map(pair => pair.1)
  }

  expect timeline.extent()?.earliest == added.map(pair => pair.1.earliest).min()
  expect timeline.extent()?.latest == added.map(pair => pair.1.latest).max()
}

test "--lane fixes the order, whatever order the events arrive in" with scenarios {
  with_tool(() => {
    web_first = picture_from("web.csv api.csv")
    expect picture_from("--lane web api.csv web.csv") == web_first
    expect picture_from("-l web -l api -l web", input: header + api_row + web_row) == web_first
    expect run_command("--lane ' ' web.csv") == refusal(2, "--lane needs a service's name")
  })
}

test "a shift moves its own service's events, even out of the calendar, and no others" (
  a: CalendarTime,
  b: CalendarTime,
  shift: Shift,
) {
  (earliest, latest) = (min(a, b), max(a, b))
  event = Interval { earliest, latest }
  var timeline = Timeline.new()
  for service in ["web", "db", "api", "db"] { timeline.add(service, event) }
  timeline.shift(Map.of_pairs([("api", 0), ("db", shift)]))

  moved = Interval { earliest: earliest + shift, latest: latest + shift }
  expect timeline.lanes.keys() == ["web", "db", "api"]
  expect timeline.lanes.values() == [[event], [moved, moved], [event]]
}

test "a shift needs a lane, though that may be blank" {
  var timeline = Timeline.new()
  timeline.name_service("db")
  expect timeline.shift(Map.of_pairs([("db", 1), ("Db", 0)])) fails NoLane { service: "Db" }
  timeline.shift(Map.of_pairs([("db", 1)]))
  expect timeline.lanes.values() == [[]]
}
