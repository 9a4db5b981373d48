import server/scenarios { run_command }
import ./command { api_row, header, picture_from, refusal, web_row, with_tool }

// With only three, generated events often share a lane.
pub type Service = web | queue | database
type Step = named(Service) | event(Service, Interval)

test "lanes are in the order of first mention, and hold their own events" (steps: List<Step>) {
  var timeline = Timeline.new(), names = List<Text>(), added = List<(Text, Interval)>()
  for step in steps {
    match step {
      :named(service) => {
        timeline.name_service(service.name)
        names.push_unique(service.name)
      }
      :event(service, event) => {
        timeline.add(service.name, event)
        names.push_unique(service.name)
        added.push((service.name, event))
      }
    }
  }

  expect timeline.lanes.keys() == names
  for name, events in timeline.lanes {
    expect events == added.filter(pair => pair.0 == name).map(pair => pair.1)
  }

  expect timeline.extent()?.earliest == added.map(pair => pair.1.earliest).min()
  expect timeline.extent()?.latest == added.map(pair => pair.1.latest).max()
}

test "--lane fixes the order, whatever order the events arrive in" with scenarios {
  with_tool(() => {
    web_first = picture_from("web.csv api.csv")
    expect picture_from("--lane web api.csv web.csv") == web_first
    expect picture_from("-l web -l api -l web", input: header + api_row + web_row) == web_first
    expect run_command("--lane ' ' web.csv") == refusal(2, "--lane needs a service's name")
  })
}
