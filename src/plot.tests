import ./axis { tens }

// Plots events as the command does. `lanes` are named first, as by --lane, and `span` is a window
// that the user chose. `shifts` are those of the lanes, in order.
pub fn plot_of(
  events: [(Str, Interval)],
  lanes: [Str] = [],
  span: Interval? = none,
  shifts: [Shift] = [],
  width: Width = 600,
) -> Plot {
  var timeline = Timeline.new(), by_service = Map<Text, Shift>()
  for service in lanes { timeline.name_service(service) }
  for (service, event) in events { timeline.add(service, event) }
  for lane, shift in shifts { by_service[timeline.lanes.key_at(lane)] = shift }

  window = if span is some(chosen) {
    Window { span: chosen, is_chosen: true }
  } else {
    Window.of(timeline, none, none)
  }

  timeline.shift(by_service)
  Plot.of(timeline, window, width)
}

const whole_axis = Interval { earliest: 0, latest: 5999 }

fn lane_of(window: Interval, events: [Interval]) -> Lane { Lane.of(tens, window, "web", events, 0) }

test "a vague event isn't exact, even if it fits in one column" {
  (earliest, latest) = each((30, 31), (30, 39), (39, 40))
  lane = lane_of(whole_axis, [Interval { earliest, latest }])
  expect lane.exact_ink == List.filled(600, 0)
}

test "each exact event in a column adds to its tick, and the smear around them doesn't" {
  lane = lane_of(whole_axis, [
    Interval { earliest: 30, latest: 30 },
    Interval { earliest: 0, latest: 99 },
    Interval { earliest: 39, latest: 39 },
    Interval { earliest: 40, latest: 40 },
  ])

  expect lane.exact_ink[2..6] == [0, 2 * ink.per_event, ink.per_event, 0]
}

test "a vague event isn't exact, even if just an instant of it is in the window" {
  window = Interval { earliest: 30, latest: each(30, 31, 99) }
  lane = lane_of(window, [Interval { earliest: 0, latest: each(30, 31, 60) }])
  expect lane.exact_ink == List.filled(600, 0)
}

test "an exact event outside the window isn't drawn, even in a column that the window touches" {
  events = [5, 34, 35, 55, 56].map(at => Interval { earliest: at, latest: at })
  lane = lane_of(Interval { earliest: 35, latest: 55 }, events)
  expect lane.ink[..7] == [0, 0, 0, ink.per_event, 0, ink.per_event, 0]
  expect lane.exact_ink == lane.ink
}
