// Lays a timeline's events on one axis, as ink.
import ./axis { Axis, Width }
import ./ink
import ./timeline { Timeline }
import ./times { Interval }

// Both lists have the units of ink in each column. `exact_ink` is the part from exact events.
pub type Lane {
  pub readonly service: Text,
  pub readonly ink: List<Int>,
  pub readonly exact_ink: List<Int>,
}
  claim @exact_ink.size == @ink.size
  claim every column, units in @ink { 0 <= @exact_ink[column] <= units }

pub data Plot { axis: Axis, lanes: List<Lane> }

// Returns none if the timeline has no events, since there's then no time for an axis to show.
pub fn Plot.of(timeline: Timeline, width: Width) -> Plot? {
  claim (result is none) == every _, events in timeline.lanes { events.is_empty() }
  claim if result is some(plot) {
    plot.lanes.size == timeline.lanes.size and every index, lane in plot.lanes {
      lane.service == timeline.lanes.key_at(index)
        and lane.holds(plot.axis, timeline.lanes.value_at(index))
        and lane.has_ticks_of(plot.axis, timeline.lanes.value_at(index))
    }
  }

  extent = try timeline.extent()
  axis = Axis.covering(extent, width)
  Plot { axis, lanes: timeline.lanes.map((service, events) => Lane.of(axis, service, events)) }
}

// Whether a lane has all the ink of these events, each where its own share falls, and no other ink.
spec fn Lane.holds(self, axis: Axis, events: [Interval]) -> Bool {
  @ink.size == axis.width
    and every event in events { axis.covers(event) }
    and @ink.sum() == events.size * ink.per_event
    and every column, units in @ink { units == events.sum(event => ink.share(axis, event, column)) }
    and every column, units in @ink {
      units == 0 or any event in events { axis.overlaps(column, event.earliest, event.latest) }
    }
}

// Whether `exact_ink` has a whole event's ink for each exact event in a column, and nothing from a
// vague event, however narrow.
spec fn Lane.has_ticks_of(self, axis: Axis, events: [Interval]) -> Bool {
  @exact_ink.size == axis.width and every column, units in @exact_ink {
    units == ink.per_event * events.count(event => is_exactly_in(axis, event, column))
  }
}

spec fn is_exactly_in(axis: Axis, event: Interval, column: Int) -> Bool {
  event.earliest == event.latest and axis.overlaps(column, event.earliest, event.latest)
}

fn Lane.of(axis: Axis, service: Text, events: [Interval]) -> Lane {
  proved require events.all(event => axis.covers(event))
  claim result.service == service and result.holds(axis, events)
  claim result.has_ticks_of(axis, events)

  exact_events = events.filter(event => event.is_exact())
  prove every column in 0..axis.width {
    exact_events.sum(event => ink.share(axis, event, column))
      == ink.per_event * events.count(event => is_exactly_in(axis, event, column))
  }

  prove every column in 0..axis.width {
    0
      <= exact_events.sum(event => ink.share(axis, event, column))
      <= events.sum(event => ink.share(axis, event, column))
  } by {
    prove every event in events { ink.share(axis, event, column) >= 0 } by {
      ink.each_event_has_its_own_ink(axis, event)
    }
  }

  Lane { service, ink: ink.of_events(axis, events), exact_ink: ink.of_events(axis, exact_events) }
}

// The most ink that any lane has in one column.
pub fn Plot.fullest_column(self) -> Int {
  claim every lane in @lanes {
    every units in lane.ink { units <= result }
  }

  claim result == 0 or any lane in @lanes { lane.ink.has(result) }

  var fullest = 0
  for lane in @lanes {
    for units in lane.ink { fullest = max(fullest, units) }
  }

  fullest
}

// The number of events, as measured by their ink.
pub fn Plot.event_count(self) -> Int { @lanes.sum(lane => lane.ink.sum()) / ink.per_event }
