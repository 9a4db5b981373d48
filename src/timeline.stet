// Each service's events, with the services in the order in which they were first named.
import ./times { Interval, Shift }

// A Map keeps its keys in the order they were added, and that's the order of the lanes.
pub type Timeline {
  pub readonly lanes: Map<Text, List<Interval>>,
  shifts: Map<Text, Shift>,  // what's already been added to the times in `lanes`
}

pub fn Timeline.new() -> Timeline {
  claim result.lanes.is_empty()

  Timeline { lanes: Map(), shifts: Map() }
}

// A new service goes last, and one that's named again moves nothing.
spec fn is_order_kept(before: [Text], service: Str, after: [Text]) -> Bool {
  if before.has(service) { after == before } else { after == before + [service] }
}

// Gives a service a lane, unless it has one.
pub fn Timeline.name_service(edit self, service: Text) {
  claim is_order_kept((old @lanes).keys(), service, @lanes.keys())
  claim every name, events in @lanes { events == ((old @lanes).get(name) else []) }

  if not @lanes.has(service) { @lanes[service] = [] }
}

pub fn Timeline.add(edit self, service: Text, event: Interval) {
  claim is_order_kept((old @lanes).keys(), service, @lanes.keys())
  claim @lanes.get(service) == ((old @lanes).get(service) else []) + [event]
  claim every other: Text {
    other == service or @lanes.get(other) == (old @lanes).get(other)
  }

  @lanes.get_or_insert(service, []).push(event)
}

pub data NoLane { service: Text }

// Corrects the services' clocks, once all of their events have been added.
pub fn Timeline.shift(edit self, shifts: Map<Text, Shift>) {
  require @shifts.is_empty()
  claim fails == any service, _ in shifts { not (old @lanes).has(service) }
  claim @lanes.keys() == (old @lanes).keys()

  // Each event moves by just its own service's shift, or stays where it is if there's none.
  claim if succeeds {
    every service, events in @lanes {
      is_moved((old @lanes)[service], events, shifts.get(service) else 0)
    }
  }

  claim if succeeds {
    every service: Text { @shift_of(service) == (shifts.get(service) else 0) }
  }

  for service, _ in shifts {
    if not @lanes.has(service) { fail NoLane { service } }
  }

  for service, shift in shifts {
    invariant every name, events in @lanes {
      is_moved(
        (old @lanes)[name],
        events,
        if _rest.has(name) { 0 } else { shifts.get(name) else 0 },
      )
    }

    shift_events(edit @lanes[service], shift)
  }

  @shifts = shifts
}

fn shift_events(edit events: List<Interval>, shift: Shift) {
  claim is_moved(old events, events, shift)

  for edit event in events { event = event.shifted(shift) }
}

pub fn Timeline.shift_of(self, service: Text) -> Shift { @shifts.get(service) else 0 }

spec fn is_moved(before: [Interval], after: [Interval], nanoseconds: Int) -> Bool {
  after.size == before.size and every index, event in after {
    event.earliest - before[index].earliest == nanoseconds
      and event.latest - before[index].latest == nanoseconds
  }
}

// Returns the shortest interval that holds every event, or none if there are no events.
pub fn Timeline.extent(self) -> Interval? {
  claim (result is none) == every _, events in @lanes { events.is_empty() }
  claim every _, events in @lanes {
    every event in events {
      result is some(all) and all.earliest <= event.earliest and event.latest <= all.latest
    }
  }

  var extent: Interval? = none
  for _, events in @lanes {
    for event in events {
      so_far = extent else event
      extent = Interval {
        earliest: min(so_far.earliest, event.earliest),
        latest: max(so_far.latest, event.latest),
      }
    }
  }

  extent
}
