// Lays the part of a timeline that's in a window on one axis, as ink.
import ./axis { Axis, Width }
import ./counts { Counts }
import ./ink
import ./shares
import ./timeline { Timeline }
import ./times { Interval, Shift }
import ./window { Window }

// Each list has an item for each column. `exact_ink` is the part of `ink` that's from exact events,
// and `is_possible` says whether any event can have happened there, however little ink it left.
pub type Lane {
  pub readonly service: Text,
  pub readonly shift: Shift,
  pub readonly counts: Counts,
  pub readonly ink: List<Int>,
  pub readonly exact_ink: List<Int>,
  pub readonly is_possible: List<Bool>,
}
  claim @exact_ink.size == @ink.size and @is_possible.size == @ink.size
  claim every column, units in @ink { 0 <= @exact_ink[column] <= units }
  claim every column, units in @ink { units == 0 or @is_possible[column] }

  // The ink that's drawn is just what's counted as inside the window.
  claim @ink.sum() == @counts.inside
  claim @counts.reaches_before
    or @counts.reaches_after
    or @counts.inside == @counts.events * ink.per_event

pub data Plot { window: Window, axis: Axis, lanes: List<Lane> }

pub fn Plot.of(timeline: Timeline, window: Window, width: Width) -> Plot {
  claim result.window == window and result.axis == Axis.covering(window.span, width)
  claim result.lanes.size == timeline.lanes.size and every index, lane in result.lanes {
    lane.service == timeline.lanes.key_at(index)
      and lane.shift == timeline.shift_of(lane.service)
      and lane.holds(result.axis, window.span, timeline.lanes.value_at(index))
      and lane.has_ticks_of(result.axis, window.span, timeline.lanes.value_at(index))
      and lane.has_possible_columns_of(result.axis, window.span, timeline.lanes.value_at(index))
  }

  axis = Axis.covering(window.span, width)
  lanes = timeline.lanes.map((service, events) => {
    Lane.of(axis, window.span, service, events, timeline.shift_of(service))
  })

  Plot { window, axis, lanes }
}

// Whether a lane has these events' counts, and all of their ink that's inside the window, each
// where its own share falls, and no other ink.
spec fn Lane.holds(self, axis: Axis, window: Interval, events: [Interval]) -> Bool {
  @ink.size == axis.width
    and axis.covers(window)
    and @counts == Counts.of(window, events)
    and every column, units in @ink { units == shares.total_in(axis, window, events, column) }
}

// Whether `exact_ink` has a whole event's ink for each exact event that's in a column and in the
// window, and nothing from a vague event, however little of it is there.
spec fn Lane.has_ticks_of(self, axis: Axis, window: Interval, events: [Interval]) -> Bool {
  @exact_ink.size == axis.width and every column, units in @exact_ink {
    units
      == ink.per_event * events.count(event => shares.is_exactly_in(axis, window, event, column))
  }
}

// Whether `is_possible` is set in just the columns that hold a time in both the window and an
// event.
spec fn Lane.has_possible_columns_of(
  self,
  axis: Axis,
  window: Interval,
  events: [Interval],
) -> Bool {
  @is_possible.size == axis.width and every column, is_possible in @is_possible {
    is_possible == any event in events { shares.is_possible_in(axis, window, event, column) }
  }
}

fn Lane.of(axis: Axis, window: Interval, service: Text, events: [Interval], shift: Shift) -> Lane {
  proved require axis.covers(window)
  claim result.service == service and result.shift == shift and result.holds(axis, window, events)
  claim result.has_ticks_of(axis, window, events)
    and result.has_possible_columns_of(axis, window, events)

  exact_events = events.filter(event => event.is_exact())
  prove every column in 0..axis.width {
    exact_ink =
      ink.per_event * events.count(event => shares.is_exactly_in(axis, window, event, column))
    shares.total_in(axis, window, exact_events, column) == exact_ink
      and exact_ink <= shares.total_in(axis, window, events, column)
  } by {
    shares.exact_events_count_in_full(axis, window, exact_events, column)
    shares.exact_events_count_in_full(axis, window, events, column)
  }

  Lane {
    service,
    shift,
    counts: Counts.of(window, events),
    ink: shares.of_events(axis, window, events),
    exact_ink: shares.of_events(axis, window, exact_events),
    is_possible: possible_columns(axis, window, events),
  }
}

// Returns whether any of a lane's events can have happened in each column, within the window. The
// ink doesn't tell, since a share may round to nothing.
fn possible_columns(axis: Axis, window: Interval, events: [Interval]) -> List<Bool> {
  require axis.covers(window)
  claim result.size == axis.width
  claim every column, is_possible in result {
    is_possible == any event in events { shares.is_possible_in(axis, window, event, column) }
  }

  var columns = List.filled(axis.width, false)
  for event in events {
    if not window.meets(event) { continue }

    shown = window.overlap(event)
    columns[axis.column_of(shown.earliest)..axis.column_of(shown.latest) + 1].fill(true)
  }

  columns
}

// Whether the picture has to say what its window is. Even if the user chose none, a shift can take
// an event past an end of the axis.
pub fn Plot.shows_window(self) -> Bool {
  // It does whenever any ink isn't drawn.
  claim result or every lane in @lanes { lane.ink.sum() == lane.counts.events * ink.per_event }

  @window.is_chosen or @lanes.any(lane => lane.counts.reaches_before or lane.counts.reaches_after)
}

// The most ink that any lane has in one column.
pub fn Plot.fullest_column(self) -> Int {
  claim every lane in @lanes {
    every units in lane.ink { units <= result }
  }

  claim result == 0 or any lane in @lanes { lane.ink.has(result) }

  var fullest = 0
  for lane in @lanes {
    for units in lane.ink { fullest = max(fullest, units) }
  }

  fullest
}
