// Shares out the ink that's inside a window among the columns of a lane. The code comes first, then
// the terms in which its claims are written, and last the proofs about those terms.
import ./axis { Axis }
import ./gradient { Weight }
import ./ink { Parts, Units, per_event }
import ./times { Interval }

// Returns the ink that a lane's events leave in each column.
pub fn of_events(axis: Axis, window: Interval, events: [Interval]) -> List<Int> {
  require axis.covers(window)
  claim result.size == axis.width
  claim result.sum() == events.sum(event => Parts.of(window, event).inside)
  claim every column, units in result { units == total_in(axis, window, events, column) }
  claim every column, units in result {
    units == 0 or any event in events { is_possible_in(axis, window, event, column) }
  }

  var columns = List.filled(axis.width, 0)
  for index, event in events {
    add_event(edit columns, axis, window, event, phase_of(window, event, index))
  }

  columns
}

fn add_event(edit columns: List<Int>, axis: Axis, window: Interval, event: Interval, phase: Phase) {
  require columns.size == axis.width and axis.covers(window)
  claim columns.size == axis.width
  claim columns.sum() == (old columns).sum() + Parts.of(window, event).inside
  claim every column, units in columns {
    units == (old columns)[column] + share(axis, window, event, phase, column)
  }

  // No ink lands outside the interval or the window, and none is taken from another event.
  claim every column, units in columns {
    if is_possible_in(axis, window, event, column) {
      units >= (old columns)[column]
    } else {
      units == (old columns)[column]
    }
  }

  // An exact event's ink is all in the column that holds its time.
  claim every column, units in columns {
    if event.earliest == event.latest and is_possible_in(axis, window, event, column) {
      units == (old columns)[column] + per_event
    }
  }

  if not window.meets(event) { return }

  shown = window.overlap(event)
  first = axis.column_of(shown.earliest)
  shares = split(Parts.of(window, event).inside, gradient.weights(axis, event, shown), phase)
  for index, units in shares { columns[first + index] += units }
}

// Splits some of an event's ink in proportion to the weights. What's left over from each division
// is carried to the next, so nothing is lost to rounding.
fn split(total: Units, weights: [Weight], phase: Phase) -> List<Int> {
  require weights.size > 0
  claim result.size == weights.size and result.sum() == total
  claim every units in result { units >= 0 }
  claim every index, units in result { units == portion(total, weights, phase, index) }

  whole: Int = weights.sum()
  head_start = whole * phase / 65_536
  var shares = List<Int>(), carry = head_start
  shares.reserve(weights.size)
  for index, weight in weights {
    invariant 0 <= carry < whole
    invariant shares.sum() * whole + carry == total * weights[..index].sum() + head_start
    invariant shares.sum() == ink_before(total, weights, phase, index)
    invariant every done, units in shares { units == portion(total, weights, phase, done) }

    due = total * weight + carry
    shares.push(due / whole)
    carry = due % whole
    prove shares.sum() == ink_before(total, weights, phase, index + 1)
  }

  shares
}

// How much of a unit is added to an event's running total before that's rounded down to whole
// units, in 65,536ths. It moves a column's share by a unit at most, and never changes the total.
type Phase = u16

// 0.618..., as a fraction of 2^32.
const golden_ratio: u32 = 0x9e37_79b9

// A cut event may have fewer units inside than there are columns. If many such events were rounded
// alike, they'd pile up in stripes and on the last pixel. So each one's phase is a golden ratio on
// from that of the one before it in its lane, which spreads any run of them evenly.
fn phase_of(window: Interval, event: Interval, place: Int) -> Phase {
  // An event that isn't cut has the same shares wherever it is in its lane.
  claim if window.earliest <= event.earliest and event.latest <= window.latest { result == 0 }

  if window.contains(event) { return 0 }

  u16((u32.wrap(place) *% golden_ratio) >> 16)
}

// The terms of the claims. They say again what the code does, and are kept apart to check it.

// The ink that a lane's events leave in a column.
pub spec fn total_in(axis: Axis, window: Interval, events: [Interval], column: Int) -> Int {
  event = events.last() else return 0
  place = events.size - 1
  total_in(axis, window, events[..place], column)
    + share(axis, window, event, phase_of(window, event, place), column)
}

// The ink that one event leaves in a column, whatever other events there are.
spec fn share(axis: Axis, window: Interval, event: Interval, phase: Phase, column: Int) -> Int {
  if not axis.covers(window) or not window.meets(event) { return 0 }

  shown = window.overlap(event)
  weights = gradient.weights(axis, event, shown)
  portion(Parts.of(window, event).inside, weights, phase, column - axis.column_of(shown.earliest))
}

// The part of `total` that goes to the weight at `index`, or 0 if there's no such weight.
spec fn portion(total: Units, weights: [Weight], phase: Phase, index: Int) -> Int {
  ink_before(total, weights, phase, index + 1) - ink_before(total, weights, phase, index)
}

// The weights before `index` get their fraction of the ink, rounded down.
spec fn ink_before(total: Units, weights: [Weight], phase: Phase, index: Int) -> Int {
  if index <= 0 { return 0 }
  if index >= weights.size { return total }

  (total * weights[..index].sum() + weights.sum() * phase / 65_536) / weights.sum()
}

// Whether an event can have happened in a column, within the window. That is, the column holds a
// time that's in both the window and the event's interval.
pub spec fn is_possible_in(axis: Axis, window: Interval, event: Interval, column: Int) -> Bool {
  earliest = max(window.earliest, event.earliest)
  latest = min(window.latest, event.latest)
  earliest <= latest and axis.overlaps(column, earliest, latest)
}

pub spec fn is_exactly_in(axis: Axis, window: Interval, event: Interval, column: Int) -> Bool {
  event.earliest == event.latest and is_possible_in(axis, window, event, column)
}

// The proofs

// Each event has all of its inside ink to itself. A column holds just the sum of these shares, so
// no event can lend its ink to another.
pub proof fn each_event_has_its_own_ink(
  axis: Axis,
  window: Interval,
  event: Interval,
  phase: Phase,
) {
  require axis.covers(window)
  claim range_list(0, axis.width).sum(column => share(axis, window, event, phase, column))
    == Parts.of(window, event).inside
  claim every column in 0..axis.width { share(axis, window, event, phase, column) >= 0 }

  // None of it is outside the interval, or the window.
  claim every column in 0..axis.width {
    is_possible_in(axis, window, event, column) or share(axis, window, event, phase, column) == 0
  }

  // An exact event's is all in the column that holds its time.
  claim every column in 0..axis.width {
    if event.earliest == event.latest and is_possible_in(axis, window, event, column) {
      share(axis, window, event, phase, column) == per_event
    }
  }

  if window.meets(event) {
    shown = window.overlap(event)
    inside = Parts.of(window, event).inside
    first = axis.column_of(shown.earliest)
    weights = gradient.weights(axis, event, shown)
    portions_add_up(inside, weights, phase, first, axis.width)
    prove every column in 0..axis.width {
      portion(inside, weights, phase, column - first) >= 0
    } by {
      portion_is_not_negative(inside, weights, phase, column - first)
    }
  }
}

proof fn portions_add_up(total: Units, weights: [Weight], phase: Phase, first: Int, end: Int) {
  require 0 <= first and 0 <= end
  claim range_list(0, end).sum(column => portion(total, weights, phase, column - first))
    == ink_before(total, weights, phase, end - first)

  if end > 0 { portions_add_up(total, weights, phase, first, end - 1) }
}

proof fn portion_is_not_negative(total: Units, weights: [Weight], phase: Phase, index: Int) {
  claim portion(total, weights, phase, index) >= 0
}

// A column has a whole event's ink for each exact event in it, and any more is from vague ones.
pub proof fn exact_events_count_in_full(
  axis: Axis,
  window: Interval,
  events: [Interval],
  column: Int,
) {
  require axis.covers(window) and 0 <= column < axis.width

  spec exact_ink = per_event * events.count(event => is_exactly_in(axis, window, event, column))
  claim total_in(axis, window, events, column) >= exact_ink
  claim if every event in events { event.earliest == event.latest } {
    total_in(axis, window, events, column) == exact_ink
  }

  if events.last() is some(event) {
    place = events.size - 1
    exact_events_count_in_full(axis, window, events[..place], column)
    each_event_has_its_own_ink(axis, window, event, phase_of(window, event, place))
  }
}
