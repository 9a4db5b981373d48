// Shares out each event's ink among the columns of its lane.
import ./axis { Axis }
import ./gradient { Weight }
import ./times { Interval }

// The units of ink that every event carries. It's enough to shade the widest axis smoothly.
pub const per_event = 1_000_000_000

// Returns the ink that a lane's events leave in each column.
pub fn of_events(axis: Axis, events: [Interval]) -> List<Int> {
  require events.all(event => axis.covers(event))
  claim result.size == axis.width
  claim result.sum() == events.size * per_event
  claim every column, units in result {
    units == 0 or any event in events { axis.overlaps(column, event.earliest, event.latest) }
  }

  var columns = List.filled(axis.width, 0)
  for event in events { add_event(edit columns, axis, event) }
  columns
}

fn add_event(edit columns: List<Int>, axis: Axis, event: Interval) {
  require columns.size == axis.width and axis.covers(event)
  claim columns.size == axis.width
  claim columns.sum() == (old columns).sum() + per_event

  // No ink lands outside the interval, and none is taken from another event.
  claim every column, units in columns {
    if axis.overlaps(column, event.earliest, event.latest) {
      units >= (old columns)[column]
    } else {
      units == (old columns)[column]
    }
  }

  // An exact event's ink is all in the column that holds its time.
  claim every column, units in columns {
    if event.earliest == event.latest and axis.overlaps(column, event.earliest, event.latest) {
      units == (old columns)[column] + per_event
    }
  }

  first = axis.column_of(event.earliest)
  for index, share in split(gradient.weights(axis, event)) { columns[first + index] += share }
}

// Splits one event's ink in proportion to the weights. What's left over from each division is
// carried to the next, so nothing is lost to rounding.
fn split(weights: [Weight]) -> List<Int> {
  require weights.size > 0
  claim result.size == weights.size and result.sum() == per_event
  claim every share in result { share >= 0 }

  whole: Int = weights.sum()
  var shares = List<Int>(), carry = 0
  shares.reserve(weights.size)
  for index, weight in weights {
    invariant 0 <= carry < whole
    invariant shares.sum() * whole + carry == per_event * weights[..index].sum()

    due = per_event * weight + carry
    shares.push(due / whole)
    carry = due % whole
  }

  shares
}
