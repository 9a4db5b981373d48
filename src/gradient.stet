// The shape of an event's gradient. It only proposes weights, and ink.stet shares out the ink by
// them, so no rounding here can lose any ink or spill it.
import shading { smoothstep }
import ./axis { Axis }
import ./times { Interval }

const max_weight = 1_000_000_000

// The part of an interval, at each end, over which the gradient fades.
const fade: F32 = 1.0 / 3.0

// A weight is never 0, so that there's always somewhere to put the ink.
pub type Weight = Int where 1 <= it <= max_weight

// How dense the ink is, from 0 to 1, as `position` goes from 0 to 1 across an interval. The top is
// flat, because a peak would suggest a likeliest time that nobody knows.
fn density(position: F32) -> F32 {
  smoothstep(0, fade, position) * smoothstep(1, 1 - fade, position)
}

// The fraction of the area under `density` that's before a position. Each fading third has a
// quarter. This needs an F64, since it has to be right to a billionth.
pub fn area_before(position: F64) -> F64 {
  if position > 0.5 { return 1 - area_before(1 - position) }

  thirds = 3 * position
  if thirds < 1 { thirds.powi(3) / 2 - thirds.powi(4) / 4 } else { thirds / 2 - 0.25 }
}

// Weighs the stretch between two positions in an interval.
fn weigh(from: F64, to: F64) -> Weight {
  area = (to - from) * F64(density(F32((from + to) / 2)))
  (area * max_weight).to_int_clamped(1, max_weight)
}

// Returns a weight for each column that the event's interval touches, from left to right. A column
// that's partly outside the interval is weighed by the part that's inside.
pub fn weights(axis: Axis, event: Interval) -> List<Weight> {
  require axis.covers(event)
  claim result.size == axis.column_of(event.latest) - axis.column_of(event.earliest) + 1

  first = axis.column_of(event.earliest)
  count = axis.column_of(event.latest) - first + 1

  // Positions are measured from the first column's right edge, which is inside the interval if it
  // matters at all. Its left edge may be so far away that a float would lose the whole interval.
  length = F64(event.latest - event.earliest + 1)
  first_edge = F64(axis.start_of(first + 1) - event.earliest) / length
  column_length = F64(axis.step) / length

  List.filled_by(count, index => {
    from = if index == 0 { 0.0 } else { first_edge + F64(index - 1) * column_length }
    to = if index == count - 1 { 1.0 } else { first_edge + F64(index) * column_length }
    weigh(from, to)
  })
}
