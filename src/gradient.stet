// The shape of an event's gradient. It only proposes weights, and shares.stet shares out the ink by
// them, so no rounding here can lose any ink or spill it.
import shading { smoothstep }
import ./axis { Axis }
import ./times { Interval }

const max_weight = 1_000_000_000

// The part of an interval, at each end, over which the gradient fades.
const fade: F32 = 1.0 / 3.0

// A weight is never 0, so that there's always somewhere to put the ink.
pub type Weight = Int where 1 <= it <= max_weight

// How dense the ink is, from 0 to 1, as `position` goes from 0 to 1 across an interval. The top is
// flat, because a peak would suggest a likeliest time that nobody knows.
fn density(position: F32) -> F32 {
  smoothstep(0, fade, position) * smoothstep(1, 1 - fade, position)
}

// The fraction of the area under `density` that's within a distance of either end, for a distance
// of up to a half. Each fading third has a quarter. An F32 wouldn't be right to a billionth.
pub fn area_within(distance: F64) -> F64 {
  thirds = 3 * distance
  if thirds < 1 { thirds.powi(3) / 2 - thirds.powi(4) / 4 } else { thirds / 2 - 0.25 }
}

// Weighs a stretch by its length, and by the position of its middle in the event's interval.
fn weigh(length: F64, middle: F64) -> Weight {
  area = length * F64(density(F32(middle)))
  (area * max_weight).to_int_clamped(1, max_weight)
}

// Returns a weight for each column that `shown` touches, from left to right. That's all or part of
// the event's interval. A column that's partly outside it is weighed by the part that's inside.
pub fn weights(axis: Axis, event: Interval, shown: Interval) -> List<Weight> {
  require axis.covers(shown)
  claim result.size == axis.column_of(shown.latest) - axis.column_of(shown.earliest) + 1

  first = axis.column_of(shown.earliest)
  count = axis.column_of(shown.latest) - first + 1

  // Positions are measured from the first column's right edge, which is inside the interval if it
  // matters at all. Its left edge may be so far away that a float would lose the whole interval.
  length = F64(shown.latest - shown.earliest + 1)
  first_edge = F64(axis.start_of(first + 1) - shown.earliest) / length
  column_length = F64(axis.step) / length

  // They go from 0 to 1 across what's shown, but the density is that of the whole event's gradient.
  whole_length = F64(event.latest - event.earliest + 1)
  hidden_part = F64(shown.earliest - event.earliest) / whole_length
  shown_part = length / whole_length

  List.filled_by(count, index => {
    from = if index == 0 { 0.0 } else { first_edge + F64(index - 1) * column_length }
    to = if index == count - 1 { 1.0 } else { first_edge + F64(index) * column_length }
    weigh(to - from, hidden_part + shown_part * ((from + to) / 2))
  })
}
