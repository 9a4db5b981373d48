import ./axis { Width }
import ./times { Time }

// Column 3 of this axis holds the times from 30 to 39.
const tens = Axis { start: 0, step: 10, width: 600 }

fn ink_between(earliest: Time, latest: Time) -> List<Int> {
  of_events(tens, [Interval { earliest, latest }])
}

expect split([1, 1, 1]) == [333_333_333, 333_333_333, 333_333_334]

test "an event that's exact, or within one column, puts all its ink there" {
  (earliest, latest) = each((30, 30), (39, 39), (30, 39), (34, 35))
  expect ink_between(earliest, latest)[2..5] == [0, per_event, 0]
}

test "a column that's barely in the interval gets little of the ink" {
  columns = ink_between(29, 39)
  expect 0 < columns[2] < per_event / 100
  expect columns[2] + columns[3] == per_event
}

test "two nanoseconds across the edge of a vast column are split evenly" {
  vast = Axis { start: -500_000_000_000_000_000, step: 500_000_000_000_000_000, width: 600 }
  columns = of_events(vast, [Interval { earliest: -1, latest: 0 }])
  expect columns[..3] == [per_event / 2, per_event / 2, 0]
}

test "a gradient rises to a flat top, and falls as it rose" {
  columns = ink_between(1000, 3999)[100..400]
  expect columns[0] < columns[150] / 1000
  for index in 1..100 { expect columns[index - 1] < columns[index] }
  for index in 100..200 { expect (columns[index] - columns[150]).abs() <= 1 }

  // An F32 has about seven digits, and the top is five million units.
  for index in 0..150 { expect (columns[index] - columns[299 - index]).abs() <= 5 }
}

test "any event's ink adds up, stays in its interval and has no spike" (
  event: Interval,
  other: Time,
  width: Width,
) {
  extent = Interval { earliest: min(event.earliest, other), latest: max(event.latest, other) }
  axis = Axis.covering(extent, width)
  columns = of_events(axis, [event])
  expect columns.sum() == per_event

  length = event.latest - event.earliest + 1
  for column, units in columns {
    start = axis.start + i128(column) * axis.step
    if start > event.latest or start + axis.step <= event.earliest { expect units == 0 }

    // No column has more than twice what an even spread would give it.
    expect units * length <= i128(2 * per_event) * axis.step
  }
}

test "a lane's ink is the sum of its events' ink, in any order" {
  (a, b) = (Interval { earliest: 5, latest: 2000 }, Interval { earliest: 777, latest: 5999 })
  (ink_a, ink_b) = (of_events(tens, [a]), of_events(tens, [b]))
  expected = List.filled_by(600, column => ink_a[column] + ink_b[column])
  expect of_events(tens, [a, b]) == expected
  expect of_events(tens, [b, a]) == expected
}
