import ./axis { Width, tens }
import ./times { Time, nanoseconds }

// The ink of some events, in a window that holds them all.
fn uncut(axis: Axis, events: [Interval]) -> List<Int> {
  earliest = events.map(event => event.earliest).min() else 0
  latest = events.map(event => event.latest).max() else 0
  of_events(axis, Interval { earliest, latest }, events)
}

fn ink_between(earliest: Time, latest: Time) -> List<Int> {
  uncut(tens, [Interval { earliest, latest }])
}

// The part of an event's ink that NOTES.md's gradient has before `position`, from 0 to 1. It's the
// integral of a smoothstep over the first third, a flat top and the mirror image of the first
// third.
fn ideal_ink_before(position: F64) -> F64 {
  if position > 0.5 { return 1 - ideal_ink_before(1 - position) }
  if position > 1.0 / 3.0 { return 0.25 + 1.5 * (position - 1.0 / 3.0) }

  rise = 3 * max(position, 0.0)
  (rise.powi(3) - rise.powi(4) / 2) / 2
}

type Events = List<(u8, u8)> where it.size <= 8

// One event

expect split(per_event, [1, 1, 1], 0) == [333_333_333, 333_333_333, 333_333_334]

test "an event that's exact, or within one column, puts all its ink there" {
  (earliest, latest) = each((30, 30), (39, 39), (30, 39), (34, 35))
  expect ink_between(earliest, latest)[2..5] == [0, per_event, 0]
}

test "a column that's barely in the interval gets little of the ink" {
  columns = ink_between(29, 39)
  expect 0 < columns[2] < per_event / 100
  expect columns[2] + columns[3] == per_event
}

test "two nanoseconds across the edge of a vast column are split evenly" {
  vast = Axis { start: -500_000_000_000_000_000, step: 500_000_000_000_000_000, width: 600 }
  columns = uncut(vast, [Interval { earliest: -1, latest: 0 }])
  expect columns[..3] == [per_event / 2, per_event / 2, 0]
}

test "a gradient rises to a flat top, and falls as it rose" {
  columns = ink_between(1000, 3999)[100..400]
  expect columns[0] < columns[150] / 1000
  for index in 1..100 { expect columns[index - 1] < columns[index] }
  for index in 100..200 { expect (columns[index] - columns[150]).abs() <= 1 }

  // An F32 has about seven digits, and the top is five million units.
  for index in 0..150 { expect (columns[index] - columns[299 - index]).abs() <= 5 }
}

test "any event's ink adds up, stays in its interval and has no spike" (
  event: Interval,
  other: Time,
  width: Width,
) {
  extent = Interval { earliest: min(event.earliest, other), latest: max(event.latest, other) }
  axis = Axis.covering(extent, width)
  columns = uncut(axis, [event])
  expect columns.sum() == per_event

  length = event.latest - event.earliest + 1
  for column, units in columns {
    start = axis.start + i128(column) * axis.step
    if start > event.latest or start + axis.step <= event.earliest { expect units == 0 }

    // No column has more than twice what an even spread would give it.
    expect units * length <= i128(2 * per_event) * axis.step
  }
}

test "a wide gradient follows the ideal curve, wherever its ends fall in their columns" {
  (earliest, length) = (each(100, 101, 105, 109), each(300, 301, 777, 5555))
  for column, units in ink_between(earliest, earliest + length - 1) {
    from = F64(column * 10 - earliest) / F64(length)
    ideal = ideal_ink_before(from + 10 / F64(length)) - ideal_ink_before(from)

    // Weighing a column by its middle is off by a quarter of a percent of the top, at 30 columns.
    top = 1.5 * 10 / F64(length)
    expect (F64(units) / per_event - ideal).abs() <= top / 300
  }
}

test "a narrow gradient has one low hump, and leans neither way" {
  for earliest in 100..110 {
    for length in 1..=120 {
      latest = earliest + length - 1
      columns = ink_between(earliest, latest)[..30]
      top = columns.find_max_by(units => units) else panic("there are columns")
      for column in 1..30 {
        rise = columns[column] - columns[column - 1]
        expect if column <= top { rise >= -1 } else { rise <= 1 }
      }

      // A wide gradient's top is 1.5 times an even spread, and a narrow one's is little more.
      expect columns[top] * length <= 16 * per_event

      // An F32 has about seven digits.
      mirrored = ink_between(299 - latest, 299 - earliest)
      for column, units in columns { expect (units - mirrored[29 - column]).abs() <= 1000 }
    }
  }
}

// Several events

test "a lane's ink is the sum of its events' ink, in any order" {
  (a, b) = (Interval { earliest: 5, latest: 2000 }, Interval { earliest: 777, latest: 5999 })
  (ink_a, ink_b) = (uncut(tens, [a]), uncut(tens, [b]))
  expected = List.filled_by(600, column => ink_a[column] + ink_b[column])
  expect uncut(tens, [a, b]) == expected
  expect uncut(tens, [b, a]) == expected
}

test "a cluster of vague events has no spike at its middle, or where they begin or end" {
  events = List.filled_by(50, index => Interval { earliest: 1000, latest: 3999 - index })
  columns = uncut(tens, events)
  for column in 1..600 {
    // Between two columns of 300, a gradient changes by at most 1.5% of its top.
    expect (columns[column] - columns[column - 1]).abs() <= columns[250] / 60
  }
}

test "an event leaves the same ink among any others as it does alone" (ends: Events) {
  events = ends.map(((a, b)) => nanoseconds(a, b))
  alone = events.map(event => uncut(tens, [event]))
  expect uncut(tens, events) == List.filled_by(600, column => alone.sum(ink => ink[column]))
}

// Events that a window cuts

test "a cut smear has the strength that it had uncut, right up to the window's edges" {
  event = Interval { earliest: 0, latest: 5999 }
  (first, last) = (each(0, 50, 250), each(260, 450, 599))
  whole = uncut(tens, [event])
  window = Interval { earliest: first * 10, latest: last * 10 + 9 }
  for column, units in of_events(tens, window, [event]) {
    // The window's last instant has no area, and that's up to a hundredth of this one's ink.
    expected = if first <= column <= last { whole[column] } else { 0 }
    expect (units - expected).abs() <= expected / 100
  }
}

test "any window's columns follow the ideal curve, and have just the ink that's inside" (
  event: Interval,
  from: u8,
  to: u8,
  halvings: u8,
  width: Width,
) {
  // The window begins somewhere in the event, and may be far shorter than it.
  length = event.latest - event.earliest
  earliest = event.earliest + length * min(from, to) / 255
  span = length * (Int(from) - to).abs() / 255 / 2.pow(Int(halvings) % 40)
  window = Interval { earliest, latest: earliest + span }
  axis = Axis.covering(window, width)
  columns = of_events(axis, window, [event])
  expect columns.sum() == Parts.of(window, event).inside

  for column, units in columns {
    start = max(axis.start_of(column), window.earliest)
    end = min(axis.start_of(column + 1), window.latest + 1)
    if start >= end {
      expect units == 0
    } else if span >= 1000 {
      until_start = ideal_ink_before(F64(start - event.earliest) / F64(length))
      until_end = ideal_ink_before(F64(end - event.earliest) / F64(length))

      // A nanosecond is up to a thousandth of the window, and each end is rounded to a unit.
      top = 1.5 * F64(axis.step) / F64(length) * per_event
      expect (F64(units) - (until_end - until_start) * per_event).abs() <= top / 300 + 2
    }
  }
}

test "many long events with a few units inside aren't heaped on the last pixel, or in stripes" {
  // Each has 1, 15 or 900 units in the window's 600 columns.
  inside = each(1, 15, 900)
  half = i128(4500) * per_event / inside
  events = List.filled(6000, Interval { earliest: -half, latest: half })
  columns = of_events(tens, Interval { earliest: 0, latest: 5999 }, events)
  expect columns.sum() == 6000 * inside
  for units in columns { expect (units - 10 * inside).abs() <= 3 }
}

test "among other events, a cut event's ink moves by a unit at most" (ends: Events, a: u8, b: u8) {
  window = nanoseconds(a, b)
  events = ends.map(((from, to)) => nanoseconds(from, to))
  alone = events.map(event => of_events(tens, window, [event]))
  cut = events.count(event => window.meets(event) and not window.contains(event))
  for column, units in of_events(tens, window, events) {
    expect (units - alone.sum(ink => ink[column])).abs() <= cut
  }
}
