fn parts(window: (Time, Time), event: (Time, Time)) -> (Int, Int, Int) {
  Parts { before, inside, after } = Parts.of(
    Interval { earliest: window.0, latest: window.1 },
    Interval { earliest: event.0, latest: event.1 },
  )

  (before, inside, after)
}

test "a quarter of the ink is in each fading third, however long the event is" {
  third = each(1, times.millisecond, times.second, 3_000_000_000 * times.second)
  expect parts((third, 2 * i128(third)), (0, 3 * i128(third)))
    == (per_event / 4, per_event / 2, per_event / 4)
}

test "an exact event is inside a window even at its ends" {
  expect parts((10, 20), (9, 9)) == (per_event, 0, 0)
  expect parts((10, 20), each((10, 10), (20, 20))) == (0, per_event, 0)
  expect parts((10, 10), (10, 10)) == (0, per_event, 0)
  expect parts((10, 20), (21, 21)) == (0, 0, per_event)
}

test "an instant has none of a vague event's ink" {
  expect parts((10, 20), (9, 10)) == (per_event, 0, 0)
  expect parts((10, 20), (20, 21)) == (0, 0, per_event)
  expect parts((10, 10), (0, 20)) == (per_event / 2, 0, per_event / 2)
}

// The ink before `at` in an event from 0 to `length`, as a numerator over 4 * length^4.
fn exact_area(at: i128, length: i128) -> i128 {
  cube = length * length * length
  if 2 * at > length { return 4 * cube * length - exact_area(length - at, length) }
  if 3 * at > length { return (6 * at - length) * cube }

  27 * at * at * at * (2 * length - 3 * at)
}

test "each cut is at the unit that's nearest to the exact area" (
  a: u16,
  b: u16,
  c: u16,
  unit: u32,
) {
  [from, to, length] = [i128(a), i128(b), i128(c) + 1].sorted() else panic("there are three")
  scale = i128(unit) + 1
  (before, _, after) = parts((from * scale, to * scale), (0, length * scale))
  whole = 4 * length * length * length * length
  for (units, at) in [(before, from), (after, length - to)] {
    // A float may take an area that's within a millionth of half a unit either way.
    error = (units * whole - per_event * exact_area(at, length)).abs()
    expect error <= whole / 2 + whole / 1_000_000
  }
}
