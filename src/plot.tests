// Column 3 of this axis holds the times from 30 to 39.
const tens = Axis { start: 0, step: 10, width: 600 }

test "a vague event isn't exact, even if it fits in one column" {
  (earliest, latest) = each((30, 31), (30, 39), (39, 40))
  lane = Lane.of(tens, "web", [Interval { earliest, latest }])
  expect lane.exact_ink == List.filled(600, 0)
}

test "each exact event in a column adds to its tick, and the smear around them doesn't" {
  lane = Lane.of(tens, "web", [
    Interval { earliest: 30, latest: 30 },
    Interval { earliest: 0, latest: 99 },
    Interval { earliest: 39, latest: 39 },
    Interval { earliest: 40, latest: 40 },
  ])

  expect lane.exact_ink[2..6] == [0, 2 * ink.per_event, ink.per_event, 0]
}
