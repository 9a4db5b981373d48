import ./times { stamp }

// Column 3 of this axis holds the times from 30 to 39.
pub const tens = Axis { start: 0, step: 10, width: 600 }

test "a column holds its first nanosecond, and not the next column's" {
  axis = Axis { start: -20, step: 10, width: 600 }
  expect axis.column_of(-20) == 0
  expect axis.column_of(-11) == 0
  expect axis.column_of(-10) == 1
  expect axis.column_of(5979) == 599
}

test "the events stay clear of both edges" (extent: Interval, width: Width) {
  axis = Axis.covering(extent, width)
  expect axis.column_of(extent.earliest) >= padding
  expect axis.column_of(extent.latest) < width - padding
}

test "a minute, or all of history, fills the axis" {
  earliest = stamp(each("9999-12-31T23:59:00Z", "0000-01-01T00:00:00Z")).time
  latest = stamp("9999-12-31T23:59:59.999999999Z").time
  axis = Axis.covering(Interval { earliest, latest }, 600)
  expect (axis.column_of(earliest), axis.column_of(latest)) == (12, 587)
}

test "a single instant is in the middle" {
  expect Axis.covering(Interval { earliest: 7, latest: 7 }, 1000).column_of(7) == 500
}
