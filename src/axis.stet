// The time axis, which says what stretch of time each column of pixels holds.
import ./times { Interval, Time }

pub const max_width = 20_000

// The blank columns at each end, which keep the first and last events clear of the edges.
const padding = 12

// The narrowest axis still has room for a labeled time.
pub type Width = Int where 600 <= it <= max_width

// These ranges hold any axis that covers the years 0 to 9999.
type Start = i128 where -100_000_000_000_000_000_000 <= it <= 300_000_000_000_000_000_000
type Step = Int where 1 <= it <= 600_000_000_000_000_000

// Each column holds `step` nanoseconds, and the first one begins at `start`. Since those are whole
// numbers, no rounding can put a time in the wrong column.
pub data Axis { start: Start, step: Step, width: Width }

// Returns an axis that has `extent` in its middle.
pub fn Axis.covering(extent: Interval, width: Width) -> Axis {
  claim result.width == width and result.covers(extent)

  span = extent.latest - extent.earliest

  // A single instant suggests no scale, so it's shown with about a second around it.
  step = if span == 0 { times.millisecond } else { Int(span / (width - 2 * padding)) + 1 }
  spare = i128(step) * width - span
  Axis { start: extent.earliest - spare / 2, step, width }
}

// The first time that a column holds.
pub fn Axis.start_of(self, column: Int) -> i128 { @start + i128(@step) * column }

// The first time after the last column.
pub fn Axis.end(self) -> i128 { @start_of(@width) }

pub fn Axis.covers(self, interval: Interval) -> Bool {
  claim result == (@start <= interval.earliest and interval.latest < @start + @width * @step)

  @start <= interval.earliest and interval.latest < @end()
}

// Whether a column holds any time from `earliest` to `latest`.
pub spec fn Axis.overlaps(self, column: Int, earliest: Int, latest: Int) -> Bool {
  @start + column * @step <= latest and earliest < @start + (column + 1) * @step
}

// Returns the column that holds a time.
pub fn Axis.column_of(self, at: Time) -> Int {
  require @start <= at < @end()
  claim 0 <= result < @width and @overlaps(result, at, at)

  Int((at - @start) / @step)
}
