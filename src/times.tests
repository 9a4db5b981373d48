// Short ways to write times and intervals, for other tests.

pub fn stamp(text: Str) -> Stamp { parse(text) else panic("it's a valid time") }

// Each of these is the interval between two times since 1970, which may come in either order.
pub fn nanoseconds(a: Time, b: Time) -> Interval {
  Interval { earliest: min(a, b), latest: max(a, b) }
}

pub fn milliseconds(a: Int, b: Int) -> Interval { nanoseconds(a * millisecond, b * millisecond) }

pub fn seconds(a: Int, b: Int) -> Interval { nanoseconds(a * second, b * second) }
