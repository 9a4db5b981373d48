// Times, and the intervals that events are known to lie in.
import time

pub const millisecond = 1_000_000
pub const second = 1000 * millisecond

// Nanoseconds since 1970, in the years 0 to 9999 that RFC 3339 can write. A Moment would drop the
// nanoseconds that some logs have, and so move their events.
pub type Time = i128 where -62_167_219_200_000_000_000 <= it < 253_402_300_800_000_000_000

// Both ends are included.
pub data Interval { earliest: Time, latest: Time } where earliest <= latest

// Reads an RFC 3339 timestamp, such as 2027-01-07T14:03:20.5Z.
pub fn parse(text: Str) -> Time? {
  timestamp = time.Timestamp.parse(text) catch _ { return none }
  (seconds, nanoseconds) = timestamp.to_parts()
  i128(seconds) * second + nanoseconds
}

pub fn Interval.is_exact(self) -> Bool { @earliest == @latest }

expect parse("1970-01-01T00:00:01.000000002Z") == 1_000_000_002
expect parse("1970-01-01T01:00:00+01:00") == 0
expect parse("1969-12-31T23:59:59.5Z") == -500_000_000
expect parse("1970-01-01T00:00:00") is none
expect parse("1970-01-01T00:00:00.0000000019Z") == 1
expect parse("2016-12-31T23:59:60.5Z") == 1_483_228_800_500_000_000
