// Times, and the intervals that events are known to lie in.
import time

pub const millisecond = 1_000_000
pub const second = 1000 * millisecond

// Nanoseconds since 1970, in the years 0 to 9999 that RFC 3339 can write. A Moment would drop the
// nanoseconds that some logs have, and so move their events.
pub type CalendarTime = i128 where calendar_start <= it < calendar_end
const calendar_start: i128 = -62_167_219_200_000_000_000
const calendar_end: i128 = 253_402_300_800_000_000_000

// The nanoseconds that are added to a service's times, to correct its clock.
pub type Shift = Int where -max_shift <= it <= max_shift
const max_shift = 86_400 * second

// A time that an event may have. A shift can take one out of the calendar's years.
pub type Time = i128 where calendar_start - max_shift <= it < calendar_end + max_shift

// Both ends are included.
pub data Interval { earliest: Time, latest: Time } where earliest <= latest

// A time as it was written. The axis has no leap seconds, so if it's in one, `time` is in the next.
pub data Stamp { time: Time, is_leap: Bool } where not is_leap or Time.of(time - second) is not none

// Reads an RFC 3339 timestamp, such as 2027-01-07T14:03:20.5Z.
pub fn parse(text: Str) -> Stamp? {
  timestamp = time.Timestamp.parse(text) catch _ { return none }
  (seconds, nanoseconds) = timestamp.to_parts()

  // The seconds are always at this place in the text, and no offset changes them.
  is_leap = text.bytes[17..19] == "60".bytes
  at = i128(seconds) * second + nanoseconds

  // With an offset, a leap second can be the last of the year before 0.
  if is_leap and CalendarTime.of(at - second) is none { return none }

  Stamp { time: at, is_leap }
}

// The message for an option or a column that `parse` can't read.
pub fn not_a_time(name: Str) -> Text { "{name} isn't a time such as 2027-01-07T14:03:20.5Z" }

// A number for the second that a stamp is in. They're in order, and a leap second has its own.
fn Stamp.second_number(self) -> i128 {
  2 * @time.floor_div(second) - if @is_leap { 1 } else { 0 }
}

fn Stamp.is_after(self, other: Stamp) -> Bool {
  (@second_number(), @time) > (other.second_number(), other.time)
}

// Returns none if `earliest` is after `latest`.
pub fn Interval.between(earliest: Stamp, latest: Stamp) -> Interval? {
  claim never panics
  claim (result is none) == earliest.is_after(latest)

  // A vague event never becomes a tick, and only a time in a leap second is moved.
  claim if result is some(event) {
    event.is_exact() == (earliest == latest)
      and (earliest.is_leap or event.earliest == earliest.time)
      and event.latest == latest.time
  }

  if earliest.is_after(latest) { return none }

  // An event that runs on past its leap second begins in the second before, to keep its length.
  outlasts_leap = earliest.is_leap and latest.second_number() > earliest.second_number()
  Interval { earliest: earliest.time - if outlasts_leap { second } else { 0 }, latest: latest.time }
}

pub fn Interval.is_in_calendar(self) -> Bool {
  calendar_start <= @earliest and @latest < calendar_end
}

// Only times as they were read have room for any shift.
pub fn Interval.shifted(self, shift: Shift) -> Interval {
  require @is_in_calendar()
  claim never panics

  Interval { earliest: @earliest + shift, latest: @latest + shift }
}

pub fn Interval.is_exact(self) -> Bool { @earliest == @latest }

pub fn Interval.contains(self, other: Interval) -> Bool {
  @earliest <= other.earliest and other.latest <= @latest
}

// Whether any time is in both.
pub fn Interval.meets(self, other: Interval) -> Bool {
  @earliest <= other.latest and other.earliest <= @latest
}

pub fn Interval.overlap(self, other: Interval) -> Interval {
  require @meets(other)

  Interval { earliest: max(@earliest, other.earliest), latest: min(@latest, other.latest) }
}

expect parse("1970-01-01T00:00:01.000000002Z")?.time == 1_000_000_002
expect parse("1970-01-01T01:00:00+01:00")?.time == 0
expect parse("1969-12-31T23:59:59.5Z")?.time == -500_000_000
expect parse("1970-01-01T00:00:00") is none
expect parse("1970-01-01T00:00:00.0000000019Z")?.time == 1
expect parse("2016-12-31T23:59:60.5Z") == Stamp { time: 1_483_228_800_500_000_000, is_leap: true }
