// An event's ink, and how the ends of a window divide it.
import ./gradient
import ./times { Interval, Time }

// The units of ink that every event carries. It's enough to shade the widest axis smoothly.
pub const per_event = 1_000_000_000

pub type Units = Int where 0 <= it <= per_event

// How much of an event's ink is before a window, inside it and after it.
pub data Parts { before: Units, inside: Units, after: Units }

pub fn Parts.of(window: Interval, event: Interval) -> Parts {
  claim never panics
  claim result.before + result.inside + result.after == per_event

  // No part has ink from an event that can't have happened there.
  claim result.before == 0 or event.earliest < window.earliest
  claim result.inside == 0 or (event.earliest <= window.latest and window.earliest <= event.latest)
  claim result.after == 0 or event.latest > window.latest

  // An exact event is wholly in one part.
  claim if event.earliest == event.latest {
    result.before == per_event or result.inside == per_event or result.after == per_event
  }

  before = if event.earliest < window.earliest { ink_until(event, window.earliest) } else { 0 }
  until_end = if event.latest > window.latest { ink_until(event, window.latest) } else { per_event }

  // In a tiny window, a float's error could round the two ends in opposite directions.
  inside = max(until_end - before, 0)
  Parts { before, inside, after: per_event - before - inside }
}

// The ink that an event has up to a time. Rounding to the nearest unit makes a round figure such as
// 0.375 exact, so that it isn't later printed as 0.37.
fn ink_until(event: Interval, at: Time) -> Units {
  if at >= event.latest { return per_event }
  if at <= event.earliest { return 0 }

  // The side that's rounded is the shorter one, so that errors at mirror-image cuts cancel out.
  (passed, remaining) = (at - event.earliest, event.latest - at)
  area = gradient.area_within(F64(min(passed, remaining)) / F64(passed + remaining))
  units = (area * per_event).round().to_int_clamped(0, per_event)
  if passed <= remaining { units } else { per_event - units }
}
