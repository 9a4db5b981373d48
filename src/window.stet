// The stretch of time that's drawn or counted.
import ./timeline { Timeline }
import ./times { Interval, Stamp }

// `is_chosen` says whether the user gave either end. Neither is ever shifted, so both have dates.
pub data Window { span: Interval, is_chosen: Bool } where span.is_in_calendar()

pub type Refusal = no_events | backward

// An end that's left out is the earliest, or latest, time of any event, before any is shifted.
pub fn Window.of(timeline: Timeline, from: Stamp?, to: Stamp?) -> Window {
  claim (fails Refusal.no_events) == every _, events in timeline.lanes { events.is_empty() }
  claim if from is none and to is none { never (fails Refusal.backward) }
  claim if succeeds { result.is_chosen == (from is not none or to is not none) }

  // With both ends, it's the interval of a row that has those times.
  claim if succeeds and from is some(earliest) and to is some(latest) {
    Interval.between(earliest, latest) == result.span
  }

  // An end that's left out cuts off no event.
  claim if succeeds {
    every _, events in timeline.lanes {
      every event in events {
        (from is not none or result.span.earliest <= event.earliest)
          and (to is not none or event.latest <= result.span.latest)
      }
    }
  }

  extent = timeline.extent() else fail Refusal.no_events
  end = to else Stamp { time: extent.latest, is_leap: false }
  span = if from is some(start) {
    Interval.between(start, end) else fail Refusal.backward
  } else {
    // The first event may be in the same leap second as `to`, so compare them as they're drawn.
    if extent.earliest > end.time { fail Refusal.backward }
    Interval { earliest: extent.earliest, latest: end.time }
  }

  Window { span, is_chosen: from is not none or to is not none }
}
