// Counts what a window holds of each lane, and writes those figures as CSV.
import decimal
import ./ink { Parts }
import ./timeline { Timeline }
import ./times { Interval }

pub data Counts {
  events: Int,
  certain: Int,   // events whose whole interval is in the window
  possible: Int,  // events with any time in it
  before: Int,    // units of ink, as are the next two
  inside: Int,
  after: Int,

  // Whether any event has a time on that side. It may have too little there for a unit of ink.
  reaches_before: Bool,
  reaches_after: Bool,
}

pub fn Counts.of(window: Interval, events: [Interval]) -> Counts {
  claim result.events == events.size
  claim result.certain
    == events.count(event => window.earliest <= event.earliest and event.latest <= window.latest)
  claim result.possible == events.count(
    event => max(window.earliest, event.earliest) <= min(window.latest, event.latest)
  )

  // Each part is the sum of the events' own, so no ink is lost or counted twice.
  claim result.before == events.sum(event => Parts.of(window, event).before)
  claim result.inside == events.sum(event => Parts.of(window, event).inside)
  claim result.before + result.inside + result.after == events.size * ink.per_event

  // The ink inside is never less than what's certain, or more than what's possible.
  claim result.certain * ink.per_event <= result.inside <= result.possible * ink.per_event

  // Any ink that's outside the window is on a side that's known to be reached.
  claim result.reaches_before or result.before == 0
  claim result.reaches_after or result.after == 0

  Counts {
    events: events.size,
    certain: events.count(event => window.contains(event)),
    possible: events.count(event => window.meets(event)),
    before: events.sum(event => Int(Parts.of(window, event).before)),
    inside: events.sum(event => Int(Parts.of(window, event).inside)),
    after: events.sum(event => Int(Parts.of(window, event).after)),
    reaches_before: events.any(event => event.earliest < window.earliest),
    reaches_after: events.any(event => event.latest > window.latest),
  }
}

// Writes units of ink as events' worth, to two decimals.
pub fn figure(units: Int) -> Text { decimal.text(hundredths(units), 2) }

fn hundredths(units: Int) -> Int {
  require units >= 0

  // It's the nearest, and a half goes up.
  claim (2 * result - 1) * ink.per_event <= 200 * units < (2 * result + 1) * ink.per_event

  hundredth = ink.per_event / 100
  (units + hundredth / 2) / hundredth
}

// Returns a header, and then a row for each lane.
pub fn to_csv(timeline: Timeline, window: Interval) -> Text {
  var text = "service,events,certain,possible,before,inside,after\n"
  for service, events in timeline.lanes {
    counts = Counts.of(window, events)
    text.add("{cell(service)},{counts.events},{counts.certain},{counts.possible},")
    text.add("{figure(counts.before)},{figure(counts.inside)},{figure(counts.after)}\n")
  }

  text
}

const needs_quotes = ascii_set(",\"\n\r")

// A `csv.Writer` would quote some other names too, such as `\.`.
fn cell(name: Str) -> Text {
  if name.find_in(needs_quotes) is none { name } else { "\"{name.replace("\"", "\"\"")}\"" }
}
