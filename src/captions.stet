// The words and figures in the picture, but for those of the axis and the key.
import ./counts
import ./marks
import ./plot { Lane, Plot }
import ./shift

pub fn title(plot: Plot) -> Text {
  events = plot.lanes.sum(lane => lane.counts.events).with_noun("event", "events")
  if not plot.shows_window() { return "{events}, with times in UTC" }

  possible = plot.lanes.sum(lane => lane.counts.possible).with_commas()
  from = marks.date_and_time(plot.window.span.earliest)
  to = marks.date_and_time(plot.window.span.latest)
  "{possible} of {events} may be in the window from {from} to {to} UTC"
}

// Each of these is empty if no event reaches that side of the window.
pub fn before_figure(lane: Lane) -> Text {
  if lane.counts.reaches_before { counts.figure(lane.counts.before) } else { "" }
}

pub fn after_figure(lane: Lane) -> Text {
  if lane.counts.reaches_after { counts.figure(lane.counts.after) } else { "" }
}

// This is empty unless the service's clock was corrected.
pub fn shift_label(lane: Lane) -> Text {
  if lane.shift == 0 { "" } else { "({shift.text(lane.shift)} s)" }
}

// What a window's picture says about the figures. Each line fits under the narrowest axis.
pub const notes = [
  "left of a lane: events' worth before the window",
  "right of a lane: events' worth after the window",
]
