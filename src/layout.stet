// Where things are across the picture. From left to right it has a margin, the names, the `before`
// figures, the axis with the bands above it, the `after` figures, the shifts and another margin.
import ./axis { Width }
import ./canvas { text_width }
import ./captions
import ./counts
import ./ink
import ./marks { Mark }
import ./plot { Plot }
import ./timeline { Timeline }
import ./window { Window }

// Sizes are in pixels.
pub const margin = 16
pub const label_gap = 10

pub data Layout {
  left: Int,          // where the axis and the bands begin
  width: Int,         // of the whole picture
  marks: List<Mark>,  // the times that are labeled
  name_gap: Size,     // from the names to the axis, with the `before` figures in it
  shift_gap: Size,    // from the axis to the shifts, with the `after` figures in it
}

pub fn Layout.of(plot: Plot) -> Layout {
  time_marks = marks.along(plot.axis)
  (left_overhang, right_overhang) = label_overhangs(time_marks, plot.axis.width)

  // Nothing to the left of the axis depends on the shifts.
  name_gap = label_gap + before_figures_width(plot.lanes.map(lane => lane.counts.events))
  names_width = widest(plot.lanes.map(lane => lane.service))
  left = margin + max(names_width + name_gap, left_overhang)

  // To its right, the picture has only the room that it needs.
  after_figures_width = padded_width(plot.lanes.map(captions.after_figure))
  shift_gap = max(after_figures_width, label_gap)
  shifts_width = widest(plot.lanes.map(captions.shift_label))
  used_width = if shifts_width == 0 { after_figures_width } else { shift_gap + shifts_width }
  right = left + plot.axis.width + max(used_width, right_overhang)

  width = max(right, left + text_width(captions.title(plot))) + margin
  Layout { left, width, marks: time_marks, name_gap, shift_gap }
}

// The width that the `before` figures would need if all of a lane's events were before the window.
// Every picture keeps it, since a shift could take them there.
fn before_figures_width(event_counts: [Int]) -> Size {
  padded_width([counts.figure((event_counts.max() else 0) * ink.per_event)])
}

// How far the times' labels stick out past each end of the axis, as each is centered on its mark.
fn label_overhangs(time_marks: [Mark], axis_width: Width) -> (Int, Int) {
  var left = 0, right = 0
  for mark in time_marks {
    half_width = widest(mark.label) / 2
    left = max(left, half_width - mark.column)
    right = max(right, mark.column + half_width - axis_width)
  }

  (left, right)
}

// The width that holds any of these figures with a gap on each side, or 0 if they're all empty.
fn padded_width(figures: [Text]) -> Size {
  width = widest(figures)
  if width == 0 { 0 } else { width + 2 * label_gap }
}

fn widest(texts: [Text]) -> Int { texts.map(text => text_width(text)).max() else 0 }

// A shift keeps the window, the lanes and how many events each has. So it can't move the axis or
// the bands, which all begin at `left`.
pub proof fn no_shift_moves_the_axis(
  plain: Timeline,
  moved: Timeline,
  window: Window,
  width: Width,
) {
  require moved.lanes.keys() == plain.lanes.keys()
  require every service, events in moved.lanes { events.size == plain.lanes[service].size }

  claim if Layout.of(Plot.of(plain, window, width)) returns plain_layout
      and Layout.of(Plot.of(moved, window, width)) returns moved_layout {
    moved_layout.left == plain_layout.left
  }

  if Plot.of(plain, window, width) returns plain_plot
      and Plot.of(moved, window, width) returns moved_plot {
    prove moved_plot.lanes.map(lane => lane.service) == plain_plot.lanes.map(lane => lane.service)
    prove moved_plot.lanes.map(lane => lane.counts.events)
      == plain_plot.lanes.map(lane => lane.counts.events)
  }
}
