// Draws a plot as a PPM image, in strips from the top down. layout.stet places things across them.
import ./canvas { Canvas, text_height, text_width }
import ./captions
import ./layout { Layout, label_gap, margin }
import ./legend
import ./palette { Pixel, Scale }
import ./plot { Lane, Plot }

// Sizes are in pixels. A lane has a band for its ink, and a tick reaches past the band on both
// sides, so that it stands out even in a dark smear.
const title_height = 2 * margin + text_height
const band_height = 36
const tick_overhang = 7
const lane_height = 60
const band_top = (lane_height - band_height) / 2
const text_top = (lane_height - text_height) / 2
const mark_height = 8
const line_height = text_height + 4
const axis_height = mark_height + 4 + 2 * line_height + margin
const notes_height = captions.notes.size * line_height + margin

// Passes `add` the image a strip at a time, so that it's never all in memory.
pub fn write_ppm<E>(plot: Plot, add: fn([u8]) fails E) {
  // The lanes and the key all share one scale, which is set by the whole plot.
  claim before draw_lane(_, used, _) { used == Scale.new(plot.axis.width, plot.fullest_column()) }
  claim before legend.draw(_, _, used) { used == Scale.new(plot.axis.width, plot.fullest_column()) }

  // Each lane is drawn once, in order, and so is the key.
  claim before draw_lane(_, _, drawn) { plot.lanes.get(draw_lane.calls.size) == drawn }
  claim if succeeds {
    draw_lane.calls.size == plot.lanes.size and legend.draw.calls.size == 1
  }

  layout = Layout.of(plot)
  scale = Scale.new(plot.axis.width, plot.fullest_column())
  height = title_height
    + plot.lanes.size * lane_height
    + axis_height
    + legend.height
    + if plot.shows_window() { notes_height } else { 0 }
  add("P6\n{layout.width} {height}\n255\n")
  add(draw_title(layout, plot).bytes)
  for lane in plot.lanes { add(draw_lane(layout, scale, lane).bytes) }
  add(draw_axis(layout, plot.axis.width).bytes)
  add(legend.draw(layout.width, layout.left, scale).bytes)
  if plot.shows_window() { add(draw_notes(layout).bytes) }
}

fn draw_title(layout: Layout, plot: Plot) -> Canvas {
  var canvas = Canvas.new(layout.width, title_height)
  canvas.write(layout.left, margin, captions.title(plot), palette.text)
  canvas
}

fn draw_lane(layout: Layout, scale: Scale, lane: Lane) -> Canvas {
  proved require every units in lane.ink { units <= scale.peak }
  claim result.width == layout.width and result.height == lane_height
  claim every column in 0..lane.ink.size {
    shows_ink(result, layout.left + column, scale, lane, column)
  }

  // Nobody can take a place where an event may have happened for a blank one.
  claim every column, is_possible in lane.is_possible {
    every y in band_top..band_top + band_height {
      red = result.pixel(layout.left + column, y)[0]
      if is_possible { red + 12 <= palette.blank_lane[0] }
    }
  }

  var canvas = draw_guides(layout)
  draw_ink(edit canvas, layout.left, scale, lane)
  draw_captions(edit canvas, layout, lane)
  canvas
}

// Returns a lane's strip with just its guides. They're only drawn between the lanes, where they
// can't be taken for ink.
fn draw_guides(layout: Layout) -> Canvas {
  claim result.width == layout.width and result.height == lane_height
  claim has_only_guides_from(result, layout.left)

  var canvas = Canvas.new(layout.width, lane_height)
  guide_height = band_top - tick_overhang - 1
  for mark in layout.marks {
    invariant has_only_guides_from(canvas, layout.left)

    for top in [0, lane_height - guide_height] {
      canvas.fill(layout.left + mark.column, top, 1, guide_height, palette.guide)
    }
  }

  canvas
}

// Draws the band, and the ticks that reach past it.
fn draw_ink(edit canvas: Canvas, left: Int, scale: Scale, lane: Lane) {
  proved require canvas.height == lane_height and has_only_guides_from(canvas, left)
  claim canvas.width == (old canvas).width and canvas.height == lane_height
  claim every column in 0..lane.ink.size {
    0 <= left + column < canvas.width and shows_ink(canvas, left + column, scale, lane, column)
  }

  for column, units in lane.ink {
    invariant has_only_guides_from(canvas, left + column)
    invariant every done in 0..column {
      0 <= left + done < canvas.width and shows_ink(canvas, left + done, scale, lane, done)
    }

    x = left + column
    if lane.exact_ink[column] > 0 {
      tick_color = scale.color(lane.exact_ink[column])
      canvas.fill(x, band_top - tick_overhang, 1, band_height + 2 * tick_overhang, tick_color)
    }

    color: Pixel = if lane.is_possible[column] { scale.color(units) } else { palette.blank_lane }
    canvas.fill(x, band_top, 1, band_height, color)
  }
}

// Writes the name and the `before` figure to the left of the band, and the rest to its right.
fn draw_captions(edit canvas: Canvas, layout: Layout, lane: Lane) {
  claim canvas.width == (old canvas).width and canvas.height == (old canvas).height
  claim every x in max(layout.left, 0)..min(layout.left + lane.ink.size, canvas.width) {
    every y in 0..canvas.height { canvas.pixel(x, y) == (old canvas).pixel(x, y) }
  }

  (left, right) = (layout.left, layout.left + lane.ink.size)
  (name, figure) = (lane.service, captions.before_figure(lane))
  canvas.write(left - layout.name_gap - text_width(name), text_top, name, palette.text)
  canvas.write(left - label_gap - text_width(figure), text_top, figure, palette.text)
  canvas.write(right + label_gap, text_top, captions.after_figure(lane), palette.text)
  canvas.write(right + layout.shift_gap, text_top, captions.shift_label(lane), palette.text)
}

fn draw_axis(layout: Layout, axis_width: Int) -> Canvas {
  var canvas = Canvas.new(layout.width, axis_height)
  canvas.fill(layout.left, 0, axis_width, 1, palette.text)
  for mark in layout.marks {
    x = layout.left + mark.column
    canvas.fill(x, 0, 1, mark_height, palette.text)
    for index, line in mark.label {
      canvas.write_centered(x, mark_height + 4 + index * line_height, line, palette.text)
    }
  }

  canvas
}

fn draw_notes(layout: Layout) -> Canvas {
  var canvas = Canvas.new(layout.width, notes_height)
  for index, line in captions.notes {
    canvas.write(layout.left, index * line_height, line, palette.text)
  }

  canvas
}

// Whether the pixels at `x` show a column's ink: all of it in the band, and the exact part in a
// tick that reaches past the band. The rest of them are the bare page, or a guide.
spec fn shows_ink(canvas: Canvas, x: Int, scale: Scale, lane: Lane, column: Int) -> Bool {
  (units, exact_units) = (lane.ink[column], lane.exact_ink[column])
  every y in 0..lane_height {
    color = canvas.pixel(x, y)
    if band_top <= y < band_top + band_height {
      color == if lane.is_possible[column] { scale.color(units) } else { palette.blank_lane }
    } else if band_top - tick_overhang <= y < band_top + band_height + tick_overhang {
      color == if exact_units > 0 { scale.color(exact_units) } else { palette.page }
    } else {
      color == palette.page or color == palette.guide
    }
  }
}

// Whether a lane has nothing but guides from `left` on.
spec fn has_only_guides_from(canvas: Canvas, left: Int) -> Bool {
  every x in max(left, 0)..canvas.width {
    every y in 0..lane_height {
      is_in_tick = band_top - tick_overhang <= y < band_top + band_height + tick_overhang
      canvas.pixel(x, y) == palette.page or (canvas.pixel(x, y) == palette.guide and not is_in_tick)
    }
  }
}
