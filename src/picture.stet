// Draws a plot as a PPM image.
import ./canvas { Canvas, text_height, text_width }
import ./palette { Scale }
import ./plot { Lane, Plot }

// Sizes are in pixels. A lane has a band for its ink, and a tick reaches past the band on both
// sides, so that it stands out even in a dark smear.
const margin = 16
const label_gap = 10
const band_height = 36
const tick_overhang = 7
const lane_height = 60
const band_top = (lane_height - band_height) / 2

// Where the axis is in the picture, and how wide the whole picture is.
data Layout { left: Int, width: Int }

fn Layout.of(plot: Plot) -> Layout {
  var widest_name = 0
  for lane in plot.lanes { widest_name = max(widest_name, text_width(lane.service)) }

  left = margin + widest_name + label_gap
  Layout { left, width: left + plot.axis.width + margin }
}

// Passes `add` the image a strip at a time, so that it's never all in memory.
pub fn write_ppm<E>(plot: Plot, add: fn([u8]) fails E) {
  layout = Layout.of(plot)
  scale = Scale.new(plot.axis.width, plot.fullest_column())
  add("P6\n{layout.width} {plot.lanes.size * lane_height}\n255\n")
  for lane in plot.lanes { add(draw_lane(layout, scale, lane).bytes) }
}

fn draw_lane(layout: Layout, scale: Scale, lane: Lane) -> Canvas {
  var canvas = Canvas.new(layout.width, lane_height)
  name_left = layout.left - label_gap - text_width(lane.service)
  canvas.write(name_left, (lane_height - text_height) / 2, lane.service, palette.text)

  for column, units in lane.ink {
    x = layout.left + column
    if lane.exact_ink[column] > 0 {
      tick_color = scale.color(lane.exact_ink[column])
      canvas.fill(x, band_top - tick_overhang, 1, band_height + 2 * tick_overhang, tick_color)
    }

    canvas.fill(x, band_top, 1, band_height, scale.color(units))
  }

  canvas
}
