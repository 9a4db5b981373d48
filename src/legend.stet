// Draws the key to the colors, since the scale depends on the picture's fullest column.
import ./canvas { Canvas, text_width }
import ./ink
import ./palette { Scale }

pub const height = 60

const caption = "events per pixel"
const bar_width = 340
const bar_height = 16
const mark_height = 4
const gap = 12

// A number of events, and where its color is in the bar.
data Label { offset: Int, text: Text }

// Draws the legend from `left`, in less room than the narrowest axis takes.
pub fn draw(width: Int, left: Int, scale: Scale) -> Canvas {
  var canvas = Canvas.new(width, height)
  canvas.write(left, 0, caption, palette.text)

  bar_left = left + text_width(caption) + gap
  for offset in 0..bar_width {
    color = palette.shade(F32(offset) / F32(bar_width - 1))
    canvas.fill(bar_left + offset, 0, 1, bar_height, color)
  }

  for label in labels(scale) {
    x = bar_left + label.offset
    canvas.fill(x, bar_height, 1, mark_height, palette.text)
    canvas.write_centered(x, bar_height + 2 * mark_height, label.text, palette.text)
  }

  canvas
}

// Labels the powers of ten that there's room for, from the darkest down.
fn labels(scale: Scale) -> List<Label> {
  var units = ink.per_event
  while units <= scale.peak / 10 { units *= 10 }

  var labels = List<Label>()
  while units >= scale.faint {
    offset = (scale.darkness(units) * F32(bar_width - 1)).round().to_int_clamped(0, bar_width - 1)
    label = Label { offset, text: in_events(units) }
    if labels.all(darker => label.is_left_of(darker)) { labels.push(label) }
    units /= 10
  }

  labels
}

fn Label.is_left_of(self, other: Label) -> Bool {
  @offset + text_width(@text) / 2 + gap <= other.offset - text_width(other.text) / 2
}

// Writes a power of ten briefly, so that the largest can't run off the picture.
fn in_events(units: Int) -> Text {
  events = units / ink.per_event
  if events >= 1_000_000 {
    "{events / 1_000_000}M"
  } else if events >= 1000 {
    "{events / 1000}k"
  } else {
    (F64(units) / ink.per_event).without_exponent()
  }
}
