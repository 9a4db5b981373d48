import ./axis { Width }

fn texts(width: Width, events: Int) -> List<Text> {
  labels(Scale.new(width, events * ink.per_event)).map(label => label.text)
}

expect texts(1200, 1) == ["1", "0.1", "0.01", "0.001"]
expect texts(600, 2500) == ["1k", "100", "10", "1", "0.1"]

test "a label is under the color that so many events are drawn in" {
  scale = Scale.new(1200, 40 * ink.per_event)
  one = labels(scale).first_where(label => label.text == "1") else panic("there's room for it")
  at = (text_width(caption) + gap + one.offset) * 3
  in_bar = draw(600, 0, scale).bytes[at..at + 3]

  // The bar has only so many colors, and the label is at the nearest.
  for channel, value in scale.color(ink.per_event) {
    expect (Int(in_bar[channel]) - value).abs() <= 1
  }
}

test "any scale's legend fits under the narrowest axis" (width: Width, fullest: Int) {
  expect draw(600, 0, Scale.new(width, fullest)).height == height
}

fn pixel_at(canvas: Canvas, x: Int, y: Int) -> List<u8> {
  at = (y * canvas.width + x) * 3
  copy canvas.bytes[at..at + 3]
}

// Whether this text is written under the bar, with its middle at `x`.
fn has_label(canvas: Canvas, x: Int, text: Str) -> Bool {
  var wanted = Canvas.new(canvas.width, height)
  wanted.write_centered(x, bar_height + 2 * mark_height, text, palette.text)
  for y in bar_height + mark_height..height {
    for column in x - text_width(text) / 2..x + text_width(text) / 2 {
      if pixel_at(canvas, column, y) != pixel_at(wanted, column, y) { return false }
    }
  }

  true
}

test "the bar runs from the lanes' color for no ink to that for the most" {
  scale = Scale.new(1200, 40 * ink.per_event)
  (canvas, bar_left) = (draw(600, 0, scale), text_width(caption) + gap)
  expect pixel_at(canvas, bar_left, 0) == copy scale.color(0)[..]
  expect pixel_at(canvas, bar_left + bar_width - 1, 0) == copy scale.color(scale.peak)[..]
}

test "each mark that's drawn joins a number of events to their color" {
  scale = Scale.new(1200, 40 * ink.per_event)
  canvas = draw(700, 50, scale)
  columns = List.filled_by(700, x => x)
  marked = columns.filter(
    x => x > 50 + text_width(caption) and pixel_at(canvas, x, bar_height) == palette.text
  )
  expected = [
    ("0.01", 10_000_000),
    ("0.1", 100_000_000),
    ("1", 1_000_000_000),
    ("10", 10_000_000_000),
  ]
  expect marked.size == expected.size
  for index, (text, units) in expected {
    expect has_label(canvas, marked[index], text)
    for channel, value in scale.color(units) {
      expect (Int(pixel_at(canvas, marked[index], 0)[channel]) - value).abs() <= 1
    }
  }
}

expect in_events(10_000 * ink.per_event) == "10k"
expect in_events(10_000_000 * ink.per_event) == "10M"
