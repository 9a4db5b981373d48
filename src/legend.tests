import ./axis { Width }
import ./canvas { text_height }
import ./image { Image }

fn texts(width: Width, events: Int) -> List<Text> {
  labels(Scale.new(width, events * ink.per_event)).map(label => label.text)
}

expect texts(1200, 1) == ["1", "0.1", "0.01", "0.001"]
expect texts(600, 2500) == ["1k", "100", "10", "1", "0.1"]

test "a label is under the color that so many events are drawn in" {
  scale = Scale.new(1200, 40 * ink.per_event)
  one = labels(scale).first_where(label => label.text == "1") else panic("there's room for it")
  in_bar = Image.of_canvas(draw(600, 0, scale)).pixel(text_width(caption) + gap + one.offset, 0)

  // The bar has only so many colors, and the label is at the nearest.
  for channel, value in scale.color(ink.per_event) {
    expect (Int(in_bar[channel]) - value).abs() <= 1
  }
}

test "any scale's legend fits under the narrowest axis" (width: Width, fullest: Int) {
  expect draw(600, 0, Scale.new(width, fullest)).height == height
}

test "the bar runs from the lanes' color for no ink to that for the most" {
  scale = Scale.new(1200, 40 * ink.per_event)
  (image, bar_left) = (Image.of_canvas(draw(600, 0, scale)), text_width(caption) + gap)
  expect image.pixel(bar_left, 0) == scale.color(0)
  expect image.pixel(bar_left + bar_width - 1, 0) == scale.color(scale.peak)
}

test "each mark that's drawn joins a number of events to their color" {
  scale = Scale.new(1200, 40 * ink.per_event)
  image = Image.of_canvas(draw(700, 50, scale))
  columns = List.filled_by(700, x => x)
  marked =
    columns.filter(x => x > 50 + text_width(caption) and image.pixel(x, bar_height) == palette.text)
  expected = [
    ("0.01", 10_000_000),
    ("0.1", 100_000_000),
    ("1", 1_000_000_000),
    ("10", 10_000_000_000),
  ]
  expect marked.size == expected.size
  for index, (text, units) in expected {
    // The number is centered under its mark, with nothing else above or below it.
    (left, top) = (marked[index] - text_width(text) / 2, bar_height + 2 * mark_height)
    right = left + text_width(text)
    expect image.shows(left, top, text)
    expect image.is_bare(left, bar_height + mark_height, right, top)
    expect image.is_bare(left, top + text_height, right, height)

    for channel, value in scale.color(units) {
      expect (Int(image.pixel(marked[index], 0)[channel]) - value).abs() <= 1
    }
  }
}

expect in_events(10_000 * ink.per_event) == "10k"
expect in_events(10_000_000 * ink.per_event) == "10M"
