import ./axis { Width }

fn texts(width: Width, events: Int) -> List<Text> {
  labels(Scale.new(width, events * ink.per_event)).map(label => label.text)
}

expect texts(1200, 1) == ["1", "0.1", "0.01", "0.001"]
expect texts(600, 2500) == ["1k", "100", "10", "1", "0.1"]

test "a label is under the color that so many events are drawn in" {
  scale = Scale.new(1200, 40 * ink.per_event)
  one = labels(scale).first_where(label => label.text == "1") else panic("there's room for it")
  at = (text_width(caption) + gap + one.offset) * 3
  in_bar = draw(600, 0, scale).bytes[at..at + 3]

  // The bar has only so many colors, and the label is at the nearest.
  for channel, value in scale.color(ink.per_event) {
    expect (Int(in_bar[channel]) - value).abs() <= 1
  }
}

test "any scale's legend fits under the narrowest axis" (width: Width, fullest: Int) {
  expect draw(600, 0, Scale.new(width, fullest)).height == height
}
