pub fn brightness(pixel: Pixel) -> Int { Int(pixel[0]) + pixel[1] + pixel[2] }

expect blank_lane == [0xf4, 0xf2, 0xec]

test "the scale runs from a faint tint to the darkest color" (width: Width, fullest: Size) {
  scale = Scale.new(width, fullest)
  expect scale.color(0) == [0xe8, 0xee, 0xe9]
  expect scale.color(scale.peak) == [0x15, 0x0f, 0x3c]
}

test "more ink is never lighter" (width: Width, a: Size, b: Size, fullest: Size) {
  scale = Scale.new(width, max(fullest, max(a, b)))
  expect brightness(scale.color(max(a, b))) <= brightness(scale.color(min(a, b)))
}

test "the vaguest event still shows beside a million exact ones" (width: Width) {
  scale = Scale.new(width, 1_000_000 * ink.per_event)
  expect brightness(scale.color(ink.per_event / width)) <= brightness(scale.color(0)) - 10
}

test "a few units of ink, or none, are darker than a blank lane" (width: Width, fullest: Size) {
  scale = Scale.new(width, fullest)
  for units in [0, 1, 10, 100, 1000] {
    color = scale.color(units)
    expect color[0] <= blank_lane[0] - 12 and color[1] < blank_lane[1] and color[2] < blank_lane[2]
  }
}

test "a lone vague event stays pale" {
  units = ink.per_event / 500
  expect brightness(Scale.new(1000, units).color(units)) > 550
}

test "well above the faintest ink, ten times as much is always the same step darker" {
  scale = Scale.new(1000, 1000 * ink.per_event)

  // The scale spans six powers of ten, from a thousandth of an event to a thousand events.
  (units, sixths) = each((ink.per_event / 10, 2), (ink.per_event, 3), (100 * ink.per_event, 5))
  expect (scale.darkness(units) - F32(sixths) / 6).abs() < 0.001
}

test "the colors run from light to dark with no jump" {
  for step in 0..1000 {
    (lighter, darker) = (shade(F32(step) / 1000), shade(F32(step + 1) / 1000))
    for channel in 0..3 { expect 0 <= Int(lighter[channel]) - darker[channel] <= 2 }
  }
}
