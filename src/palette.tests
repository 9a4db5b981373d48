fn brightness(pixel: Pixel) -> Int { Int(pixel[0]) + pixel[1] + pixel[2] }

test "the scale runs from a blank lane to the darkest color" (width: Width, fullest: Size) {
  scale = Scale.new(width, fullest)
  expect scale.color(0) == [0xf4, 0xf2, 0xec]
  expect scale.color(scale.peak) == [0x15, 0x0f, 0x3c]
}

test "more ink is never lighter" (width: Width, a: Size, b: Size, fullest: Size) {
  scale = Scale.new(width, max(fullest, max(a, b)))
  expect brightness(scale.color(max(a, b))) <= brightness(scale.color(min(a, b)))
}

test "the vaguest event still shows beside a million exact ones" (width: Width) {
  scale = Scale.new(width, 1_000_000 * ink.per_event)
  expect brightness(scale.color(ink.per_event / width)) <= brightness(blank_lane) - 10
}

test "a lone vague event stays pale" {
  units = ink.per_event / 500
  expect brightness(Scale.new(1000, units).color(units)) > 550
}
