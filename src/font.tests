fn dots(character: u8) -> List<Bool> {
  List.filled_by(
    glyph_width * glyph_height,
    at => has_dot(character, at % glyph_width, at / glyph_width),
  )
}

test "every character has a glyph of its own" {
  glyphs = List.filled_by(95, index => dots(u8(32 + index)))
  expect Set.of(glyphs).size == 95
  expect not dots(' ').has(true)
}

test "a glyph is the right way up, and the right way around" {
  expect has_dot('L', 0, 0) and has_dot('L', 4, 6) and not has_dot('L', 4, 0)
}

expect drawable("db-1 café\n") == "db-1 caf<U+00E9><U+000A>"
expect drawable("🔥") == "<U+1F525>"
