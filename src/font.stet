// A bitmap font for printable ASCII, since a PPM image has no text of its own.

// A glyph's size in dots, with the gap on its right and two rows for descenders.
pub const glyph_width = 6
pub const glyph_height = 9

// The sheet has the glyphs in ASCII order, in blocks that each begin with a line of captions.
const sheet_bytes: [u8] = embed "font.txt"
const sheet: List<List<u8>> = sheet_bytes.split('\n').map(line => copy line)
const glyphs_per_block = 16

pub fn has_dot(character: u8, x: Int, y: Int) -> Bool {
  require ' ' <= character <= '~' and 0 <= x < glyph_width and 0 <= y < glyph_height

  index = Int(character - ' ')
  line = sheet[index / glyphs_per_block * (glyph_height + 1) + 1 + y]
  x < glyph_width - 1 and line[index % glyphs_per_block * glyph_width + x] == '#'
}

// Writes each character that the font lacks as its code, such as <U+00E9>. One box for all of them
// would make two services' names look the same.
pub fn drawable(text: Str) -> Text {
  var drawn = ""
  for character in text.chars {
    if character is ' '..='~' {
      drawn.push_char(character)
    } else {
      drawn.add("<U+{Int(character).hex(4).upper_ascii()}>")
    }
  }

  drawn
}
