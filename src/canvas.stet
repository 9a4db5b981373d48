// A rectangle of pixels to draw on.
import ./font
import ./palette { Pixel }

// Each dot of the font is drawn as a square with this many pixels on a side.
const dot = 2
pub const text_height = font.glyph_height * dot

// `bytes` has three for each pixel, in rows from the top, as a PPM file does.
pub type Canvas { pub readonly width: Int, pub readonly height: Int, pub readonly bytes: List<u8> }

pub fn Canvas.new(width: Int, height: Int) -> Canvas {
  Canvas { width, height, bytes: List.filled_by(width * height * 3, at => palette.page[at % 3]) }
}

// Nothing is clipped, since drawing past an edge would be a bug in the layout.
pub fn Canvas.fill(edit self, left: Int, top: Int, width: Int, height: Int, color: Pixel) {
  require 0 <= left <= @width - width and 0 <= top <= @height - height

  for y in top..top + height {
    for x in left..left + width {
      for channel, value in color { @bytes[(y * @width + x) * 3 + channel] = value }
    }
  }
}

pub fn text_width(text: Str) -> Int { font.drawable(text).size * font.glyph_width * dot }

pub fn Canvas.write_centered(edit self, center: Int, top: Int, text: Str, color: Pixel) {
  @write(center - text_width(text) / 2, top, text, color)
}

pub fn Canvas.write(edit self, left: Int, top: Int, text: Str, color: Pixel) {
  for index, character in font.drawable(text).bytes {
    glyph_left = left + index * font.glyph_width * dot
    for y in 0..font.glyph_height {
      for x in 0..font.glyph_width {
        if font.has_dot(character, x, y) {
          @fill(glyph_left + x * dot, top + y * dot, dot, dot, color)
        }
      }
    }
  }
}
