// A rectangle of pixels to draw on.
import ./font
import ./palette { Pixel }

// Each dot of the font is drawn as a square with this many pixels on a side.
const dot = 2
pub const text_height = font.glyph_height * dot

// `bytes` has three for each pixel, in rows from the top, as a PPM file does.
pub type Canvas { pub readonly width: Int, pub readonly height: Int, pub readonly bytes: List<u8> }
  claim @width >= 0 and @height >= 0 and @bytes.size == @width * @height * 3

// The color that a PPM reader finds at a place on the canvas.
pub spec fn Canvas.pixel(self, x: Int, y: Int) -> Pixel {
  opaque
  at = (y * @width + x) * 3
  [@bytes.get(at) else 0, @bytes.get(at + 1) else 0, @bytes.get(at + 2) else 0]
}

pub fn Canvas.new(width: Int, height: Int) -> Canvas {
  require width >= 0 and height >= 0
  claim result.width == width and result.height == height
  claim every x in 0..width {
    every y in 0..height { result.pixel(x, y) == palette.page }
  }

  Canvas { width, height, bytes: List.filled_by(width * height * 3, at => palette.page[at % 3]) }
}

// Nothing is clipped, since drawing past an edge would be a bug in the layout.
pub fn Canvas.fill(edit self, left: Int, top: Int, width: Int, height: Int, color: Pixel) {
  require 0 <= left <= @width - width and 0 <= top <= @height - height
  claim @width == old @width and @height == old @height
  claim every x in 0..@width {
    every y in 0..@height {
      is_inside = left <= x < left + width and top <= y < top + height
      @pixel(x, y) == if is_inside { color } else { (old self).pixel(x, y) }
    }
  }

  for row in top..top + height {
    for column in left..left + width {
      invariant every x in 0..@width {
        every y in 0..@height {
          is_done =
            (left <= x < left + width and top <= y < row) or (left <= x < column and y == row)
          @pixel(x, y) == if is_done { color } else { (old self).pixel(x, y) }
        }
      }

      @paint(column, row, color)
    }
  }
}

fn Canvas.paint(edit self, column: Int, row: Int, color: Pixel) {
  proved require 0 <= column < @width and 0 <= row < @height
  claim @width == old @width and @height == old @height
  claim every x in 0..@width {
    every y in 0..@height {
      @pixel(x, y) == if x == column and y == row { color } else { (old self).pixel(x, y) }
    }
  }

  for channel, value in color { @bytes[(row * @width + column) * 3 + channel] = value }
}

pub fn text_width(text: Str) -> Int { font.drawable(text).size * font.glyph_width * dot }

pub fn Canvas.write_centered(edit self, center: Int, top: Int, text: Str, color: Pixel) {
  @write(center - text_width(text) / 2, top, text, color)
}

pub fn Canvas.write(edit self, left: Int, top: Int, text: Str, color: Pixel) {
  claim @width == old @width and @height == old @height

  // Nothing is drawn on either side of the text, where a lane's ink may be.
  claim every x in 0..@width {
    every y in 0..@height {
      left <= x < left + text_width(text) or @pixel(x, y) == (old self).pixel(x, y)
    }
  }

  for index, character in font.drawable(text).bytes {
    glyph_left = left + index * font.glyph_width * dot
    for y in 0..font.glyph_height {
      for x in 0..font.glyph_width {
        if font.has_dot(character, x, y) {
          @fill(glyph_left + x * dot, top + y * dot, dot, dot, color)
        }
      }
    }
  }
}
