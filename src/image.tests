// Reads a picture back from its PPM file, for other tests.
import ./canvas { Canvas, text_height, text_width }
import ./palette { Pixel }

pub data Image { width: Int, height: Int, bytes: List<u8> }

pub fn Image.read(file: [u8]) -> Image {
  [magic, size, depth, ..] = file.split('\n').list() else panic("a header has three lines")
  [width, height] = size.words().filter_map(word => word.to_int()) else panic("two numbers")
  expect magic == "P6".bytes and depth == "255".bytes

  bytes = file[magic.size + size.size + depth.size + 3..]
  expect bytes.size == width * height * 3
  Image { width, height, bytes }
}

pub fn Image.of_canvas(canvas: Canvas) -> Image {
  Image { width: canvas.width, height: canvas.height, bytes: canvas.bytes }
}

pub fn Image.pixel(self, x: Int, y: Int) -> Pixel {
  at = (y * @width + x) * 3
  [@bytes[at], @bytes[at + 1], @bytes[at + 2]]
}

// Where a row of the picture isn't the page's color.
pub fn Image.drawn_in(self, y: Int) -> List<Int> {
  List.filled_by(@width, x => x).filter(x => @pixel(x, y) != palette.page)
}

// Whether nothing is drawn on the page from `left` and `top` up to `right` and `bottom`.
pub fn Image.is_bare(self, left: Int, top: Int, right: Int, bottom: Int) -> Bool {
  for y in top..bottom {
    for x in left..right {
      if @pixel(x, y) != palette.page { return false }
    }
  }

  true
}

// The bytes of some pixels in one row.
fn Image.run(self, left: Int, y: Int, width: Int) -> [u8] {
  start = (y * @width + left) * 3
  @bytes[start..start + width * 3]
}

fn drawn(text: Str) -> Image {
  var canvas = Canvas.new(text_width(text), text_height)
  canvas.write(0, 0, text, palette.text)
  Image.of_canvas(canvas)
}

fn Image.has_part(self, left: Int, top: Int, part: Image) -> Bool {
  for y in 0..part.height {
    if @run(left, top + y, part.width) != part.run(0, y, part.width) { return false }
  }

  true
}

// Whether the image has this text, with its top left corner here.
pub fn Image.shows(self, left: Int, top: Int, text: Str) -> Bool {
  @has_part(left, top, drawn(text))
}

// Paints out a text that has to be somewhere along this line.
pub fn Image.erase(edit self, top: Int, text: Str) {
  part = drawn(text)
  places = List.filled_by(@width - part.width + 1, x => x)
  left = places.find_where(x => @has_part(x, top, part)) else panic("the text is there")
  for y in top..top + part.height {
    start = (y * @width + left) * 3
    @bytes[start..start + part.width * 3].fill(255)
  }
}

// Whether this is the other image, with at most some bare page added at its right.
pub fn Image.is_widened(self, other: Image) -> Bool {
  @height == other.height
    and @width >= other.width
    and @has_part(0, 0, other)
    and @is_bare(other.width, 0, @width, @height)
}
