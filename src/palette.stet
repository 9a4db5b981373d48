// The picture's colors, and the scale that turns a column's ink into one of them.
import shading { Rgb, ln, srgb }
import ./axis { Width }
import ./ink

// Red, green and blue, in sRGB.
pub type Pixel = [u8; 3]

// From ink that rounds to nothing, to the most. Each color is darker than the one before, even in
// gray.
const ramp = [
  srgb(0xe8eee9),
  srgb(0xb4dcdc),
  srgb(0x5eb3cd),
  srgb(0x2f7cb8),
  srgb(0x27428f),
  srgb(0x150f3c),
]

pub const page: Pixel = [255, 255, 255]
pub const text: Pixel = [52, 56, 68]
pub const guide: Pixel = [176, 178, 186]

// A band has this color only where nothing can have happened, so it isn't on the scale.
pub const blank_lane: Pixel = [244, 242, 236]

// A color of the scale. It's darker than a blank lane by enough to be seen.
pub type Shade = Pixel where Int(blank_lane[0]) - it[0] >= 12

// A logarithmic scale, since a tick may be thousands of times as dense as the smear beside it.
// It's about linear below `faint` units of ink, and is darkest at `peak`.
pub type Scale { pub readonly faint: Int, pub readonly peak: Int } where 0 < faint < peak

// Returns a scale that shows one event that's spread over the whole axis, and also the fullest
// column. Vague events aren't darkened just because there's no tick to compare them with.
pub fn Scale.new(width: Width, fullest_column: Int) -> Scale {
  // The darkest color stands for the fullest column, or for one event if that's more.
  claim result.peak == max(fullest_column, ink.per_event)

  Scale { faint: ink.per_event / width, peak: max(fullest_column, ink.per_event) }
}

pub fn Scale.color(self, units: Int) -> Shade {
  require 0 <= units <= @peak

  shade(@darkness(units))
}

// Goes from 0 for no ink to 1 at the peak.
pub fn Scale.darkness(self, units: Int) -> F32 {
  ln(1 + F32(units) / F32(@faint)) / ln(1 + F32(@peak) / F32(@faint))
}

// Returns the color for a darkness from 0 to 1.
pub fn shade(darkness: F32) -> Shade {
  position = darkness * F32(ramp.size - 1)
  below = position.to_int_clamped(0, ramp.size - 2)
  to_pixel(ramp[below].mix(ramp[below + 1], position - F32(below)))
}

fn to_pixel(color: Rgb) -> Pixel {
  [red, green, blue, _] = color.opaque().to_packed().le_bytes()
  [red, green, blue]
}
