// The pictures that fields are drawn on.
import ./field { Length }

// An alpha of 255 is opaque. The other three aren't multiplied by it.
pub data Color { red: u8, green: u8, blue: u8, alpha: u8 = 255 }

// The pixels go row by row, from the top left. Each has red in its lowest byte, then green, blue
// and alpha, and its colors are premultiplied by its alpha.
pub data Image { width: Length, height: Length, pixels: List<u32> }
  where pixels.size == width * height

pub fn Color.transparent() -> Color { Color { red: 0, green: 0, blue: 0, alpha: 0 } }

// An opaque color, such as 0xff8000 for orange.
pub fn Color.hex(rgb: u32) -> Color {
  require rgb <= 0xff_ffff

  [_, red, green, blue] = rgb.be_bytes()
  Color { red, green, blue }
}

// Red, green, blue and alpha, each from 0 to 255.
internal fn Color.premultiplied(self) -> [F32; 4] {
  opacity = F32(@alpha) / 255.0
  [F32(@red) * opacity, F32(@green) * opacity, F32(@blue) * opacity, F32(@alpha)]
}

internal inline fn to_pixel(red: F32, green: F32, blue: F32, alpha: F32) -> u32 {
  rounded(red) | (rounded(green) << 8) | (rounded(blue) << 16) | (rounded(alpha) << 24)
}

inline fn rounded(level: F32) -> u32 { u32((level + 0.5).to_int_clamped(0, 255)) }

pub fn Image.new(width: Length, height: Length, background: Color = Color.transparent()) -> Image {
  [red, green, blue, alpha] = background.premultiplied()
  Image { width, height, pixels: List.filled(width * height, to_pixel(red, green, blue, alpha)) }
}

pub fn Image.color_at(self, x: Int, y: Int) -> Color {
  require 0 <= x < @width, 0 <= y < @height

  color_of(@pixels[y * @width + x])
}

// Returns four bytes for each pixel, which aren't premultiplied, as a PNG file has them.
pub fn Image.rgba(self) -> List<u8> {
  var bytes = List<u8>()
  for pixel in @pixels {
    color = color_of(pixel)
    bytes.extend([color.red, color.green, color.blue, color.alpha])
  }

  bytes
}

// A caller's own pixel may be brighter than its alpha allows, and then comes out at full
// brightness.
fn color_of(pixel: u32) -> Color {
  [red, green, blue, alpha] = pixel.le_bytes()
  if alpha == 0 { return Color.transparent() }
  Color {
    red: divided(red, alpha),
    green: divided(green, alpha),
    blue: divided(blue, alpha),
    alpha,
  }
}

fn divided(level: u8, alpha: u8) -> u8 {
  require alpha > 0

  u8(min((Int(level) * 255 + Int(alpha) / 2) / Int(alpha), 255))
}
