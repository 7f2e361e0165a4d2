// The three-channel bitmap, and what its bytes mean.
import vectors { vec2 }
import ./curves { Point }

// A count of texels or pixels along one side. The limit is that of a GPU's textures.
pub type Length = Int where 1 <= it <= 16_384

// A texel's column or row.
pub type Place = Int where 0 <= it < 16_384

// How far an outline and a glow may extend from the shape together, in texels. Beyond the limit,
// one step of a byte would be more than a texel.
pub type Reach = Int where 0 <= it <= 126

// How a bitmap lies over its shape. `origin` is its top left corner and `texel_size` is the length
// of a texel's side, both in the shape's coordinates.
pub data Layout { width: Length, height: Length, reach: Reach, origin: Point, texel_size: F64 }

// In each channel, 127.5 stands for the border, 0 for the layout's spread outside it, and 255 for
// the same distance inside.
pub data Texel { red: u8, green: u8, blue: u8 }

pub type Channel = red | green | blue

// The texels go row by row, from the top left.
pub data Field { layout: Layout, texels: List<Texel> }
  where texels.size == layout.width * layout.height

// The largest distance that a channel holds, in texels. It's past the reach by more than a texel's
// diagonal, so that nothing that's drawn is interpolated from a value that was cut off.
pub fn Layout.spread(self) -> F64 { F64(@reach) + 1.5 }

// How many texels of distance some steps of a byte stand for, and the reverse.
internal fn Layout.distance_of(self, steps: F64) -> F64 { steps * @spread() / 127.5 }

internal fn Layout.steps_in(self, distance: F64) -> F64 { distance * 127.5 / @spread() }

// One step of a byte, in texels.
internal fn Layout.byte_step(self) -> F64 { @distance_of(1.0) }

// Where a texel's center is, in the shape's coordinates.
pub fn Layout.center(self, x: Int, y: Int) -> Point { vec2(@center_x(x), @center_y(y)) }

internal fn Layout.center_x(self, x: Int) -> F64 { @origin.x + (F64(x) + 0.5) * @texel_size }

internal fn Layout.center_y(self, y: Int) -> F64 { @origin.y + (F64(y) + 0.5) * @texel_size }

// The length of the longer side.
pub fn Layout.size(self) -> Length { max(@width, @height) }

pub fn Texel.median(self) -> u8 {
  claim result == @red or result == @green or result == @blue
  claim Int(@red <= result) + Int(@green <= result) + Int(@blue <= result) >= 2
  claim Int(@red >= result) + Int(@green >= result) + Int(@blue >= result) >= 2

  max(min(@red, @green), min(max(@red, @green), @blue))
}

internal fn Texel.level(self, channel: Channel) -> u8 {
  match channel {
    :red => @red
    :green => @green
    :blue => @blue
  }
}

pub fn Texel.is_inside(self) -> Bool { @median() >= 128 }

// Moves the median, and takes along only the channels that are in its way. One that's left may be
// carrying an edge on past a corner.
internal fn Texel.with_median(self, level: u8) -> Texel {
  claim result.median() == level
  claim every channel: Channel {
    result.level(channel) == @level(channel)
      or min(@median(), level) <= @level(channel) <= max(@median(), level)
  }

  (low, high) = (min(@median(), level), max(@median(), level))
  Texel {
    red: if low <= @red <= high { level } else { @red },
    green: if low <= @green <= high { level } else { @green },
    blue: if low <= @blue <= high { level } else { @blue },
  }
}

pub fn Texel.gray(level: u8) -> Texel { Texel { red: level, green: level, blue: level } }

pub fn Field.texel(self, x: Int, y: Int) -> Texel {
  require 0 <= x < @layout.width, 0 <= y < @layout.height

  @texels[y * @layout.width + x]
}

// What's off a field is far outside its shape, in baking as in drawing.
pub const far_outside = Texel.gray(0)

// Unlike `Field.texel`, this takes a place that's off the field.
pub inline fn texel_at(x: Int, y: Int, texels: [Texel], layout: Layout) -> Texel {
  require texels.size == layout.width * layout.height

  if 0 <= x < layout.width and 0 <= y < layout.height {
    texels[y * layout.width + x]
  } else {
    far_outside
  }
}

// Returns three bytes for each texel, with nothing between the rows, to save or to upload.
pub fn Field.rgb(self) -> List<u8> {
  claim are_bytes_of(result, @texels)

  bytes_of(@texels)
}

pub fn bytes_of(texels: [Texel]) -> List<u8> {
  claim are_bytes_of(result, texels)

  var bytes = List<u8>()
  for texel in texels { bytes.extend([texel.red, texel.green, texel.blue]) }
  bytes
}

// Undoes `rgb`. Returns none if there aren't three bytes for each texel.
pub fn Field.from_rgb(layout: Layout, bytes: [u8]) -> Field? {
  claim (result is none) == (bytes.size != 3 * layout.width * layout.height)
  claim if result is some(field) {
    identical(field.layout, layout) and are_bytes_of(bytes, field.texels)
  }

  if bytes.size != 3 * layout.width * layout.height { return none }
  Field { layout, texels: texels_of(bytes) }
}

pub fn texels_of(bytes: [u8]) -> List<Texel> {
  require bytes.size % 3 == 0

  claim are_bytes_of(bytes, result)

  List.filled_by(bytes.size / 3, i => Texel {
    red: bytes[3 * i],
    green: bytes[3 * i + 1],
    blue: bytes[3 * i + 2],
  })
}

pub spec fn are_bytes_of(bytes: [u8], texels: [Texel]) -> Bool {
  bytes.size == 3 * texels.size and every i, texel in texels {
    bytes[3 * i] == texel.red and bytes[3 * i + 1] == texel.green and bytes[3 * i + 2] == texel.blue
  }
}

// The same median for floats, in a form that takes four vector instructions.
pub inline fn median_of(a: F32, b: F32, c: F32) -> F32 {
  c.clamp(if a < b { a } else { b }, if a > b { a } else { b })
}
