// Bounds the median that filtering gives over the small squares of a cell.
//
// A cell's channels can cross so steeply that the median dips between any samples, but no dip gets
// past these bounds.
import ./distances { lanes, patch_side }
import ./field { Channel, Texel }

// The smallest squares are this many to a cell's side.
pub const parts = patch_side * patch_side
type Part = Int where 0 <= it <= parts

// A level for each square of a tile, in 256ths, which makes filtering at their corners exact.
pub const level_scale = parts * parts
pub type Levels = [u16; lanes]

// Four rows of four squares, whose sides are `step` parts long.
pub data Tile { left: Part, top: Part, step: Part }
  where left + patch_side * step <= parts, top + patch_side * step <= parts

pub const whole_cell = Tile { left: 0, top: 0, step: patch_side }

// Divides square k of the whole cell.
pub fn Tile.in_square(k: Int) -> Tile {
  require 0 <= k < lanes

  Tile { left: k % patch_side * patch_side, top: k / patch_side * patch_side, step: 1 }
}

// Where square k's center is, in texels from the cell's top left corner.
pub inline fn Tile.center(self, k: Int) -> (F32, F32) {
  require 0 <= k < lanes

  (
    (F32(@left) + (F32(k % patch_side) + 0.5) * F32(@step)) / F32(parts),
    (F32(@top) + (F32(k / patch_side) + 0.5) * F32(@step)) / F32(parts),
  )
}

// Half of a square's diagonal, in texels.
pub const finest_radius = 0.7072 / F32(parts)
pub inline fn Tile.radius(self) -> F32 { F32(@step) * finest_radius }

// Returns a level for each square, which the median is nowhere below in it. The corners are the
// cell's top two and then its bottom two, each from left to right.
pub simd fn Tile.least_medians(self, corners: [Texel; 4]) -> Levels {
  claim never panics
  claim every k in 0..lanes {
    @square(k).pair_reaches(result[k], levels_of(corners, :red), levels_of(corners, :green))
      and @square(k).pair_reaches(result[k], levels_of(corners, :green), levels_of(corners, :blue))
      and @square(k).pair_reaches(result[k], levels_of(corners, :blue), levels_of(corners, :red))
  }

  red = @filtered(levels_of(corners, :red))
  green = @filtered(levels_of(corners, :green))
  blue = @filtered(levels_of(corners, :blue))

  // The median is the least of each pair's larger channel.
  var medians = [u16(0); lanes]
  for k in 0..lanes {
    medians[k] = min(
      least_larger(red, green, k),
      min(least_larger(green, blue, k), least_larger(blue, red, k)),
    )
  }

  medians
}

inline fn levels_of(corners: [Texel; 4], channel: Channel) -> [u8; 4] {
  [a, b, c, d] = corners
  [a.level(channel), b.level(channel), c.level(channel), d.level(channel)]
}

// One channel at each of the squares' four corners.
type Filtered = [Levels; 4]

inline fn Tile.filtered(self, levels: [u8; 4]) -> Filtered {
  claim every c in 0..4 {
    every k in 0..lanes { result[c][k] == @square(k).at_corner(levels, c) }
  }

  var filtered = [[u16(0); lanes]; 4]
  for c in 0..4 {
    for k in 0..lanes {
      x = u16(@left) + u16(@step) * u16(k % patch_side + c % 2)
      y = u16(@top) + u16(@step) * u16(k / patch_side + c / 2)
      filtered[c][k] =
        between(between(levels[0], levels[1], x), between(levels[2], levels[3], x), y)
    }
  }

  filtered
}

// This is `parts` times the level that's `at` parts of the way from one to the other.
fn between(from: u16, to: u16, at: u16) -> u16 {
  require from <= 255 * parts, to <= 255 * parts, at <= parts

  claim never panics
  claim result <= parts * max(from, to)

  from * (u16(parts) - at) + to * at
}

// The larger of two channels is at least either, and at least their mean, which is the better bound
// where they cross. Each of those three is least at one of the square's corners.
inline fn least_larger(a: Filtered, b: Filtered, k: Int) -> u16 {
  require 0 <= k < lanes

  max(
    max(least(a[0][k], a[1][k], a[2][k], a[3][k]), least(b[0][k], b[1][k], b[2][k], b[3][k])),
    least(
      mean(a[0][k], b[0][k]),
      mean(a[1][k], b[1][k]),
      mean(a[2][k], b[2][k]),
      mean(a[3][k], b[3][k]),
    ),
  )
}

inline fn least(a: u16, b: u16, c: u16, d: u16) -> u16 { min(min(a, b), min(c, d)) }

inline fn mean(a: u16, b: u16) -> u16 { u16((u32(a) + u32(b)) / 2) }

// In parts of a cell.
pub spec data Square { left: Int, top: Int, side: Int }

pub spec fn Tile.square(self, k: Int) -> Square {
  Square {
    left: @left + @step * (k % patch_side),
    top: @top + @step * (k / patch_side),
    side: @step,
  }
}

// The point that's `x / n` and `y / n` of the way through a square.
pub spec data Within { x: Int, y: Int, n: Int }

spec fn Within.is_valid(self) -> Bool { 0 <= @x <= @n and 0 <= @y <= @n }

// The textbook's bilinear filter, times n squared.
spec fn Within.mix(self, a: Int, b: Int, c: Int, d: Int) -> Int {
  (a * (@n - @x) + b * @x) * (@n - @y) + (c * (@n - @x) + d * @x) * @y
}

// One of the cell's channels at a point of the square, in 256ths of a level, times n squared.
spec fn Square.at(self, levels: [u8; 4], point: Within) -> Int {
  in_cell = Within {
    x: @left * point.n + @side * point.x,
    y: @top * point.n + @side * point.y,
    n: parts * point.n,
  }

  in_cell.mix(levels[0], levels[1], levels[2], levels[3])
}

spec fn Square.at_corner(self, levels: [u8; 4], c: Int) -> Int {
  @at(levels, Within { x: c % 2, y: c / 2, n: 1 })
}

// Whether one of two channels, or their mean, is at least `bound` at all four corners.
spec fn Square.pair_reaches(self, bound: Int, a: [u8; 4], b: [u8; 4]) -> Bool {
  (every c in 0..4 { @at_corner(a, c) >= bound })
    or (every c in 0..4 { @at_corner(b, c) >= bound })
    or every c in 0..4 { @at_corner(a, c) + @at_corner(b, c) >= 2 * bound }
}

// At every point of a square, however finely it's divided, the median is at least the bound.
pub proof fn no_dip_gets_past(tile: Tile, corners: [Texel; 4], k: Int, point: Within) {
  require 0 <= k < lanes, point.is_valid()

  spec square = tile.square(k)
  spec bound = Int(tile.least_medians(corners)[k])
  spec red = square.at(levels_of(corners, :red), point)
  spec green = square.at(levels_of(corners, :green), point)
  spec blue = square.at(levels_of(corners, :blue), point)

  claim max(min(red, green), min(max(red, green), blue)) >= bound * point.n * point.n

  larger_reaches(square, bound, levels_of(corners, :red), levels_of(corners, :green), point)
  larger_reaches(square, bound, levels_of(corners, :green), levels_of(corners, :blue), point)
  larger_reaches(square, bound, levels_of(corners, :blue), levels_of(corners, :red), point)
}

proof fn larger_reaches(square: Square, bound: Int, a: [u8; 4], b: [u8; 4], point: Within) {
  require square.pair_reaches(bound, a, b), point.is_valid()

  claim max(square.at(a, point), square.at(b, point)) >= bound * point.n * point.n

  (a0, a1, a2, a3) =
    (square.at_corner(a, 0), square.at_corner(a, 1), square.at_corner(a, 2), square.at_corner(a, 3))
  (b0, b1, b2, b3) =
    (square.at_corner(b, 0), square.at_corner(b, 1), square.at_corner(b, 2), square.at_corner(b, 3))

  // Filtering the cell is the same as filtering the square's corners.
  prove square.at(a, point) == point.mix(a0, a1, a2, a3)
  prove square.at(b, point) == point.mix(b0, b1, b2, b3)
  mix_reaches(point, bound, a0, a1, a2, a3)
  mix_reaches(point, bound, b0, b1, b2, b3)
  mix_reaches(point, 2 * bound, a0 + b0, a1 + b1, a2 + b2, a3 + b3)
}

proof fn mix_reaches(point: Within, bound: Int, a: Int, b: Int, c: Int, d: Int) {
  require point.is_valid()

  claim if min(min(a, b), min(c, d)) >= bound { point.mix(a, b, c, d) >= bound * point.n * point.n }
}
