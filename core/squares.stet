// Bounds the median that filtering gives over the small squares of a cell.
//
// A cell is the square between four texels' centers. Its channels can cross so steeply that the
// median dips between any samples, but no dip gets past these bounds.
import ./distances { lanes, patch_side }
import ./field { Texel }

// The smallest squares are this many to a cell's side.
pub const parts = patch_side * patch_side
type Part = Int where 0 <= it <= parts

// A level for each square of a tile, in 256ths, which makes filtering at their corners exact.
pub const per_level = parts * parts
pub type Levels = [u16; lanes]

// Four rows of four squares, whose sides are `step` parts long.
pub data Tile { left: Part, top: Part, step: Part }
  where left + patch_side * step <= parts, top + patch_side * step <= parts

pub const whole_cell = Tile { left: 0, top: 0, step: patch_side }

// Divides square k of the whole cell.
pub fn Tile.in_square(k: Int) -> Tile {
  require 0 <= k < lanes

  Tile { left: k % patch_side * patch_side, top: k / patch_side * patch_side, step: 1 }
}

// Where square k's center is, in texels from the cell's top left corner.
pub inline fn Tile.center(self, k: Int) -> (F32, F32) {
  require 0 <= k < lanes

  (
    (F32(@left) + (F32(k % patch_side) + 0.5) * F32(@step)) / F32(parts),
    (F32(@top) + (F32(k / patch_side) + 0.5) * F32(@step)) / F32(parts),
  )
}

// Half of a square's diagonal, in texels.
pub inline fn Tile.radius(self) -> F32 { F32(@step) * (0.7072 / F32(parts)) }

// Returns a level for each square, which the median is nowhere below in it. The corners are the
// cell's top two and then its bottom two, each from left to right.
pub simd fn Tile.least_medians(self, corners: [Texel; 4]) -> Levels {
  [a, b, c, d] = corners
  red = @filtered([a.red, b.red, c.red, d.red])
  green = @filtered([a.green, b.green, c.green, d.green])
  blue = @filtered([a.blue, b.blue, c.blue, d.blue])

  // The median is the least of each pair's larger channel.
  var medians = [u16(0); lanes]
  for k in 0..lanes {
    medians[k] = min(
      least_larger(red, green, k),
      min(least_larger(green, blue, k), least_larger(blue, red, k)),
    )
  }

  medians
}

// One channel at each of the squares' four corners.
type Filtered = [Levels; 4]

inline fn Tile.filtered(self, levels: [u8; 4]) -> Filtered {
  var filtered = [[u16(0); lanes]; 4]
  for c in 0..4 {
    for k in 0..lanes {
      x = u16(@left) + u16(@step) * u16(k % patch_side + c % 2)
      y = u16(@top) + u16(@step) * u16(k / patch_side + c / 2)
      filtered[c][k] =
        between(between(levels[0], levels[1], x), between(levels[2], levels[3], x), y)
    }
  }

  filtered
}

// This is `parts` times the level that's `at` parts of the way from one to the other.
inline fn between(from: u16, to: u16, at: u16) -> u16 {
  require from <= 255 * parts, to <= 255 * parts, at <= parts

  claim result <= parts * max(from, to)

  from * (u16(parts) - at) + to * at
}

// The larger of two channels is at least either, and at least their mean, which is the better bound
// where they cross. Each of those three is least at one of the square's corners.
inline fn least_larger(a: Filtered, b: Filtered, k: Int) -> u16 {
  require 0 <= k < lanes

  max(
    max(least(a[0][k], a[1][k], a[2][k], a[3][k]), least(b[0][k], b[1][k], b[2][k], b[3][k])),
    least(
      mean(a[0][k], b[0][k]),
      mean(a[1][k], b[1][k]),
      mean(a[2][k], b[2][k]),
      mean(a[3][k], b[3][k]),
    ),
  )
}

inline fn least(a: u16, b: u16, c: u16, d: u16) -> u16 { min(min(a, b), min(c, d)) }

inline fn mean(a: u16, b: u16) -> u16 { u16((u32(a) + u32(b)) / 2) }
