// Finds the sides of the border that are near a cell, and measures from its squares to them.
import vectors { vec2 }
import ./cells { Cell }
import ./curves { Point }
import ./distances { Lanes, lanes }
import ./field_border { FieldBorder }
import ./squares { Tile }

// Beyond a corner, its two sides are equally near, but each rounds that distance in its own way.
// Any that's within this factor of the least counts as a tie.
const tie_factor: F32 = 1.0001

// A side as it's seen from a cell's top left corner, in texels. Its line has the direction (dx, dy)
// and passes `offset` from that corner, and the side goes from `start` to `end` along it.
pub type Side { dx: F32, dy: F32, offset: F32, start: F32, end: F32 }

inline fn Side.new(from: Point, to: Point) -> Side {
  direction = (to - from) / (to - from).length()
  Side {
    dx: F32(direction.x),
    dy: F32(direction.y),
    offset: F32(direction.cross(from)),
    start: F32(direction.dot(from)),
    end: F32(direction.dot(to)),
  }
}

// How far a point is from the side, and from its whole line.
pub inline fn Side.distances(self, x: F32, y: F32) -> (F32, F32) {
  (along, across) = (@dx * x + @dy * y, @dx * y - @dy * x - @offset)
  overshoot = along - along.clamp(@start, @end)
  ((across * across + overshoot * overshoot).sqrt(), across.abs())
}

// Whether any side that passes within `radius` texels of the cell's center is wanted.
pub fn any_side_near(
  cell: Cell,
  radius: F64,
  border: FieldBorder,
  is_wanted: fn(Side) -> Bool,
) -> Bool {
  units = border.units_per_texel
  first = border.shape.grid.to_grid(border.layout.center(cell.x, cell.y))
  sides = border.close_tracing().sides
  sides.any_side_near(first + vec2(0.5, 0.5) * units, radius * units, ([from, to]) => {
    is_wanted(Side.new((from - first) / units, (to - first) / units))
  })
}

// Returns the sides that may be the nearest somewhere in the cell, unless all are out of its reach.
pub fn nearest_sides(cell: Cell, border: FieldBorder) -> List<Side> {
  // A side that's further away than this has no miter in the cell.
  var sides = List<Side>()
  _ = any_side_near(cell, border.layout.spread() + 1.5, border, side => {
    sides.push(side)
    false
  })

  // Leaving out those that can't be almost the nearest anywhere in it only saves time.
  nearest = sides.map(side => side.distances(0.5, 0.5).0).min() else 0.0
  limit = nearest + 2.0 * (1.0 + border.stray())
  sides.retain(side => side.distances(0.5, 0.5).0 <= limit)
  sides
}

// How the center of each of a tile's squares lies to the border, in texels. A point's miter is the
// width of the mitered outline whose edge it's on, which is its distance from a side's whole line.
pub data Survey {
  distances: Lanes,
  // Its miter from the nearest side, or the wider one in a tie.
  own_miters: Lanes,
  // Its widest miter from any side that may be the nearest elsewhere in the square.
  widest_miters: Lanes,
}

// The distance from the true border to a point in a square is within `play` of its center's.
pub inline fn Survey.new(tile: Tile, sides: [Side], play: F32) -> Survey {
  var distances = [F32.infinity(); lanes]
  for side in sides {
    for k in 0..lanes {
      (x, y) = tile.center(k)
      distance = side.distances(x, y).0
      distances[k] = if distance < distances[k] { distance } else { distances[k] }
    }
  }

  var own_miters = [F32(0); lanes], widest_miters = [F32(0); lanes]
  for side in sides {
    for k in 0..lanes {
      (x, y) = tile.center(k)
      (distance, miter) = side.distances(x, y)
      is_widest = (distance <= distances[k] + 2.0 * play) & (miter > widest_miters[k])
      widest_miters[k] = if is_widest { miter } else { widest_miters[k] }
      is_own = (distance <= distances[k] * tie_factor) & (miter > own_miters[k])
      own_miters[k] = if is_own { miter } else { own_miters[k] }
    }
  }

  Survey { distances, own_miters, widest_miters }
}
