// Finds the holes in a field's fill, and the specks around it.
//
// A point is clear if it's a texel and a half or more from the border. Filtering has to put it half
// a texel deep on its side, or a pixel there would be partly covered at the stored size. A cell
// that has a clear point is all on one side, and a speck is a hole in the outside, so the texels of
// a cell that's outside are turned over, and both are treated alike.
import vectors { vec2 }
import ./corners { texel_at }
import ./curves { Point }
import ./distances { Border, lanes }
import ./field { Layout, Texel }
import ./shape { Shape }
import ./squares { Levels, Tile, per_level, whole_cell }

// This is a texel and a half, with a little to spare for a GPU's rounding of positions.
const clearance: F32 = 1.49

// A clear point is at least this many texels from the line of its nearest side, unless it's beyond
// a narrow tip. It would be 0.75 at 60 degrees, but a chord strays 2 degrees from its curve.
const least_miter: F32 = 0.7

// Allowing for chords that stray more texels than this would take plain borders for holes.
const most_stray = 0.25

// Beyond a narrow tip, the miter is shallow by design, so a point only has to be on its side.
const barely_inside = u16(255 * per_level / 2 + per_level / 32)

// Filtering reads a ring of far outside texels around the field, so the first cell is at -1.
type Index = Int where -1 <= it < 16_384

// A cell goes by the position of its top left texel.
pub data Cell { x: Index, y: Index }

// The top two and then the bottom two, each from left to right.
pub fn Cell.corners(self, texels: [Texel], layout: Layout) -> [Texel; 4] {
  require texels.size == layout.width * layout.height

  [
    texel_at(@x, @y, texels, layout),
    texel_at(@x + 1, @y, texels, layout),
    texel_at(@x, @y + 1, texels, layout),
    texel_at(@x + 1, @y + 1, texels, layout),
  ]
}

// The same distances, with the inside and the outside exchanged.
fn turned_over(texel: Texel) -> Texel {
  Texel { red: 255 - texel.red, green: 255 - texel.green, blue: 255 - texel.blue }
}

pub fn as_inside(texel: Texel) -> Texel {
  if texel.is_inside() { texel } else { turned_over(texel) }
}

fn all_as_inside(take corners: [Texel; 4]) -> [Texel; 4] {
  for edit texel in corners { texel = as_inside(texel) }
  corners
}

// The least median that each square of a tile may have.
type Demand { tile: Tile, needs: Levels }

simd fn Demand.is_met(self, corners: [Texel; 4]) -> Bool {
  least = @tile.least_medians(corners)
  var short: u16 = 0
  for k in 0..lanes { short |= u16(least[k] < @needs[k]) }
  short == 0
}

// `distances` are the furthest that the cell's corners may be from the border, in texels, up to the
// layout's spread.
pub type Hole { pub readonly cell: Cell, pub readonly distances: [F32; 4], demands: List<Demand> }

// Whether the hole would be gone with these corners, if they're no shallower than it was found
// with.
pub fn Hole.is_filled_by(self, corners: [Texel; 4]) -> Bool {
  inside = all_as_inside(corners)
  @demands.all(demand => demand.is_met(inside))
}

pub type Inspector {
  shape: read Shape,
  layout: Layout,
  // In a very large field, the shape's own chords are too far from its curves to say what's clear.
  finer_border: Border?,
  // How far the border's sides may be from its curves, in texels.
  stray: F32,
  // The median that a clear point needs.
  deep: u16,
} where deep <= 255 * per_level

pub fn Inspector.new(shape: Shape, layout: Layout) -> Inspector {
  // With a reach of over 20, rounding to bytes can take a wide corner's miter under half a texel.
  step = layout.spread() / 127.5
  depth = min(0.5, 0.6 - step / 2.0)
  levels = (depth / step * F64(per_level)).to_int_clamped(0, 127 * per_level)
  texel_size = layout.texel_size / shape.grid.unit
  stray = shape.chord_error / texel_size
  Inspector {
    shape,
    layout,
    finer_border: if stray > most_stray {
      shape.finer_border(most_stray * texel_size)
    } else {
      none
    },
    stray: F32(min(stray, most_stray) + shape.flaw_error / texel_size),
    deep: barely_inside + u16(levels),
  }
}

// The shallowest level that's deep enough for a clear point.
pub fn Inspector.deep_level(self) -> u8 { u8(Int(@deep).ceil_div(per_level)) }

pub spec fn has_no_hole(texels: [Texel], shape: Shape, layout: Layout) -> Bool {
  texels.size == layout.width * layout.height
    and Inspector.new(shape, layout).holes(texels).is_empty()
}

// Returns the holes, row by row.
pub fn Inspector.holes(self, texels: [Texel]) -> List<Hole> {
  require texels.size == @layout.width * @layout.height

  width = @layout.width
  ring = marks_of(Texel.gray(0), @deep_level())
  var holes = List<Hole>(), above = List.filled(width + 2, ring), below = copy above
  for y in -1..@layout.height {
    swap(edit above, edit below)
    if y + 1 < @layout.height {
      mark(texels[(y + 1) * width..(y + 2) * width], @deep_level(), edit below[1..width + 1])
    } else {
      below.fill(ring)
    }

    for x in -1..width {
      shared = above[x + 1] & above[x + 2] & below[x + 1] & below[x + 2]
      if shared != inside_mark and shared != outside_mark { continue }
      cell = Cell { x, y }
      if @hole_in(cell, all_as_inside(cell.corners(texels, @layout))) is some(hole) {
        holes.push(hole)
      }
    }
  }

  holes
}

// A texel has a mark for its side, and one for each pair of channels that's deep on that side. A
// cell can only have a hole if its corners share a side, and share no deep pair.
const inside_mark: u8 = 1 << 6
const outside_mark: u8 = 1 << 7

simd fn mark(texels: [Texel], deep: u8, edit marks: [u8]) {
  require marks.size == texels.size

  for i in 0..texels.size { marks[i] = marks_of(texels[i], deep) }
}

inline fn marks_of(texel: Texel, deep: u8) -> u8 {
  Texel { red, green, blue } = texel
  far = 255 - deep
  u8(min(red, green) >= deep)
    | (u8(min(green, blue) >= deep) << 1)
    | (u8(min(blue, red) >= deep) << 2)
    | (u8(max(red, green) <= far) << 3)
    | (u8(max(green, blue) <= far) << 4)
    | (u8(max(blue, red) <= far) << 5)
    | if texel.is_inside() { inside_mark } else { outside_mark }
}

// The corners are as they'd be inside the shape.
fn Inspector.hole_in(self, cell: Cell, corners: [Texel; 4]) -> Hole? {
  least = whole_cell.least_medians(corners)
  if @is_only_shallow_near_border(cell, least) { return none }

  // A side that's further away than this has no miter in the cell.
  var sides = List<Side>()
  _ = @any_side_near(cell, @layout.spread() + 1.5, side => {
    sides.push(side)
    false
  })

  // Only the squares that are in doubt are divided.
  needs = @needs(whole_cell, sides)
  var demands = List<Demand>()
  for k in 0..lanes {
    if least[k] >= needs[k] { continue }
    demand = Demand { tile: Tile.in_square(k), needs: @needs(Tile.in_square(k), sides) }
    if not demand.is_met(corners) { demands.push(demand) }
  }

  if demands.is_empty() { return none }
  var distances = [F32(@layout.spread()); 4]
  for side in sides {
    for c, edit distance in distances {
      distance = min(distance, side.distances(F32(c % 2), F32(c / 2)).0 + @stray)
    }
  }

  Hole { cell, distances, demands }
}

// Most of the cells beside the border are like this, and the first side or two that's found shows
// it.
simd fn Inspector.is_only_shallow_near_border(self, cell: Cell, least: Levels) -> Bool {
  near = clearance - whole_cell.radius() - @stray
  var shallow = [u16(0); lanes]
  for k in 0..lanes { shallow[k] = u16(least[k] < @deep) }
  @any_side_near(cell, 1.25, side => {
    var left: u16 = 0
    for k in 0..lanes {
      (x, y) = whole_cell.center(k)
      shallow[k] &= u16(side.distances(x, y).0 >= near)
      left |= shallow[k]
    }

    left == 0
  })
}

// Returns the most that any point of each square needs, which is 0 if none of them can be clear.
simd fn Inspector.needs(self, tile: Tile, sides: [Side]) -> Levels {
  if sides.is_empty() { return [@deep; lanes] }

  var nearest = [F32.infinity(); lanes]
  for side in sides {
    for k in 0..lanes {
      (x, y) = tile.center(k)
      distance = side.distances(x, y).0
      nearest[k] = if distance < nearest[k] { distance } else { nearest[k] }
    }
  }

  // Any side that's almost the nearest to a square's center may be the nearest elsewhere in it.
  play = tile.radius() + @stray
  var miters = [F32(0); lanes]
  for side in sides {
    for k in 0..lanes {
      (x, y) = tile.center(k)
      (distance, to_line) = side.distances(x, y)
      counts = (distance <= nearest[k] + 2.0 * play) & (to_line > miters[k])
      miters[k] = if counts { to_line } else { miters[k] }
    }
  }

  var needs = [u16(0); lanes]
  for k in 0..lanes {
    need = if miters[k] + tile.radius() >= least_miter { @deep } else { barely_inside }
    needs[k] = if nearest[k] + play >= clearance { need } else { 0 }
  }

  needs
}

// Whether any side that passes within `radius` texels of the cell's center is wanted.
fn Inspector.any_side_near(self, cell: Cell, radius: F64, is_wanted: fn(Side) -> Bool) -> Bool {
  texel_size = @layout.texel_size / @shape.grid.unit
  first = @shape.grid.to_grid(@layout.center(cell.x, cell.y))
  border = if @finer_border is some(finer) { finer } else { @shape.border }
  border.any_side_near(first + vec2(0.5, 0.5) * texel_size, radius * texel_size, ([from, to]) => {
    is_wanted(Side.new((from - first) / texel_size, (to - first) / texel_size))
  })
}

// A side as it's seen from a cell's top left corner, in texels. Its line has the direction (dx, dy)
// and passes `offset` from that corner, and the side goes from `start` to `end` along it.
type Side { dx: F32, dy: F32, offset: F32, start: F32, end: F32 }

inline fn Side.new(from: Point, to: Point) -> Side {
  direction = (to - from) / (to - from).length()
  Side {
    dx: F32(direction.x),
    dy: F32(direction.y),
    offset: F32(direction.cross(from)),
    start: F32(direction.dot(from)),
    end: F32(direction.dot(to)),
  }
}

// How far a point is from the side, and from its whole line.
inline fn Side.distances(self, x: F32, y: F32) -> (F32, F32) {
  (along, across) = (@dx * x + @dy * y, @dx * y - @dy * x - @offset)
  overshoot = along - along.clamp(@start, @end)
  ((across * across + overshoot * overshoot).sqrt(), across.abs())
}
