// Finds a field's shallows, where filtering doesn't put a point deep enough on its side of the
// border. One shows as a hole in the fill, or as a speck of fill, outline or glow outside it.
//
// A point is clear if it's a texel and a half or more from the border. Filtering has to put it half
// a texel deep on its side, or a pixel there would be partly covered at the stored size. A cell
// that has a clear point is all on one side, so the texels of a cell that's outside are turned
// over, and both sides are treated alike.
//
// Outside, a point also has to be half a texel beyond every outline that it's clear of, or that
// outline would show there. A glow is then never too strong either.
import vectors { vec2 }
import ./cells { Cell }
import ./crowded_miters { crowded_cells }
import ./curves { Point }
import ./distances { Border, lanes }
import ./field { Reach, Texel }
import ./field_border { FieldBorder }
import ./screening { doubtful_cells }
import ./squares { Levels, Tile, finest_radius, level_scale, whole_cell }

// This is a texel and a half, with a little to spare for a GPU's rounding of positions.
const clearance: F32 = 1.49

// A clear point is at least this many texels from the line of its nearest side, unless it's beyond
// a narrow tip. It would be 0.75 at 60 degrees, but a chord strays 2 degrees from its curve.
const least_miter: F32 = 0.7

// Beyond a narrow tip, the miter is shallow by design, so a point only has to be on its side.
const barely_inside = u16(255 * level_scale / 2 + level_scale / 32)

// The same distances, with the inside and the outside exchanged.
fn turned_over(texel: Texel) -> Texel {
  Texel { red: 255 - texel.red, green: 255 - texel.green, blue: 255 - texel.blue }
}

pub fn as_inside(texel: Texel) -> Texel {
  if texel.is_inside() { texel } else { turned_over(texel) }
}

fn all_as_inside(take corners: [Texel; 4]) -> [Texel; 4] {
  for edit texel in corners { texel = as_inside(texel) }
  corners
}

// The least median that each square of a tile may have.
type Demand { tile: Tile, needs: Levels }

simd fn Demand.is_met(self, corners: [Texel; 4]) -> Bool {
  least = @tile.least_medians(corners)
  var short: u16 = 0
  for k in 0..lanes { short |= u16(least[k] < @needs[k]) }
  short == 0
}

// `distances` are the furthest that the cell's corners may be from the border, in texels, up to the
// layout's spread.
pub type Shallow {
  pub readonly cell: Cell,
  pub readonly distances: [F32; 4],
  demands: List<Demand>,
}

// Whether the shallow would be gone with these corners, if they're no shallower than it was found
// with.
pub fn Shallow.is_mended_by(self, corners: [Texel; 4]) -> Bool {
  inside = all_as_inside(corners)
  @demands.all(demand => demand.is_met(inside))
}

pub type Inspector {
  border: read FieldBorder,
  // How far the border's sides may be from its curves and its flaws, in texels.
  stray: F32,
  // The median that a clear point needs.
  deep: u16,
  byte_step: F32,
} where deep <= 255 * level_scale

pub fn Inspector.new(border: FieldBorder) -> Inspector {
  // With a reach of over 20, rounding to bytes can take a wide corner's miter under half a texel.
  byte_step = border.layout.byte_step()
  depth = min(0.5, 0.6 - byte_step / 2.0)
  levels = (depth / byte_step * F64(level_scale)).to_int_clamped(0, 127 * level_scale)
  Inspector {
    border,
    stray: border.stray(),
    deep: barely_inside + u16(levels),
    byte_step: F32(byte_step),
  }
}

// The shallowest level that's deep enough for a clear point.
pub fn Inspector.deep_level(self) -> u8 { u8(Int(@deep).ceil_div(level_scale)) }

pub spec fn has_no_shallow(texels: [Texel], border: FieldBorder) -> Bool {
  texels.size == border.layout.width * border.layout.height
    and Inspector.new(border).shallows(texels).is_empty()
}

pub fn Inspector.shallows(self, texels: [Texel]) -> List<Shallow> {
  require texels.size == @border.layout.width * @border.layout.height

  // The miters' cells may come twice.
  has_outline = @border.layout.reach > 0
  var cells = doubtful_cells(texels, @border, @deep_level(), has_outline)
  if has_outline { cells.extend(crowded_cells(texels, @border)) }
  cells.filter_map(cell => @shallow_in(cell, cell.corners(texels, @border.layout)))
}

fn Inspector.shallow_in(self, cell: Cell, stored: [Texel; 4]) -> Shallow? {
  // The widest outline that could show in the cell.
  reach = if stored[0].is_inside() { 0 } else { @border.layout.reach }
  corners = all_as_inside(stored)
  least = whole_cell.least_medians(corners)
  if @is_only_shallow_near_border(cell, least, reach) { return none }

  // A side that's further away than this has no miter in the cell.
  var sides = List<Side>()
  _ = @any_side_near(cell, @border.layout.spread() + 1.5, side => {
    sides.push(side)
    false
  })

  // Leaving out those that can't be almost the nearest anywhere in it only saves time.
  nearest = sides.map(side => side.distances(0.5, 0.5).0).min() else 0.0
  sides.retain(side => side.distances(0.5, 0.5).0 <= nearest + 2.0 * (1.0 + @stray))

  // Only the squares that are in doubt are divided.
  needs = @needs(whole_cell, sides, reach)
  var demands = List<Demand>()
  for k in 0..lanes {
    if least[k] >= needs[k] { continue }
    demand = Demand { tile: Tile.in_square(k), needs: @needs(Tile.in_square(k), sides, reach) }
    if not demand.is_met(corners) { demands.push(demand) }
  }

  if demands.is_empty() { return none }
  var distances = [F32(@border.layout.spread()); 4]
  for side in sides {
    for c, edit distance in distances {
      distance = min(distance, side.distances(F32(c % 2), F32(c / 2)).0 + @stray)
    }
  }

  Shallow { cell, distances, demands }
}

// Most of the cells beside the border are like this, and the first side or two that's found shows
// it.
simd fn Inspector.is_only_shallow_near_border(
  self,
  cell: Cell,
  least: Levels,
  reach: Reach,
) -> Bool {
  // A square is excused by a side that's within `near` of its center.
  var shallow = [u16(0); lanes], near = [F32(0); lanes], furthest = F32(0)
  deepest = @deepest_need(reach)
  for k in 0..lanes {
    shallow[k] = u16(least[k] < deepest)
    widest_hidden =
      ((F32(least[k]) / F32(level_scale) - 127.5) * @byte_step - 0.5).clamp(0.0, F32(reach))
    near[k] = widest_hidden + clearance - whole_cell.radius() - @stray
    furthest = max(furthest, widest_hidden)
  }

  @any_side_near(cell, 1.25 + F64(furthest), side => {
    var left: u16 = 0
    for k in 0..lanes {
      (x, y) = whole_cell.center(k)
      shallow[k] &= u16(side.distances(x, y).0 >= near[k])
      left |= shallow[k]
    }

    left == 0
  })
}

// What a point needs if it's far from the border.
fn Inspector.deepest_need(self, reach: Reach) -> u16 {
  if reach == 0 { @deep } else { @level_at(F32(reach) + 0.5) }
}

inline fn Inspector.level_at(self, depth: F32) -> u16 {
  u16(((127.5 + depth / @byte_step) * F32(level_scale)).to_int_clamped(0, 255 * level_scale))
}

// Returns the most that any point of each square needs, which is 0 if none of them can be clear.
simd fn Inspector.needs(self, tile: Tile, sides: [Side], reach: Reach) -> Levels {
  if sides.is_empty() { return [@deepest_need(reach); lanes] }

  var nearest = [F32.infinity(); lanes]
  for side in sides {
    for k in 0..lanes {
      (x, y) = tile.center(k)
      distance = side.distances(x, y).0
      nearest[k] = if distance < nearest[k] { distance } else { nearest[k] }
    }
  }

  // Any side that's almost the nearest to a square's center may be the nearest elsewhere in it.
  play = tile.radius() + @stray
  var miters = [F32(0); lanes], own_miters = [F32(0); lanes]
  for side in sides {
    for k in 0..lanes {
      (x, y) = tile.center(k)
      (distance, to_line) = side.distances(x, y)
      counts = (distance <= nearest[k] + 2.0 * play) & (to_line > miters[k])
      miters[k] = if counts { to_line } else { miters[k] }
      is_nearest = (distance <= nearest[k] * 1.0001) & (to_line > own_miters[k])
      own_miters[k] = if is_nearest { to_line } else { own_miters[k] }
    }
  }

  var needs = [u16(0); lanes]
  for k in 0..lanes {
    for_fill = if miters[k] + tile.radius() >= least_miter { @deep } else { barely_inside }
    for_outline = @level_at(@outline_need(nearest[k], own_miters[k], tile.radius(), reach))
    need = if reach == 0 { for_fill } else { max(for_fill, for_outline) }
    needs[k] = if nearest[k] + play >= clearance { need } else { 0 }
  }

  needs
}

// How deep the points within `radius` of a center have to be. That center is `distance` from the
// border, and on the edge of a mitered outline whose width is `miter`.
inline fn Inspector.outline_need(
  self,
  distance: F32,
  miter: F32,
  radius: F32,
  reach: Reach,
) -> F32 {
  // On the way to the border's nearest point, the width falls evenly to 0.
  widest_clear = miter * (1.0 - (clearance - radius) / distance) + @stray

  // Asking more than the miter's own depth would blunt a narrow one. What's allowed for is the size
  // of the smallest squares, and rounding to bytes.
  own_depth = miter + radius - 2.0 * finest_radius - 0.51 * @byte_step
  min(min(widest_clear, F32(reach)) + 0.5, own_depth)
}

// Whether any side that passes within `radius` texels of the cell's center is wanted.
fn Inspector.any_side_near(self, cell: Cell, radius: F64, is_wanted: fn(Side) -> Bool) -> Bool {
  units = @border.units_per_texel
  first = @border.shape.grid.to_grid(@border.layout.center(cell.x, cell.y))
  sides = @border.close_tracing().sides
  sides.any_side_near(first + vec2(0.5, 0.5) * units, radius * units, ([from, to]) => {
    is_wanted(Side.new((from - first) / units, (to - first) / units))
  })
}

// A side as it's seen from a cell's top left corner, in texels. Its line has the direction (dx, dy)
// and passes `offset` from that corner, and the side goes from `start` to `end` along it.
type Side { dx: F32, dy: F32, offset: F32, start: F32, end: F32 }

inline fn Side.new(from: Point, to: Point) -> Side {
  direction = (to - from) / (to - from).length()
  Side {
    dx: F32(direction.x),
    dy: F32(direction.y),
    offset: F32(direction.cross(from)),
    start: F32(direction.dot(from)),
    end: F32(direction.dot(to)),
  }
}

// How far a point is from the side, and from its whole line.
inline fn Side.distances(self, x: F32, y: F32) -> (F32, F32) {
  (along, across) = (@dx * x + @dy * y, @dx * y - @dy * x - @offset)
  overshoot = along - along.clamp(@start, @end)
  ((across * across + overshoot * overshoot).sqrt(), across.abs())
}
