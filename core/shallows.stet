// Finds a field's shallows, where filtering doesn't put a point deep enough on its side of the
// border. One shows as a hole in the fill, or as a speck of fill, outline or glow outside it.
//
// A cell that has one is all on one side. So the texels of a cell that's outside are turned over,
// and both sides are treated alike.
import ./cell_sides { any_side_near, nearest_sides }
import ./cells { Cell }
import ./crowded_miters { crowded_cells }
import ./distances { lanes }
import ./field { Texel }
import ./field_border { FieldBorder }
import ./needs { Needs }
import ./screening { doubtful_cells }
import ./squares { Levels, Tile, whole_cell }

// A side excuses squares up to 1.31 texels beyond the outline that they hide. So one that's much
// further than this from a cell's center excuses too few to be worth finding. It's only a matter of
// speed, since a cell that isn't excused gets the full search.
const excusing_radius = 1.25

// The same distances, with the inside and the outside exchanged.
fn turned_over(texel: Texel) -> Texel {
  Texel { red: 255 - texel.red, green: 255 - texel.green, blue: 255 - texel.blue }
}

pub fn as_inside(texel: Texel) -> Texel {
  if texel.is_inside() { texel } else { turned_over(texel) }
}

fn all_as_inside(take corners: [Texel; 4]) -> [Texel; 4] {
  for edit texel in corners { texel = as_inside(texel) }
  corners
}

// The least median that each square of a tile may have.
type Demand { tile: Tile, needs: Levels }

simd fn Demand.is_met(self, corners: [Texel; 4]) -> Bool {
  least = @tile.least_medians(corners)
  var short: u16 = 0
  for k in 0..lanes { short |= u16(least[k] < @needs[k]) }
  short == 0
}

// `distances` are the furthest that the cell's corners may be from the border, in texels, up to the
// layout's spread.
pub type Shallow {
  pub readonly cell: Cell,
  pub readonly distances: [F32; 4],
  demands: List<Demand>,
}

// Whether the shallow would be gone with these corners, if they're no shallower than it was found
// with.
pub fn Shallow.is_mended_by(self, corners: [Texel; 4]) -> Bool {
  inside = all_as_inside(corners)
  @demands.all(demand => demand.is_met(inside))
}

pub type Inspector { border: read FieldBorder, inside: Needs, outside: Needs }

pub fn Inspector.new(border: FieldBorder) -> Inspector {
  Inspector { border, inside: Needs.inside(border), outside: Needs.outside(border) }
}

// The shallowest byte that's deep enough for the fill at a clear point.
pub fn Inspector.deep_level(self) -> u8 { @inside.deep_byte() }

pub spec fn has_no_shallow(texels: [Texel], border: FieldBorder) -> Bool {
  texels.size == border.layout.width * border.layout.height
    and Inspector.new(border).shallows(texels).is_empty()
}

pub fn Inspector.shallows(self, texels: [Texel]) -> List<Shallow> {
  require texels.size == @border.layout.width * @border.layout.height

  // The miters' cells may come twice.
  var cells = doubtful_cells(texels, @border, @deep_level(), @outside.has_outline())
  if @outside.has_outline() { cells.extend(crowded_cells(texels, @border)) }
  cells.filter_map(cell => @shallow_in(cell, cell.corners(texels, @border.layout)))
}

fn Inspector.shallow_in(self, cell: Cell, stored: [Texel; 4]) -> Shallow? {
  needs = if stored[0].is_inside() { @inside } else { @outside }
  corners = all_as_inside(stored)
  least = whole_cell.least_medians(corners)
  if @is_excused(cell, least, needs) { return none }

  // Only the squares that are in doubt are divided.
  sides = nearest_sides(cell, @border)
  needed = needs.of_squares(whole_cell, sides)
  var demands = List<Demand>()
  for k in 0..lanes {
    if least[k] >= needed[k] { continue }
    demand = Demand { tile: Tile.in_square(k), needs: needs.of_squares(Tile.in_square(k), sides) }
    if not demand.is_met(corners) { demands.push(demand) }
  }

  if demands.is_empty() { return none }
  stray = @border.stray()
  var distances = [F32(@border.layout.spread()); 4]
  for side in sides {
    for c, edit distance in distances {
      distance = min(distance, side.distances(F32(c % 2), F32(c / 2)).0 + stray)
    }
  }

  Shallow { cell, distances, demands }
}

// Whether each square is either deep enough for any place, or is near enough to the border for the
// depth that it has. Most of the cells beside the border are like this, and the first side or two
// that's found shows it.
simd fn Inspector.is_excused(self, cell: Cell, least: Levels, needs: Needs) -> Bool {
  (deepest, hidden_widths) = (needs.deepest(), needs.hidden_widths(least))
  var in_doubt = [u16(0); lanes], near = [F32(0); lanes], widest = F32(0)
  for k in 0..lanes {
    in_doubt[k] = u16(least[k] < deepest)
    near[k] = needs.excusing_distance(hidden_widths[k])
    widest = max(widest, hidden_widths[k])
  }

  any_side_near(cell, excusing_radius + F64(widest), @border, side => {
    var left: u16 = 0
    for k in 0..lanes {
      (x, y) = whole_cell.center(k)
      in_doubt[k] &= u16(side.distances(x, y).0 >= near[k])
      left |= in_doubt[k]
    }

    left == 0
  })
}
