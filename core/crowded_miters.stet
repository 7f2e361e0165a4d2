// Finds the cells in which a stray outline may show though no channels cross.
//
// A narrow miter deepens so slowly that even medians can be too shallow, in a cell that it shares
// with something nearer.
import vectors { vec2 }
import ./cells { Cell, Index }
import ./coloring { Loop }
import ./curves { Point }
import ./field { Layout, Texel }
import ./field_border { FieldBorder }

// A point is on average within 0.71 texels of its cell's corners, which leaves this much of the
// clearance of 1.49.
const spare_clearance = 0.78

// A miter's slope is the sine of half its angle. At a wide reach, the allowance for rounding would
// pass 1, and every joint between a curve's chords would be searched as a miter. This stops it at a
// corner of 128 degrees. The exact place is a choice.
const steepest_slope = 0.9

// Texels have their true distance from half a texel past the reach, and a cell's corners are 0.71
// from its middle. So if that's this many texels past the reach from a tip, none is mitered.
const mitered_past_reach = 1.25

// A corner that points out, in texels from the first one's center, and the normals of its sides.
type Miter { tip: Point, first: Point, second: Point }

// Returns the cells beyond narrow tips that have a corner that's shallower than the miter would
// make it. They're all outside.
pub fn crowded_cells(texels: [Texel], border: FieldBorder) -> List<Cell> {
  require texels.size == border.layout.width * border.layout.height

  // Over the spare clearance, a miter that's this steep deepens by more than the smoothing.
  allowance = F32(border.layout.byte_step()) / 2.0 + border.stray()
  steep = min((0.5 + F64(allowance)) / spare_clearance, steepest_slope)

  var cells = Set<Cell>()
  for each in border.tracing().loops {
    for i in 0..each.nodes.size {
      miter = narrow_miter(each, i, steep, border) else continue
      miter.add_crowded_cells(texels, border.layout, edit cells)
    }
  }

  cells.keys()
}

// Returns none unless node i points out, and its miter's slope is under `steep`.
inline fn narrow_miter(each: Loop, i: Size, steep: F64, border: FieldBorder) -> Miter? {
  require i < each.nodes.size

  (nodes, node) = (each.nodes, each.nodes[i].point())
  before = nodes[if i == 0 { nodes.size - 1 } else { i - 1 }].point() - node
  after = nodes[if i == nodes.size - 1 { 0 } else { i + 1 }].point() - node
  if after.cross(before) < 0.0 { return none }
  first = before.perpendicular() / before.length()
  second = -after.perpendicular() / after.length()
  if (first + second).length() / 2.0 >= steep { return none }
  tip = (border.shape.grid.to_shape(node) - border.layout.center(0, 0)) / border.layout.texel_size
  Miter { tip, first, second }
}

fn Miter.add_crowded_cells(self, texels: [Texel], layout: Layout, edit cells: Set<Cell>) {
  require texels.size == layout.width * layout.height

  (radius, byte_step) = (F64(layout.reach) + mitered_past_reach, F32(layout.byte_step()))
  for y in cell_at(@tip.y - radius)..min(cell_at(@tip.y + radius) + 1, layout.height) {
    for x in cell_at(@tip.x - radius)..min(cell_at(@tip.x + radius) + 1, layout.width) {
      middle = vec2(F64(x) + 0.5, F64(y) + 0.5) - @tip
      is_beyond = @first.cross(middle) >= 0.0 and @second.cross(middle) <= 0.0
      if not is_beyond or middle.length_squared() > radius * radius { continue }
      corners = Cell { x, y }.corners(texels, layout)
      if corners.any(texel => texel.is_inside()) { continue }
      for c, texel in corners {
        corner = middle + vec2(F64(c % 2) - 0.5, F64(c / 2) - 0.5)
        depth = (128.5 - F32(texel.median())) * byte_step
        if F64(depth) < max(@first.dot(corner), @second.dot(corner)) { cells.add(Cell { x, y }) }
      }
    }
  }
}

fn cell_at(position: F64) -> Index { position.floor().to_int_clamped(-1, 16_383) }
