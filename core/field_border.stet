// The border that one field is measured to. It's the shape's, without the flaws that are tiny at
// the field's texel size, and with finer chords if the field is very large.
import ./bounds_tree { bounds_of }
import ./field { Layout }
import ./flaws { has_tiny_side, without_flaws }
import ./grid { Node }
import ./shape { Shape }
import ./tracing { Tracing }

// A flaw is tiny if it's within both these parts of the shape's longer side and of a texel.
const flaw_in_shape = 0.001
const flaw_in_texel = 0.05

// Chords are wanted within this many texels of their curves. Allowing for any more would take plain
// borders for shallows.
const most_stray = 0.25

pub type FieldBorder {
  pub readonly shape: read Shape,
  pub readonly layout: Layout,
  // A texel's side in grid units, where the layout has it in the shape's.
  pub readonly units_per_texel: F64,
  // It's none if the shape's own tracing will do, as it does for most fields.
  tidied: Tidied?,
  // Finer chords that the field needed, but can't be measured to, because they find a sliver beyond
  // the shape's bounds, or nothing at all. Only they can say how far a point is from the curves.
  rejected_finer: Tracing?,
}

// `flaw_error` is how far taking out its flaws may have moved the border, in grid units.
type Tidied { tracing: Tracing, flaw_error: F64 }

pub fn FieldBorder.new(shape: Shape, layout: Layout) -> FieldBorder {
  claim identical(result.shape, shape) and identical(result.layout, layout)

  units_per_texel = layout.texel_size / shape.grid.unit
  chord_limit = most_stray * units_per_texel
  flaw_radius =
    min(flaw_in_shape * shape.longer_side(), flaw_in_texel * layout.texel_size) / shape.grid.unit

  var rejected_finer: Tracing? = none
  if shape.tracing.chord_error > chord_limit {
    polygons = shape.retraced(chord_limit)
    finer = Tidied.of(polygons, chord_limit, flaw_radius)
      else Tidied { tracing: Tracing.new(polygons, chord_limit), flaw_error: 0.0 }
    if fits_bounds(polygons, shape) {
      return FieldBorder { shape, layout, units_per_texel, tidied: finer, rejected_finer: none }
    }

    rejected_finer = finer.tracing
  }

  FieldBorder {
    shape,
    layout,
    units_per_texel,
    tidied: tidy(shape.tracing, flaw_radius),
    rejected_finer,
  }
}

// The layout only has room for what's in the shape's bounds. A sliver beyond them would have its
// outline cut off.
fn fits_bounds(polygons: [List<Node>], shape: Shape) -> Bool {
  require polygons.all(nodes => nodes.size >= 3)

  room = shape.bounds.widened(1.0)
  not polygons.is_empty() and polygons.all(nodes => room.union(bounds_of(nodes)) == room)
}

// This and `Tidied.of` return none if there's no flaw to take out.
fn tidy(tracing: Tracing, flaw_radius: F64) -> Tidied? {
  if not tracing.loops.any(each => has_tiny_side(each.nodes, flaw_radius)) { return none }
  Tidied.of(tracing.loops.map(each => each.nodes), tracing.chord_error, flaw_radius)
}

fn Tidied.of(polygons: [List<Node>], chord_error: F64, flaw_radius: F64) -> Tidied? {
  require polygons.all(nodes => nodes.size >= 3)

  plain = try without_flaws(polygons, flaw_radius)
  Tidied { tracing: Tracing.new(plain, chord_error), flaw_error: 2.0 * flaw_radius }
}

// What the field's channels are measured to.
pub fn FieldBorder.tracing(self) -> read Tracing {
  if @tidied is some(tidied) { tidied.tracing } else { @shape.tracing }
}

// How far taking out its flaws may have moved the border, in grid units.
pub fn FieldBorder.flaw_error(self) -> F64 { @tidied?.flaw_error else 0.0 }

// Whether the channels are measured to chords that are further from their curves than is wanted.
pub fn FieldBorder.has_coarse_chords(self) -> Bool { @rejected_finer is not none }

// A tracing that's close to the curves, even if the channels' isn't.
pub fn FieldBorder.close_tracing(self) -> read Tracing {
  if @rejected_finer is some(finer) { finer } else { @tracing() }
}

// How far the close tracing's sides may be from the shape's curves and its flaws, in texels.
pub fn FieldBorder.stray(self) -> F32 {
  F32(@close_tracing().chord_error / @units_per_texel + @flaw_error() / @units_per_texel)
}
