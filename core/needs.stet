// Works out how deep on its side of the border each small square of a cell has to be.
//
// A point is clear if it's a texel and a half or more from the border. There are two rules, and a
// point needs the most that either asks:
// - The fill's: a clear point is half a texel deep, or a pixel there would be partly covered at the
//   stored size.
// - The outline's: a point outside is half a texel beyond every outline that it's clear of, or that
//   outline would show there. A glow is then never too strong either.
//
// Every level here is as it would be inside the shape.
import ./cell_sides { Side, Survey }
import ./distances { Lanes, lanes }
import ./field { Reach }
import ./field_border { FieldBorder }
import ./squares { Levels, Tile, finest_radius, level_scale, whole_cell }

// This is a texel and a half, with a little to spare for a GPU's rounding of positions.
const clearance: F32 = 1.49

// A clear point is at least this many texels from the line of its nearest side, unless it's beyond
// a narrow tip. It would be 0.75 at 60 degrees, but a chord strays 2 degrees from its curve.
const least_miter: F32 = 0.7

// A square is held to the fill's depth if any of it has that miter. The rest of it may have less by
// its diagonal, which is under a tenth of a texel in the smallest squares.
const least_miter_in_square = 0.6

// Beyond a narrow tip, the miter is shallow by design, so a point only has to be on its side.
const barely_inside = u16(255 * level_scale / 2 + level_scale / 32)

// The rules that apply on one side of the border. `stray` is the border's, in texels.
pub type Needs { fill: FillNeed, outline: OutlineNeed?, stray: F32 }

pub fn Needs.inside(border: FieldBorder) -> Needs {
  Needs { fill: FillNeed.new(border.layout.byte_step()), outline: none, stray: border.stray() }
}

// A field with no reach can't be drawn with an outline or a glow.
pub fn Needs.outside(border: FieldBorder) -> Needs {
  (layout, inside) = (border.layout, Needs.inside(border))
  if layout.reach == 0 { return inside }
  outline = OutlineNeed {
    reach: layout.reach,
    byte_step: F32(layout.byte_step()),
    stray: inside.stray,
  }

  Needs { ..inside, outline }
}

pub fn Needs.has_outline(self) -> Bool { @outline is not none }

// The shallowest byte that's deep enough for the fill at a clear point.
pub fn Needs.deep_byte(self) -> u8 { u8(Int(@fill.deep).ceil_div(level_scale)) }

// What a point needs if it's far from the border.
pub inline fn Needs.deepest(self) -> u16 {
  if @outline is some(outline) { outline.deepest() } else { @fill.deep }
}

// Returns the most that any point of each square needs, which is 0 if none of them can be clear.
pub simd fn Needs.of_squares(self, tile: Tile, sides: [Side]) -> Levels {
  if sides.is_empty() { return [@deepest(); lanes] }

  play = tile.radius() + @stray
  survey = Survey.new(tile, sides, play)
  var needs = [u16(0); lanes]
  for k in 0..lanes {
    needs[k] = @fill.level(survey.widest_miters[k], tile.radius())
  }

  if @outline is some(outline) {
    for k in 0..lanes {
      needs[k] =
        max(needs[k], outline.level(survey.distances[k], survey.own_miters[k], tile.radius()))
    }
  }

  for k in 0..lanes {
    needs[k] = if survey.distances[k] + play >= clearance { needs[k] } else { 0 }
  }

  needs
}

// Returns the width of the widest outline that each of a cell's squares hides, at these levels.
pub inline fn Needs.hidden_widths(self, least: Levels) -> Lanes {
  var widths = [F32(0); lanes]
  if @outline is some(outline) {
    for k in 0..lanes { widths[k] = outline.widest_hidden(least[k]) }
  }

  widths
}

// One of a whole cell's squares is deep enough if a side is nearer than this to its center, since
// none of it is then clear of the fill, or of an outline that it doesn't hide.
pub inline fn Needs.excusing_distance(self, hidden_width: F32) -> F32 {
  hidden_width + clearance - whole_cell.radius() - @stray
}

// The rule on holes in the fill, and specks of it. `deep` is the median that a clear point needs.
type FillNeed { deep: u16 } where deep <= 255 * level_scale

fn FillNeed.new(byte_step: F64) -> FillNeed {
  // With a reach of over 20, rounding to bytes can take a wide corner's miter under half a texel.
  depth = min(0.5, least_miter_in_square - byte_step / 2.0)
  levels = (depth / byte_step * F64(level_scale)).to_int_clamped(0, 127 * level_scale)
  FillNeed { deep: barely_inside + u16(levels) }
}

// What the clear points within `radius` of a center need, going by that center's miter.
inline fn FillNeed.level(self, miter: F32, radius: F32) -> u16 {
  if miter + radius >= least_miter { @deep } else { barely_inside }
}

// The rule on stray outline and glow. The reach is the widest outline that could show.
type OutlineNeed { reach: Reach, byte_step: F32, stray: F32 }

// What the points within `radius` of a center need. That center is `distance` from the border.
inline fn OutlineNeed.level(self, distance: F32, miter: F32, radius: F32) -> u16 {
  // On the way to the border's nearest point, the miter falls evenly to 0.
  widest_clear = miter * (1.0 - (clearance - radius) / distance) + @stray

  // Asking more than the miter's own depth would blunt a narrow one. What's allowed for is the size
  // of the smallest squares, and rounding to bytes.
  own_depth = miter + radius - 2.0 * finest_radius - 0.51 * @byte_step
  @level_at(min(min(widest_clear, F32(@reach)) + 0.5, own_depth))
}

// This is always more than the fill needs.
inline fn OutlineNeed.deepest(self) -> u16 { @level_at(F32(@reach) + 0.5) }

inline fn OutlineNeed.level_at(self, depth: F32) -> u16 {
  u16(((127.5 + depth / @byte_step) * F32(level_scale)).to_int_clamped(0, 255 * level_scale))
}

inline fn OutlineNeed.widest_hidden(self, level: u16) -> F32 {
  ((F32(level) / F32(level_scale) - 127.5) * @byte_step - 0.5).clamp(0.0, F32(@reach))
}
