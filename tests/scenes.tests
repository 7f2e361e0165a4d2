// The generated shapes in which stray ink is looked for.
import math { tau }
import random
import sharpcorners { Field, Length, NamedShape, Outline, Point, Reach, Shape }
import vectors { vec2 }
import ../core/samples { backdrop, hairline, polar, rectangle }
import ./pictures { shape_of }
import ./symbols { known }

// `room` is the number of texels inside the margins.
pub fn baked_with_room(shape: Shape, room: Length, reach: Reach) -> Field {
  sharpcorners.bake(shape, room + 2 * reach + 2, reach)
}

// The shape's field in an atlas whose span is `times` its longer side.
pub fn baked_beside_longer(shape: Shape, times: F64, room: Length, reach: Reach) -> Field {
  span = shape.size().max_abs_component() * times
  symbols = [
    NamedShape { name: "long", shape: Shape.new([rectangle(0.0, 0.0, span, span / 8.0)]) },
    NamedShape { name: "short", shape },
  ]

  known(sharpcorners.bake_atlas(symbols, room + 2 * reach + 2, 128, reach), "short").field
}

// Returns a shape that has a bent hairline as a stroke or a crack, and the hairline's corners.
pub fn with_hairline(seed: Int, is_crack: Bool) -> (Shape, List<Point>) {
  var rng = random.new(seed)
  hair = hairline(edit rng)
  (Shape.new(backdrop(is_crack, 10.0) + [Outline.polygon(hair)], :even_odd), hair)
}

// Places for two to five wedges, whose tips face a point near (0, 0) from all round.
pub data FacingTips { count: Size, start: F64, middle: Point }

pub fn FacingTips.new(edit rng: random.Rng) -> FacingTips {
  (count, start) = (2 + rng.below(4), tau * F64(rng.below(16)) / 16.0)
  FacingTips { count, start, middle: vec2(F64(rng.below(2)), F64(rng.below(2))) / 2.0 }
}

// Its tip is `gap` from the middle.
pub fn FacingTips.wedge(self, i: Size, gap: F64, half_degrees: F64) -> Outline {
  (angle, half) = (@start + tau * F64(i) / F64(@count), half_degrees.to_radians())
  tip = @middle + polar(angle, gap)
  Outline.polygon([tip, tip + polar(angle - half, 5.0), tip + polar(angle + half, 5.0)])
}

pub type LongRoom = Int where 1500 <= it <= 4500

// A slab that's `room` long, whose top starts with a curve that dips by `sag`, or arches if that's
// negative. A line that leaves no mark makes its chords as coarse as those of a field that's almost
// four times as large.
pub data Slab { room: LongRoom, sag: F64 }

const curve_length = 240.0

// It has a texel for each unit.
pub fn Slab.field(self, reach: Reach) -> Field {
  curve = "M0 0Q{curve_length / 2.0} {2.0 * @sag} {curve_length} 0"
  baked_with_room(shape_of("{curve}H{@room}V8H0ZM0 0H{3.9 * F64(@room)}"), @room, reach)
}

pub fn Slab.top_at(self, x: F64) -> F64 {
  4.0 * @sag * (x / curve_length) * (1.0 - x / curve_length)
}

pub fn Slab.slope_at(self, x: F64) -> F64 {
  4.0 * @sag * (1.0 - 2.0 * x / curve_length) / curve_length
}

// The loops of the shape's border, in texels from the field's top left corner.
pub fn border_in_texels(shape: Shape, field: Field) -> List<List<Point>> {
  shape.colored_loops()
    .map(sides => sides.map(side => (side.from - field.layout.origin) / field.layout.texel_size))
}
