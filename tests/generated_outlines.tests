// No outline shows a texel and a half or more from where it belongs, counting full miters, and no
// glow is stronger than it ought to be somewhere that near. Both go by the filtered depth, so each
// point is tried with the narrowest outline that would show there.
import math { tau }
import random
import sharpcorners { Field, FillRule, Outline, Point, Shape }
import vectors { vec2 }
import ../core/samples {
  Doodles, Polygons, Shrink, backdrop, outlines_of, plain_depth, plain_distance, polar,
}
import ./pictures { drawn, outlined }
import ./scenes {
  FacingTips, LongRoom, Slab, baked_beside_longer, baked_with_room, border_in_texels, with_hairline,
}

// A corner that points out. The directions are those of its sides, away from the tip.
data Miter { tip: Point, before: Point, after: Point }

// The sine of half of the corner's angle.
fn Miter.slope(self) -> F64 { (@after - @before).length() / 2.0 }

// How far a point is from what the miter adds to an outline. A needle's is cut off far away.
fn Miter.distance(self, point: Point, width: F64) -> F64 {
  (first, second) = (@before.perpendicular() * width, @after.perpendicular() * -width)
  length = min(width * (1.0 - @slope().powi(2)).sqrt() / @slope(), 1000.0)
  kite = [vec2(0.0, 0.0), first, first - @before * length, second - @after * length, second]
  from_tip = point - @tip
  is_within = from_tip.dot(@before) <= 0.0
    and from_tip.dot(@after) <= 0.0
    and max(from_tip.dot(first), from_tip.dot(second)) <= width * width
  if is_within { 0.0 } else { plain_distance(kite, from_tip) }
}

// With the sides of any tiny flaws left out, the next ones meet as at the plain corner.
fn miters_of(polygon: [Point], shortest: F64) -> List<Miter> {
  sides = List
    .filled_by(polygon.size, i => (polygon[i], polygon[(i + 1) % polygon.size]))
    .filter(((from, to)) => (to - from).length() > shortest)
  var miters = List<Miter>()
  for i, (from, tip) in sides {
    (start, end) = sides[(i + 1) % sides.size]
    (before, after) = ((from - tip).normalize_or_zero(), (end - start).normalize_or_zero())
    if after.cross(before) >= 0.0 { miters.push(Miter { tip, before, after }) }
  }

  miters
}

// `hair` is a polygon that's part of the true border, though it may be too thin to trace.
fn expect_no_stray(shape: Shape, field: Field, hair: [Point] = [], steps: Int = 4) {
  layout = field.layout
  border = border_in_texels(shape, field)
  lines = border + [hair.map(point => (point - layout.origin) / layout.texel_size)]
  flaw = 2.0 * min(shape.size().max_abs_component() / layout.texel_size / 1000.0, 0.05)
  miters = border.flat_map(polygon => miters_of(polygon, 0.0) + miters_of(polygon, flaw))

  var wrong = List<(Point, F64)>()
  for i, texel in field.texels {
    (x, y) = (i % layout.width, i / layout.width)
    if texel.is_inside() or x == layout.width - 1 or y == layout.height - 1 { continue }
    center = vec2(F64(x) + 0.5, F64(y) + 0.5)
    room = lines.map(polygon => plain_distance(polygon, center)).min() else panic("a loop")
    for step in 0..steps * steps {
      offset = vec2(F64(step % steps), F64(step / steps)) / F64(steps)
      point = center + offset
      distance = -plain_depth(field, point.x, point.y)

      // At the stored size, an outline's smoothing goes half a texel past it.
      width = max(distance - 0.5, 0.001)
      if width > F64(layout.reach) or room + offset.length() - width < 1.5 { continue }
      if lines.any(polygon => plain_distance(polygon, point) - width < 1.5) { continue }
      if miters.any(miter => miter.distance(point, width) < 1.5) { continue }

      // Beyond the miter of a tip of under 53 degrees, the smoothing alone may go further than
      // that. The outline itself mustn't, but for the rounding of a byte.
      solid = max(distance, 0.0) + layout.spread() / 255.0
      if miters.any(miter => miter.slope() < 0.45 and miter.distance(point, solid) < 1.5) {
        continue
      }

      wrong.push((point, distance))
    }
  }

  expect wrong == []
}

type Room = Int where 1 <= it <= 32
type SmallReach = Int where 1 <= it <= 8

fn expect_none_alone(outlines: [Outline], rule: FillRule, room: Room, reach: SmallReach) {
  shape = Shape.new(outlines, rule) catch :empty { return }
  expect_no_stray(shape, baked_with_room(shape, room, reach))
}

test "a crescent has no stray outline or glow" (seed: Int, room: Room, reach: SmallReach) {
  var rng = random.new(seed)
  (tilt, inner) = (tau * rng.float(), 25.0 + 24.0 * rng.float())
  Point { x, y } = polar(tilt + tau / 4.0, 50.0)
  path = "M{-x} {-y}A50 50 0 0 0 {x} {y}A{inner} 50 {tilt.to_degrees()} 0 1 {-x} {-y}Z"
  expect_none_alone(sharpcorners.parse_svg_path(path), :nonzero, room, reach)
}

test "a bent hairline has no stray outline or glow" (seed: Int, room: Room, reach: SmallReach) {
  (shape, hair) = with_hairline(seed, false)
  expect_no_stray(shape, baked_with_room(shape, room, reach), hair)
}

test "a curved shape has no stray outline or glow" (
  doodles: Doodles,
  rule: FillRule,
  room: Room,
  reach: SmallReach,
) {
  expect_none_alone(doodles.map(doodle => doodle.outline()), rule, room, reach)
}

type WideReach = Int where 1 <= it <= 20

// Under a tenth of a texel, a shape may have a blot.
test "an atlas's polygon has no stray outline or glow" (
  polygons: Polygons,
  rule: FillRule,
  room: Room,
  reach: WideReach,
  shrink: Shrink,
) {
  shape = Shape.new(outlines_of(polygons), rule) catch :empty { return }
  expect_no_stray(shape, baked_beside_longer(shape, min(shrink.times().cbrt(), 10.0), room, reach))
}

// Each texel between the tips goes by the miter that's nearest to it.
test "the space between tips that face each other has no stray outline or glow" (
  seed: Int,
  reach: SmallReach,
) {
  var rng = random.new(seed)
  tips = FacingTips.new(edit rng)
  (gap, half_degrees) = (1.5 + 2.0 * rng.float(), 20.0 + 25.0 * rng.float())
  wedges = List.filled_by(tips.count, i => tips.wedge(i, gap, half_degrees))
  expect_none_alone(backdrop(false, 10.0) + wedges, :nonzero, 20, reach)
}

test "an outline keeps to a curve whose chords would stray by texels" (room: LongRoom, sag: u8) {
  slab = Slab { room, sag: F64(sag) / 64.0 }
  image = drawn(slab.field(1), outlined(1.0), 1.000001, vec2(7.3, 7.3), 240)
  for x in 10..240 {
    for y in 0..14 {
      height = slab.top_at(F64(x) + 0.5 - 7.3) - (F64(y) + 0.5 - 7.3)
      expect height < 2.51 or image.color_at(x, y).alpha == 0
    }
  }
}
