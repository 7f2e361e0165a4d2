// Searches generated shapes for holes and stray fill, and then for stray outline and glow.
import math { tau }
import random
import sharpcorners { Field, FillRule, Image, Outline, Placement, Point, Reach, Shape }
import vectors { vec2 }
import ../core/samples {
  Doodles, Polygon, Polygons, Shrink, backdrop, outlines_of, plain_depth, plain_distance, polar,
}
import ./pictures { drawn, just_fill, outlined, with_unit_texels }
import ./scenes {
  FacingTips, LongRoom, Slab, baked_beside_longer, baked_with_room, border_in_texels, with_hairline,
}

type FillRoom = Int where 1 <= it <= 24
type FillReach = Int where 0 <= it <= 8
type WideFillReach = Int where 0 <= it <= 20

// The corners of under 60 degrees, whether they point in or out.
fn narrow_tips(polygon: [Point]) -> List<Point> {
  var tips = List<Point>()
  for i, tip in polygon {
    a = polygon[(i + polygon.size - 1) % polygon.size] - tip
    b = polygon[(i + 1) % polygon.size] - tip
    if a.dot(b) > 0.5 * a.length() * b.length() { tips.push(tip) }
  }

  tips
}

// A pixel is clear if its center is a texel and a half or more from the border. It gets all of the
// fill or none, or beyond a narrow tip and at a reach of over 20, is at least on the right side.
//
// This draws at one pixel to a texel, where a weak depth shows most, and at enough offsets to put a
// pixel's center on every `1 / steps` of a texel. `hair` is a polygon that's part of the true
// border, though it may be too thin to trace.
fn expect_clear_pixels(shape: Shape, baked: Field, steps: Int = 6, hair: [Point] = []) {
  layout = baked.layout
  border = border_in_texels(shape, baked)
  tips = border.flat_map(polygon => narrow_tips(polygon))
  field = with_unit_texels(baked)
  var wrong = List<(Point, u32)>()
  for step in 0..steps * steps {
    offset = vec2(F64(step % steps), F64(step / steps)) / F64(steps)
    var image = Image.new(layout.width + 1, layout.height + 1)
    sharpcorners.draw(edit image, field, Placement { offset, scale: 1.0 }, just_fill)
    for i, pixel in image.pixels {
      center = vec2(F64(i % image.width) + 0.5, F64(i / image.width) + 0.5) - offset

      // A clear pixel is on the same side as the nearest texel's center.
      x = center.x.to_int_clamped(0, layout.width - 1)
      is_inside = field.texel(x, center.y.to_int_clamped(0, layout.height - 1)).is_inside()
      alpha = pixel >> 24
      if alpha == if is_inside { 255 } else { 0 } { continue }
      distance = border.map(polygon => plain_distance(polygon, center)).min() else panic("a loop")
      to_hair = plain_distance(hair, layout.origin + center * layout.texel_size)
      if min(distance, to_hair / layout.texel_size) < 1.5 { continue }
      may_be_partial =
        layout.reach > 20 or tips.any(tip => (tip - center).length() <= distance + 1e-9)
      if not may_be_partial or (alpha >= 128) != is_inside { wrong.push((center, alpha)) }
    }
  }

  expect wrong == []
}

fn expect_clear_alone(outlines: [Outline], rule: FillRule, room: FillRoom, reach: Reach) {
  shape = Shape.new(outlines, rule) catch :empty { return }
  expect_clear_pixels(shape, baked_with_room(shape, room, reach))
}

test "a polygon's clear pixels are right" (
  polygons: Polygons,
  rule: FillRule,
  room: FillRoom,
  reach: WideFillReach,
) {
  expect_clear_alone(outlines_of(polygons), rule, room, reach)
}

test "a curved shape's clear pixels are right" (
  doodles: Doodles,
  rule: FillRule,
  room: FillRoom,
  reach: FillReach,
) {
  expect_clear_alone(doodles.map(doodle => doodle.outline()), rule, room, reach)
}

test "a clear pixel is on the right side at any reach" (
  polygon: Polygon,
  room: FillRoom,
  reach: Reach,
) {
  shape = Shape.new(outlines_of([polygon])) catch :empty { return }
  expect_clear_pixels(shape, baked_with_room(shape, room, reach), 2)
}

test "the clear pixels of an atlas's shorter symbol are right" (
  polygons: Polygons,
  room: FillRoom,
  reach: WideFillReach,
  shrink: Shrink,
) {
  shape = Shape.new(outlines_of(polygons)) catch :empty { return }
  expect_clear_pixels(shape, baked_beside_longer(shape, min(shrink.times(), 999.0), room, reach))
}

// Bakes outlines that are within 9 of (0, 0), or holes of their shapes, with a texel for each unit.
fn expect_clear_at_unit_size(outlines: [Outline], is_hole: Bool, reach: Reach) {
  figure =
    Shape.new(outlines).colored_loops().map(sides => Outline.polygon(sides.map(side => side.from)))
  expect_clear_alone(backdrop(is_hole, 10.0) + figure, :even_odd, 20, reach)
}

// As in a letter, the strokes are a few texels wide, and are often level or upright.
test "strokes that meet are solid" (seed: Int, is_hole: Bool, reach: FillReach) {
  var rng = random.new(seed), strokes = List<Outline>()
  for i in 0..2 + rng.below(2) {
    angle = tau * if rng.below(3) == 0 { rng.float() } else { F64(i) / 4.0 }
    (along, across) = (polar(angle, 6.0), polar(angle + tau / 4.0, 1.5 + 1.5 * rng.float()))
    middle = polar(tau * rng.float(), 2.0 * rng.float())
    strokes.push(Outline.polygon([
      middle - along - across,
      middle + along - across,
      middle + along + across,
      middle - along + across,
    ]))
  }

  expect_clear_at_unit_size(strokes, is_hole, reach)
}

// A miter is nearer than its tip, so here even a field with one channel could be too shallow.
test "the space between tips that face each other is clear" (
  seed: Int,
  is_hole: Bool,
  reach: FillReach,
) {
  var rng = random.new(seed)
  tips = FacingTips.new(edit rng)
  wedges = List.filled_by(tips.count, i => {
    gap = 1.501 + rng.float().powi(4)
    tips.wedge(i, gap, 30.01 + 20.0 * rng.float().powi(4))
  })

  expect_clear_at_unit_size(wedges, is_hole, reach)
}

test "the clear pixels around a bent hairline are right, whether it's a stroke or a crack" (
  seed: Int,
  is_crack: Bool,
  room: FillRoom,
  reach: FillReach,
) {
  expect_clear_around_hairline(seed, is_crack, room, reach)
}

test "a texel that's on a hairline too thin to trace inks nothing away from it" {
  expect_clear_around_hairline(208_834, false, 23, 8)
}

fn expect_clear_around_hairline(seed: Int, is_crack: Bool, room: FillRoom, reach: FillReach) {
  (shape, hair) = with_hairline(seed, is_crack)
  expect_clear_pixels(shape, baked_with_room(shape, room, reach), 6, hair)
}

type Tenths = Int where -40 <= it <= 40

test "clear pixels are right beside a curve whose chords stray by texels" (
  room: LongRoom,
  sag: Tenths,
  shift: u8,
) {
  slab = Slab { room, sag: F64(sag) / 10.0 }

  // The scale is a hair over one pixel to a texel, whichever way the texel's size was rounded.
  placement = Placement { offset: vec2(0.0, 7.0 + F64(shift) / 256.0), scale: 1.000001 }
  var image = Image.new(240, 14)
  sharpcorners.draw(edit image, slab.field(0), placement, just_fill)
  for x in 2..238 {
    for y in 0..14 {
      center = (vec2(F64(x) + 0.5, F64(y) + 0.5) - placement.offset) / placement.scale
      (depth, slope) = (center.y - slab.top_at(center.x), slab.slope_at(center.x))
      alpha = image.color_at(x, y).alpha
      expect depth.abs() / slope.hypot(1.0) < 1.501 or alpha == if depth > 0.0 { 255 } else { 0 }
    }
  }
}

type OutlineRoom = Int where 1 <= it <= 32
type OutlineReach = Int where 1 <= it <= 8
type WideOutlineReach = Int where 1 <= it <= 20

// A corner that points out. The directions are those of its sides, away from the tip.
data Miter { tip: Point, before: Point, after: Point }

// The sine of half of the corner's angle.
fn Miter.slope(self) -> F64 { (@after - @before).length() / 2.0 }

// How far a point is from what the miter adds to an outline. A needle's is cut off far away.
fn Miter.distance(self, point: Point, width: F64) -> F64 {
  (first, second) = (@before.perpendicular() * width, @after.perpendicular() * -width)
  length = min(width * (1.0 - @slope().powi(2)).sqrt() / @slope(), 1000.0)
  kite = [vec2(0.0, 0.0), first, first - @before * length, second - @after * length, second]
  from_tip = point - @tip
  is_within = from_tip.dot(@before) <= 0.0
    and from_tip.dot(@after) <= 0.0
    and max(from_tip.dot(first), from_tip.dot(second)) <= width * width
  if is_within { 0.0 } else { plain_distance(kite, from_tip) }
}

// With the sides of any tiny flaws left out, the next ones meet as at the plain corner.
fn miters_of(polygon: [Point], shortest: F64) -> List<Miter> {
  sides = List
    .filled_by(polygon.size, i => (polygon[i], polygon[(i + 1) % polygon.size]))
    .filter(((from, to)) => (to - from).length() > shortest)
  var miters = List<Miter>()
  for i, (from, tip) in sides {
    (start, end) = sides[(i + 1) % sides.size]
    (before, after) = ((from - tip).normalize_or_zero(), (end - start).normalize_or_zero())
    if after.cross(before) >= 0.0 { miters.push(Miter { tip, before, after }) }
  }

  miters
}

// No outline shows a texel and a half or more from where it belongs, counting full miters, and no
// glow is stronger than it ought to be somewhere that near. Both go by the filtered depth, so each
// point is tried with the narrowest outline that would show there.
//
// `hair` is a polygon that's part of the true border, though it may be too thin to trace.
fn expect_no_stray(shape: Shape, field: Field, hair: [Point] = [], steps: Int = 4) {
  layout = field.layout
  border = border_in_texels(shape, field)
  lines = border + [hair.map(point => (point - layout.origin) / layout.texel_size)]
  flaw = 2.0 * min(shape.size().max_abs_component() / layout.texel_size / 1000.0, 0.05)
  miters = border.flat_map(polygon => miters_of(polygon, 0.0) + miters_of(polygon, flaw))

  var wrong = List<(Point, F64)>()
  for i, texel in field.texels {
    (x, y) = (i % layout.width, i / layout.width)
    if texel.is_inside() or x == layout.width - 1 or y == layout.height - 1 { continue }
    center = vec2(F64(x) + 0.5, F64(y) + 0.5)
    room = lines.map(polygon => plain_distance(polygon, center)).min() else panic("a loop")
    for step in 0..steps * steps {
      offset = vec2(F64(step % steps), F64(step / steps)) / F64(steps)
      point = center + offset
      distance = -plain_depth(field, point.x, point.y)

      // At the stored size, an outline's smoothing goes half a texel past it.
      width = max(distance - 0.5, 0.001)
      if width > F64(layout.reach) or room + offset.length() - width < 1.5 { continue }
      if lines.any(polygon => plain_distance(polygon, point) - width < 1.5) { continue }
      if miters.any(miter => miter.distance(point, width) < 1.5) { continue }

      // Beyond the miter of a tip of under 53 degrees, the smoothing alone may go further than
      // that. The outline itself mustn't, but for the rounding of a byte.
      solid = max(distance, 0.0) + layout.spread() / 255.0
      if miters.any(miter => miter.slope() < 0.45 and miter.distance(point, solid) < 1.5) {
        continue
      }

      wrong.push((point, distance))
    }
  }

  expect wrong == []
}

fn expect_none_alone(outlines: [Outline], rule: FillRule, room: OutlineRoom, reach: OutlineReach) {
  shape = Shape.new(outlines, rule) catch :empty { return }
  expect_no_stray(shape, baked_with_room(shape, room, reach))
}

test "a crescent has no stray outline or glow" (seed: Int, room: OutlineRoom, reach: OutlineReach) {
  var rng = random.new(seed)
  (tilt, inner) = (tau * rng.float(), 25.0 + 24.0 * rng.float())
  Point { x, y } = polar(tilt + tau / 4.0, 50.0)
  path = "M{-x} {-y}A50 50 0 0 0 {x} {y}A{inner} 50 {tilt.to_degrees()} 0 1 {-x} {-y}Z"
  expect_none_alone(sharpcorners.parse_svg_path(path), :nonzero, room, reach)
}

test "a bent hairline has no stray outline or glow" (
  seed: Int,
  room: OutlineRoom,
  reach: OutlineReach,
) {
  (shape, hair) = with_hairline(seed, false)
  expect_no_stray(shape, baked_with_room(shape, room, reach), hair)
}

test "a curved shape has no stray outline or glow" (
  doodles: Doodles,
  rule: FillRule,
  room: OutlineRoom,
  reach: OutlineReach,
) {
  expect_none_alone(doodles.map(doodle => doodle.outline()), rule, room, reach)
}

// Under a tenth of a texel, a shape may have a blot.
test "an atlas's polygon has no stray outline or glow" (
  polygons: Polygons,
  rule: FillRule,
  room: OutlineRoom,
  reach: WideOutlineReach,
  shrink: Shrink,
) {
  shape = Shape.new(outlines_of(polygons), rule) catch :empty { return }
  expect_no_stray(shape, baked_beside_longer(shape, min(shrink.times().cbrt(), 10.0), room, reach))
}

// Each texel between the tips goes by the miter that's nearest to it.
test "the space between tips that face each other has no stray outline or glow" (
  seed: Int,
  reach: OutlineReach,
) {
  var rng = random.new(seed)
  tips = FacingTips.new(edit rng)
  (gap, half_degrees) = (1.5 + 2.0 * rng.float(), 20.0 + 25.0 * rng.float())
  wedges = List.filled_by(tips.count, i => tips.wedge(i, gap, half_degrees))
  expect_none_alone(backdrop(false, 10.0) + wedges, :nonzero, 20, reach)
}

test "an outline keeps to a curve whose chords would stray by texels" (room: LongRoom, sag: u8) {
  slab = Slab { room, sag: F64(sag) / 64.0 }
  image = drawn(slab.field(1), outlined(1.0), 1.000001, vec2(7.3, 7.3), 240)
  for x in 10..240 {
    for y in 0..14 {
      height = slab.top_at(F64(x) + 0.5 - 7.3) - (F64(y) + 0.5 - 7.3)
      expect height < 2.51 or image.color_at(x, y).alpha == 0
    }
  }
}
