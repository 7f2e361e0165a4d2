import math { tau }
import random
import vectors { vec2 }
import ./baking { bake, bake_in, fit, measured }
import ./curves { Outline }
import ./field { Field }
import ./image { Color }
import ./samples { Shrink, backdrop, close_up, ink_around, plain_distance, plain_winding, polar }
import ./shape { Shape }
import ./styles { Band, Style }
import ./svg_path

type SmallReach = Int where 1 <= it <= 8
type Tenths = Int where 1 <= it <= 10
type Degrees = Int where 10 <= it <= 170

// A corner near (0, 0). Its sides are long enough that their other ends don't matter.
data Wedge { tip: Point, first: Point, second: Point, polygon: List<Point> }

fn Wedge.new(seed: Int, degrees: Degrees, reach: SmallReach) -> Wedge {
  var rng = random.new(seed)
  (tip, middle) =
    (vec2(F64(rng.below(16)), F64(rng.below(16))) / 16.0, tau * F64(rng.below(96)) / 96.0)
  half = F64(degrees).to_radians() / 2.0
  (first, second) = (polar(middle - half, 1.0), polar(middle + half, 1.0))
  length = F64(2 * reach + 10)
  polygon = [tip, tip + first * length, tip + polar(middle, length), tip + second * length]
  Wedge { tip, first, second, polygon }
}

// How far a point is outside the further of the two sides' lines, which is what a miter goes by.
fn Wedge.miter_distance(self, point: Point) -> F64 {
  max(-@first.cross(point - @tip), @second.cross(point - @tip))
}

// How far a point is outside the wedge, which is negative inside it.
fn Wedge.distance(self, point: Point) -> F64 {
  distance = plain_distance(@polygon, point)
  if plain_winding(@polygon, point) == 0 { distance } else { -distance }
}

// Bakes an outline, or a hole of its shape, with a texel for each unit.
fn at_unit_size(outline: Outline, is_hole: Bool, reach: SmallReach) -> Field {
  half = 3 * reach + 12
  bake(
    Shape.new(backdrop(is_hole, F64(half)) + [outline], :even_odd),
    2 * (half + reach + 1),
    reach,
  )
}

// The pixels that are within `radius` of the point, and whether the fill or an outline covers each.
fn ink_within(field: Field, width: F64, point: Point, radius: Int) -> List<(Point, Bool)> {
  style = Style { fill: Color.hex(0xffffff), outline: Band { color: Color.hex(0), width } }
  ink_around(field, point, radius, 24 / radius, style)
    .filter(((center, _)) => (center - point).length() <= F64(radius))
}

// A twentieth of a texel, and half of a byte's step.
fn allowance(reach: SmallReach) -> F64 { 0.05 + (F64(reach) + 1.5) / 255.0 }

fn miter_limit(reach: SmallReach) -> F64 { max(F64(reach) / 2.0, 1.4) }

test "the texels around a corner hold a miter, out to half the reach or 1.4 texels" (
  seed: Int,
  degrees: Degrees,
  reach: SmallReach,
) {
  wedge = Wedge.new(seed, degrees, reach)
  field = at_unit_size(Outline.polygon(wedge.polygon), false, reach)
  for i, texel in field.texels {
    center = field.layout.center(i % field.layout.width, i / field.layout.width)
    from_tip = (center - wedge.tip).length()
    if from_tip > F64(reach) + 1.5 { continue }
    stored = (127.5 - F64(texel.median())) / 127.5 * field.layout.spread()
    if from_tip <= miter_limit(reach) {
      expect stored.is_near(wedge.miter_distance(center), allowance(reach))
    } else if from_tip >= F64(reach) + 0.5 {
      expect stored.is_near(wedge.distance(center), allowance(reach))
    }
  }
}

test "at a corner, the channel that each side has to itself holds the distance to its line" (
  seed: Int,
  degrees: Degrees,
  reach: SmallReach,
) {
  wedge = Wedge.new(seed, degrees, reach)
  shape = Shape.new(backdrop(false, F64(3 * reach + 12)) + [Outline.polygon(wedge.polygon)])
  layout = bake(shape, 8 * reach + 26, reach).layout
  [a, b] = shape.colored_loops()
      .flat_map(sides => sides)
      .filter(side => plain_distance([side.from, side.to], wedge.tip) < 0.01)
    else panic("two sides meet at the tip")

  for i, texel in measured(FieldBorder.new(shape, layout)) {
    center = layout.center(i % layout.width, i / layout.width)
    if (center - wedge.tip).length() > miter_limit(reach) { continue }
    for (side, other) in [(a, b), (b, a)] {
      level = if not other.channels.has_red {
        texel.red
      } else if not other.channels.has_green {
        texel.green
      } else {
        texel.blue
      }

      depth = (side.to - side.from).normalize_or_zero().cross(center - side.from)
      expect ((F64(level) - 127.5) / 127.5 * layout.spread()).is_near(depth, allowance(reach))
    }
  }
}

test "an outline has its width around a corner, and is mitered there" (
  seed: Int,
  degrees: Degrees,
  reach: SmallReach,
  tenths: Tenths,
) {
  (wedge, width) = (Wedge.new(seed, degrees, reach), F64(reach * tenths) / 10.0)
  field = at_unit_size(Outline.polygon(wedge.polygon), false, reach)
  for (point, is_covered) in ink_within(field, width, wedge.tip, reach + 2) {
    (distance, miter) = (wedge.distance(point), wedge.miter_distance(point))
    if is_covered {
      expect miter <= width + allowance(reach)
      expect distance <= F64(reach) + 0.75
      continue
    }

    expect distance >= width - allowance(reach)

    // A pixel is mixed from texels that are further out, where the miter has begun to round off.
    from_tip = (point - wedge.tip).length()
    if from_tip <= miter_limit(reach) - 1.0 { expect miter >= width - allowance(reach) }
    if from_tip <= miter_limit(reach) and reach >= 3 { expect miter >= width - 0.2 }
  }
}

// This is the widest outline for which README.md gives the reach.
test "a miter is full if the reach is 2 more than twice its length" (
  seed: Int,
  degrees: Degrees,
  reach: SmallReach,
) {
  width = (F64(reach) / 2.0 - 1.0) * (F64(degrees).to_radians() / 2.0).sin()
  if width <= 0.0 { return }
  wedge = Wedge.new(seed, degrees, reach)
  field = at_unit_size(Outline.polygon(wedge.polygon), false, reach)
  for (point, is_covered) in ink_within(field, width, wedge.tip, reach + 2) {
    miter = wedge.miter_distance(point)
    expect is_covered == (miter < width) or miter.is_near(width, allowance(reach))
  }
}

test "an outline has its width in a notch" (
  seed: Int,
  degrees: Degrees,
  reach: SmallReach,
  tenths: Tenths,
) {
  (wedge, width) = (Wedge.new(seed, degrees, reach), F64(reach * tenths) / 10.0)
  field = at_unit_size(Outline.polygon(wedge.polygon), true, reach)
  middle = (wedge.first + wedge.second).normalize_or_zero()
  for (point, is_covered) in ink_within(field, width, wedge.tip, reach + 2) {
    distance = -wedge.distance(point)
    if not is_covered { expect distance >= width - allowance(reach) }

    // Where the two sides' outlines meet, the crease between them fills in a little.
    is_on_crease = middle.cross(point - wedge.tip).abs() < 1.42
    if is_covered {
      expect distance <= width + if is_on_crease { 0.5 } else { allowance(reach) }
    }
  }
}

test "an outline has its width around a disc, and inside a round hole" (
  angle: Degrees,
  is_hole: Bool,
  reach: SmallReach,
  tenths: Tenths,
) {
  (radius, width) = (F64(reach + 5), F64(reach * tenths) / 10.0)
  arc = "A{radius} {radius} 0 0 0"
  field =
    at_unit_size(svg_path.parse("M{radius} 0{arc} {-radius} 0{arc} {radius} 0")[0], is_hole, reach)
  for (point, is_covered) in ink_within(field, width, polar(F64(angle), radius), reach + 2) {
    distance = if is_hole { radius - point.length() } else { point.length() - radius }
    expect is_covered == (distance < width) or distance.is_near(width, allowance(reach))
  }
}

test "a triangle that's a tiny part of a texel has no ghost beyond its tip" {
  expect_no_ghost(svg_path.parse("M0 8L1 2L5 8Z"), 1000.0, each(1, 3, 8))
}

type TipDegrees = Int where 20 <= it <= 140

test "a shape of under a texel has no ghost, whichever way it points" (
  direction: u8,
  degrees: TipDegrees,
  shrink: Shrink,
  reach: SmallReach,
) {
  (middle, half) = (tau * F64(direction) / 256.0, F64(degrees).to_radians() / 2.0)
  corners = [vec2(0.0, 0.0), polar(middle - half, 1.0), polar(middle + half, 1.0)]
  expect_no_ghost([Outline.polygon(corners)], shrink.times(), reach)
}

// A texel is `times` the shape's longer side. Interpolating can spread the fill by half a texel.
fn expect_no_ghost(outlines: [Outline], times: F64, reach: SmallReach) {
  shape = Shape.new(outlines)
  field = bake_in(shape, fit(shape, shape.longer_side() * times, 2 * reach + 3, reach))
  middle = field.layout.center(reach + 1, reach + 1)
  image = close_up(field, middle, reach + 2, 4, Style { fill: Color.hex(0xffffff) })
  for i, pixel in image.pixels {
    center = vec2(F64(i % image.width) + 0.5, F64(i / image.width) + 0.5) / 4.0
    from_middle = center - vec2(1.0, 1.0) * F64(reach + 2)
    expect pixel >> 24 < 128 or from_middle.max_abs_component() <= 0.5 + 0.5 / times
  }
}
