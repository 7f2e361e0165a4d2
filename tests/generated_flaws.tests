// Compares corners that have generated flaws with the same corners without them.
import math { tau }
import random
import sharpcorners { Field, FillRule, Outline, Point, Shape, Step, Style }
import vectors { vec2 }
import ../core/samples { backdrop, ink_around, plain_distance, polar }
import ./pictures { just_fill, outlined }

type Flaw =
  // The corner's sides end at the first and the last of a few points, which may make any figure.
  | scribble
  // The same, but the sides keep to their lines.
  | scribble_between_sides
  // One side that's almost in line with one of the corner's.
  | kink
  | rounding
  | curl
  // An outline of its own, which may or may not touch the corner.
  | speck

// The backdrop is this many texels from its middle to its sides. At 25, a thousandth of the shape
// is just a twentieth of a texel.
table Backdrop | half: Int {
  small        | 12
  middling     | 25
  large        | 32
}

data Setting { flaw: Flaw, backdrop: Backdrop, is_hole: Bool, rule: FillRule }

fn Setting.limit(self) -> F64 { 0.999 * min(F64(@backdrop.half) / 500.0, 0.05) }

// A slice of a disc, near (0, 0). The sides that leave its tip may be bent to either hand.
data Slice { tip: Point, start: F64, opening: F64, length: F64, bends: (F64, F64) }

fn Slice.new(edit rng: random.Rng, most_bend: F64) -> Slice {
  places = if rng.below(2) == 0 { 2 } else { 16 }
  Slice {
    tip: vec2(F64(rng.below(places)), F64(rng.below(places))) / F64(places),
    start: tau * if rng.below(2) == 0 { rng.float() } else { F64(rng.below(8)) / 8.0 },
    opening: (60.0 + 111.0 * rng.float().powi(2)).to_radians(),
    length: 3.25 + 5.0 * rng.float(),
    bends: (most_bend * (2.0 * rng.float() - 1.0), most_bend * (2.0 * rng.float() - 1.0)),
  }
}

// The path comes in to `entry`, takes the steps, and leaves from where they end.
fn Slice.outline(self, entry: Point, steps: [Step]) -> Outline {
  (first, last) = (@start + @bends.0, @start + @opening + @bends.1)
  rim = List.filled_by(5, i => @tip + polar(first + (last - first) * F64(i) / 4.0, @length))
  (leaving, coming) = if @bends == (0.0, 0.0) {
    (Step.line(rim[0]), Step.line(entry))
  } else {
    (
      Step.quadratic(@tip + polar(@start, @length / 2.0), rim[0]),
      Step.quadratic(@tip + polar(@start + @opening, @length / 2.0), entry),
    )
  }

  Outline { start: entry, steps: steps + [leaving] + rim[1..].map(to => Step.line(to)) + [coming] }
}

fn Slice.flawed(self, setting: Setting, edit rng: random.Rng) -> List<Outline> {
  limit = setting.limit() * if rng.below(2) == 0 { 1.0 } else { rng.float() }
  var points = List<Point>()
  for _ in 0..6 {
    points.push(@tip + polar(tau * rng.float(), limit * rng.float().pow(0.25)))
  }

  entry = @tip + polar(@start + @opening, limit * rng.float())
  exit = @tip + polar(@start, limit * rng.float())
  lines = points[1..2 + rng.below(5)].map(to => Step.line(to))
  match setting.flaw {
    :scribble => [@outline(points[0], lines)]
    :scribble_between_sides => [@outline(entry, lines[1..] + [Step.line(exit)])]
    :kink => [@outline(@tip, [:line(@tip + polar(@start + 0.3 * (rng.float() - 0.5), limit))])]
    :rounding => [@outline(entry, [:quadratic(@tip, exit)])]
    :curl => [@outline(entry, [:cubic(points[0], points[1], exit)])]
    :speck => [@outline(@tip, []), Outline.polygon(points[..3])]
  }
}

// The filled backdrop runs the other way from a slice, so that it's a hole under either rule.
fn Setting.shape(self, outlines: [Outline]) -> Shape {
  half = F64(@backdrop.half)
  around = if @is_hole {
    [Outline.polygon([vec2(-half, -half), vec2(-half, half), vec2(half, half), vec2(half, -half)])]
  } else {
    backdrop(false, half)
  }

  Shape.new(around + outlines, @rule)
}

// A texel is one unit.
fn Setting.field(self, shape: Shape, reach: sharpcorners.Reach) -> Field {
  sharpcorners.bake(shape, 2 * (@backdrop.half + reach + 1), reach)
}

const zoom = 16

// Within `radius` of the tip, a pixel that differs has to be within a fifth of a texel of one that
// agrees with it in the other picture. The extra pixel is for where the edges fall between pixels.
fn expect_alike(flawed: Field, plain: Field, tip: Point, radius: Int, style: Style) {
  (a, b) = (
    ink_around(flawed, tip, radius + 1, zoom, style),
    ink_around(plain, tip, radius + 1, zoom, style),
  )
  side = 2 * (radius + 1) * zoom
  for i, (center, is_ink) in a {
    if is_ink == b[i].1 or (center - tip).length() > F64(radius) { continue }
    var near = List<Int>()
    for dy in -4..=4 {
      for dx in -4..=4 {
        if F64(dx).hypot(F64(dy)) <= 0.2 * F64(zoom) + 1.0 { near.push(i + dy * side + dx) }
      }
    }

    expect near.any(k => b[k].1 == is_ink) and near.any(k => a[k].1 != is_ink)
  }
}

type FillReach = Int where 0 <= it <= 2
type OutlineReach = Int where 1 <= it <= 8

test "a flawed lone corner's fill is right, except within a tenth of a texel of the border" (
  setting: Setting,
  seed: Int,
  reach: FillReach,
) {
  var rng = random.new(seed)
  slice = Slice.new(edit rng, 0.0)
  shape = setting.shape(slice.flawed(setting, edit rng))
  field = setting.field(shape, reach)
  border = shape.colored_loops().map(sides => sides.map(side => side.from))
  for (center, is_ink) in ink_around(field, slice.tip, 1, zoom, just_fill) {
    if (center - slice.tip).length() > 1.0 or is_ink == shape.contains(center) { continue }
    expect border.any(polygon => plain_distance(polygon, center) <= 0.1)
  }

  // The tip may be on a texel's center, which a flaw can put on either side.
  for i, texel in field.texels {
    center = field.layout.center(i % field.layout.width, i / field.layout.width)
    if (center - slice.tip).length() < 9.0 { expect texel.is_inside() == shape.contains(center) }
  }
}

fn expect_like_plain(setting: Setting, seed: Int, reach: OutlineReach, bend: F64) {
  var rng = random.new(seed)
  slice = Slice.new(edit rng, bend)
  flawed = setting.field(setting.shape(slice.flawed(setting, edit rng)), reach)
  plain = setting.field(setting.shape([slice.outline(slice.tip, [])]), reach)
  expect_alike(flawed, plain, slice.tip, 1, just_fill)

  // A notch has no miter, and further into it are the slice's other corners.
  (widest, radius) = if setting.is_hole { (0.5, 2) } else { (F64(reach) / 2.0, 2 + reach / 2) }
  expect_alike(flawed, plain, slice.tip, radius, outlined(widest * rng.float()))
}

test "a flawed lone corner's outline is within a fifth of a texel of the plain one's" (
  setting: Setting,
  seed: Int,
  reach: OutlineReach,
) {
  expect_like_plain(setting, seed, reach, 0.0)
}

test "a flawed corner between curves looks like the plain one" (
  setting: Setting,
  seed: Int,
  reach: OutlineReach,
) {
  expect_like_plain(setting, seed, reach, 0.2)
}
