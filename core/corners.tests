import math { tau }
import random
import vectors { vec2 }
import ./baking { bake, measured }
import ./curves { Outline, Point, Step }
import ./field { Length, Reach }
import ./filling { FillRule }
import ./image { Color, Image }
import ./samples { Polygons, backdrop, close_up, outlines_of, plain_distance, polar, turns_over }
import ./shape { Shape }
import ./styles { Band, Style }
import ./svg_path

type SmallReach = Int where 0 <= it <= 2
type SmallSize = Int where 12 <= it <= 32

const white = Color.hex(0xffffff)

fn degrees_between(a: Point, b: Point) -> F64 { a.cross(b).atan2(a.dot(b)).abs().to_degrees() }

// Returns each lone corner of a shape with straight sides, between the corners next to it.
fn plain_lone_corners(shape: Shape, texel_size: F64) -> List<[Point; 3]> {
  var all = List<[Point; 3]>()
  for sides in shape.colored_loops() {
    // A side may come in several parts.
    ends = turns_over(0.01, sides)
    for i, tip in ends {
      all.push([ends[(i + ends.size - 1) % ends.size], tip, ends[(i + 1) % ends.size]])
    }
  }

  all.filter(([from, tip, to]) => {
    near = all.count(other => plain_distance(other[1..], tip) < 2.999 * texel_size)
    59.99 <= degrees_between(from - tip, to - tip) < 180.0 - 8.13 and near == 2
  })
}

// Returns how many there were.
fn expect_lone_corners_in_place(shape: Shape, size: Length, reach: Reach) -> Int {
  field = bake(shape, size, reach)
  texel_size = field.layout.texel_size
  lone = plain_lone_corners(shape, texel_size)
  for [from, tip, to] in lone {
    image = close_up(field, tip, 1, 32, Style { fill: white })
    for y in 0..64 {
      dy = (F64(y) - 31.5) / 32.0
      scanline = shape.scanline(tip.y + dy * texel_size)
      for x in 0..64 {
        dx = (F64(x) - 31.5) / 32.0
        is_ink = image.pixels[y * 64 + x] >> 24 >= 128
        if dx * dx + dy * dy > 1.0 or is_ink == scanline.contains(tip.x + dx * texel_size) {
          continue
        }

        point = tip + vec2(dx, dy) * texel_size
        distance = min(plain_distance([from, tip], point), plain_distance([tip, to], point))
        expect distance / texel_size <= 0.05
      }
    }
  }

  lone.size
}

test "the lone corners of polygons on round coordinates are drawn in their places" (
  polygons: Polygons,
  rule: FillRule,
  size: SmallSize,
  reach: SmallReach,
) {
  shape = Shape.new(outlines_of(polygons), rule) catch :empty { return }
  _ = expect_lone_corners_in_place(shape, size, reach)
}

test "mending a clash nearby doesn't round off a lone corner" {
  (path, size, reach) = each(
    ("M13 15H15V22H13ZM6 15H11V20H6Z", 20, 2),
    ("M1 5H8V7H5V8H1Z", 17, 2),
    ("M8 0H0V1ZM7 2L0 1L3 8Z", 17, 1),
  )

  expect expect_lone_corners_in_place(Shape.new(svg_path.parse(path)), size, reach) > 0
}

test "a side that's over three texels away doesn't bend a lone corner's sides" {
  (path, size, rule) = each(
    ("M0 3L8 10L5 12L2 0L0 11L9 6Z", 17, FillRule.nonzero),
    ("M2 2L4 1L3 3ZM4 2L0 0L1 2L3 0Z", 15, FillRule.even_odd),
  )

  expect expect_lone_corners_in_place(Shape.new(svg_path.parse(path), rule), size, 2) > 0
}

test "the corners of very long sides are in their places in the largest field" {
  bar = Shape.new(svg_path.parse("M0 0L16000 4L15998.6 7.4L-1.6 3.4Z"))
  expect expect_lone_corners_in_place(bar, 16_384, 2) == 4
}

// Bakes the polygons, which have to be within 12 of (0, 0), with a texel for each unit.
fn expect_in_place_at_unit_size(polygons: [List<Point>], is_hole: Bool, reach: SmallReach) -> Int {
  outlines = backdrop(is_hole) + polygons.map(corners => Outline.polygon(corners))
  expect_lone_corners_in_place(Shape.new(outlines, :even_odd), 26 + 2 * reach, reach)
}

// A corner whose own outline, and a litter of shards, come almost within three texels of it.
fn crowded_corner(edit rng: random.Rng) -> List<List<Point>> {
  tip = vec2(rng.float(), rng.float())
  (start, opening) = (rng.float() * tau, (60.0 + 111.0 * rng.float().powi(2)).to_radians())
  var fan: List<Point> = [tip]
  sides = 4 + rng.below(7)
  for i in 0..=sides {
    fan.push(tip + polar(start + opening * F64(i) / F64(sides), 3.25 + 2.0 * rng.float().powi(3)))
  }

  var polygons: List<List<Point>> = [fan]
  for _ in 0..rng.below(12) {
    (angle, size) = (rng.float() * tau, 0.5 + 2.5 * rng.float())
    nearest = tip + polar(angle, 3.0 + 0.1 * rng.float())
    var shard: List<Point> = [nearest]
    for _ in 0..2 {
      shard.push(nearest + polar(angle + 3.0 * (rng.float() - 0.5), size))
    }

    polygons.push(shard)
  }

  polygons
}

fn expect_crowded_corners_in_place(seed: Int, is_hole: Bool, reach: SmallReach) {
  var rng = random.new(seed)
  for _ in 0..4 {
    expect expect_in_place_at_unit_size(crowded_corner(edit rng), is_hole, reach) > 0
  }
}

test "a lone corner is drawn in its place, however crowded it is beyond three texels" (
  seed: Int,
  is_hole: Bool,
  reach: SmallReach,
) {
  expect_crowded_corners_in_place(seed, is_hole, reach)
}

test "a crowded corner that took a long search to find is drawn in its place" {
  expect_crowded_corners_in_place(1_573_119, false, 0)
}

// Its corners are hardly over three texels apart, so they want different things of the same texels.
fn zigzag(edit rng: random.Rng) -> List<Point> {
  var at = vec2(rng.float(), rng.float()), angle = rng.float() * tau, hand = 1.0
  var corners: List<Point> = [at - polar(angle, 5.0), at]
  for _ in 0..3 {
    angle += hand * (120.0 - 100.0 * rng.float().powi(4)).to_radians()
    at += polar(angle, 3.0 + 0.3 * rng.float().powi(2))
    corners.push(at)
    if rng.below(5) != 0 { hand = -hand }
  }

  corners + [polar(rng.float() * tau, 10.0)]
}

test "lone corners that share texels are all drawn in their places" (
  seed: Int,
  is_hole: Bool,
  reach: SmallReach,
) {
  var rng = random.new(seed)
  for _ in 0..4 {
    _ = expect_in_place_at_unit_size([zigzag(edit rng)], is_hole, reach)
  }
}

test "a corner is lone unless it's narrow or another side is near, however its sides are divided" {
  (path, count) = each(
    ("M0 0H12V12H0Z", 4),
    ("M0 0H1H2H12V11V12H0Z", 4),
    ("M0 0H12L0 12Z", 1),
    ("M0 0H12V3H0Z", 4),
    ("M0 0H12V2.9H0Z", 0),
    ("M0 0H12V12H0ZM2 2V10H10V2Z", 0),
    ("M0 0H12V12H0ZM3 3V9H9V3Z", 8),
    ("M0 0H12V12Q0 12 0 0Z", 1),
    ("M0 0H12V12L11.999 .001Z", 0),
  )

  shape = Shape.new(svg_path.parse(path))
  expect LoneCorners.new(FieldBorder.new(shape, bake(shape, 14).layout)).corners.size == count
}

// The claims about mending say nothing of a field whose lone corners start out of place.
test "a square's corners are in their places as measured, and aren't once they're gray" {
  shape = Shape.new(svg_path.parse("M0 0H12V12H0Z"))
  field = bake(shape, each(12, 17, 32), each(0, 2))
  border = FieldBorder.new(shape, field.layout)
  (texels, corners) = (measured(border), LoneCorners.new(border).corners)
  expect corners.size == 4 and corners.all(corner => corner.is_in_place(texels, field.layout))

  gray = texels.map(texel => Texel.gray(texel.median()))
  expect not corners.any(corner => corner.is_in_place(gray, field.layout))
}

type Sign = Int where -1 <= it <= 1
type Stride = Int where -3 <= it <= 3

// A side that leaves a tip in the direction (x, y), and may curve to either hand.
data Arm { x: Stride, y: Stride, bend: Sign }

// The tip is on a texel's center, halfway between two, or halfway between four.
data Kite { half_x: Bool, half_y: Bool, first: Arm, second: Arm, is_hole: Bool }

fn Arm.span(self) -> Point {
  vec2(F64(@x), F64(@y)) * (6.0 / F64(max(@x.abs(), @y.abs())))
}

// From the tip to the curve's control point.
fn Arm.tangent(self) -> Point { @span() / 2.0 + @span().perpendicular() * (F64(@bend) / 6.0) }

fn Arm.step(self, tip: Point, end: Point) -> Step {
  if @bend == 0 { :line(end) } else { :quadratic(tip + @tangent(), end) }
}

fn Kite.tip(self) -> Point { vec2(F64(Int(@half_x)), F64(Int(@half_y))) / 2.0 }

fn Kite.shape(self, tip: Point) -> Shape {
  (first, second) = (@first.span(), @second.span())
  middle = first / first.length() + second / second.length()
  steps = [
    @first.step(tip, tip + first),
    Step.line(tip + middle * (8.0 / middle.length())),
    Step.line(tip + second),
    @second.step(tip, tip),
  ]

  Shape.new(backdrop(@is_hole) + [Outline { start: tip, steps }], :even_odd)
}

// Returns none if both arms end at the same point, or at opposite ones.
fn Kite.degrees(self) -> F64? {
  if @first.x * @second.y == @first.y * @second.x { return none }
  degrees_between(@first.tangent(), @second.tangent())
}

// Rounding to bytes, or mending a clash, can move a narrower tip by over a 32nd of a texel, on any
// coordinates.
const narrow_degrees = 35.0

// Draws the place of the kite's tip, with 8 pixels to a texel, after the kite is moved a little.
fn Kite.picture(self, reach: SmallReach, nudge: Point = vec2(0.0, 0.0)) -> Image {
  style = Style { fill: white, outline: Band { color: Color.hex(0), width: F64(reach) / 2.0 } }
  close_up(bake(@shape(@tip() + nudge), 26 + 2 * reach, reach), @tip(), 2, 8, style)
}

// How far an edge has moved between two such pictures, in texels. Red shows the fill, and alpha the
// outline too.
fn shift_between(a: Image, b: Image) -> F64 {
  var most = 0
  for i, pixel in a.pixels {
    for shift in [0, 24] {
      most = max(most, (Int((pixel >> shift) & 255) - Int((b.pixels[i] >> shift) & 255)).abs())
    }
  }

  F64(most) / 256.0 / 8.0
}

test "a corner looks the same on round coordinates as a thousandth of a texel away" (
  kite: Kite,
  reach: SmallReach,
  nudge: (Sign, Sign),
) {
  if not (kite.degrees() is some(degrees) and degrees >= narrow_degrees) { return }
  nearby = kite.picture(reach, vec2(F64(nudge.0), F64(nudge.1)) * 0.001)
  expect shift_between(kite.picture(reach), nearby) <= 1.0 / 32.0
}

fn random_arm(edit rng: random.Rng) -> Arm {
  Arm { x: rng.below(7) - 3, y: rng.below(7) - 3, bend: rng.below(3) - 1 }
}

// The nudged copies of a narrow tip may differ from each other, so the round one only has to match
// one of them. No nudge is along a side, where it would leave a texel's center on the border.
fn expect_like_a_neighbor(kite: Kite, reach: SmallReach) {
  round = kite.picture(reach)
  nudges = List.filled_by(8, i => polar(0.2 + tau * F64(i) / 8.0, 0.001))
  expect nudges.any(nudge => shift_between(round, kite.picture(reach, nudge)) <= 0.05)
}

test "a narrow tip or a cusp looks no different for being on round coordinates" (
  kite: Kite,
  seed: Int,
  reach: SmallReach,
) {
  var narrow = kite, rng = random.new(seed)
  while not (narrow.degrees() is some(degrees) and degrees < narrow_degrees) {
    narrow.first = random_arm(edit rng)
    narrow.second = random_arm(edit rng)
  }

  expect_like_a_neighbor(narrow, reach)
}

// Of all the narrow kites, this one differs most from its neighbors, by 0.04 texels.
test "a narrow tip whose sides cross again looks no different for being on round coordinates" {
  (first, second) = (Arm { x: -2, y: 1, bend: 1 }, Arm { x: -1, y: 0, bend: -1 })
  expect_like_a_neighbor(Kite { half_x: true, half_y: false, first, second, is_hole: false }, 2)
}
