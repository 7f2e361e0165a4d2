import ./curves { Outline, Point }
import ./filling { FillRule }
import ./samples { Doodles, Shrink, plain_distance, plain_points, plain_winding, rectangle }
import ./svg_path

type SmallSize = Int where 9 <= it <= 20
type SmallReach = Int where 0 <= it <= 3

fn in_texels(level: u8, layout: Layout) -> F64 { (F64(level) - 127.5) / 127.5 * layout.spread() }

test "the shape is centered, inside a margin that fits its reach" {
  (size, reach, height, origin) = each((12, 0, 7, vec2(-2.0, -2.5)), (16, 2, 11, vec2(-6.0, -6.5)))
  layout = bake(Shape.new([rectangle(0.0, 0.0, 20.0, 9.0)]), size, reach).layout
  expect layout.width == size and layout.height == height and layout.texel_size == 2.0
  expect (layout.origin - origin).length() < 1e-5
}

test "at the scale of a longer shape, both sides are rounded up, but not for a hair" {
  (far_corner, texels) = each(
    (vec2(45.0, 20.0), (9, 6)),
    (vec2(20.005, 40.005), (6, 8)),
    (vec2(20.02, 40.02), (7, 9)),
    (vec2(0.1, 0.001), (5, 5)),
  )

  layout = fit(Shape.new([rectangle(0.0, 0.0, far_corner.x, far_corner.y)]), 100.0, 14, 1)
  expect (layout.width, layout.height) == texels and layout.texel_size == 10.0
  expect (layout.origin + vec2(F64(texels.0), F64(texels.1)) * 5.0 - far_corner / 2.0).length()
    < 1e-5
}

test "a size with no room for the shape is refused" {
  shape = Shape.new([rectangle(0.0, 0.0, 1.0, 1.0)])
  expect bake(shape, 6, reach: 2) fails TooSmall { least_size: 7 }
  expect bake(shape, 3).texels.map(texel => Int(texel.is_inside())) == [0, 0, 0, 0, 1, 0, 0, 0, 0]
}

test "a disc's medians are its distances" {
  field = bake(Shape.new(svg_path.parse("M-5 0A5 5 0 0 0 5 0A5 5 0 0 0 -5 0")), 18, reach: 3)
  for i, texel in field.texels {
    distance = 5.0 - field.layout.center(i % 18, i / 18).length()
    expect in_texels(texel.median(), field.layout).is_near(distance.clamp(-4.5, 4.5), 0.03)
  }
}

test "the median of the texel that's diagonally off a corner keeps the corner square" {
  field = bake(Shape.new([rectangle(0.0, 0.0, 8.0, 8.0)]), 10)
  expect in_texels(field.texel(0, 0).median(), field.layout).is_near(-0.5, 0.01)
}

test "the way that outlines were drawn makes no difference to the medians" {
  medians = [
    "M0 0H4V1H1V4H0Z",
    "M1 4V1H4V0H0V4Z",
    "M0 0H4V1H0ZM0 0H1V4H0Z",
    "M0 1V4H1V1ZM0 0H4V1H0Z",
  ].map(
    path => bake(Shape.new(svg_path.parse(path)), 14, reach: 1).texels.map(texel => texel.median())
  )

  expect medians.all(each => each == medians[0])
}

test "a field survives being saved as bytes" {
  field = bake(Shape.new(svg_path.parse("M0 0H9L2 4")), 8)
  expect Field.from_rgb(field.layout, field.rgb()) == field
  expect Field.from_rgb(field.layout, field.rgb()[1..]) is none
  expect field.rgb()[3..6] == [field.texels[1].red, field.texels[1].green, field.texels[1].blue]
}

test "every median is on the side of its center, and no further than the border" (
  doodles: Doodles,
  rule: FillRule,
  size: SmallSize,
  reach: SmallReach,
) {
  expect_medians(doodles.map(doodle => doodle.outline()), rule, size, reach, 1.0)
}

test "that holds at the scale of a longer shape too" (
  doodles: Doodles,
  rule: FillRule,
  size: SmallSize,
  reach: SmallReach,
  shrink: Shrink,
) {
  expect_medians(doodles.map(doodle => doodle.outline()), rule, size, reach, shrink.times())
}

// The span is `times` the shape's longer side.
fn expect_medians(outlines: [Outline], rule: FillRule, size: Length, reach: Reach, times: F64) {
  require size >= 2 * reach + 3

  shape = Shape.new(outlines, rule) catch :empty { return }
  polygons = outlines.map(outline => plain_points(outline, 32))
  border = shape.colored_loops().map(sides => sides.map(side => side.from))
  field = bake_in(shape, fit(shape, shape.longer_side() * times, size, reach))
  layout = field.layout
  for i, texel in field.texels {
    (x, y) = (i % layout.width, i / layout.width)
    center = layout.center(x, y)
    expect texel.is_inside() == shape.contains(center)

    // The outermost texels leave room for the widest outline, even off a narrow tip.
    depth = in_texels(texel.median(), layout)
    if x == 0 or y == 0 or x == layout.width - 1 or y == layout.height - 1 {
      expect depth < 0.0 and (reach == 0 or depth < -F64(reach) - 0.47)
    }

    if i % 7 != 0 { continue }
    distance =
      border.map(polygon => plain_distance(polygon, center)).min() else panic("it has loops")
    expect depth.abs() <= distance / layout.texel_size + 0.03
    if polygons.all(polygon => plain_distance(polygon, center) > 0.02) {
      winding = polygons.sum(polygon => plain_winding(polygon, center))
      expect texel.is_inside() == if rule is :nonzero { winding != 0 } else { winding % 2 != 0 }
    }
  }
}

test "a line that goes out and comes back leaves no mark, even through texels' centers" {
  shape = Shape.new(svg_path.parse("M0 2C0 0 0 1 1 1C0 2 1 1 2 0"), :even_odd)
  field = bake(shape, 19, reach: 1)
  for i, texel in field.texels {
    if field.layout.center(i % field.layout.width, i / field.layout.width).x > 1.01 {
      expect not texel.is_inside()
    }
  }
}

test "a texel on a hairline is only just on the hairline's side" {
  square = rectangle(0.0, 0.0, 9.0, 9.0)
  hairline = rectangle(2.0, 4.5 - 1e-9, 7.0, 4.5 + 1e-9)
  expect bake(Shape.new([square, hairline], :even_odd), 11).texel(5, 5) == Texel.gray(127)

  ends = [rectangle(0.0, 0.0, 1.0, 9.0), rectangle(8.0, 0.0, 9.0, 9.0)]
  expect bake(Shape.new([ends[0], ends[1], hairline]), 11).texel(5, 5) == Texel.gray(128)
}

// A point of an outline may leave no mark, so direct filling is asked about the points to one side
// of it. They go far enough to leave a sliver that's too thin for chords to follow.
fn is_beside_fill(shape: Shape, point: Point, texel_size: F64) -> Bool {
  lengths = [texel_size / 100.0, shape.grid.size() / 2000.0]
  [1.0, -1.0].any(side => lengths.all(length => {
    [vec2(2.0, 1.0), vec2(1.0, 2.0)].all(offset => shape.contains(point + offset * (side * length)))
  }))
}

// The span is `times` the shape's longer side.
fn expect_clear_margin(
  outlines: [Outline],
  rule: FillRule,
  size: Length,
  reach: SmallReach,
  times: F64 = 1.0,
) {
  shape = Shape.new(outlines, rule) catch :empty { return }
  layout = fit(shape, shape.longer_side() * times, max(size, 2 * reach + 3), reach)
  for point in outlines.flat_map(outline => plain_points(outline, 200)) {
    place = (point - layout.origin) / layout.texel_size
    to_sides = place.min(vec2(F64(layout.width), F64(layout.height)) - place)
    expect min(to_sides.x, to_sides.y) > F64(reach + 1) - 0.03
      or not is_beside_fill(shape, point, layout.texel_size)
  }
}

test "what's filled stays out of the margin, at any size" (
  doodles: Doodles,
  rule: FillRule,
  size: Length,
  reach: SmallReach,
) {
  expect_clear_margin(doodles.map(doodle => doodle.outline()), rule, size, reach)
}

test "what's filled stays out of the margin, at the scale of a longer shape" (
  doodles: Doodles,
  rule: FillRule,
  size: Length,
  reach: SmallReach,
  shrink: Shrink,
) {
  expect_clear_margin(doodles.map(doodle => doodle.outline()), rule, size, reach, shrink.times())
}

test "a tip that tapers to a sliver stays out of the margin until it's too thin to count" {
  expect_clear_margin(svg_path.parse("M2 1C2 6 2 1 6 3ZM4 2C2 6 2 1 6 3Z"), :even_odd, 4659, 0)
  expect_clear_margin(svg_path.parse("M0 0L3 5Q4 2 6 2C2 2 3 5 0 1Z"), :nonzero, 267, 0)
}
