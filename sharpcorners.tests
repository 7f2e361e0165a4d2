import vectors { vec2 }
import ./core/samples {
  Doodles, plain_distance, plain_points, plain_winding, polar, rectangle, sharp_corners,
}
import ./tests/pictures { shape_of, white }

const star = "M50 0L79 90L2 35H98L21 90Z"

fn recommended_size(report: Report) -> Int? {
  report.recommended.map(trial => Int(trial.field.layout.size()))
}

test "a square needs only a tiny field, and the sizes can come in any order" {
  report = check_sizes(shape_of("M0 0H1V1H0Z"), [16, 4, 8, 4], 0.0, enlarged_size: 64)
  expect recommended_size(report) == 4
  expect report.trials.map(trial => trial.field.layout.width) == [16, 4, 8, 4]
}

test "a tolerance that's just met is enough, and one that's just missed isn't" {
  shape = shape_of(star)
  error = check_sizes(shape, [6], 1.0, enlarged_size: 64).trials[0].measurement.error
  expect recommended_size(check_sizes(shape, [6], error, enlarged_size: 64)) == 6
  expect recommended_size(check_sizes(shape, [6], error.nextafter(0.0), enlarged_size: 64)) is none
}

expect recommended_size(check_sizes(shape_of(star), [], 1.0)) is none
expect check_sizes(shape_of(star), [16, 6], 1.0, 2, 32) fails TooSmall { least_size: 7 }

fn measurements(report: Report) -> List<Measurement> {
  report.trials.map(trial => trial.measurement)
}

const nothing_seen = Measurement { error: F64.infinity(), wrong_pixels: 0 }

test "a frame that's blank in both pictures only meets an infinite tolerance" {
  frame = shape_of("M0 0H1500V1500H0ZM1 1V1499H1499V1Z")
  report = check_sizes(frame, [10, 32], 0.01, enlarged_size: 512)
  expect measurements(report) == [nothing_seen, nothing_seen]
  expect recommended_size(report) is none
  expect recommended_size(check_sizes(frame, [10, 32], F64.infinity(), enlarged_size: 512)) == 10
}

test "a frame that's too thin for the default enlargement gets no size" {
  report = check_sizes(shape_of("M0 0H3000V3000H0ZM1 1V2999H2999V1Z"), [34, 66], 0.01)
  expect measurements(report) == [nothing_seen, nothing_seen]
  expect recommended_size(report) is none
}

test "one pixel of ink is enough to measure, but none isn't" {
  report = check_sizes(shape_of("M0 0H30V30H0ZM10 10V20H20V10Z"), [3, 5], 0.01, enlarged_size: 1)
  expect measurements(report) == [nothing_seen, Measurement { error: 0.0, wrong_pixels: 0 }]
  expect recommended_size(report) == 5
}

// The gap between them is a 667th of their size.
const two_blocks = "M0 0H500V1000H0ZM501.5 0H1000V1000H501.5Z"

test "two blocks that have run into one get no size, at the default enlargement" {
  (path, sizes): (Str, List<Length>) =
    each((two_blocks, [14, 16, 32, 64]), ("M0 0H1000V500H0ZM0 501.5H1000V1000H0Z", [14, 16]))
  report = check_sizes(shape_of(path), sizes, 0.01)
  expect report.trials.all(trial => 0.49 < trial.measurement.error < 0.51)
  expect recommended_size(report) is none
}

type Hundredths = Int where -2000 <= it <= 2000
type TenthsOfDegree = Int where 0 <= it <= 1800

test "the default enlargement sees the least gap or stroke that it should, at any place and slope" (
  place: (Hundredths, Hundredths),
  slope: TenthsOfDegree,
  is_gap: Bool,
) {
  expect_seen(vec2(F64(place.0), F64(place.1)) / 100.0, F64(slope) / 10.0, is_gap)
}

// These are the slopes at which a part can lie between two lines of pixels.
test "the default enlargement sees a level, upright or diagonal part wherever it is in a pixel" {
  shift = F64(each(0..12)) / 12.0
  expect_seen(vec2(shift, -shift), each(0.0, 45.0, 90.0), each(false, true))
}

// The shape is 1,000 across, and the part is a hair over 1 by 10. Within 20 of the middle, it's too
// far from the centers of a field of 6 texels to show, or to bend the rest's border.
fn expect_seen(from_middle: Point, degrees: F64, is_gap: Bool) {
  center = vec2(500.0, 500.0) + from_middle
  (along, across) =
    (polar(degrees.to_radians(), 5.001), polar((degrees + 90.0).to_radians(), 0.501))
  part = Outline.polygon([
    center - along - across,
    center + along - across,
    center + along + across,
    center - along + across,
  ])

  rest: List<Outline> = if is_gap {
    [rectangle(0.0, 0.0, 1000.0, 1000.0)]
  } else {
    [rectangle(0.0, 0.0, 250.0, 1000.0), rectangle(750.0, 0.0, 1000.0, 1000.0)]
  }

  // The worst of the wrong pixels are the part's, as far from the rest's border as it is.
  distance = if is_gap {
    500.0 - from_middle.max_abs_component()
  } else {
    250.0 - from_middle.x.abs()
  }

  report = check_sizes(Shape.new(rest + [part], :even_odd), [6], 0.01)
  expect (report.trials[0].measurement.error * 1000.0).is_near(distance, 7.0)
}

test "an enlargement that's stated is used, even if a gap falls between its pixels" {
  report = check_sizes(shape_of(two_blocks), [14, 16], 0.01, enlarged_size: 512)
  one_pixel = Measurement { error: 1.0 / 512.0, wrong_pixels: 1 }
  expect measurements(report) == [one_pixel, one_pixel]
  expect recommended_size(report) == 14
}

test "a star needs 12 texels, or 20 with a reach of 3" {
  shape = shape_of("M50 0L79.4 90.5L2.4 34.5H97.6L20.6 90.5Z")
  expect recommended_size(check_sizes(shape, [12, 16, 20, 24, 32], 0.01, reach: 3)) == 20
  expect recommended_size(check_sizes(shape, [8, 10, 12, 14, 16], 0.01)) == 12
}

type SmallSize = Int where 3 <= it <= 12
type Percent = Int where 0 <= it <= 30

test "the first size in order that meets the tolerance is recommended" (
  doodles: Doodles,
  sizes: [SmallSize; 3],
  percent: Percent,
) {
  shape = Shape.new(doodles.map(doodle => doodle.outline())) catch :empty { return }
  tolerance = F64(percent) / 100.0
  expected = sizes.sorted()
    .first_where(size => comparing.measure(bake(shape, size), shape, 24).error <= tolerance)
  expect recommended_size(check_sizes(shape, sizes.map(size => Length(size)), tolerance, 0, 24))
    == expected
}

test "a shape bakes as well at the ends of the range of coordinates" {
  (left, size) = each((0.0, 2e-100), (-1e100, 2e100), (9e8, 1.0))
  corners =
    [(0.0, 0.0), (1.0, 0.25), (0.5, 0.75)].map(((x, y)) => vec2(left + x * size, left + y * size))
  rounded = Outline {
    start: corners[0],
    steps: [:line(corners[1]), :quadratic(corners[2], corners[0])],
  }

  expect recommended_size(check_sizes(Shape.new([rounded]), [16], 0.03, enlarged_size: 100)) == 16
}

test "any numbers that make a shape can be baked and checked" (
  a: Point,
  b: Point,
  c: Point,
  d: Point,
) {
  shape = Shape.new([Outline { start: a, steps: [:cubic(b, c, d), :quadratic(b, c)] }]) catch _ {
    return
  }

  expect check_sizes(shape, [8], 0.1, 1, 16).trials[0].measurement.error >= 0.0
}

const hill = "M0 100Q50 0 100 100Z"

fn recommended_for(shape: Shape) -> Int? {
  recommended_size(check_sizes(shape, [12, 16, 20, 24, 32], 0.01))
}

// Every pixel that's more than two pixels inside the outline is opaque.
fn expect_solid(shape: Shape, outline: Str) {
  border = plain_points(parse_svg_path(outline)[0], 12)
  for size in [16, 32] {
    field = bake(shape, size)
    for pixels in [32, 64, 256] {
      image = render(field, pixels, Style { fill: white })
      pixel_size = field.layout.texel_size * F64(size) / F64(pixels)
      for i, pixel in image.pixels {
        if pixel >> 24 == 255 { continue }
        center = field.layout.origin
          + vec2(F64(i % image.width) + 0.5, F64(i / image.width) + 0.5) * pixel_size
        expect plain_winding(border, center) == 0
          or plain_distance(border, center) <= 2.0 * pixel_size
      }
    }
  }
}

test "parts that meet along a curve make one solid symbol" {
  disc = "M0 50A50 50 0 0 1 100 50A50 50 0 0 1 0 50Z"
  (parts, whole) = each(
    (
      "M50 0A50 50 0 0 0 50 100Q10 50 50 0ZM50 0A50 50 0 0 1 50 100Q22 65 33.2 30Q38 15 50 0Z",
      disc,
    ),
    ("M0 100Q50 0 100 100ZM30 0H70V58Q50 42 30 58Z", "M0 100Q15 70 30 58V0H70V58Q85 70 100 100Z"),
    (
      "M0 50A50 50 0 0 1 100 50A50 50 0 0 1 0 50ZM20 50A30 30 0 0 0 80 50A30 30 0 0 0 20 50ZM68 26A30 30 0 0 1 32 74A30 30 0 0 1 68 26Z",
      disc,
    ),
  )

  shape = Shape.new(parse_svg_path(parts), each(FillRule.all))
  expect shape.colored_loops().size == 1
  expect recommended_for(shape) == 12 and recommended_for(shape_of(whole)) == 12
  expect_solid(shape, whole)
}

test "two panels that meet along a curve have just the rectangle's corners" {
  panels = "M0 0H45Q90 45 45 90H0ZM45 0H100V90H45Q75 60 65 30Q60 15 45 0Z"
  shape = Shape.new(parse_svg_path(panels), each(FillRule.all))
  expect shape.colored_loops().map(sides => sharp_corners(sides).size) == [4]
  expect_solid(shape, "M0 0H100V90H0Z")
}

test "a notch in a curved side leaves no ghost of that side" {
  shape = Shape.new(parse_svg_path("{hill}M30 58V80H70V58Q50 42 30 58Z"), each(FillRule.all))
  expect shape.colored_loops().size == 1
  expect (shape.size() - vec2(100.0, 42.0)).max_abs_component() <= 0.1

  band = Band { color: white, width: 1.0 }
  var image = Image.new(200, 200)
  draw(
    edit image,
    bake(shape, 36, reach: 2),
    Placement { offset: vec2(0.0, 0.0), scale: 2.0 },
    Style { fill: white, outline: band, glow: band },
  )
  expect image.color_at(100, 104) == Color.transparent()
}

test "a narrow gap between two curves is real, and so is a stroke as narrow" {
  (path, loops) = each(
    ("M0 0H45Q90 45 45 90H0ZM45.3 0H100V90H45.3Q75.3 60 65.3 30Q60.3 15 45.3 0Z", 2),
    ("M45 0Q90 45 45 90H45.3Q75.3 60 65.3 30Q60.3 15 45.3 0Z", 1),
  )

  expect Shape.new(parse_svg_path(path), each(FillRule.all)).colored_loops().size == loops
}

test "a hill that's drawn twice encloses no area, under the even-odd rule" {
  twice = parse_svg_path("{hill}M0 100Q15 70 30 58Q65 30 100 100Z")
  expect Shape.new(twice, :even_odd) fails :empty
}

// 0.1 + 0.2 is a hair over 0.3, and the middle row of texels is right in the gap.
test "parts that meet along a level line have no seam, though their sums round differently" {
  shape = Shape.new(parse_svg_path("M0 0H.6V.3H0ZM0 .1m0 .2h.6V.6H0Z"), each(FillRule.all))
  expect check_sizes(shape, [13], 0.01).trials[0].measurement.error == 0.0
}

// The middle texel is on the line, where one part has a point that's rounded a hair off it.
test "parts that meet along a gentle slope have no seam, though just one of them divides it" {
  parts = "M0 500.1H10V505.2L0 505ZM0 505L5 505.1L10 505.2V510.1H0Z"
  field = bake(Shape.new(parse_svg_path(parts), each(FillRule.all)), 13)
  expect render(field, 13, Style { fill: white }).color_at(6, 6) == white
}

// The middle row of texels meets both shoulders, and the stem is between them.
test "a stem has no slit where it meets shoulders that are level but for rounding" {
  shape = shape_of(
    "M4 0H6V5.00000000000009L10 5.00000000000013V10H0V5.00000000000013L4 5.00000000000009Z"
  )
  expect shape.contains(vec2(5.0, 5.0))

  field = bake(shape, 13)
  expect (field.layout.center(6, 6) - vec2(5.0, 5.0)).max_abs_component() < 1e-14
  expect field.texel(6, 6).median() > 200
  expect recommended_size(check_sizes(shape, [13], 0.01)) == 13
}

// The middle row of texels meets the base's top on both sides of its peak, which the stem covers.
test "a stem that overlaps its base has no slit either" {
  shape = shape_of("M0 5.00000000000013L5 5.00000000000009L10 5.00000000000013V10H0ZM4 0H6V8H4Z")
  expect shape.contains(vec2(5.0, 5.0))
  expect bake(shape, 13).texel(6, 6).median() > 200
  expect recommended_size(check_sizes(shape, [13], 0.01)) == 13
}

const diamond = "M12 0L24 12L12 24L0 12Z"

fn worst_error(path: Str, rule: FillRule, sizes: [Length], reach: Reach) -> F64 {
  report = check_sizes(Shape.new(parse_svg_path(path), rule), sizes, 0.01, reach)
  report.trials.map(trial => trial.measurement.error).max() else panic("there are sizes")
}

test "plain icons on round coordinates are sharp at every size" {
  path = each(
    diamond,
    "M0 0L24 24H0Z",
    "M24 0V24H0Z",
    "M0 0H24V24Z",
    "M0 0H24L0 24Z",
    "M6 0H18V6H24V18H18V24H6V18H0V6H6Z",
    "M0 6H12V0L24 12L12 24V18H0Z",
    "M0 0L24 24Q0 24 0 0Z",
    "M0 0Q50 52.65 100 0V100H0Z",
  )

  expect worst_error(path, each(FillRule.all), [12, 16, 20, 24, 32], 0) <= 0.01
}

test "a diamond is sharp with room for an outline too" {
  expect worst_error(diamond, each(FillRule.all), [16, 20, 24, 32], 2) <= 0.01
}

test "a frame's hole has sharp corners" {
  frame = "M0 0H24V24H0ZM6 6V18H18V6Z"
  expect worst_error(frame, each(FillRule.all), [12, 16, 20, 24, 32], 0) <= 0.005
}

test "an outline stays out of the fill at a corner" {
  shape = Shape.new(parse_svg_path("M0 0H18V12H24V24H0Z"), each(FillRule.all))
  var image = Image.new(320, 320)
  draw(
    edit image,
    bake(shape, 16, reach: 2),
    Placement { offset: vec2(40.0, 40.0), scale: 10.0 },
    Style { fill: white, outline: Band { color: Color.hex(0xff0000), width: 1.0 } },
  )
  expect image.color_at(216, 43) == white
}
