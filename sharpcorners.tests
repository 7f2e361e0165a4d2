// The checker, for single fields. The tests of the package's other jobs are in tests/.
import vectors { vec2 }
import ./core/samples { Doodles, polar, rectangle }
import ./tests/pictures { shape_of }

const star = "M50 0L79 90L2 35H98L21 90Z"

fn recommended_size(report: Report) -> Int? {
  report.recommended.map(trial => Int(trial.field.layout.size()))
}

test "a square needs only a tiny field, and the sizes can come in any order" {
  report = check_sizes(shape_of("M0 0H1V1H0Z"), [16, 4, 8, 4], 0.0, enlarged_size: 64)
  expect recommended_size(report) == 4
  expect report.trials.map(trial => trial.field.layout.width) == [16, 4, 8, 4]
}

test "a tolerance that's just met is enough, and one that's just missed isn't" {
  shape = shape_of(star)
  error = check_sizes(shape, [6], 1.0, enlarged_size: 64).trials[0].measurement.error
  expect recommended_size(check_sizes(shape, [6], error, enlarged_size: 64)) == 6
  expect recommended_size(check_sizes(shape, [6], error.nextafter(0.0), enlarged_size: 64)) is none
}

expect recommended_size(check_sizes(shape_of(star), [], 1.0)) is none
expect check_sizes(shape_of(star), [16, 6], 1.0, 2, 32) fails TooSmall { least_size: 7 }

fn measurements(report: Report) -> List<Measurement> {
  report.trials.map(trial => trial.measurement)
}

const nothing_seen = Measurement { error: F64.infinity(), wrong_pixels: 0 }

test "a frame that's blank in both pictures only meets an infinite tolerance" {
  frame = shape_of("M0 0H1500V1500H0ZM1 1V1499H1499V1Z")
  report = check_sizes(frame, [10, 32], 0.01, enlarged_size: 512)
  expect measurements(report) == [nothing_seen, nothing_seen]
  expect recommended_size(report) is none
  expect recommended_size(check_sizes(frame, [10, 32], F64.infinity(), enlarged_size: 512)) == 10
}

test "a frame that's too thin for the default enlargement gets no size" {
  report = check_sizes(shape_of("M0 0H3000V3000H0ZM1 1V2999H2999V1Z"), [34, 66], 0.01)
  expect measurements(report) == [nothing_seen, nothing_seen]
  expect recommended_size(report) is none
}

test "one pixel of ink is enough to measure, but none isn't" {
  report = check_sizes(shape_of("M0 0H30V30H0ZM10 10V20H20V10Z"), [3, 5], 0.01, enlarged_size: 1)
  expect measurements(report) == [nothing_seen, Measurement { error: 0.0, wrong_pixels: 0 }]
  expect recommended_size(report) == 5
}

// The gap between them is a 667th of their size.
const two_blocks = "M0 0H500V1000H0ZM501.5 0H1000V1000H501.5Z"

test "two blocks that have run into one get no size, at the default enlargement" {
  (path, sizes): (Str, List<Length>) =
    each((two_blocks, [14, 16, 32, 64]), ("M0 0H1000V500H0ZM0 501.5H1000V1000H0Z", [14, 16]))
  report = check_sizes(shape_of(path), sizes, 0.01)
  expect report.trials.all(trial => 0.49 < trial.measurement.error < 0.51)
  expect recommended_size(report) is none
}

type Hundredths = Int where -2000 <= it <= 2000
type TenthsOfDegree = Int where 0 <= it <= 1800

test "the default enlargement sees the least gap or stroke that it should, at any place and slope" (
  place: (Hundredths, Hundredths),
  slope: TenthsOfDegree,
  is_gap: Bool,
) {
  expect_seen(vec2(F64(place.0), F64(place.1)) / 100.0, F64(slope) / 10.0, is_gap)
}

// These are the slopes at which a part can lie between two lines of pixels.
test "the default enlargement sees a level, upright or diagonal part wherever it is in a pixel" {
  shift = F64(each(0..12)) / 12.0
  expect_seen(vec2(shift, -shift), each(0.0, 45.0, 90.0), each(false, true))
}

// The shape is 1,000 across, and the part is a hair over 1 by 10. Within 20 of the middle, it's too
// far from the centers of a field of 6 texels to show, or to bend the rest's border.
fn expect_seen(from_middle: Point, degrees: F64, is_gap: Bool) {
  center = vec2(500.0, 500.0) + from_middle
  (along, across) =
    (polar(degrees.to_radians(), 5.001), polar((degrees + 90.0).to_radians(), 0.501))
  part = Outline.polygon([
    center - along - across,
    center + along - across,
    center + along + across,
    center - along + across,
  ])

  rest: List<Outline> = if is_gap {
    [rectangle(0.0, 0.0, 1000.0, 1000.0)]
  } else {
    [rectangle(0.0, 0.0, 250.0, 1000.0), rectangle(750.0, 0.0, 1000.0, 1000.0)]
  }

  // The worst of the wrong pixels are the part's, as far from the rest's border as it is.
  distance = if is_gap {
    500.0 - from_middle.max_abs_component()
  } else {
    250.0 - from_middle.x.abs()
  }

  report = check_sizes(Shape.new(rest + [part], :even_odd), [6], 0.01)
  expect (report.trials[0].measurement.error * 1000.0).is_near(distance, 7.0)
}

test "an enlargement that's stated is used, even if a gap falls between its pixels" {
  report = check_sizes(shape_of(two_blocks), [14, 16], 0.01, enlarged_size: 512)
  one_pixel = Measurement { error: 1.0 / 512.0, wrong_pixels: 1 }
  expect measurements(report) == [one_pixel, one_pixel]
  expect recommended_size(report) == 14
}

test "a star needs 12 texels, or 20 with a reach of 3" {
  shape = shape_of("M50 0L79.4 90.5L2.4 34.5H97.6L20.6 90.5Z")
  expect recommended_size(check_sizes(shape, [12, 16, 20, 24, 32], 0.01, reach: 3)) == 20
  expect recommended_size(check_sizes(shape, [8, 10, 12, 14, 16], 0.01)) == 12
}

type SmallSize = Int where 3 <= it <= 12
type Percent = Int where 0 <= it <= 30

test "the first size in order that meets the tolerance is recommended" (
  doodles: Doodles,
  sizes: [SmallSize; 3],
  percent: Percent,
) {
  shape = Shape.new(doodles.map(doodle => doodle.outline())) catch :empty { return }
  tolerance = F64(percent) / 100.0
  expected = sizes.sorted()
    .first_where(size => comparing.measure(bake(shape, size), shape, 24).error <= tolerance)
  expect recommended_size(check_sizes(shape, sizes.map(size => Length(size)), tolerance, 0, 24))
    == expected
}

test "a shape bakes as well at the ends of the range of coordinates" {
  (left, size) = each((0.0, 2e-100), (-1e100, 2e100), (9e8, 1.0))
  corners =
    [(0.0, 0.0), (1.0, 0.25), (0.5, 0.75)].map(((x, y)) => vec2(left + x * size, left + y * size))
  rounded = Outline {
    start: corners[0],
    steps: [:line(corners[1]), :quadratic(corners[2], corners[0])],
  }

  expect recommended_size(check_sizes(Shape.new([rounded]), [16], 0.03, enlarged_size: 100)) == 16
}

test "any numbers that make a shape can be baked and checked" (
  a: Point,
  b: Point,
  c: Point,
  d: Point,
) {
  shape = Shape.new([Outline { start: a, steps: [:cubic(b, c, d), :quadratic(b, c)] }]) catch _ {
    return
  }

  expect check_sizes(shape, [8], 0.1, 1, 16).trials[0].measurement.error >= 0.0
}
