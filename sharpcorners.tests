import vectors { vec2 }
import ./core/samples { Doodles }

const star = "M50 0L79 90L2 35H98L21 90Z"

fn shape_of(path: Str) -> Shape { Shape.new(parse_svg_path(path)) }

fn recommended_size(report: Report) -> Int? {
  report.recommended.map(trial => Int(trial.field.layout.size()))
}

test "a square needs only a tiny field, and the sizes can come in any order" {
  report = check_sizes(shape_of("M0 0H1V1H0Z"), [16, 4, 8, 4], 0.0, enlarged_size: 64)
  expect recommended_size(report) == 4
  expect report.trials.map(trial => trial.field.layout.width) == [16, 4, 8, 4]
}

test "a tolerance that's just met is enough, and one that's just missed isn't" {
  shape = shape_of(star)
  error = check_sizes(shape, [6], 1.0, enlarged_size: 64).trials[0].measurement.error
  expect recommended_size(check_sizes(shape, [6], error, enlarged_size: 64)) == 6
  expect recommended_size(check_sizes(shape, [6], error.nextafter(0.0), enlarged_size: 64)) is none
}

expect recommended_size(check_sizes(shape_of(star), [], 1.0)) is none
expect check_sizes(shape_of(star), [16, 6], 1.0, 2, 32) fails TooSmall { least_size: 7 }

type SmallSize = Int where 3 <= it <= 12
type Percent = Int where 0 <= it <= 30

test "the first size in order that meets the tolerance is recommended" (
  doodles: Doodles,
  sizes: [SmallSize; 3],
  percent: Percent,
) {
  shape = Shape.new(doodles.map(doodle => doodle.outline())) catch :empty { return }
  tolerance = F64(percent) / 100.0
  expected = sizes.sorted()
    .first_where(size => comparing.measure(bake(shape, size), shape, 24).error <= tolerance)
  expect recommended_size(check_sizes(shape, sizes.map(size => Length(size)), tolerance, 0, 24))
    == expected
}

test "a shape bakes as well at the ends of the range of coordinates" {
  (left, size) = each((0.0, 2e-100), (-1e100, 2e100), (9e8, 1.0))
  corners =
    [(0.0, 0.0), (1.0, 0.25), (0.5, 0.75)].map(((x, y)) => vec2(left + x * size, left + y * size))
  rounded = Outline {
    start: corners[0],
    steps: [:line(corners[1]), :quadratic(corners[2], corners[0])],
  }

  expect recommended_size(check_sizes(Shape.new([rounded]), [16], 0.03, enlarged_size: 100)) == 16
}

test "any numbers that make a shape can be baked and checked" (
  a: Point,
  b: Point,
  c: Point,
  d: Point,
) {
  shape = Shape.new([Outline { start: a, steps: [:cubic(b, c, d), :quadratic(b, c)] }]) catch _ {
    return
  }

  expect check_sizes(shape, [8], 0.1, 1, 16).trials[0].measurement.error >= 0.0
}
