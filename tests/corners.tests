// Corners are sharp on round coordinates.
import sharpcorners { FillRule, Length, Reach, Shape, bake, check_sizes, parse_svg_path }
import vectors { vec2 }
import ./pictures { drawn, outlined, white }

const diamond = "M12 0L24 12L12 24L0 12Z"

fn worst_error(path: Str, rule: FillRule, sizes: [Length], reach: Reach) -> F64 {
  report = check_sizes(Shape.new(parse_svg_path(path), rule), sizes, 0.01, reach)
  report.trials.map(trial => trial.measurement.error).max() else panic("there are sizes")
}

test "plain icons on round coordinates are sharp at every size" {
  path = each(
    diamond,
    "M0 0L24 24H0Z",
    "M24 0V24H0Z",
    "M0 0H24V24Z",
    "M0 0H24L0 24Z",
    "M6 0H18V6H24V18H18V24H6V18H0V6H6Z",
    "M0 6H12V0L24 12L12 24V18H0Z",
    "M0 0L24 24Q0 24 0 0Z",
    "M0 0Q50 52.65 100 0V100H0Z",
  )

  expect worst_error(path, each(FillRule.all), [12, 16, 20, 24, 32], 0) <= 0.01
}

test "a diamond is sharp with room for an outline too" {
  expect worst_error(diamond, each(FillRule.all), [16, 20, 24, 32], 2) <= 0.01
}

test "a frame's hole has sharp corners" {
  frame = "M0 0H24V24H0ZM6 6V18H18V6Z"
  expect worst_error(frame, each(FillRule.all), [12, 16, 20, 24, 32], 0) <= 0.005
}

test "an outline stays out of the fill at a corner" {
  shape = Shape.new(parse_svg_path("M0 0H18V12H24V24H0Z"), each(FillRule.all))
  image = drawn(bake(shape, 16, reach: 2), outlined(1.0), 10.0, vec2(40.0, 40.0), 320)
  expect image.color_at(216, 43) == white
}
