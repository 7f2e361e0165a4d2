import random
import vectors { vec2 }
import ./distances { Patch, lanes }
import ./samples { Doodles, Spot, plain_distance, rectangle }
import ./svg_path

fn turn_in_degrees(a: ColoredSide, b: ColoredSide) -> F64 {
  (before, after) = (a.to - a.from, b.to - b.from)
  before.cross(after).atan2(before.dot(after)).abs().to_degrees()
}

fn depth_past(side: ColoredSide, point: Point) -> F64 {
  (side.to - side.from).cross(point - side.from) / (side.to - side.from).length()
}

expect Shape.new([]) fails :empty
expect Shape.new([rectangle(1.0, 1.0, 1.0, 1.0)]) fails :empty
expect Shape.new([rectangle(0.0, 0.0, 5.0, 0.0)]) fails :empty
expect Shape.new([rectangle(0.0, 0.0, 1.0, F64.nan())]) fails :out_of_range
expect Shape.new([rectangle(-1e308, 0.0, 1e308, 1.0)]) fails :out_of_range
expect Shape.new([rectangle(0.0, 0.0, 1e-200, 1e-200)]) fails :out_of_range
expect Shape.new([rectangle(1e16, 0.0, 1e16 + 4.0, 4.0)]) fails :out_of_range

// Its texels' centers would round to a few points, and miss the shape.
test "a line that leaves no mark doesn't bring a tiny shape into range" {
  (left, size, line) = each((9e8, 1e-5, 1.0), (0.0, 1e-103, 1e-99))
  stray = Outline.polygon([vec2(left, 0.0), vec2(left + line, 0.0)])
  expect Shape.new([rectangle(left, 0.0, left + size, size), stray]) fails :out_of_range
}

test "a shape's size leaves out its control points and stray lines" {
  expect Shape.new(svg_path.parse("M0 0Q2 4 4 0M4 0H8")).size() == vec2(4.0, 2.0)
}

test "the corners that two overlapping bars make fall between channels too" {
  [sides] = Shape.new([rectangle(0.0, 1.0, 3.0, 2.0), rectangle(1.0, 0.0, 2.0, 3.0)])
      .colored_loops()
    else panic("a cross has one loop")

  expect sides.size == 12 and every i in 0..12 { sides[i].channels != sides[(i + 1) % 12].channels }
}

test "edges that meet at a sharp corner never have the same channels" (
  doodles: Doodles,
  rule: FillRule,
) {
  shape = Shape.new(doodles.map(doodle => doodle.outline()), rule) catch :empty { return }
  for sides in shape.colored_loops() {
    for i, side in sides {
      next = sides[(i + 1) % sides.size]
      expect side.to == next.from
      if turn_in_degrees(side, next) > 8.2 { expect side.channels != next.channels }
    }
  }
}

test "any numbers give a shape or an error" (a: Point, b: Point, c: Point, d: Point) {
  _ = Shape.new([Outline { start: a, steps: [:cubic(b, c, d), :quadratic(b, c)] }]) catch _ {}
}

test "each channel's distance is to the nearest side that has it" (doodles: Doodles, spot: Spot) {
  shape = Shape.new(doodles.map(doodle => doodle.outline())) catch :empty { return }
  sides = shape.colored_loops().flat_map(each => each)
  unit = shape.grid.unit
  patch = Patch {
    first: shape.grid.to_grid(spot.point()),
    spacing: 0.3 / unit,
    radius: 20.0 / unit,
  }

  measured = shape.tracing.sides.measure(patch) else panic("every side is within 20")
  for (nearest, own) in [
    (measured.red, sides.filter(side => side.channels.has_red)),
    (measured.green, sides.filter(side => side.channels.has_green)),
    (measured.blue, sides.filter(side => side.channels.has_blue)),
    (measured.overall, copy sides),
  ] {
    for k in 0..lanes {
      point = spot.point() + vec2(F64(k % 4), F64(k / 4)) * 0.3
      least = own.map(side => plain_distance([side.from, side.to], point)).min() else 20.0
      expect (F64(nearest.squared[k]).sqrt() * unit).is_near(least, least / 500.0 + 1e-5)
    }
  }
}

test "past a corner, each edge's own channel carries straight on" {
  shape = Shape.new([rectangle(0.0, 0.0, 8.0, 8.0)])
  unit = shape.grid.unit
  patch = Patch { first: shape.grid.to_grid(vec2(9.0, 10.0)), spacing: 0.0, radius: 4.0 / unit }
  measured = shape.tracing.sides.measure(patch) else panic("the corner is within 4")
  expect [measured.red, measured.green, measured.blue]
      .map(each => F64(each.signed[0]) * unit)
      .sorted()
    == [-2.0, -2.0, -1.0]
}

// Around a convex polygon, that's the side whose line the point is furthest outside. The points are
// a fraction of the largest field's texel apart.
test "right beside a corner, the side that faces a point more squarely is the nearer one" (
  spots: [Spot; 3],
) {
  shape = Shape.new([Outline.polygon(spots.map(spot => spot.point()))]) catch :empty { return }
  sides = shape.colored_loops()[0]
  texel = shape.grid.size() / 16_384.0
  for i, before in sides {
    after = sides[(i + 1) % sides.size]
    if turn_in_degrees(before, after) > 120.0 { continue }
    first = after.from - vec2(0.4, 0.5) * texel
    patch = Patch {
      first: shape.grid.to_grid(first),
      spacing: 0.3 * texel / shape.grid.unit,
      radius: 3.0 * texel / shape.grid.unit,
    }

    measured = shape.tracing.sides.measure(patch) else panic("the corner is within 3")
    for k, signed in measured.overall.signed {
      point = first + vec2(F64(k % 4), F64(k / 4)) * (0.3 * texel)
      expected = min(depth_past(before, point), depth_past(after, point))
      expect (F64(signed) * shape.grid.unit / texel).is_near(expected / texel, 0.01)
    }
  }
}

// Rounding to the grid can lift the block a hair off the slope.
test "a block that stands on a slope joins it, with no crack between them" {
  var rng = random.new(1)
  for _ in 0..200 {
    (run, rise, left) = (6.0 + rng.float(), rng.float(), 1.0 + 3.0 * rng.float())
    right = left + 1.0
    slope = Outline.polygon([vec2(0.0, 0.0), vec2(run, rise * run), vec2(-3.0, 12.0 + rng.float())])
    block = Outline.polygon([
      vec2(left, -2.0),
      vec2(right, -2.0),
      vec2(right, rise * right),
      vec2(left, rise * left),
    ])
    expect Shape.new([slope, block]).colored_loops().map(sides => sides.size) == [7]
  }
}
