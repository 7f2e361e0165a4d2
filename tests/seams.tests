// A symbol that's built from parts shows no seam where they meet.
import sharpcorners {
  Band, Color, FillRule, Length, Shape, Style, bake, check_sizes, parse_svg_path, render,
}
import vectors { vec2 }
import ../core/samples { plain_distance, plain_points, plain_winding, sharp_corners }
import ./pictures { drawn, just_fill, shape_of, white }

const hill = "M0 100Q50 0 100 100Z"

fn recommended_size(shape: Shape, sizes: [Length] = [12, 16, 20, 24, 32]) -> Int? {
  check_sizes(shape, sizes, 0.01).recommended.map(trial => Int(trial.field.layout.size()))
}

// Every pixel that's more than two pixels inside the outline is opaque.
fn expect_solid(shape: Shape, outline: Str) {
  border = plain_points(parse_svg_path(outline)[0], 12)
  for size in [16, 32] {
    field = bake(shape, size)
    for pixels in [32, 64, 256] {
      image = render(field, pixels, just_fill)
      pixel_size = field.layout.texel_size * F64(size) / F64(pixels)
      for i, pixel in image.pixels {
        if pixel >> 24 == 255 { continue }
        center = field.layout.origin
          + vec2(F64(i % image.width) + 0.5, F64(i / image.width) + 0.5) * pixel_size
        expect plain_winding(border, center) == 0
          or plain_distance(border, center) <= 2.0 * pixel_size
      }
    }
  }
}

test "parts that meet along a curve make one solid symbol" {
  disc = "M0 50A50 50 0 0 1 100 50A50 50 0 0 1 0 50Z"
  (parts, whole) = each(
    (
      "M50 0A50 50 0 0 0 50 100Q10 50 50 0ZM50 0A50 50 0 0 1 50 100Q22 65 33.2 30Q38 15 50 0Z",
      disc,
    ),
    ("M0 100Q50 0 100 100ZM30 0H70V58Q50 42 30 58Z", "M0 100Q15 70 30 58V0H70V58Q85 70 100 100Z"),
    (
      "M0 50A50 50 0 0 1 100 50A50 50 0 0 1 0 50ZM20 50A30 30 0 0 0 80 50A30 30 0 0 0 20 50ZM68 26A30 30 0 0 1 32 74A30 30 0 0 1 68 26Z",
      disc,
    ),
  )

  shape = Shape.new(parse_svg_path(parts), each(FillRule.all))
  expect shape.colored_loops().size == 1
  expect recommended_size(shape) == 12 and recommended_size(shape_of(whole)) == 12
  expect_solid(shape, whole)
}

test "two panels that meet along a curve have just the rectangle's corners" {
  panels = "M0 0H45Q90 45 45 90H0ZM45 0H100V90H45Q75 60 65 30Q60 15 45 0Z"
  shape = Shape.new(parse_svg_path(panels), each(FillRule.all))
  expect shape.colored_loops().map(sides => sharp_corners(sides).size) == [4]
  expect_solid(shape, "M0 0H100V90H0Z")
}

test "a notch in a curved side leaves no ghost of that side" {
  shape = Shape.new(parse_svg_path("{hill}M30 58V80H70V58Q50 42 30 58Z"), each(FillRule.all))
  expect shape.colored_loops().size == 1
  expect (shape.size() - vec2(100.0, 42.0)).max_abs_component() <= 0.1

  band = Band { color: white, width: 1.0 }
  style = Style { fill: white, outline: band, glow: band }
  image = drawn(bake(shape, 36, reach: 2), style, 2.0, vec2(0.0, 0.0), 200)
  expect image.color_at(100, 104) == Color.transparent()
}

test "a narrow gap between two curves is real, and so is a stroke as narrow" {
  (path, loops) = each(
    ("M0 0H45Q90 45 45 90H0ZM45.3 0H100V90H45.3Q75.3 60 65.3 30Q60.3 15 45.3 0Z", 2),
    ("M45 0Q90 45 45 90H45.3Q75.3 60 65.3 30Q60.3 15 45.3 0Z", 1),
  )

  expect Shape.new(parse_svg_path(path), each(FillRule.all)).colored_loops().size == loops
}

test "a hill that's drawn twice encloses no area, under the even-odd rule" {
  twice = parse_svg_path("{hill}M0 100Q15 70 30 58Q65 30 100 100Z")
  expect Shape.new(twice, :even_odd) fails :empty
}

// 0.1 + 0.2 is a hair over 0.3, and the middle row of texels is right in the gap.
test "parts that meet along a level line have no seam, though their sums round differently" {
  shape = Shape.new(parse_svg_path("M0 0H.6V.3H0ZM0 .1m0 .2h.6V.6H0Z"), each(FillRule.all))
  expect check_sizes(shape, [13], 0.01).trials[0].measurement.error == 0.0
}

// The middle texel is on the line, where one part has a point that's rounded a hair off it.
test "parts that meet along a gentle slope have no seam, though just one of them divides it" {
  parts = "M0 500.1H10V505.2L0 505ZM0 505L5 505.1L10 505.2V510.1H0Z"
  field = bake(Shape.new(parse_svg_path(parts), each(FillRule.all)), 13)
  expect render(field, 13, just_fill).color_at(6, 6) == white
}

// The middle row of texels meets both shoulders, and the stem is between them.
test "a stem has no slit where it meets shoulders that are level but for rounding" {
  shape = shape_of(
    "M4 0H6V5.00000000000009L10 5.00000000000013V10H0V5.00000000000013L4 5.00000000000009Z"
  )
  expect shape.contains(vec2(5.0, 5.0))

  field = bake(shape, 13)
  expect (field.layout.center(6, 6) - vec2(5.0, 5.0)).max_abs_component() < 1e-14
  expect field.texel(6, 6).median() > 200
  expect recommended_size(shape, [13]) == 13
}

// The middle row of texels meets the base's top on both sides of its peak, which the stem covers.
test "a stem that overlaps its base has no slit either" {
  shape = shape_of("M0 5.00000000000013L5 5.00000000000009L10 5.00000000000013V10H0ZM4 0H6V8H4Z")
  expect shape.contains(vec2(5.0, 5.0))
  expect bake(shape, 13).texel(6, 6).median() > 200
  expect recommended_size(shape, [13]) == 13
}
