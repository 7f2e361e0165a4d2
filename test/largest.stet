// Puts the largest field and picture, and outlines with very many sides and shared curves, through
// a real build.
import math { tau }
import sharpcorners { Color, Field, Length, Outline, Shadow, Shape, Style }
import vectors { vec2 }

// A circle of many arcs, whose first one starts at the angle.
fn circle(arcs: Int, start: F64) -> Outline {
  points = List.filled_by(arcs + 1, i => {
    angle = start + tau * F64(i % arcs) / F64(arcs)
    "{angle.cos()} {angle.sin()}"
  })

  sharpcorners.parse_svg_path("M{points.join("A1 1 0 0 1 ")}")[0]
}

// Only the shadow has any blue.
fn check_shadow(field: Field, size: Length) {
  shadow = Shadow { color: Color.hex(0x0000ff), offset: vec2(1.0, 1.0) }
  image = sharpcorners.render(field, size, Style { fill: Color.hex(0xff0000), shadow })
  if image.color_at(size / 2, size / 2) != Color.hex(0xff0000)
      or not image.pixels.any(pixel => (pixel >> 16) & 255 > 0) {
    panic("the largest field's shadow is wrong at {size} pixels")
  }
}

fn main() {
  star = Shape.new(sharpcorners.parse_svg_path("M50 0L79.4 90.5L2.4 34.5H97.6L20.6 90.5Z"))
  report = sharpcorners.check_sizes(star, [16_384], 0.0005, enlarged_size: 16_384)
  if report.recommended is none { panic("the largest field is off by more than 8 pixels") }

  for size in [4096, 16_384] { check_shadow(report.trials[0].field, size) }

  image = sharpcorners.render(report.trials[0].field, 16_384, Style { fill: Color.hex(0xffffff) })
  if image.color_at(8192, 8192).alpha != 255 or image.color_at(100, 100).alpha != 0 {
    panic("the largest picture is wrong")
  }

  gear = Shape.new([
    Outline.polygon(List.filled_by(200_000, i => {
      angle = tau * F64(i) / 200_000.0
      vec2(angle.cos(), angle.sin()) * (1.0 + 0.1 * F64(i / 5000 % 2))
    })),
  ])

  size = sharpcorners.check_sizes(gear, [8, 64], 0.01).recommended?.field.layout.width
  if size != 64 { panic("a gear of 200,000 sides should need 64 texels") }

  disc = Shape.new([circle(100_000, 0.0), circle(70_001, 1.0), circle(3, 2.0)], :even_odd)
  if disc.colored_loops().size != 1
      or sharpcorners.check_sizes(disc, [12], 0.01).recommended is none {
    panic("a circle that's drawn three times, in 170,000 arcs, should be a plain disc")
  }
}
