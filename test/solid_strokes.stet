// Draws four symbols from fields of many sizes and reaches, at one pixel to a texel and at every
// eighth of a pixel, and looks at each pixel that's a texel and a half or more from the border.
import sharpcorners { Color, Field, Image, Outline, Placement, Point, Shape, Style }
import vectors { vec2 }

const white = Color.hex(0xffffff)
const black = Color.hex(0)

const symbols: List<(Text, Text)> = [
  ("plus", "M40 0H60V40H100V60H60V100H40V60H0V40H40Z"),
  ("tee", "M0 0H100V20H60V100H40V20H0Z"),
  ("arrow", "M0 40H60V15L100 50L60 85V60H0Z"),
  ("k", "M186 -1556H371V-637L920 -1120H1155L561 -596L1180 0H940L371 -547V0H186Z"),
]

fn corners_of(outline: Outline) -> List<Point> {
  var corners: List<Point> = [outline.start]
  for step in outline.steps {
    :line(to) = step else panic("the symbols have only straight sides")
    if to != outline.start { corners.push(to) }
  }

  corners
}

// Where a row crosses a polygon's sides.
fn crossings(corners: [Point], y: F64) -> List<F64> {
  var xs = List<F64>()
  for i, a in corners {
    b = corners[(i + 1) % corners.size]
    if (a.y <= y) != (b.y <= y) { xs.push(a.x + (b.x - a.x) * (y - a.y) / (b.y - a.y)) }
  }

  xs
}

fn distance_to(corners: [Point], point: Point) -> F64 {
  var least = F64.infinity()
  for i, a in corners {
    side = corners[(i + 1) % corners.size] - a
    along = ((point - a).dot(side) / side.dot(side)).clamp(0.0, 1.0)
    least = min(least, (a + side * along - point).length())
  }

  least
}

// The corners of under 60 degrees, whether they point in or out.
fn narrow_tips(corners: [Point]) -> List<Point> {
  var tips = List<Point>()
  for i, tip in corners {
    a = corners[(i + corners.size - 1) % corners.size] - tip
    b = corners[(i + 1) % corners.size] - tip
    if a.dot(b) > 0.5 * a.length() * b.length() { tips.push(tip) }
  }

  tips
}

fn is_drawn_right(field: Field, corners: [Point], scale: F64, shift: Point) -> Bool {
  (layout, tips) = (field.layout, narrow_tips(corners))
  offset = shift - layout.origin * scale
  var image = Image.new(layout.width + 1, layout.height + 1, black)
  sharpcorners.draw(edit image, field, Placement { offset, scale }, Style { fill: white })
  for y in 0..image.height {
    xs = crossings(corners, (F64(y) + 0.5 - offset.y) / scale)
    for x in 0..image.width {
      center = (vec2(F64(x) + 0.5, F64(y) + 0.5) - offset) / scale
      (is_inside, color) = (xs.count(it => it < center.x) % 2 == 1, image.color_at(x, y))
      if color == if is_inside { white } else { black } { continue }
      distance = distance_to(corners, center)
      if distance < 1.5 * layout.texel_size { continue }
      is_beyond_tip = tips.any(tip => (tip - center).length() <= distance + 1e-9)
      if not is_beyond_tip or (color.red >= 128) != is_inside { return false }
    }
  }

  true
}

fn main() -> u8 {
  shifts = List.filled_by(64, i => vec2(F64(i % 8), F64(i / 8)) / 8.0)
  var is_good = true
  for (name, path) in symbols {
    outlines = sharpcorners.parse_svg_path(path)
    (shape, corners) = (Shape.new(outlines), corners_of(outlines[0]))
    for reach in [0, 2, 4, 8] {
      bad_sizes = List.filled_by(49, i => 14 + i + 2 * (reach + 1)).filter(size => {
        field = sharpcorners.bake(shape, size, reach)

        // The first can round to a hair under one pixel to a texel, and is then averaged.
        scales = [1.0, 1.0 + 1e-15].map(zoom => zoom / field.layout.texel_size)
        not scales.all(scale => shifts.all(shift => is_drawn_right(field, corners, scale, shift)))
      })

      if bad_sizes.is_empty() { continue }
      Log.line("with a reach of {reach}, the {name} has a wrong clear pixel at {bad_sizes}")
      is_good = false
    }
  }

  if is_good { 0 } else { 1 }
}
