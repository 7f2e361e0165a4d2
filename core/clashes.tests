import random
import ./baking { bake, measured }
import ./comparing { measure }
import ./drawing { Placement, draw, render }
import ./shallows { has_no_shallow }
import ./image { Color, Image }
import ./samples { plain_distance }
import ./shape { Shape }
import ./styles { Band, Style }
import ./svg_path

const star = "M50 0L79.4 90.5L2.4 34.5H97.6L20.6 90.5Z"
const bolt = "M34 0H72L52 36H82L26 100L40 54H14Z"

const shield =
  "M50 0Q70 14 92 14Q94 76 50 100Q6 76 8 14Q30 14 50 0ZM42 26V42H26V58H42V76H58V58H74V42H58V26Z"

// Unmended, each of these has a speck that makes its error over 9%.
test "a clash leaves no speck beside the shape" {
  (path, size) = each((star, 14), (star, 16), (bolt, 12))
  shape = Shape.new(svg_path.parse(path))
  expect measure(bake(shape, size), shape, 512).error < 0.01
}

test "a clash leaves no speck of outline in the glow" {
  shape = Shape.new(svg_path.parse(each(star, bolt)))
  field = bake(shape, each(20, 22), reach: 4)
  corners = shape.colored_loops()[0].map(side => side.from)
  style = Style { fill: Color.transparent(), outline: Band { color: Color.hex(0), width: 0.6 } }
  image = render(field, 8 * field.layout.size(), style)
  for i, pixel in image.pixels {
    if pixel == 0 { continue }
    in_texels = vec2(F64(i % image.width) + 0.5, F64(i / image.width) + 0.5) / 8.0
    point = field.layout.origin + in_texels * field.layout.texel_size

    // Only the miter at a corner is further from the border than the outline is wide.
    is_beside = plain_distance(corners, point) < 0.8 * field.layout.texel_size
    expect is_beside
      or corners.any(corner => (corner - point).length() < 2.5 * field.layout.texel_size)
  }
}

// Otherwise the claim that a field with no clash or shallow is left alone would say nothing.
test "a square has no clash, a small star has, and neither has a shallow" {
  (path, is_clean) = each(("M0 0H12V12H0Z", true), (star, false))
  shape = Shape.new(svg_path.parse(path))
  border = FieldBorder.new(shape, bake(shape, 14).layout)
  claim has_no_clash(measured(border), border) == is_clean
  claim has_no_shallow(measured(border), border)
}

test "a cell that's passed over looks just as it would with one channel" {
  var rng = random.new(3)
  for _ in 0..2000 {
    var corners = [Texel.gray(0); 4]
    for edit texel in corners {
      texel = Texel {
        red: u8(rng.below(3) * 100),
        green: u8(rng.below(3) * 100),
        blue: u8(rng.below(3) * 100),
      }
    }

    if not has_one_median(corners) { continue }
    grays = medians_in(as_one_channel(corners))
    expect medians_in(corners) == grays
  }
}

// Weighing the border too heavily leaves this one, to save a sliver of the fill.
test "a narrow hole has no speck of outline in its middle" {
  shape = Shape.new(svg_path.parse(shield))
  field = bake(shape, 24, reach: 4)
  var image = Image.new(100, 100)
  style = Style { fill: Color.transparent(), outline: Band { color: Color.hex(0), width: 0.6 } }
  draw(edit image, field, Placement { offset: vec2(0.0, 0.0), scale: 1.0 }, style)

  // The texels on either side of the middle are 0.62 from the border, so the outline's blur reaches
  // it, but the outline itself mustn't.
  expect every y in 33..69 { image.color_at(50, y).alpha < 128 }
}
