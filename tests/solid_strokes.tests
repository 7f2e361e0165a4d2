// Away from its border, a symbol has no hole, and no speck shows around it.
import sharpcorners
import vectors { vec2 }
import ../core/samples { plain_depth, plain_distance }
import ./pictures { baked, black, drawn, just_fill, shape_of, white }
import ./symbols { named }

const plus = "M40 0H60V40H100V60H60V100H40V60H0V40H40Z"
const arrow = "M0 40H60V15L100 50L60 85V60H0Z"
const k = "M186 -1556H371V-637L920 -1120H1155L561 -596L1180 0H940L371 -547V0H186Z"
const bar = "M260 -1565H430V483H260Z"
const sliver = "M4 6L1 2L2 6L3 8L8 0Z"

test "a plus sign has no hole in its arms" {
  field = baked(plus, 34, reach: 4)
  image = drawn(field, just_fill, 4.0, vec2(20.5, 20.5), 440, black)
  for (x, y) in [(145, 220), (295, 220), (220, 145), (220, 295)] {
    expect image.color_at(x, y) == white
  }
}

test "a small plus sign has no gray dot" {
  field = baked(plus, 30, reach: 4)
  image = drawn(field, just_fill, 0.5, vec2(5.25, 5.5), 60, black)
  expect image.color_at(21, 30) == white
}

test "a small arrow has no gray dot" {
  field = baked(arrow, 26, reach: 2)
  image = drawn(field, just_fill, 0.25, vec2(5.375, 5.0), 40, black)
  expect image.color_at(18, 17) == white
}

test "no hole keeps a size from being recommended" {
  (path, size) = each((plus, 34), (plus, 30), (k, 52))
  expect sharpcorners.check_sizes(shape_of(path), [size], 0.01, reach: 4).recommended is not none
}

test "no hole keeps an atlas from being recommended" {
  symbols = [named("k", k), named("bar", bar)]
  expect sharpcorners.check_atlas_sizes(symbols, [64], 128, 0.01, reach: 4).recommended?.size == 64
}

test "a sliver has no ghost beyond its tip, at a wide reach" {
  shape = shape_of(sliver)
  field = sharpcorners.bake(shape, 54, reach: 20)
  (layout, border) = (field.layout, shape.colored_loops().map(sides => sides.map(it => it.from)))
  for y in 0..=8 * (layout.height - 1) {
    for x in 0..=8 * (layout.width - 1) {
      place = vec2(F64(x), F64(y)) / 8.0
      point = layout.center(0, 0) + place * layout.texel_size
      expect plain_depth(field, place.x + 0.5, place.y + 0.5) < 0.0
        or shape.contains(point)
        or border.any(polygon => plain_distance(polygon, point) < 1.5 * layout.texel_size)
    }
  }
}

// In the middle, the curve is 1.9 texels below its chord, and the pixel is 1.55 above the curve.
test "the largest field has no gray band along a gentle curve" {
  field = baked("M0 0Q150 3.8 300 0H16382V8H0Z", 16_384)
  image = drawn(field, just_fill, 1.000001, vec2(-150.0, 0.15), 1, black)
  expect image.color_at(0, 0) == black
}

// Finer chords would find the sliver, which is off the field, so it's measured to the coarse ones.
test "nor has one that can't be measured to finer chords" {
  path = "M0 0Q150 3.8 300 0H16382V8H0ZM0 40Q8191 43 16382 40Z"
  field = baked(path, 16_384)
  expect (field.layout.width, field.layout.height) == (16_384, 10)

  image = drawn(field, just_fill, 1.000001, vec2(-150.0, 0.15), 8)
  expect image.color_at(0, 0).alpha == 0 and image.color_at(0, 4).alpha == 255
}
