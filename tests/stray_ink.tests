// Away from its border, a symbol has no hole, and no speck of fill, outline or glow shows around
// it. These are examples, and generated_stray_ink.tests searches for more.
import sharpcorners { Atlas, Band, Field, Image, Shadow, Style }
import vectors { vec2 }
import ../core/samples { plain_depth, plain_distance }
import ./pictures { baked, black, drawn, just_fill, outlined, red, shape_of, white }
import ./symbols { known, named }

const plus = "M40 0H60V40H100V60H60V100H40V60H0V40H40Z"
const arrow = "M0 40H60V15L100 50L60 85V60H0Z"
const k = "M186 -1556H371V-637L920 -1120H1155L561 -596L1180 0H940L371 -547V0H186Z"
const bar = "M260 -1565H430V483H260Z"
const sliver = "M4 6L1 2L2 6L3 8L8 0Z"
const crescent = "M61.25 1.28A50 50 0 0 0 38.75 98.72A40 50 13 0 1 61.25 1.28Z"

fn enlarged(field: Field, style: Style) -> Image { drawn(field, style, 2.0, vec2(80.0, 80.0), 400) }

test "a plus sign has no hole in its arms" {
  field = baked(plus, 34, reach: 4)
  image = drawn(field, just_fill, 4.0, vec2(20.5, 20.5), 440, black)
  for (x, y) in [(145, 220), (295, 220), (220, 145), (220, 295)] {
    expect image.color_at(x, y) == white
  }
}

test "a small plus sign has no gray dot" {
  field = baked(plus, 30, reach: 4)
  image = drawn(field, just_fill, 0.5, vec2(5.25, 5.5), 60, black)
  expect image.color_at(21, 30) == white
}

test "a small arrow has no gray dot" {
  field = baked(arrow, 26, reach: 2)
  image = drawn(field, just_fill, 0.25, vec2(5.375, 5.0), 40, black)
  expect image.color_at(18, 17) == white
}

test "no hole keeps a size from being recommended" {
  (path, size) = each((plus, 34), (plus, 30), (k, 52))
  expect sharpcorners.check_sizes(shape_of(path), [size], 0.01, reach: 4).recommended is not none
}

test "no hole keeps an atlas from being recommended" {
  symbols = [named("k", k), named("bar", bar)]
  expect sharpcorners.check_atlas_sizes(symbols, [64], 128, 0.01, reach: 4).recommended?.size == 64
}

test "a sliver has no ghost beyond its tip, at a wide reach" {
  shape = shape_of(sliver)
  field = sharpcorners.bake(shape, 54, reach: 20)
  (layout, border) = (field.layout, shape.colored_loops().map(sides => sides.map(it => it.from)))
  for y in 0..=8 * (layout.height - 1) {
    for x in 0..=8 * (layout.width - 1) {
      place = vec2(F64(x), F64(y)) / 8.0
      point = layout.center(0, 0) + place * layout.texel_size
      expect plain_depth(field, place.x + 0.5, place.y + 0.5) < 0.0
        or shape.contains(point)
        or border.any(polygon => plain_distance(polygon, point) < 1.5 * layout.texel_size)
    }
  }
}

// In the middle, the curve is 1.9 texels below its chord, and the pixel is 1.55 above the curve.
test "the largest field has no gray band along a gentle curve" {
  field = baked("M0 0Q150 3.8 300 0H16382V8H0Z", 16_384)
  image = drawn(field, just_fill, 1.000001, vec2(-150.0, 0.15), 1, black)
  expect image.color_at(0, 0) == black
}

// Finer chords would find the sliver, which is off the field, so it's measured to the coarse ones.
test "nor has one that can't be measured to finer chords" {
  path = "M0 0Q150 3.8 300 0H16382V8H0ZM0 40Q8191 43 16382 40Z"
  field = baked(path, 16_384)
  expect (field.layout.width, field.layout.height) == (16_384, 10)

  image = drawn(field, just_fill, 1.000001, vec2(-150.0, 0.15), 8)
  expect image.color_at(0, 0).alpha == 0 and image.color_at(0, 4).alpha == 255
}

// A hairline may be broken or lost, but it throws off no ink.
test "a line that comes back a hair off grows no blob at its bend" {
  field = baked("M0 50H50L80 40L100 100L80 39.99L50 50V100H0Z", 32, 8)
  image = enlarged(field, just_fill)
  expect image.color_at(253, 129).alpha == 0 and image.color_at(130, 230).alpha == 255
}

test "a thin roof has no spike over its peak" {
  field = baked("M0 60V100H100V60L50 10L0 60L50 10.11L100 60Z", 12, 2)
  image = enlarged(field, just_fill)
  expect image.color_at(183, 39).alpha == 0 and image.color_at(180, 240).alpha == 255
}

fn from_saved_atlas() -> Field {
  atlas = sharpcorners.bake_atlas([named("moon", crescent)], 48, 64, reach: 8)
  known(Atlas.from_bytes(atlas.to_bytes()), "moon").field
}

test "no dot of outline or glow floats beside a crescent's horn" {
  field = each(baked(crescent, 48, 8), from_saved_atlas())
  image = enlarged(field, outlined(2.0))
  expect image.color_at(193, 122).alpha == 0 and image.color_at(75, 180) == red

  glowing = Style { ..just_fill, glow: Band { color: red, width: 8.0 } }
  expect enlarged(field, glowing).color_at(193, 122).alpha < 45
}

// A texel is just over 6 pixels.
test "a crescent's shadow has no such dot either" {
  shadow = Shadow { color: red, offset: vec2(3.0, 0.0) }
  image = enlarged(baked(crescent, 48, 8), Style { ..outlined(2.0), shadow })
  expect every x in 208..218 { image.color_at(x, 122).alpha == 0 }
}

test "a crescent's glow has no bright spot" {
  field = baked("M62.94 1.7A50 50 0 0 0 37.06 98.3A40 50 15 0 1 62.94 1.7Z", 64, 3)
  style = Style { ..outlined(0.5), glow: Band { color: red, width: 2.5 } }
  expect drawn(field, style, 4.0, vec2(40.0, 40.0), 500).color_at(183, 450).alpha < 40
}

test "a horn on whole coordinates has no dot of outline" {
  field = baked("M100 40Q70 40 40 10L100 70Q70 40 100 40Z", 24, 4)
  expect enlarged(field, outlined(1.0)).color_at(258, 241).alpha == 0
}

// The tip has 20 degrees, and the first pixel is 1.6 texels beyond its miter.
test "the smoothing beyond a narrow miter shows, since the miter is kept whole" {
  image = drawn(baked("M0 0L100 17.63V-17.63Z", 76, 12), outlined(0.5), 0.5, vec2(20.0, 20.5), 40)
  expect 40 <= image.color_at(15, 20).alpha <= 70 and image.color_at(13, 20).alpha == 0
}
