// A corner with a tiny flaw is drawn as the plain corner is.
import sharpcorners { Color, Field, Image, Length, Shadow, Style }
import vectors { vec2 }
import ./pictures { baked, drawn, just_fill, outlined, red, shape_of }
import ./symbols { block, known, named }

const triangle = "m12 2 8.66 15h-17.321l8.66-15z"

fn fill_of(field: Field) -> Image { drawn(field, just_fill, 20.0, vec2(0.0, 0.0), 480) }

fn meets_one_percent(path: Str, size: Length) -> Bool {
  sharpcorners.check_sizes(shape_of(path), [size], 0.01).recommended is not none
}

test "a triangle that just misses its start keeps its tip" {
  image = fill_of(baked(triangle, 12))
  expect image.color_at(240, 55).alpha == 255 and image.color_at(240, 32).alpha == 0
}

test "a tiny flat costs a triangle no accuracy, at its path's start or in its middle" {
  expect meets_one_percent(each(triangle, "M3.34 17L12 2H12.001L20.66 17Z"), each(12, 24))
}

test "a square that just misses its start keeps its corner" {
  expect fill_of(baked("M2 2H22V22H2L2.001 2.001z", 12)).color_at(45, 45).alpha == 255
}

test "a flawed corner that points in is sharp" {
  expect fill_of(baked("M12 12H22V22H2V2H12L12.002 11.997z", 12)).color_at(245, 234).alpha == 0
}

test "a flawed corner between curves is sharp" {
  expect meets_one_percent(
    "M12 21C2 14 0 8 4 4C7 1 11 3 12 6C13 3 17 1 20 4C24 8 22 14 12.002 21z",
    12,
  )
}

test "a flawed corner's outline has no horn, so its shadow fits" {
  field = baked("M2 2H22V22H2L1.999 1.99z", 32, 6)
  image = drawn(field, outlined(2.0), 10.0, vec2(60.0, 60.0), 360)
  expect image.pixels[..55 * 360].all(pixel => pixel == 0) and image.color_at(62, 62) == red

  shadow = Shadow { color: Color.hex(0), offset: vec2(0.0, -3.0) }
  expect drawn(field, Style { ..outlined(2.0), shadow }, 10.0, vec2(60.0, 60.0), 360) succeeds
}

test "a real bevel stays a bevel" {
  image = fill_of(baked("M3 2H22V22H2V3Z", 64))
  expect image.color_at(45, 45).alpha == 0 and image.color_at(54, 54).alpha == 255
}

test "an atlas's shorter symbol keeps its flawed tip" {
  atlas = sharpcorners.bake_atlas([block(), named("triangle", triangle)], 60, 128)
  expect fill_of(known(atlas, "triangle").field).color_at(240, 55).alpha == 255
}

// The bevel is a 2,000th of the shape, and two texels long.
test "a flaw that's tiny beside the shape is still a bevel in a large field" {
  image = drawn(baked("M2 0H4000V8H0V2Z", 4002), just_fill, 10.0, vec2(0.0, 0.0), 30)
  expect image.color_at(8, 8).alpha == 0 and image.color_at(11, 11).alpha == 255
}

test "a narrow tip with a flat or a twist is drawn as well as the plain one" {
  tip = each("M50 0", "M49.97 0H50.03", "M50.03 0H49.97")
  expect meets_one_percent("{tip}L79.4 90.5L2.4 34.5H97.6L20.6 90.5Z", each(12, 16, 24))
}

test "a tiny hole that's far from any corner stays" {
  path = "M0 0H100V100H0ZM54.98 54.98v.04h.04v-.04z"
  expect shape_of(path).colored_loops().size == 2

  field = baked(path, 12)
  for y in 1..=10 {
    for x in 1..=10 { expect field.texel(x, y).is_inside() == ((x, y) != (6, 6)) }
  }

  image = drawn(field, just_fill, 1.0, vec2(0.0, 0.0), 100)
  expect image.color_at(39, 55).alpha == 255 and image.color_at(70, 55).alpha == 255
}
