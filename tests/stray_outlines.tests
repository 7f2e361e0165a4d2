// No outline or glow shows away from a symbol.
import sharpcorners { Atlas, Band, Field, Image, Shadow, Style }
import vectors { vec2 }
import ./pictures { baked, drawn, just_fill, outlined, red }
import ./symbols { known, named }

const crescent = "M61.25 1.28A50 50 0 0 0 38.75 98.72A40 50 13 0 1 61.25 1.28Z"

fn enlarged(field: Field, style: Style) -> Image { drawn(field, style, 2.0, vec2(80.0, 80.0), 400) }

fn from_saved_atlas() -> Field {
  atlas = sharpcorners.bake_atlas([named("moon", crescent)], 48, 64, reach: 8)
  known(Atlas.from_bytes(atlas.to_bytes()), "moon").field
}

test "no dot of outline or glow floats beside a crescent's horn" {
  field = each(baked(crescent, 48, 8), from_saved_atlas())
  image = enlarged(field, outlined(2.0))
  expect image.color_at(193, 122).alpha == 0 and image.color_at(75, 180) == red

  glowing = Style { ..just_fill, glow: Band { color: red, width: 8.0 } }
  expect enlarged(field, glowing).color_at(193, 122).alpha < 45
}

// A texel is just over 6 pixels.
test "a crescent's shadow has no such dot either" {
  shadow = Shadow { color: red, offset: vec2(3.0, 0.0) }
  image = enlarged(baked(crescent, 48, 8), Style { ..outlined(2.0), shadow })
  expect every x in 208..218 { image.color_at(x, 122).alpha == 0 }
}

test "a crescent's glow has no bright spot" {
  field = baked("M62.94 1.7A50 50 0 0 0 37.06 98.3A40 50 15 0 1 62.94 1.7Z", 64, 3)
  style = Style { ..outlined(0.5), glow: Band { color: red, width: 2.5 } }
  expect drawn(field, style, 4.0, vec2(40.0, 40.0), 500).color_at(183, 450).alpha < 40
}

test "a horn on whole coordinates has no dot of outline" {
  field = baked("M100 40Q70 40 40 10L100 70Q70 40 100 40Z", 24, 4)
  expect enlarged(field, outlined(1.0)).color_at(258, 241).alpha == 0
}

// The tip has 20 degrees, and the first pixel is 1.6 texels beyond its miter.
test "the smoothing beyond a narrow miter shows, since the miter is kept whole" {
  image = drawn(baked("M0 0L100 17.63V-17.63Z", 76, 12), outlined(0.5), 0.5, vec2(20.0, 20.5), 40)
  expect 40 <= image.color_at(15, 20).alpha <= 70 and image.color_at(13, 20).alpha == 0
}
