// Drop shadows, on a square whose texels are 10 units.
import sharpcorners { Atlas, Band, Color, Field, Image, Placement, Reach, Shadow, Style }
import vectors { vec2 }
import ./pictures { black, drawn, outlined, red, white }
import ./symbols { block, known, named, star }

const blue = Color.hex(0x0000c8)
const placement = Placement { offset: vec2(50.0, 50.0), scale: 1.0 }

fn square(reach: Reach = 4) -> Field { sharpcorners.bake(block().shape, 12 + 2 * reach, reach) }

fn shadowed(x: F64, y: F64, color: Color = black) -> Style {
  Style { fill: white, shadow: Shadow { color, offset: vec2(x, y) } }
}

fn on_blue(field: Field, style: Style) -> Image {
  drawn(field, style, placement.scale, placement.offset, 200, blue)
}

// Each channel but alpha may be off by the allowance.
fn expect_color(image: Image, expected: Color, pixels: [(Int, Int)], allowance: Int = 2) {
  for (x, y) in pixels {
    color = image.color_at(x, y)
    expect (Int(color.red) - Int(expected.red)).abs() <= allowance
    expect (Int(color.green) - Int(expected.green)).abs() <= allowance
    expect (Int(color.blue) - Int(expected.blue)).abs() <= allowance
    expect color.alpha == expected.alpha
  }
}

test "a shadow is the symbol, moved right and down" {
  image = on_blue(square(), shadowed(2.0, 1.0))
  expect_color(image, white, [(100, 100)])
  expect_color(image, black, [(160, 100), (100, 155), (168, 158)])
  expect_color(image, blue, [(171, 158), (168, 161), (160, 55), (60, 155)])
}

test "a shadow may be translucent, and its offset negative or a fraction" {
  image = on_blue(square(), shadowed(-1.5, 0.0, Color { ..black, alpha: 128 }))
  expect_color(image, Color { red: 0, green: 0, blue: 100 }, [(37, 100), (37, 52)])
  expect_color(image, blue, [(33, 100), (160, 100)])
}

test "the outline casts a shadow too" {
  image = on_blue(square(), outlined(1.0, shadowed(1.0, 1.0)))
  expect_color(image, red, [(155, 100)])
  expect_color(image, black, [(165, 100), (165, 165)])
  expect_color(image, blue, [(172, 100), (165, 45)])
}

test "a shadow doesn't show through a translucent fill, as a black copy does" {
  faded = Color { ..white, alpha: 128 }
  image = on_blue(square(), Style { ..shadowed(2.0, 1.0), fill: faded })
  expect_color(image, Color { red: 128, green: 128, blue: 228 }, [(55, 55), (100, 100)])
  expect_color(image, black, [(160, 100)])

  var twice = Image.new(200, 200, blue)
  moved = Placement { offset: vec2(70.0, 60.0), scale: 1.0 }
  sharpcorners.draw(edit twice, square(), moved, Style { fill: black })
  sharpcorners.draw(edit twice, square(), placement, Style { fill: faded })
  expect_color(twice, Color { red: 128, green: 128, blue: 128 }, [(100, 100)])
}

test "the glow lies over the shadow, and casts none" {
  glow = Band { color: Color.hex(0x00ff00), width: 2.0 }
  image = on_blue(square(), Style { ..shadowed(1.0, 0.0), glow })
  expect_color(image, Color { red: 0, green: 135, blue: 0 }, [(155, 100)])
  expect_color(image, Color { red: 0, green: 14, blue: 189 }, [(165, 100)])
  expect_color(image, blue, [(175, 100)])
}

test "a shadow that isn't moved is wholly hidden" {
  (field, size) = (sharpcorners.bake(star().shape, 20, reach: 3), each(10, 20, 333))
  style = each(shadowed(0.0, 0.0), outlined(1.0, shadowed(0.0, 0.0)))
  expect sharpcorners.render(field, size, style)
    == sharpcorners.render(field, size, Style { ..style, shadow: none })
}

test "a field that's drawn smaller than it's stored has its shadow" {
  image = drawn(square(), shadowed(2.0, 0.0), 0.05, vec2(5.0, 5.0), 15, blue)
  expect_color(image, white, [(7, 7)])
  expect_color(image, black, [(10, 7)])
  expect_color(image, blue, [(11, 7), (4, 7)])
}

test "a shrunken symbol's outline casts a shadow, which its translucent fill hides" {
  style = outlined(2.0, Style { ..shadowed(2.0, 0.0), fill: Color { ..white, alpha: 128 } })
  image = drawn(square(), style, 0.05, vec2(5.0, 5.0), 15, blue)
  expect_color(image, blue, [(3, 7), (12, 7)], 3)
  expect_color(image, red, [(4, 7), (10, 7)], 3)
  expect_color(image, Color { red: 128, green: 128, blue: 228 }, [(7, 7)], 3)
  expect_color(image, black, [(11, 7)], 3)
}

test "a loaded atlas's symbol has the same shadow, in a picture of its whole field too" {
  baked = sharpcorners.bake_atlas([block(), named("play", "M0 10L70 50L0 90Z")], 20, 64, reach: 4)
  field = known(Atlas.from_bytes(baked.to_bytes()), "block").field
  expected = on_blue(square(), shadowed(2.0, 1.0))
  expect on_blue(field, shadowed(2.0, 1.0)) == expected

  whole = sharpcorners.render(field, 200, shadowed(2.0, 1.0))
  for i in 0..200 * 200 {
    color = expected.color_at(i % 200, i / 200)
    if color == white or color == black { expect whole.color_at(i % 200, i / 200) == color }
    if color == blue {
      expect whole.color_at(i % 200, i / 200) == Color.transparent()
    }

    // The rounding of texels leaves a pixel at the border a level short of either.
    expect Int(whole.color_at(i % 200, i / 200).alpha) is 0 | 1 | 254 | 255
  }
}

test "an offset that isn't finite is refused, and nothing is drawn" {
  bad = each(F64.nan(), F64.infinity(), -F64.infinity())
  style = each(shadowed(bad, 0.0), shadowed(1.0, bad), outlined(9.0, shadowed(bad, bad)))
  var image = Image.new(200, 200, blue)
  expect sharpcorners.draw(edit image, square(), placement, style) fails :bad_offset
  expect image == Image.new(200, 200, blue)
  expect sharpcorners.render(square(), 20, style) fails :bad_offset
}

test "a bad placement is refused before a bad offset" {
  expect drawn(square(), shadowed(F64.nan(), 0.0), -1.0, vec2(0.0, 0.0), 8) fails :bad_placement
}

test "a shadow that has no room is refused even if none of it would be drawn" {
  (left, scale, color) =
    each((0.0, 0.0, black), (0.0, 1.0, Color.transparent()), (-1000.0, 1.0, black))
  expect drawn(square(), shadowed(6.0, 0.0, color), scale, vec2(left, 0.0), 8) fails :beyond_reach
}

test "a shadow may use all of the margin, but one that would leave the rectangle is refused" {
  (reach, width) = each((0, 0.0), (4, 0.0), (4, 1.0))
  (x, y) = each((1.0, 0.0), (-1.0, 0.0), (0.0, 1.0), (0.0, -1.0), (1.0, -1.0))
  (field, room) = (square(reach), F64(reach + 1) - width)
  size = 4 * field.layout.size()
  image = sharpcorners.render(field, size, outlined(width, shadowed(x * room, y * room)))

  is_inked = image.pixels.map(pixel => pixel >> 24 > 240)
  expect (any i in 0..size { is_inked[i * size] }) == (x < 0.0)
  expect (any i in 0..size { is_inked[i * size + size - 1] }) == (x > 0.0)
  expect is_inked.first_items(size).has(true) == (y < 0.0)
  expect is_inked.last_items(size).has(true) == (y > 0.0)

  further = room + each(0.01, 1e300)
  expect sharpcorners.render(
    field,
    size,
    outlined(width, shadowed(x * further, y * further)),
  ) fails :beyond_reach
}

test "the glow takes none of the shadow's room" {
  glow = Band { color: Color.transparent(), width: 4.0 }
  expect on_blue(square(), Style { ..shadowed(5.0, 5.0), glow })
    == on_blue(square(), shadowed(5.0, 5.0))
}

// The tip has 36 degrees, so an outline of 1 texel has a miter of 3.24. The margin is 10 texels.
// The rounding of bytes, and the allowance for it, can each move so narrow a tip by 0.14.
test "a shadow keeps its outline's whole miter, or else is refused" {
  (path, x, y) = each(
    ("M0 0L100 32.5L0 65Z", 1.0, 0.0),
    ("M100 0L0 32.5L100 65Z", -1.0, 0.0),
    ("M0 0L32.5 100L65 0Z", 0.0, 1.0),
    ("M0 100L32.5 0L65 100Z", 0.0, -1.0),
  )

  field = sharpcorners.bake(named("tip", path).shape, 40, reach: 9)
  expect sharpcorners.render(
    field,
    8,
    outlined(1.0, shadowed(7.1 * x, 7.1 * y)),
  ) fails :beyond_reach

  // A texel is 8 pixels. One texel from the side, the miter is some 5 pixels wide.
  image = sharpcorners.render(field, 320, outlined(1.0, shadowed(6.7 * x, 6.7 * y)))
  middle = vec2(F64(image.width), F64(image.height)) / 2.0
  near_tip = middle + vec2(x, y) * (160.0 - 8.0)
  expect image.color_at(near_tip.x.to_int_clamped(0, 319), near_tip.y.to_int_clamped(0, 319))
    == black

  // Without an outline there's no miter, and at the base the miters go no further than its side.
  _ = sharpcorners.render(field, 8, shadowed(10.0 * x, 10.0 * y))
  _ = sharpcorners.render(field, 8, outlined(1.0, shadowed(-9.0 * x, -9.0 * y)))
}

test "a shadow that isn't moved is accepted even on a field that has no margin" {
  layout = square().layout
  field = Field.from_rgb(layout, List.filled(1200, u8(255))) else panic("the sizes match")
  expect on_blue(field, outlined(1.0, shadowed(0.0, 0.0))) == on_blue(field, outlined(1.0))
}
