import ./baking { bake, bake_in, fit }
import ./field { Reach }
import ./filling { FillRule }
import ./image { Color }
import ./samples { Doodles, Shrink, plain_distance, rectangle }
import ./shape { Shape }
import ./styles { Band }
import ./svg_path

const white = Color.hex(0xffffff)
const red = Color.hex(0xff0000)
const blue = Color.hex(0x0000ff)
const plain = Style { fill: white }

// A square from 0 to 8, with one texel for each unit.
fn square(reach: Reach = 0) -> Field {
  bake(Shape.new([rectangle(0.0, 0.0, 8.0, 8.0)]), 10 + 2 * reach, reach)
}

fn ink(image: Image) -> F64 { F64(image.pixels.sum(pixel => Int(pixel >> 24))) / 255.0 }

test "an enlarged square is exact, right into its corners" {
  image = render(square(), 100, plain)
  for i, pixel in image.pixels {
    is_inside = 10 <= i % 100 < 90 and 10 <= i / 100 < 90
    expect pixel == if is_inside { 0xffff_ffff } else { 0 }
  }
}

test "a wide field is rendered in proportion, and bands with no width change nothing" {
  field = bake(Shape.new([rectangle(0.0, 0.0, 20.0, 9.0)]), 12)
  image = render(field, 100, plain)
  expect (image.width, image.height) == (100, 59) and image.color_at(50, 29).alpha == 255
  expect image.color_at(2, 29).alpha == 0 and image.color_at(50, 58).alpha == 0

  band = Band { color: red, width: 0.0 }
  expect render(field, 100, Style { ..plain, outline: band, glow: band }) == image
}

test "a symbol has its own amount of ink at every size, even a thin one" {
  scale = each(0.02, 0.1, 0.3, 0.9, 1.0, 1.7)
  var image = Image.new(90, 90)
  frame = Shape.new([rectangle(0.0, 0.0, 46.0, 46.0), rectangle(2.0, 2.0, 44.0, 44.0)], :even_odd)
  draw(edit image, bake(frame, 48), Placement { offset: vec2(3.3, 4.6), scale }, plain)
  expect (ink(image) / (scale * scale * (46.0 * 46.0 - 42.0 * 42.0))).is_near(1.0, 0.02)
}

test "the outline is outside the fill, and the glow fades outside that" {
  style = Style {
    fill: white,
    outline: Band { color: red, width: 1.0 },
    glow: Band { color: blue, width: 2.0 },
  }

  image = render(square(reach: 3), 160, style)
  expect image.color_at(41, 80) == white
  expect image.color_at(38, 80) == red and image.color_at(31, 80) == red
  expect image.color_at(33, 33) == red

  // It's 70.3 before texels are rounded.
  expect image.color_at(20, 80) == Color { ..blue, alpha: 71 }
  expect image.color_at(9, 80).alpha == 0
  expect every x in 11..29 {
    image.color_at(x, 80).alpha < image.color_at(x + 1, 80).alpha
  }
}

test "a translucent fill mixes with the picture, and hides the outline" {
  var image = Image.new(12, 12, blue)
  style = Style { fill: Color { ..red, alpha: 51 }, outline: Band { color: white, width: 1.0 } }
  draw(edit image, square(reach: 1), Placement { offset: vec2(2.0, 2.0), scale: 1.0 }, style)
  expect image.color_at(6, 6) == Color { red: 51, green: 0, blue: 204 }
  expect Image.new(1, 1, style.fill).rgba() == [255, 0, 0, 51]
}

test "a symbol that's partly off the picture is cut, and not moved" {
  var whole = Image.new(40, 40), part = Image.new(20, 20)
  draw(edit whole, square(), Placement { offset: vec2(5.25, 14.5), scale: 2.0 }, plain)
  draw(edit part, square(), Placement { offset: vec2(-4.75, 4.5), scale: 2.0 }, plain)
  expect every i in 0..400 {
    part.color_at(i % 20, i / 20) == whole.color_at(i % 20 + 10, i / 20 + 10)
  }
}

test "what can't be drawn is refused" {
  var image = Image.new(4, 4)
  band = Band { color: red, width: 1.1 }
  expect render(square(reach: 2), 9, Style {
    fill: white,
    outline: band,
    glow: band,
  }) fails :beyond_reach

  (x, scale) = each((0.0, -1.0), (0.0, F64.nan()), (0.0, F64.infinity()), (F64.nan(), 1.0))
  expect draw(
    edit image,
    square(),
    Placement { offset: vec2(x, 0.0), scale },
    plain,
  ) fails :bad_placement
}

test "a symbol can shrink to nothing, or grow to fill the picture" {
  (scale, expected) = each((0.0, 0.0), (1e-320, 0.0), (1e-9, 0.0), (1e9, 16.0), (1e300, 16.0))
  var image = Image.new(4, 4)
  draw(
    edit image,
    square(),
    Placement { offset: vec2(1.5, 1.5) - vec2(4.0, 4.0) * scale, scale },
    plain,
  )
  expect ink(image) == expected
}

test "a symbol that has shrunk to almost nothing leaves no hole in the picture" {
  var image = Image.new(4, 4, blue)
  draw(edit image, square(), Placement { offset: vec2(1.5, 1.5), scale: 1e-310 }, plain)
  expect image == Image.new(4, 4, blue)
}

test "a symbol that has shrunk to almost nothing leaves no dot at a pixel's center" {
  field = bake(Shape.new([rectangle(-1.0, -1.0, 1.0, 1.0)]), 5)
  var image = Image.new(4, 4)
  draw(edit image, field, Placement { offset: vec2(1.5, 1.5), scale: 1e-6 }, plain)
  expect ink(image) == 0.0
}

test "a field of a single texel fades as it shrinks, too" {
  layout = Layout { width: 1, height: 1, reach: 0, origin: vec2(0.0, 0.0), texel_size: 1.0 }
  field = Field.from_rgb(layout, [255, 255, 255]) else panic("the sizes match")
  var image = Image.new(1, 1)
  draw(edit image, field, Placement { offset: vec2(0.25, 0.25), scale: 0.5 }, plain)
  expect image.color_at(0, 0).alpha == 64
}

type Sixteenths = Int where 1 <= it <= 48
type Room = Int where 1 <= it <= 16
type SmallReach = Int where 0 <= it <= 5
type Quarters = Int where 0 <= it <= 4

// A scale is halved a few times, or so often that it's near the smallest float.
type Halvings = Int where 0 <= it <= 8

// How much of a row or a column of pixels is within `half` of `middle`.
fn covered_part(pixel: Int, middle: F64, half: F64) -> F64 {
  max(min(F64(pixel + 1), middle + half) - max(F64(pixel), middle - half), 0.0)
}

test "a shrunken square changes each pixel by the part of it that it covers" (
  room: Room,
  zoom: Sixteenths,
  halvings: Halvings,
  is_vanishing: Bool,
  place: (Quarters, Quarters),
) {
  half = F64(room) / 2.0
  field = bake(Shape.new([rectangle(-half, -half, half, half)]), room + 2)
  scale = F64(zoom) / 48.0 * 0.5.powi(halvings) * if is_vanishing { 1e-306 } else { 1.0 }

  // The square may be in one pixel, across several, or partly off the picture.
  offset = vec2(F64(place.0), F64(place.1)) / 2.0
  var image = Image.new(2, 2, Color.hex(0))
  draw(edit image, field, Placement { offset, scale }, plain)
  for i in 0..4 {
    (x, y) = (i % 2, i / 2)
    covered = covered_part(x, offset.x, half * scale) * covered_part(y, offset.y, half * scale)
    color = image.color_at(x, y)
    expect color.alpha == 255

    // A sample at a corner can be out by a quarter of its area, and a sample is at most a texel.
    expect (F64(color.red) / 255.0).is_near(covered, scale * scale + 1.0 / 255.0)
  }
}

test "render makes the picture that draw does" (
  doodles: Doodles,
  room: Room,
  reach: SmallReach,
  zoom: Sixteenths,
  colors: [Color; 3],
) {
  shape = Shape.new(doodles.map(doodle => doodle.outline())) catch :empty { return }
  baked = bake(shape, room + 2 * reach + 2, reach)
  field = Field {
    ..baked,
    layout: Layout { ..baked.layout, origin: vec2(0.0, 0.0), texel_size: 1.0 },
  }

  style = Style {
    fill: colors[0],
    outline: Band { color: colors[1], width: F64(reach) / 4.0 },
    glow: Band { color: colors[2], width: F64(reach) / 2.0 },
  }

  size = (field.layout.size() * zoom).ceil_div(16)
  rendered = render(field, size, style)
  var drawn = Image.new(rendered.width, rendered.height)
  scale = F64(size) / F64(field.layout.size())
  draw(edit drawn, field, Placement { offset: vec2(0.0, 0.0), scale }, style)
  expect rendered == drawn
}

// `zoom` is a texel's side, and `shift` is the field's place, in sixteenths of a pixel. The outline
// has its share of the reach, and the glow has the rest.
data View {
  zoom: Sixteenths,
  shift: (Sixteenths, Sixteenths),
  outline_share: Quarters,
  background: Color,
}

test "the picture is left alone beyond a symbol's bands" (
  doodles: Doodles,
  rule: FillRule,
  room: Room,
  reach: SmallReach,
  view: View,
) {
  shape = Shape.new(doodles.map(doodle => doodle.outline()), rule) catch :empty { return }
  expect_no_box(shape, bake(shape, room + 2 * reach + 2, reach), view)
}

test "no box shows around a symbol that's baked at the scale of a longer one" (
  doodles: Doodles,
  rule: FillRule,
  room: Room,
  reach: SmallReach,
  shrink: Shrink,
  view: View,
) {
  shape = Shape.new(doodles.map(doodle => doodle.outline()), rule) catch :empty { return }
  layout = fit(shape, shape.longer_side() * shrink.times(), room + 2 * reach + 2, reach)
  expect_no_box(shape, bake_in(shape, layout), view)
}

test "no box shows around the widest bands, where a byte's step is up to a texel" {
  shape = Shape.new(svg_path.parse("M0 0L9 1L0 2Z"))
  (reach, zoom, outline_share) = (each(20, 80, 126), each(5, 16), each(0, 4))
  view = View { zoom, shift: (3, 24), outline_share, background: Color.transparent() }
  expect_no_box(shape, bake(shape, 2 * reach + 11, reach), view)
}

test "two of the outermost texels don't mix into a speck of glow" {
  shape = Shape.new(svg_path.parse("M0 0Q3 0 0 2M2 8Q4 2 2 2Q0 0 3 2"))
  view = View { zoom: 43, shift: (32, 32), outline_share: 2, background: Color.transparent() }
  expect_no_box(shape, bake(shape, 14, reach: 2), view)
}

// The curve bulges past its chords by more than the margin of so large a field.
test "a curve isn't cut off by the side of the largest field" {
  set_time_limit(120s)
  field = bake(Shape.new(svg_path.parse("M0 0Q500 15.75 1000 3.5Z")), 16_384)
  image = render(field, 16_384, plain)
  expect every x in 0..image.width { image.color_at(x, image.height - 1).alpha == 0 }
}

fn expect_no_box(shape: Shape, field: Field, view: View) {
  (layout, zoom) = (field.layout, F64(view.zoom) / 16.0)
  (reach, corner) = (F64(layout.reach), vec2(F64(view.shift.0), F64(view.shift.1)) / 16.0)
  outline = Band { color: red, width: reach * F64(view.outline_share) / 4.0 }
  style = Style { fill: white, outline, glow: Band { color: blue, width: reach - outline.width } }
  side = (layout.size() * view.zoom).ceil_div(16) + 5
  var image = Image.new(side, side, view.background)
  untouched = image.pixels[0]
  scale = zoom / layout.texel_size
  draw(edit image, field, Placement { offset: corner - layout.origin * scale, scale }, style)

  border = shape.colored_loops().map(sides => sides.map(each => each.from))
  for i, pixel in image.pixels {
    if pixel == untouched { continue }

    // The bands end before the centers of the outermost texels.
    low = (vec2(F64(i % side), F64(i / side)) - corner) / zoom
    high = low + vec2(1.0, 1.0) / zoom
    expect high.x > 0.5 and low.x < F64(layout.width) - 0.5
    expect high.y > 0.5 and low.y < F64(layout.height) - 0.5

    // Nor is the rest of the rectangle tinted. The allowance is for miters and for the pixel's
    // size.
    center = layout.origin + (low + high) / 2.0 * layout.texel_size
    allowed = (reach + 2.0 + 0.71 / zoom) * layout.texel_size
    expect shape.contains(center)
      or border.any(polygon => plain_distance(polygon, center) <= allowed)
  }
}
