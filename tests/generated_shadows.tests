// Compares shadows with what drawing makes without them, on generated shapes and styles.
import sharpcorners { Band, Color, Field, Image, Layout, Shadow, Shape, Style, Texel }
import vectors { vec2 }
import ../core/samples { Doodles }
import ./pictures { baked, drawn, level, shape_of, white, with_unit_texels }

const clear = Color.transparent()

type Room = Int where 1 <= it <= 10
type SmallReach = Int where 0 <= it <= 5
type Quarters = Int where 0 <= it <= 4
type Sevenths = Int where -7 <= it <= 7
type Sixteenths = Int where 1 <= it <= 48

// The outline has its share of the reach, and the glow has the rest. The offset is in sevenths of
// what the outline leaves of the margin, so only a miter can make it too long.
data Look {
  reach: SmallReach,
  outline_share: Quarters,
  offset: (Sevenths, Sevenths),
  colors: [Color; 4],
}

fn Look.outline_width(self) -> F64 { F64(@reach) * F64(@outline_share) / 4.0 }

fn Look.shadow(self) -> Shadow {
  parts = vec2(F64(@offset.0) / 7.0, F64(@offset.1) / 7.0)
  Shadow { color: @colors[3], offset: parts * (F64(@reach + 1) - @outline_width()) }
}

fn Look.style(self) -> Style {
  Style {
    fill: @colors[0],
    outline: Band { color: @colors[1], width: @outline_width() },
    glow: Band { color: @colors[2], width: F64(@reach) - @outline_width() },
    shadow: @shadow(),
  }
}

// The fill and the outline in one color.
fn Look.silhouette(self, color: Color) -> Style {
  Style { fill: color, outline: Band { color, width: @outline_width() } }
}

// It's none if the shadow has no room for a miter.
fn field_for(shape: Shape, room: Room, look: Look) -> Field? {
  field = sharpcorners.bake(shape, room + 2 * look.reach + 2, look.reach)
  _ = sharpcorners.render(field, 1, look.style()) catch :beyond_reach {
    expect look.outline_width() > 0.0
    return none
  }

  field
}

test "a shadow is all of the moved symbol that the symbol doesn't cover, corners included" (
  doodles: Doodles,
  room: Room,
  look: Look,
  enlargement: Sixteenths,
) {
  shape = Shape.new(doodles.map(doodle => doodle.outline())) catch :empty { return }
  expect_moved_symbol(shape, room, look, enlargement)
}

// The loop is far thinner than a texel, and its field draws a speck beside its bounds.
test "stray ink doesn't get a shadow refused, and doesn't spill" {
  shape = shape_of("M1 2C0 4 2 0 0 7Z")
  look = Look { reach: 0, outline_share: 0, offset: (6, 0), colors: [clear; 4] }
  expect_moved_symbol(shape, 9, look, 22)
}

fn expect_moved_symbol(shape: Shape, room: Room, look: Look, enlargement: Sixteenths) {
  in_place = field_for(shape, room, look) else return
  (field, layout, offset) = (with_unit_texels(in_place), in_place.layout, look.shadow().offset)
  zoom = 1.0 + F64(enlargement - 1) / 24.0
  (side, corner) = ((F64(layout.size()) * zoom).to_int_clamped(1, 99) + 8, vec2(3.3, 3.8))
  only_shadow = Style { ..look.silhouette(clear), shadow: Shadow { color: white, offset } }
  shadow = drawn(field, only_shadow, zoom, corner, side)
  symbol = drawn(field, look.silhouette(white), zoom, corner, side)
  moved = drawn(field, look.silhouette(white), zoom, corner + offset * zoom, side)

  far_corner = corner + vec2(F64(layout.width), F64(layout.height)) * zoom
  for i, pixel in shadow.pixels {
    (x, y) = (F64(i % side), F64(i / side))
    if corner.x - 1.0 < x < far_corner.x and corner.y - 1.0 < y < far_corner.y {
      exposed = max(level(moved.pixels[i], 3) - level(symbol.pixels[i], 3), 0.0)
      expect level(pixel, 3).is_near(exposed, 1.0)
    } else {
      expect pixel == 0

      // Out here, a moved outline has only the smoothing beyond a tip, and half a byte's step of
      // depth more, which is `spread` levels for each pixel in a texel. With no outline, any more
      // than that has to be stray ink, from where the true shape isn't.
      if level(moved.pixels[i], 3) > 128.0 + layout.spread() * zoom {
        in_texels = (vec2(x + 0.5, y + 0.5) - corner) / zoom - offset
        expect look.outline_width() == 0.0
          and not shape.contains(layout.origin + in_texels * layout.texel_size)
      }
    }
  }
}

test "a shadow that isn't moved changes no pixel, at any size" (
  doodles: Doodles,
  room: Room,
  look: Look,
  zoom: Sixteenths,
  background: Color,
) {
  unmoved = Look { ..look, offset: (0, 0) }
  shape = Shape.new(doodles.map(doodle => doodle.outline())) catch :empty { return }
  field = with_unit_texels(sharpcorners.bake(shape, room + 2 * look.reach + 2, look.reach))
  side = (field.layout.size() * zoom).ceil_div(16) + 1
  (style, corner, scale) = (unmoved.style(), vec2(0.3, 0.8), F64(zoom) / 16.0)
  expect drawn(field, style, scale, corner, side, background)
    == drawn(field, Style { ..style, shadow: none }, scale, corner, side, background)
}

type Fold = Int where 2 <= it <= 30

// No generated offset is longer.
const padding = 6

// The same field amid blank texels, which is what sampling finds around it anyway.
fn padded(field: Field) -> Field {
  layout = field.layout
  (width, height) = (layout.width + 2 * padding, layout.height + 2 * padding)
  texels = List.filled_by(width * height, i => {
    (x, y) = (i % width - padding, i / width - padding)
    if 0 <= x < layout.width and 0 <= y < layout.height { field.texel(x, y) } else { Texel.gray(0) }
  })

  Field { layout: Layout { ..layout, width, height }, texels }
}

fn average(image: Image, left: Int, top: Int, fold: Int, channel: Int) -> F64 {
  var total = 0.0
  for k in 0..fold * fold {
    total += level(image.pixels[(top + k / fold) * image.width + left + k % fold], channel)
  }

  total / F64(fold * fold)
}

test "a shrunken picture with a shadow is the average of one at the stored size" (
  doodles: Doodles,
  room: Room,
  look: Look,
  fold: Fold,
  background: Color,
) {
  shape = Shape.new(doodles.map(doodle => doodle.outline())) catch :empty { return }
  field = with_unit_texels(field_for(shape, room, look) else return)
  side = (field.layout.size() + 1).ceil_div(fold)
  corner = vec2(1.0, 0.0)

  // The hair keeps rounding from adding a row of samples.
  small =
    drawn(field, look.style(), (1.0 + 1e-12) / F64(fold), corner / F64(fold), side, background)

  // These are the same unless the smoothing beyond a shadow's tip leaves the rectangle. A shrunken
  // pixel that's partly outside it may have some of that.
  stored = drawn(field, look.style(), 1.0, corner, side * fold, background)
  roomy = drawn(
    padded(field),
    look.style(),
    1.0,
    corner - vec2(1.0, 1.0) * F64(padding),
    side * fold,
    background,
  )
  for i, pixel in small.pixels {
    for channel in 0..4 {
      a = average(stored, i % side * fold, i / side * fold, fold, channel)
      b = average(roomy, i % side * fold, i / side * fold, fold, channel)
      expect min(a, b) - 1.0 <= level(pixel, channel) <= max(a, b) + 1.0
    }
  }
}

test "a shadow changes no pixel that's well within a square's fill and outline, at any size" (
  room: Room,
  look: Look,
  zoom: Sixteenths,
  background: Color,
) {
  field = with_unit_texels(baked("M0 0H1V1H0Z", room + 2 * look.reach + 2, look.reach))
  side = (field.layout.size() * zoom).ceil_div(16)
  (style, corner, scale) = (look.style(), vec2(0.0, 0.0), F64(zoom) / 16.0)
  shadowed = drawn(field, style, scale, corner, side, background)
  plain = drawn(field, Style { ..style, shadow: none }, scale, corner, side, background)

  // Going by the distance from the square keeps clear of the outline's corners, which may be round.
  middle = F64(field.layout.size()) / 2.0
  for i in 0..side * side {
    from_middle =
      (vec2(F64(i % side) + 0.5, F64(i / side) + 0.5) / scale - vec2(middle, middle)).abs()
    past_sides = from_middle + vec2(1.0, 1.0) * (0.5 / scale + 0.25 - F64(room) / 2.0)
    if past_sides.max(vec2(0.0, 0.0)).length() <= look.outline_width() {
      expect shadowed.pixels[i] == plain.pixels[i]
    }
  }
}
