// Draws a field at any size, with an outline, a glow and a shadow if they're wanted.
import vectors { vec2 }
import ./brushes { Brush, PlainBrush, Samples, ShadowBrush }
import ./curves { Point }
import ./field { Field, Layout, Length, Place }
import ./image { Image }
import ./sampling { deepest_on }
import ./styles { Shadow, Style, width_of }

// The shape's point p is drawn at `offset + p * scale`, in pixels.
pub data Placement { offset: Point, scale: F64 }

pub type DrawError = beyond_reach | bad_placement | bad_offset

pub DrawError is Shown {
  fn text(self) -> Text {
    match self {
      :beyond_reach =>
        "the outline, the glow or the shadow needs more reach than the field was baked with"
      :bad_placement => "the field's place has to be finite, and its scale can't be negative"
      :bad_offset => "the shadow's offset has to be finite"
    }
  }
}

// Returns a new picture of the whole field, margins included, whose longer side has `size` pixels.
pub fn render(field: Field, size: Length, style: Style) -> Image fails DrawError {
  claim fails == (has_bad_offset(style) or is_beyond_reach(style, field))
  claim if fails {
    if has_bad_offset(style) { fails :bad_offset } else { fails :beyond_reach }
  }

  claim if succeeds { has_proportions(result, field.layout, size) }

  (width, height) = (field.layout.width * size, field.layout.height * size)
  var image = Image.new(width.ceil_div(field.layout.size()), height.ceil_div(field.layout.size()))
  draw_texels(edit image, field, vec2(0.0, 0.0), F64(size) / F64(field.layout.size()), style)
  image
}

// Draws a field over what's in the picture. Any part that's off the picture is left out.
pub fn draw(edit image: Image, field: Field, placement: Placement, style: Style) fails DrawError {
  claim (fails :bad_placement) == not is_good_place(placement, field.layout)
  claim (fails :bad_offset) == (is_good_place(placement, field.layout) and has_bad_offset(style))
  claim fails
    == (not is_good_place(placement, field.layout)
      or has_bad_offset(style)
      or is_beyond_reach(style, field))
  claim if fails { identical(image, old image) }
  claim is_same_outside(image, old image, rectangle_of(field.layout, placement))

  corner = placement.offset + field.layout.origin * placement.scale
  draw_texels(edit image, field, corner, field.layout.texel_size * placement.scale, style)
}

// A field's place in a picture, in pixels.
pub spec data Rectangle { low: Point, high: Point }

pub spec fn rectangle_of(layout: Layout, placement: Placement) -> Rectangle {
  rectangle_at(
    placement.offset + layout.origin * placement.scale,
    layout,
    layout.texel_size * placement.scale,
  )
}

spec fn rectangle_at(corner: Point, layout: Layout, zoom: F64) -> Rectangle {
  Rectangle { low: corner, high: corner + vec2(F64(layout.width), F64(layout.height)) * zoom }
}

// A texel's side isn't negative, and the field's place is finite.
pub spec fn is_good_place(placement: Placement, layout: Layout) -> Bool {
  layout.texel_size * placement.scale >= 0.0 and rectangle_of(layout, placement).high.is_finite()
}

pub spec fn has_bad_offset(style: Style) -> Bool {
  style.shadow is some(shadow) and not shadow.offset.is_finite()
}

// The bands are wider than the reach, or the shadow would leave the field's rectangle.
pub spec fn is_beyond_reach(style: Style, field: Field) -> Bool {
  (reach, outline_width) = (field.layout.reach, width_of(style.outline))
  outline_width + width_of(style.glow) > F64(reach)
    or (style.shadow is some(Shadow { offset, .. })
      and (outline_width + offset.max_abs_component() > F64(reach + 1)
        or (outline_width > 0.0 and moves_miter_out(field, outline_width, offset))))
}

// The pictures have the same size, and differ only in pixels that overlap the rectangle.
pub spec fn is_same_outside(after: Image, before: Image, rectangle: Rectangle) -> Bool {
  after.width == before.width and after.height == before.height and every y in 0..after.height {
    every x in 0..after.width {
      after.pixels[y * after.width + x] == before.pixels[y * after.width + x]
        or (overlaps(x, rectangle.low.x, rectangle.high.x)
          and overlaps(y, rectangle.low.y, rectangle.high.y))
    }
  }
}

spec fn overlaps(pixel: Int, from: F64, to: F64) -> Bool {
  0 <= pixel <= 16_384 and not (F64(pixel + 1) <= from) and F64(pixel) < to
}

// The picture's longer side has `size` pixels, and it's just large enough for the field at that
// size.
pub spec fn has_proportions(image: Image, layout: Layout, size: Length) -> Bool {
  max(image.width, image.height) == size
    and (image.width - 1) * layout.size() < layout.width * size <= image.width * layout.size()
    and (image.height - 1) * layout.size() < layout.height * size <= image.height * layout.size()
}

// `corner` is where the field's top left corner goes, and `zoom` is a texel's side in pixels.
fn draw_texels(edit image: Image, field: Field, corner: Point, zoom: F64, style: Style)
    fails DrawError {
  spec rectangle = rectangle_at(corner, field.layout, zoom)
  spec is_placed = zoom >= 0.0 and rectangle.high.is_finite()

  claim (fails :bad_placement) == not is_placed
  claim (fails :bad_offset) == (is_placed and has_bad_offset(style))
  claim fails == (not is_placed or has_bad_offset(style) or is_beyond_reach(style, field))
  claim if fails { identical(image, old image) }
  claim is_same_outside(image, old image, rectangle)

  layout = field.layout
  far_corner = corner + vec2(F64(layout.width), F64(layout.height)) * zoom
  if not (zoom >= 0.0 and far_corner.is_finite()) { fail :bad_placement }
  check_style(style, field)

  window = Window.between(corner, far_corner, image) else return
  if zoom == 0.0 { return }
  start = vec2(F64(window.left), F64(window.top)) - corner
  samples = Samples.new(layout, start, zoom, window.right - window.left)
  if style.shadow is some(shadow) {
    paint_window(edit image, window, samples, ShadowBrush.new(field, style, shadow, samples))
  } else {
    paint_window(edit image, window, samples, PlainBrush.new(field, style, samples))
  }
}

inline fn paint_window(edit image: Image, window: Window, samples: Samples, take brush: any Brush) {
  require window.right <= image.width, window.bottom <= image.height
  proved require samples.pixels == window.right - window.left, brush.suits(samples)

  claim image.width == old image.width and image.height == old image.height
  claim every y in 0..image.height {
    every x in 0..image.width {
      image.pixels[y * image.width + x] == (old image).pixels[y * image.width + x]
        or window.has(x, y)
    }
  }

  Window { left, right, top, bottom } = window
  for y in top..bottom {
    edit row = image.pixels[y * image.width + left..y * image.width + right]
    if samples.is_averaged {
      for n in (y - top) * samples.fold..(y - top + 1) * samples.fold { brush.add_row(n, samples) }
      brush.paint_averages(samples, edit row)
    } else {
      brush.paint_row(y - top, samples, edit row)
    }
  }
}

// The pixels that a field overlaps. `right` and `bottom` are just past them.
type Window { left: Place, right: Length, top: Place, bottom: Length }
  where left < right, top < bottom

spec fn Window.has(self, x: Int, y: Int) -> Bool { @left <= x < @right and @top <= y < @bottom }

// Returns none if the rectangle is off the picture.
fn Window.between(low: Point, high: Point, image: Image) -> Window? {
  claim if result is some(window) {
    window.right <= image.width
      and window.bottom <= image.height
      and (every x in window.left..window.right { overlaps(x, low.x, high.x) })
      and every y in window.top..window.bottom { overlaps(y, low.y, high.y) }
  }

  (left, right) = pixels_between(low.x, high.x, image.width)
  (top, bottom) = pixels_between(low.y, high.y, image.height)
  if left < right and top < bottom { Window { left, right, top, bottom } } else { none }
}

// Returns the first pixel that overlaps a range, and the one after the last.
fn pixels_between(from: F64, to: F64, length: Length) -> (Int, Int) {
  claim 0 <= result.0 <= length and 0 <= result.1 <= length
  claim every pixel in result.0..result.1 { overlaps(pixel, from, to) }

  whole = to.to_int_clamped(0, length)
  (
    from.to_int_clamped(0, length),
    if whole < length and F64(whole) < to { whole + 1 } else { whole },
  )
}

// Refuses a style that can't be drawn whole inside the field's rectangle.
fn check_style(style: Style, field: Field) fails DrawError {
  claim fails == (has_bad_offset(style) or is_beyond_reach(style, field))
  claim if fails {
    if has_bad_offset(style) { fails :bad_offset } else { fails :beyond_reach }
  }

  (reach, outline_width) = (field.layout.reach, style.outline?.width else 0.0)
  if style.shadow is some(Shadow { offset, .. }) {
    if not offset.is_finite() { fail :bad_offset }
    if outline_width + offset.max_abs_component() > F64(reach + 1) { fail :beyond_reach }
    if outline_width > 0.0 and moves_miter_out(field, outline_width, offset) { fail :beyond_reach }
  }

  if outline_width + (style.glow?.width else 0.0) > F64(reach) { fail :beyond_reach }
}

// A miter goes further from the shape than its outline's width, by a length that only the texels
// can tell. It's moved out of the field's rectangle if it crosses a line that's moved onto a side.
fn moves_miter_out(field: Field, outline_width: F64, offset: Point) -> Bool {
  layout = field.layout
  x = if offset.x > 0.0 { F64(layout.width) - offset.x } else { -offset.x }
  y = if offset.y > 0.0 { F64(layout.height) - offset.y } else { -offset.y }

  // An outline that only touches the line may seem to cross it by half a byte's step, and a hair
  // more for the rounding of floats.
  limit = layout.distance_of(0.51) - outline_width
  (offset.x != 0.0 and deepest_on(field, :upright(x)) > limit)
    or (offset.y != 0.0 and deepest_on(field, :level(y)) > limit)
}
