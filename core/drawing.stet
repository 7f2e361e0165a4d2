// Draws a field at any size, with an outline, a glow and a shadow if they're wanted.
import vectors { vec2 }
import ./curves { Point }
import ./field { Field, Layout, Length }
import ./image { Image }
import ./paint { Paint, Sums }
import ./sampling { Sampler, deepest_on }
import ./styles { Shadow, Style, width_of }

// The shape's point p is drawn at `offset + p * scale`, in pixels.
pub data Placement { offset: Point, scale: F64 }

pub type DrawError = beyond_reach | bad_placement | bad_offset

pub DrawError is Shown {
  fn text(self) -> Text {
    match self {
      :beyond_reach =>
        "the outline, the glow or the shadow needs more reach than the field was baked with"
      :bad_placement => "the field's place has to be finite, and its scale can't be negative"
      :bad_offset => "the shadow's offset has to be finite"
    }
  }
}

// Samples the field a second time, for a shadow. `depths` has the last row that was read. If the
// field is averaged, `sums` has the total of how much of the shadow shows in each column.
type ShadowRows { sampler: Sampler, first_y: F64, depths: List<F32>, sums: List<F32> }
  where depths.size == sampler.count, sums.size == sampler.count

// Returns a new picture of the whole field, margins included, whose longer side has `size` pixels.
pub fn render(field: Field, size: Length, style: Style) -> Image fails DrawError {
  claim fails == (has_bad_offset(style) or is_beyond_reach(style, field))
  claim if fails {
    if has_bad_offset(style) { fails :bad_offset } else { fails :beyond_reach }
  }

  claim if succeeds { has_proportions(result, field.layout, size) }

  (width, height) = (field.layout.width * size, field.layout.height * size)
  var image = Image.new(width.ceil_div(field.layout.size()), height.ceil_div(field.layout.size()))
  draw_texels(edit image, field, vec2(0.0, 0.0), F64(size) / F64(field.layout.size()), style)
  image
}

// Draws a field over what's in the picture. Any part that's off the picture is left out.
pub fn draw(edit image: Image, field: Field, placement: Placement, style: Style) fails DrawError {
  claim (fails :bad_placement) == not is_good_place(placement, field.layout)
  claim (fails :bad_offset) == (is_good_place(placement, field.layout) and has_bad_offset(style))
  claim fails
    == (not is_good_place(placement, field.layout)
      or has_bad_offset(style)
      or is_beyond_reach(style, field))
  claim if fails { identical(image, old image) }
  claim is_same_outside(image, old image, rectangle_of(field.layout, placement))

  corner = placement.offset + field.layout.origin * placement.scale
  draw_texels(edit image, field, corner, field.layout.texel_size * placement.scale, style)
}

// A field's place in a picture, in pixels.
pub spec data Rectangle { low: Point, high: Point }

pub spec fn rectangle_of(layout: Layout, placement: Placement) -> Rectangle {
  rectangle_at(
    placement.offset + layout.origin * placement.scale,
    layout,
    layout.texel_size * placement.scale,
  )
}

spec fn rectangle_at(corner: Point, layout: Layout, zoom: F64) -> Rectangle {
  Rectangle { low: corner, high: corner + vec2(F64(layout.width), F64(layout.height)) * zoom }
}

// A texel's side isn't negative, and the field's place is finite.
pub spec fn is_good_place(placement: Placement, layout: Layout) -> Bool {
  layout.texel_size * placement.scale >= 0.0 and rectangle_of(layout, placement).high.is_finite()
}

pub spec fn has_bad_offset(style: Style) -> Bool {
  style.shadow is some(shadow) and not shadow.offset.is_finite()
}

// The bands are wider than the reach, or the shadow would leave the field's rectangle.
pub spec fn is_beyond_reach(style: Style, field: Field) -> Bool {
  (reach, outline_width) = (field.layout.reach, width_of(style.outline))
  outline_width + width_of(style.glow) > F64(reach)
    or (style.shadow is some(Shadow { offset, .. })
      and (outline_width + offset.max_abs_component() > F64(reach + 1)
        or (outline_width > 0.0 and moves_miter_out(field, outline_width, offset))))
}

// The pictures have the same size, and differ only in pixels that overlap the rectangle.
pub spec fn is_same_outside(after: Image, before: Image, rectangle: Rectangle) -> Bool {
  after.width == before.width and after.height == before.height and every y in 0..after.height {
    every x in 0..after.width {
      after.pixels[y * after.width + x] == before.pixels[y * after.width + x]
        or (overlaps(x, rectangle.low.x, rectangle.high.x)
          and overlaps(y, rectangle.low.y, rectangle.high.y))
    }
  }
}

spec fn overlaps(pixel: Int, from: F64, to: F64) -> Bool {
  0 <= pixel <= 16_384 and not (F64(pixel + 1) <= from) and F64(pixel) < to
}

// The picture's longer side has `size` pixels, and it's just large enough for the field at that
// size.
pub spec fn has_proportions(image: Image, layout: Layout, size: Length) -> Bool {
  max(image.width, image.height) == size
    and (image.width - 1) * layout.size() < layout.width * size <= image.width * layout.size()
    and (image.height - 1) * layout.size() < layout.height * size <= image.height * layout.size()
}

// `corner` is where the field's top left corner goes, and `zoom` is a texel's side in pixels.
fn draw_texels(edit image: Image, field: Field, corner: Point, zoom: F64, style: Style)
    fails DrawError {
  spec rectangle = rectangle_at(corner, field.layout, zoom)
  spec is_placed = zoom >= 0.0 and rectangle.high.is_finite()

  claim (fails :bad_placement) == not is_placed
  claim (fails :bad_offset) == (is_placed and has_bad_offset(style))
  claim fails == (not is_placed or has_bad_offset(style) or is_beyond_reach(style, field))
  claim if fails { identical(image, old image) }
  claim is_same_outside(image, old image, rectangle)

  layout = field.layout
  far_corner = corner + vec2(F64(layout.width), F64(layout.height)) * zoom
  if not (zoom >= 0.0 and far_corner.is_finite()) { fail :bad_placement }
  check_style(style, field)

  (left, right) = pixels_between(corner.x, far_corner.x, image.width)
  (top, bottom) = pixels_between(corner.y, far_corner.y, image.height)
  if zoom == 0.0 or left >= right or top >= bottom { return }

  // A field that's drawn smaller than it's stored gets a square of samples in each pixel, so that
  // no thin stroke falls between them. The square is no larger than the field, so if the pixel is,
  // the square lies in the part of it that the field does.
  is_averaged = zoom < 1.0
  side = min(1.0 / zoom, F64(layout.size()))
  fold = if is_averaged { side.ceil().to_int_clamped(1, layout.size()) } else { 1 }
  step = side / F64(fold)
  start = vec2(F64(left), F64(top)) - corner
  first = vec2(square_start(start.x, zoom, side), square_start(start.y, zoom, side))
    + vec2(step, step) / 2.0
  paint = Paint.new(style, 1.0 / step)
  count = (right - left) * fold
  var sampler = Sampler.new(field, first.x, step, count), depths = List.filled(count, F32(0))
  zeros = List.filled(if is_averaged { count } else { 0 }, F32(0))
  var sums = Sums { fill: zeros, outline: zeros, glow: zeros }
  var shadow: ShadowRows? = if style.shadow is some(it) {
    ShadowRows.new(field, first - it.offset, step, count)
  } else {
    none
  }

  for y in top..bottom {
    edit row = image.pixels[y * image.width + left..y * image.width + right]
    if not is_averaged {
      sampler.read_row(first.y + F64(y - top) * step, edit depths)
      if edit shadow is some(rows) {
        rows.read(F64(y - top) * step)
        paint.draw_with_shadow(depths, rows.depths, edit row)
      } else {
        paint.draw_samples(depths, edit row)
      }
    } else {
      sums.reset()
      if edit shadow is some(rows) { rows.sums.fill(0.0) }
      for n in (y - top) * fold..(y - top + 1) * fold {
        sampler.read_row(first.y + F64(n) * step, edit depths)
        paint.add_samples(depths, edit sums)
        if edit shadow is some(rows) {
          rows.read(F64(n) * step)
          paint.add_shadow(depths, rows.depths, edit rows.sums)
        }
      }

      weight = F32((step * zoom).powi(2))
      if shadow is some(rows) {
        paint.draw_sums_with_shadow(sums, rows.sums, fold, weight, edit row)
      } else {
        paint.draw_sums(sums, fold, weight, edit row)
      }
    }
  }
}

// Refuses a style that can't be drawn whole inside the field's rectangle.
fn check_style(style: Style, field: Field) fails DrawError {
  claim fails == (has_bad_offset(style) or is_beyond_reach(style, field))
  claim if fails {
    if has_bad_offset(style) { fails :bad_offset } else { fails :beyond_reach }
  }

  (reach, outline_width) = (field.layout.reach, style.outline?.width else 0.0)
  if style.shadow is some(Shadow { offset, .. }) {
    if not offset.is_finite() { fail :bad_offset }
    if outline_width + offset.max_abs_component() > F64(reach + 1) { fail :beyond_reach }
    if outline_width > 0.0 and moves_miter_out(field, outline_width, offset) { fail :beyond_reach }
  }

  if outline_width + (style.glow?.width else 0.0) > F64(reach) { fail :beyond_reach }
}

// A miter goes further from the shape than its outline's width, by a length that only the texels
// can tell. It's moved out of the field's rectangle if it crosses a line that's moved onto a side.
fn moves_miter_out(field: Field, outline_width: F64, offset: Point) -> Bool {
  layout = field.layout
  x = if offset.x > 0.0 { F64(layout.width) - offset.x } else { -offset.x }
  y = if offset.y > 0.0 { F64(layout.height) - offset.y } else { -offset.y }

  // An outline that only touches the line may seem to cross it by half a byte's step, and a hair
  // more for the rounding of floats.
  limit = layout.distance_of(0.51) - outline_width
  (offset.x != 0.0 and deepest_on(field, :upright(x)) > limit)
    or (offset.y != 0.0 and deepest_on(field, :level(y)) > limit)
}

// Where the first pixel's square of samples starts, in texels. `start` is where that pixel does, in
// pixels from the field's corner.
fn square_start(start: F64, zoom: F64, side: F64) -> F64 {
  max(start / zoom, min((start + 1.0) / zoom - side, 0.0))
}

// `first` is where the top left sample is, in texels from the field's corner.
fn ShadowRows.new(field: Field, first: Point, step: F64, count: Size) -> ShadowRows {
  claim result.sampler.count == count

  zeros = List.filled(count, F32(0))
  sampler = Sampler.new(field, first.x, step, count)
  ShadowRows { sampler, first_y: first.y, depths: zeros, sums: zeros }
}

// Reads the row that's `down` texels below the first.
fn ShadowRows.read(edit self, down: F64) {
  claim @sampler.count == old @sampler.count

  @sampler.read_row(@first_y + down, edit @depths)
}

// Returns the first pixel that overlaps a range, and the one after the last.
fn pixels_between(from: F64, to: F64, length: Length) -> (Int, Int) {
  claim 0 <= result.0 <= length and 0 <= result.1 <= length
  claim every pixel in result.0..result.1 { overlaps(pixel, from, to) }

  whole = to.to_int_clamped(0, length)
  (
    from.to_int_clamped(0, length),
    if whole < length and F64(whole) < to { whole + 1 } else { whole },
  )
}
