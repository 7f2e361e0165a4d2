// Draws a field at any size, with an outline, a glow and a shadow if they're wanted.
import vectors { vec2 }
import ./curves { Point }
import ./field { Field, Layout, Length }
import ./image { Color, Image, to_pixel }
import ./sampling { Sampler, deepest_on, low_byte }

// A band around the shape. Its width is in texels, so it grows with the symbol.
pub data Band { color: Color, width: F64 } where width >= 0.0

// The fill and the outline together, in one color, moved right and down by `offset` texels.
pub data Shadow { color: Color, offset: Point }

// The outline lies outside the fill, the glow fades away outside that, and the shadow is under them
// all. None of them shows through a translucent fill or outline.
pub data Style { fill: Color, outline: Band? = none, glow: Band? = none, shadow: Shadow? = none }

// The shape's point p is drawn at `offset + p * scale`, in pixels.
pub data Placement { offset: Point, scale: F64 }

pub type DrawError = beyond_reach | bad_placement | bad_offset

pub DrawError is Shown {
  fn text(self) -> Text {
    match self {
      :beyond_reach =>
        "the outline, the glow or the shadow needs more reach than the field was baked with"
      :bad_placement => "the field's place has to be finite, and its scale can't be negative"
      :bad_offset => "the shadow's offset has to be finite"
    }
  }
}

// A style, worked out for one size. `sharpness` is the number of samples in a texel.
type Paint {
  sharpness: F32,
  outline_width: F32,
  glow_slope: F32,
  fill: [F32; 4],
  outline: [F32; 4],
  glow: [F32; 4],
  shadow: [F32; 4],
}
  claim 1.0 <= @sharpness <= 1e30 and 0.0 <= @outline_width <= 126.0 and @glow_slope.is_finite()
  claim 0.0 <= @glow[3] <= 255.0

// For each column of samples, the total of how much the fill, the outline and the glow cover.
type Sums { fill: List<F32>, outline: List<F32>, glow: List<F32> }
  where outline.size == fill.size, glow.size == fill.size

// Samples the field a second time, for a shadow. `depths` has the last row that was read. If the
// field is averaged, `sums` has the total of how much of the shadow shows in each column.
type ShadowRows { sampler: Sampler, first_y: F64, depths: List<F32>, sums: List<F32> }
  where depths.size == sampler.count, sums.size == sampler.count

// Returns a new picture of the whole field, margins included, whose longer side has `size` pixels.
pub fn render(field: Field, size: Length, style: Style) -> Image fails DrawError {
  claim fails == (has_bad_offset(style) or is_beyond_reach(style, field))
  claim if fails {
    if has_bad_offset(style) { fails :bad_offset } else { fails :beyond_reach }
  }

  claim if succeeds { has_proportions(result, field.layout, size) }

  (width, height) = (field.layout.width * size, field.layout.height * size)
  var image = Image.new(width.ceil_div(field.layout.size()), height.ceil_div(field.layout.size()))
  draw_texels(edit image, field, vec2(0.0, 0.0), F64(size) / F64(field.layout.size()), style)
  image
}

// Draws a field over what's in the picture. Any part that's off the picture is left out.
pub fn draw(edit image: Image, field: Field, placement: Placement, style: Style) fails DrawError {
  claim (fails :bad_placement) == not is_good_place(placement, field.layout)
  claim (fails :bad_offset) == (is_good_place(placement, field.layout) and has_bad_offset(style))
  claim fails
    == (not is_good_place(placement, field.layout)
      or has_bad_offset(style)
      or is_beyond_reach(style, field))
  claim if fails { identical(image, old image) }
  claim is_same_outside(image, old image, rectangle_of(field.layout, placement))

  corner = placement.offset + field.layout.origin * placement.scale
  draw_texels(edit image, field, corner, field.layout.texel_size * placement.scale, style)
}

// A field's place in a picture, in pixels.
pub spec data Rectangle { low: Point, high: Point }

pub spec fn rectangle_of(layout: Layout, placement: Placement) -> Rectangle {
  rectangle_at(
    placement.offset + layout.origin * placement.scale,
    layout,
    layout.texel_size * placement.scale,
  )
}

spec fn rectangle_at(corner: Point, layout: Layout, zoom: F64) -> Rectangle {
  Rectangle { low: corner, high: corner + vec2(F64(layout.width), F64(layout.height)) * zoom }
}

// A texel's side isn't negative, and the field's place is finite.
pub spec fn is_good_place(placement: Placement, layout: Layout) -> Bool {
  layout.texel_size * placement.scale >= 0.0 and rectangle_of(layout, placement).high.is_finite()
}

pub spec fn has_bad_offset(style: Style) -> Bool {
  style.shadow is some(shadow) and not shadow.offset.is_finite()
}

// The bands are wider than the reach, or the shadow would leave the field's rectangle.
pub spec fn is_beyond_reach(style: Style, field: Field) -> Bool {
  (reach, outline_width) = (field.layout.reach, width_of(style.outline))
  outline_width + width_of(style.glow) > F64(reach)
    or (style.shadow is some(Shadow { offset, .. })
      and (outline_width + offset.max_abs_component() > F64(reach + 1)
        or (outline_width > 0.0 and moves_miter_out(field, outline_width, offset))))
}

spec fn width_of(band: Band?) -> F64 {
  if band is some(it) { it.width } else { 0.0 }
}

// The pictures have the same size, and differ only in pixels that overlap the rectangle.
pub spec fn is_same_outside(after: Image, before: Image, rectangle: Rectangle) -> Bool {
  after.width == before.width and after.height == before.height and every y in 0..after.height {
    every x in 0..after.width {
      after.pixels[y * after.width + x] == before.pixels[y * after.width + x]
        or (overlaps(x, rectangle.low.x, rectangle.high.x)
          and overlaps(y, rectangle.low.y, rectangle.high.y))
    }
  }
}

spec fn overlaps(pixel: Int, from: F64, to: F64) -> Bool {
  0 <= pixel <= 16_384 and not (F64(pixel + 1) <= from) and F64(pixel) < to
}

// The picture's longer side has `size` pixels, and it's just large enough for the field at that
// size.
pub spec fn has_proportions(image: Image, layout: Layout, size: Length) -> Bool {
  max(image.width, image.height) == size
    and (image.width - 1) * layout.size() < layout.width * size <= image.width * layout.size()
    and (image.height - 1) * layout.size() < layout.height * size <= image.height * layout.size()
}

// `corner` is where the field's top left corner goes, and `zoom` is a texel's side in pixels.
fn draw_texels(edit image: Image, field: Field, corner: Point, zoom: F64, style: Style)
    fails DrawError {
  spec rectangle = rectangle_at(corner, field.layout, zoom)
  spec is_placed = zoom >= 0.0 and rectangle.high.is_finite()

  claim (fails :bad_placement) == not is_placed
  claim (fails :bad_offset) == (is_placed and has_bad_offset(style))
  claim fails == (not is_placed or has_bad_offset(style) or is_beyond_reach(style, field))
  claim if fails { identical(image, old image) }
  claim is_same_outside(image, old image, rectangle)

  layout = field.layout
  far_corner = corner + vec2(F64(layout.width), F64(layout.height)) * zoom
  if not (zoom >= 0.0 and far_corner.is_finite()) { fail :bad_placement }
  check_style(style, field)

  (left, right) = pixels_between(corner.x, far_corner.x, image.width)
  (top, bottom) = pixels_between(corner.y, far_corner.y, image.height)
  if zoom == 0.0 or left >= right or top >= bottom { return }

  // A field that's drawn smaller than it's stored gets a square of samples in each pixel, so that
  // no thin stroke falls between them. The square is no larger than the field, so if the pixel is,
  // the square lies in the part of it that the field does.
  is_averaged = zoom < 1.0
  side = min(1.0 / zoom, F64(layout.size()))
  fold = if is_averaged { side.ceil().to_int_clamped(1, layout.size()) } else { 1 }
  step = side / F64(fold)
  start = vec2(F64(left), F64(top)) - corner
  first = vec2(square_start(start.x, zoom, side), square_start(start.y, zoom, side))
    + vec2(step, step) / 2.0
  paint = Paint.new(style, 1.0 / step)
  count = (right - left) * fold
  var sampler = Sampler.new(field, first.x, step, count), depths = List.filled(count, F32(0))
  zeros = List.filled(if is_averaged { count } else { 0 }, F32(0))
  var sums = Sums { fill: zeros, outline: zeros, glow: zeros }
  var shadow: ShadowRows? = if style.shadow is some(it) {
    ShadowRows.new(field, first - it.offset, step, count)
  } else {
    none
  }

  for y in top..bottom {
    edit row = image.pixels[y * image.width + left..y * image.width + right]
    if not is_averaged {
      sampler.read_row(first.y + F64(y - top) * step, edit depths)
      if edit shadow is some(rows) {
        rows.read(F64(y - top) * step)
        paint.draw_with_shadow(depths, rows.depths, edit row)
      } else {
        paint.draw_samples(depths, edit row)
      }
    } else {
      sums.reset()
      if edit shadow is some(rows) { rows.sums.fill(0.0) }
      for n in (y - top) * fold..(y - top + 1) * fold {
        sampler.read_row(first.y + F64(n) * step, edit depths)
        paint.add_samples(depths, edit sums)
        if edit shadow is some(rows) {
          rows.read(F64(n) * step)
          paint.add_shadow(depths, rows.depths, edit rows.sums)
        }
      }

      weight = F32((step * zoom).powi(2))
      if shadow is some(rows) {
        paint.draw_sums_with_shadow(sums, rows.sums, fold, weight, edit row)
      } else {
        paint.draw_sums(sums, fold, weight, edit row)
      }
    }
  }
}

// Refuses a style that can't be drawn whole inside the field's rectangle.
fn check_style(style: Style, field: Field) fails DrawError {
  claim fails == (has_bad_offset(style) or is_beyond_reach(style, field))
  claim if fails {
    if has_bad_offset(style) { fails :bad_offset } else { fails :beyond_reach }
  }

  (reach, outline_width) = (field.layout.reach, style.outline?.width else 0.0)
  if style.shadow is some(Shadow { offset, .. }) {
    if not offset.is_finite() { fail :bad_offset }
    if outline_width + offset.max_abs_component() > F64(reach + 1) { fail :beyond_reach }
    if outline_width > 0.0 and moves_miter_out(field, outline_width, offset) { fail :beyond_reach }
  }

  if outline_width + (style.glow?.width else 0.0) > F64(reach) { fail :beyond_reach }
}

// A miter goes further from the shape than its outline's width, by a length that only the texels
// can tell. It's moved out of the field's rectangle if it crosses a line that's moved onto a side.
fn moves_miter_out(field: Field, outline_width: F64, offset: Point) -> Bool {
  layout = field.layout
  x = if offset.x > 0.0 { F64(layout.width) - offset.x } else { -offset.x }
  y = if offset.y > 0.0 { F64(layout.height) - offset.y } else { -offset.y }

  // An outline that only touches the line may seem to cross it by half a byte's step, and a hair
  // more for the rounding of floats.
  limit = layout.distance_of(0.51) - outline_width
  (offset.x != 0.0 and deepest_on(field, :upright(x)) > limit)
    or (offset.y != 0.0 and deepest_on(field, :level(y)) > limit)
}

// Where the first pixel's square of samples starts, in texels. `start` is where that pixel does, in
// pixels from the field's corner.
fn square_start(start: F64, zoom: F64, side: F64) -> F64 {
  max(start / zoom, min((start + 1.0) / zoom - side, 0.0))
}

fn Sums.reset(edit self) {
  claim @fill.size == old @fill.size

  @fill.fill(0.0)
  @outline.fill(0.0)
  @glow.fill(0.0)
}

// `first` is where the top left sample is, in texels from the field's corner.
fn ShadowRows.new(field: Field, first: Point, step: F64, count: Size) -> ShadowRows {
  claim result.sampler.count == count

  zeros = List.filled(count, F32(0))
  sampler = Sampler.new(field, first.x, step, count)
  ShadowRows { sampler, first_y: first.y, depths: zeros, sums: zeros }
}

// Reads the row that's `down` texels below the first.
fn ShadowRows.read(edit self, down: F64) {
  claim @sampler.count == old @sampler.count

  @sampler.read_row(@first_y + down, edit @depths)
}

// Returns the first pixel that overlaps a range, and the one after the last.
fn pixels_between(from: F64, to: F64, length: Length) -> (Int, Int) {
  claim 0 <= result.0 <= length and 0 <= result.1 <= length
  claim every pixel in result.0..result.1 { overlaps(pixel, from, to) }

  whole = to.to_int_clamped(0, length)
  (
    from.to_int_clamped(0, length),
    if whole < length and F64(whole) < to { whole + 1 } else { whole },
  )
}

fn Paint.new(style: Style, samples_per_texel: F64) -> Paint {
  proved require width_of(style.outline) <= 126.0, not samples_per_texel.is_nan()

  none_at_all = Band { color: Color.transparent(), width: 0.0 }
  outline = style.outline else none_at_all
  glow = if style.glow is some(band) and F32(band.width) >= F32.smallest_normal() {
    band
  } else {
    none_at_all
  }

  Paint {
    // Below 1, an edge's blur would be wider than the field's margin. The upper limit keeps it
    // finite.
    sharpness: F32(samples_per_texel.clamp(1.0, 1e30)),
    outline_width: F32(outline.width),
    glow_slope: if glow.width > 0.0 { F32(1.0 / glow.width) } else { 0.0 },
    fill: style.fill.premultiplied(),
    outline: outline.color.premultiplied(),
    glow: glow.color.premultiplied(),
    shadow: (style.shadow?.color else Color.transparent()).premultiplied(),
  }
}

// The inline functions from here to `blend` keep to plain numbers, since a record or a loop in one
// of them would stop its callers' loops from being vectorized.

// How much of a sample the fill and the outline cover together.
inline fn Paint.solid_at(self, depth: F32) -> F32 {
  ((depth + @outline_width) * @sharpness + 0.5).clamp(0.0, 1.0)
}

// The glow's strength, from 0 to 1.
inline fn Paint.glow_at(self, depth: F32) -> F32 {
  nearness = ((depth + @outline_width) * @glow_slope + 1.0).clamp(0.0, 1.0)
  nearness * nearness
}

// How much of a sample the fill, the outline and the glow each cover.
inline fn Paint.shares_at(self, depth: F32) -> (F32, F32, F32) {
  fill = (depth * @sharpness + 0.5).clamp(0.0, 1.0)
  solid = @solid_at(depth)
  (fill, solid - fill, @glow_at(depth) * (1.0 - solid))
}

// How much of a sample the shadow shows in, past the symbol and through the glow. The symbol's part
// is subtracted, since multiplying by the rest would leave a fringe where they share an edge.
inline fn Paint.shadow_at(self, depth: F32, shadow_depth: F32) -> F32 {
  // No field's spread is as large as this.
  spec are_depths = depth.abs() <= 128.0 and shadow_depth.abs() <= 128.0

  // None of it shows where the fill and the outline cover everything, or where it isn't moved.
  claim if are_depths and @solid_at(depth) == 1.0 { result == 0.0 }
  claim if are_depths and identical(shadow_depth, depth) { result == 0.0 }

  // Nor does it ever take any of their part of a sample.
  claim if are_depths { 0.0 <= result <= 1.0 - @solid_at(depth) }

  exposed = (@solid_at(shadow_depth) - @solid_at(depth)).clamp(0.0, 1.0)
  through_glow = 1.0 - @glow_at(depth) * (@glow[3] / 255.0)
  prove if are_depths { 0.0 <= @glow_at(depth) <= 1.0 }
  prove if are_depths { 0.0 <= through_glow <= 1.0 }
  prove if are_depths {
    0.0 <= @solid_at(depth) <= 1.0 and 0.0 <= @solid_at(shadow_depth) <= 1.0
  }

  prove if are_depths { 0.0 <= exposed <= 1.0 - @solid_at(depth) }
  exposed * through_glow
}

inline fn Paint.channel(self, c: Int, fill: F32, outline: F32, glow: F32) -> F32 {
  require 0 <= c < 4

  @fill[c] * fill + @outline[c] * outline + @glow[c] * glow
}

inline fn Paint.over(self, pixel: u32, fill: F32, outline: F32, glow: F32) -> u32 {
  blend(
    pixel,
    @channel(0, fill, outline, glow),
    @channel(1, fill, outline, glow),
    @channel(2, fill, outline, glow),
    @channel(3, fill, outline, glow),
  )
}

// This and its callers are kept apart from the plain ones, so that a style with no shadow does none
// of a shadow's arithmetic.
inline fn Paint.over_with_shadow(
  self,
  pixel: u32,
  fill: F32,
  outline: F32,
  glow: F32,
  shadow: F32,
) -> u32 {
  blend(
    pixel,
    @channel(0, fill, outline, glow) + @shadow[0] * shadow,
    @channel(1, fill, outline, glow) + @shadow[1] * shadow,
    @channel(2, fill, outline, glow) + @shadow[2] * shadow,
    @channel(3, fill, outline, glow) + @shadow[3] * shadow,
  )
}

// Lays a premultiplied color over a pixel.
inline fn blend(pixel: u32, red: F32, green: F32, blue: F32, alpha: F32) -> u32 {
  uncovered = 1.0 - alpha * (1.0 / 255.0)
  to_pixel(
    red + low_byte(pixel) * uncovered,
    green + low_byte(pixel >> 8) * uncovered,
    blue + low_byte(pixel >> 16) * uncovered,
    alpha + low_byte(pixel >> 24) * uncovered,
  )
}

simd fn Paint.draw_samples(self, depths: [F32], edit pixels: [u32]) {
  require depths.size == pixels.size

  for i in 0..pixels.size {
    (fill, outline, glow) = @shares_at(depths[i])
    pixels[i] = @over(pixels[i], fill, outline, glow)
  }
}

simd fn Paint.draw_with_shadow(self, depths: [F32], shadow_depths: [F32], edit pixels: [u32]) {
  require depths.size == pixels.size, shadow_depths.size == pixels.size

  for i in 0..pixels.size {
    (fill, outline, glow) = @shares_at(depths[i])
    shadow = @shadow_at(depths[i], shadow_depths[i])
    pixels[i] = @over_with_shadow(pixels[i], fill, outline, glow, shadow)
  }
}

simd fn Paint.add_samples(self, depths: [F32], edit sums: Sums) {
  require sums.fill.size == depths.size

  claim sums.fill.size == depths.size

  for i in 0..depths.size {
    (fill, outline, glow) = @shares_at(depths[i])
    sums.fill[i] += fill
    sums.outline[i] += outline
    sums.glow[i] += glow
  }
}

simd fn Paint.add_shadow(self, depths: [F32], shadow_depths: [F32], edit sums: [F32]) {
  require depths.size == sums.size, shadow_depths.size == sums.size

  for i in 0..sums.size { sums[i] += @shadow_at(depths[i], shadow_depths[i]) }
}

// Each pixel has `fold` columns of `fold` samples, and `weight` is a sample's part of its area.
fn Paint.draw_sums(self, sums: Sums, fold: Length, weight: F32, edit pixels: [u32]) {
  require sums.fill.size == pixels.size * fold

  for x, edit pixel in pixels {
    (fill, outline, glow) = sums.of_pixel(x, fold)
    pixel = @over(pixel, fill * weight, outline * weight, glow * weight)
  }
}

fn Paint.draw_sums_with_shadow(
  self,
  sums: Sums,
  shadow_sums: [F32],
  fold: Length,
  weight: F32,
  edit pixels: [u32],
) {
  require sums.fill.size == pixels.size * fold, shadow_sums.size == sums.fill.size

  for x, edit pixel in pixels {
    (fill, outline, glow) = sums.of_pixel(x, fold)
    shadow = shadow_sums[x * fold..(x + 1) * fold].sum()
    pixel =
      @over_with_shadow(pixel, fill * weight, outline * weight, glow * weight, shadow * weight)
  }
}

inline fn Sums.of_pixel(self, x: Size, fold: Length) -> (F32, F32, F32) {
  require (x + 1) * fold <= @fill.size

  var fill = F32(0), outline = F32(0), glow = F32(0)
  for i in x * fold..(x + 1) * fold {
    (fill, outline, glow) = (fill + @fill[i], outline + @outline[i], glow + @glow[i])
  }

  (fill, outline, glow)
}
