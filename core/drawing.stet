// Draws a field at any size, with an outline and a glow if they're wanted.
import vectors { vec2 }
import ./curves { Point }
import ./field { Field, Length }
import ./image { Color, Image, to_pixel }
import ./sampling { Sampler, low_byte }

// A band around the shape. Its width is in texels, so it grows with the symbol.
pub data Band { color: Color, width: F64 } where width >= 0.0

// The outline lies outside the fill, and the glow fades away outside that. Neither shows through a
// translucent fill.
pub data Style { fill: Color, outline: Band? = none, glow: Band? = none }

// The shape's point p is drawn at `offset + p * scale`, in pixels.
pub data Placement { offset: Point, scale: F64 }

pub type DrawError = beyond_reach | bad_placement

pub DrawError is Shown {
  fn text(self) -> Text {
    match self {
      :beyond_reach =>
        "the outline and the glow are wider than the reach that the field was baked with"
      :bad_placement => "the field's place has to be finite, and its scale can't be negative"
    }
  }
}

// A style, worked out for one size. `sharpness` is the number of samples in a texel.
type Paint {
  sharpness: F32,
  outline_width: F32,
  glow_slope: F32,
  fill: [F32; 4],
  outline: [F32; 4],
  glow: [F32; 4],
}

// How much of a pixel each of a style's three colors covers.
type Shares { fill: F32, outline: F32, glow: F32 }
Shares is vector

const no_shares = Shares { fill: 0.0, outline: 0.0, glow: 0.0 }

// Returns a new picture of the whole field, margins included, whose longer side has `size` pixels.
pub fn render(field: Field, size: Length, style: Style) -> Image fails DrawError {
  (width, height) = (field.layout.width * size, field.layout.height * size)
  var image = Image.new(width.ceil_div(field.layout.size()), height.ceil_div(field.layout.size()))
  draw_texels(edit image, field, vec2(0.0, 0.0), F64(size) / F64(field.layout.size()), style)
  image
}

// Draws a field over what's in the picture. Any part that's off the picture is left out.
pub fn draw(edit image: Image, field: Field, placement: Placement, style: Style) fails DrawError {
  claim if fails { identical(image, old image) }

  corner = placement.offset + field.layout.origin * placement.scale
  draw_texels(edit image, field, corner, field.layout.texel_size * placement.scale, style)
}

// `corner` is where the field's top left corner goes, and `zoom` is a texel's side in pixels.
fn draw_texels(edit image: Image, field: Field, corner: Point, zoom: F64, style: Style)
    fails DrawError {
  claim if fails { identical(image, old image) }

  layout = field.layout
  far_corner = corner + vec2(F64(layout.width), F64(layout.height)) * zoom
  if not (zoom >= 0.0 and far_corner.is_finite()) { fail :bad_placement }
  if (style.outline?.width else 0.0) + (style.glow?.width else 0.0) > F64(layout.reach) {
    fail :beyond_reach
  }

  (left, right) = pixels_between(corner.x, far_corner.x, image.width)
  (top, bottom) = pixels_between(corner.y, far_corner.y, image.height)
  if zoom == 0.0 or left >= right or top >= bottom { return }

  // A field that's drawn smaller than it's stored gets a square of samples in each pixel, so that
  // no thin stroke falls between them.
  fold = (1.0 / zoom).ceil().to_int_clamped(1, layout.size())
  step = 1.0 / (zoom * F64(fold))
  first = (vec2(F64(left), F64(top)) - corner) / zoom + vec2(step, step) / 2.0
  paint = Paint.new(style, 1.0 / step)
  count = (right - left) * fold
  var sampler = Sampler.new(field, first.x, step, count), depths = List.filled(count, F32(0))
  var sums = List.filled(if fold > 1 { count } else { 0 }, no_shares)
  for y in top..bottom {
    edit row = image.pixels[y * image.width + left..y * image.width + right]
    if fold == 1 {
      sampler.read_row(first.y + F64(y - top) * step, edit depths)
      paint.draw_samples(depths, edit row)
      continue
    }

    sums.fill(no_shares)
    for n in (y - top) * fold..(y - top + 1) * fold {
      sampler.read_row(first.y + F64(n) * step, edit depths)
      paint.add_shares(depths, 1.0 / F32(fold * fold), edit sums)
    }

    for x, edit pixel in row {
      var total = no_shares
      for shares in sums[x * fold..(x + 1) * fold] { total += shares }
      pixel = paint.over(pixel, total)
    }
  }
}

fn pixels_between(from: F64, to: F64, length: Length) -> (Int, Int) {
  (from.floor().to_int_clamped(0, length), to.ceil().to_int_clamped(0, length))
}

fn Paint.new(style: Style, samples_per_texel: F64) -> Paint {
  none_at_all = Band { color: Color.transparent(), width: 0.0 }
  outline = style.outline else none_at_all
  glow = if style.glow is some(band) and F32(band.width) >= F32.smallest_normal() {
    band
  } else {
    none_at_all
  }

  Paint {
    // Below 1, an edge's blur would be wider than the field's margin. The upper limit keeps it
    // finite.
    sharpness: F32(samples_per_texel.clamp(1.0, 1e30)),
    outline_width: F32(outline.width),
    glow_slope: if glow.width > 0.0 { F32(1.0 / glow.width) } else { 0.0 },
    fill: style.fill.premultiplied(),
    outline: outline.color.premultiplied(),
    glow: glow.color.premultiplied(),
  }
}

inline fn Paint.shares_at(self, depth: F32) -> Shares {
  fill = (depth * @sharpness + 0.5).clamp(0.0, 1.0)
  solid = ((depth + @outline_width) * @sharpness + 0.5).clamp(0.0, 1.0)
  nearness = ((depth + @outline_width) * @glow_slope + 1.0).clamp(0.0, 1.0)
  Shares { fill, outline: solid - fill, glow: nearness * nearness * (1.0 - solid) }
}

inline fn Paint.over(self, pixel: u32, shares: Shares) -> u32 {
  var channels = [F32(0); 4]
  for c in 0..4 {
    channels[c] = @fill[c] * shares.fill + @outline[c] * shares.outline + @glow[c] * shares.glow
  }

  uncovered = 1.0 - channels[3] * (1.0 / 255.0)
  for c in 0..4 { channels[c] += low_byte(pixel >> (8 * c)) * uncovered }
  to_pixel(channels)
}

simd fn Paint.draw_samples(self, depths: [F32], edit pixels: [u32]) {
  require depths.size == pixels.size

  for i in 0..pixels.size { pixels[i] = @over(pixels[i], @shares_at(depths[i])) }
}

simd fn Paint.add_shares(self, depths: [F32], weight: F32, edit sums: [Shares]) {
  require depths.size == sums.size

  for i in 0..sums.size { sums[i] += @shares_at(depths[i]) * weight }
}
