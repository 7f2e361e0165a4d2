// Turns the depths of samples into the colors of pixels.
import ./field { Length }
import ./image { Color, to_pixel }
import ./sampling { low_byte }
import ./styles { Band, Style, width_of }

// A style's fill, outline and glow, worked out for one size. `sharpness` is the number of samples
// in a texel. A shadow's color is passed to the functions that need it.
pub type Paint {
  sharpness: F32,
  outline_width: F32,
  glow_slope: F32,
  fill: [F32; 4],
  outline: [F32; 4],
  glow: [F32; 4],
}
  claim 1.0 <= @sharpness <= 1e30 and 0.0 <= @outline_width <= 126.0 and @glow_slope.is_finite()
  claim 0.0 <= @glow[3] <= 255.0

// For each column of samples, the total of how much the fill, the outline and the glow cover.
pub data Sums { fill: List<F32>, outline: List<F32>, glow: List<F32> }
  where outline.size == fill.size, glow.size == fill.size

pub fn Paint.new(style: Style, samples_per_texel: F64) -> Paint {
  proved require width_of(style.outline) <= 126.0, not samples_per_texel.is_nan()

  none_at_all = Band { color: Color.transparent(), width: 0.0 }
  outline = style.outline else none_at_all
  glow = if style.glow is some(band) and F32(band.width) >= F32.smallest_normal() {
    band
  } else {
    none_at_all
  }

  Paint {
    // Below 1, an edge's blur would be wider than the field's margin. The upper limit keeps it
    // finite.
    sharpness: F32(samples_per_texel.clamp(1.0, 1e30)),
    outline_width: F32(outline.width),
    glow_slope: if glow.width > 0.0 { F32(1.0 / glow.width) } else { 0.0 },
    fill: style.fill.premultiplied(),
    outline: outline.color.premultiplied(),
    glow: glow.color.premultiplied(),
  }
}

// The inline functions from here to `blend` keep to plain numbers, since a record or a loop in one
// of them would stop its callers' loops from being vectorized.

// How much of a sample the fill and the outline cover together.
inline fn Paint.solid_at(self, depth: F32) -> F32 {
  ((depth + @outline_width) * @sharpness + 0.5).clamp(0.0, 1.0)
}

// The glow's strength, from 0 to 1.
inline fn Paint.glow_at(self, depth: F32) -> F32 {
  nearness = ((depth + @outline_width) * @glow_slope + 1.0).clamp(0.0, 1.0)
  nearness * nearness
}

// How much of a sample the fill, the outline and the glow each cover.
inline fn Paint.shares_at(self, depth: F32) -> (F32, F32, F32) {
  fill = (depth * @sharpness + 0.5).clamp(0.0, 1.0)
  solid = @solid_at(depth)
  (fill, solid - fill, @glow_at(depth) * (1.0 - solid))
}

// How much of a sample the shadow shows in, past the symbol and through the glow. The symbol's part
// is subtracted, since multiplying by the rest would leave a fringe where they share an edge.
inline fn Paint.shadow_at(self, depth: F32, shadow_depth: F32) -> F32 {
  // No field's spread is as large as this.
  spec are_depths = depth.abs() <= 128.0 and shadow_depth.abs() <= 128.0

  // None of it shows where the fill and the outline cover everything, or where it isn't moved.
  claim if are_depths and @solid_at(depth) == 1.0 { result == 0.0 }
  claim if are_depths and identical(shadow_depth, depth) { result == 0.0 }

  // Nor does it ever take any of their part of a sample.
  claim if are_depths { 0.0 <= result <= 1.0 - @solid_at(depth) }

  exposed = (@solid_at(shadow_depth) - @solid_at(depth)).clamp(0.0, 1.0)
  through_glow = 1.0 - @glow_at(depth) * (@glow[3] / 255.0)
  prove if are_depths { 0.0 <= @glow_at(depth) <= 1.0 }
  prove if are_depths { 0.0 <= through_glow <= 1.0 }
  prove if are_depths {
    0.0 <= @solid_at(depth) <= 1.0 and 0.0 <= @solid_at(shadow_depth) <= 1.0
  }

  prove if are_depths { 0.0 <= exposed <= 1.0 - @solid_at(depth) }
  exposed * through_glow
}

inline fn Paint.channel(self, c: Int, fill: F32, outline: F32, glow: F32) -> F32 {
  require 0 <= c < 4

  @fill[c] * fill + @outline[c] * outline + @glow[c] * glow
}

inline fn Paint.over(self, pixel: u32, fill: F32, outline: F32, glow: F32) -> u32 {
  blend(
    pixel,
    @channel(0, fill, outline, glow),
    @channel(1, fill, outline, glow),
    @channel(2, fill, outline, glow),
    @channel(3, fill, outline, glow),
  )
}

// This and its callers are kept apart from the plain ones, so that a style with no shadow does none
// of a shadow's arithmetic.
inline fn Paint.over_with_shadow(
  self,
  pixel: u32,
  fill: F32,
  outline: F32,
  glow: F32,
  shadow_color: [F32; 4],
  shadow: F32,
) -> u32 {
  blend(
    pixel,
    @channel(0, fill, outline, glow) + shadow_color[0] * shadow,
    @channel(1, fill, outline, glow) + shadow_color[1] * shadow,
    @channel(2, fill, outline, glow) + shadow_color[2] * shadow,
    @channel(3, fill, outline, glow) + shadow_color[3] * shadow,
  )
}

// Lays a premultiplied color over a pixel.
inline fn blend(pixel: u32, red: F32, green: F32, blue: F32, alpha: F32) -> u32 {
  uncovered = 1.0 - alpha * (1.0 / 255.0)
  to_pixel(
    red + low_byte(pixel) * uncovered,
    green + low_byte(pixel >> 8) * uncovered,
    blue + low_byte(pixel >> 16) * uncovered,
    alpha + low_byte(pixel >> 24) * uncovered,
  )
}

pub simd fn Paint.draw_samples(self, depths: [F32], edit pixels: [u32]) {
  require depths.size == pixels.size

  for i in 0..pixels.size {
    (fill, outline, glow) = @shares_at(depths[i])
    pixels[i] = @over(pixels[i], fill, outline, glow)
  }
}

pub simd fn Paint.draw_with_shadow(
  self,
  depths: [F32],
  shadow_color: [F32; 4],
  shadow_depths: [F32],
  edit pixels: [u32],
) {
  require depths.size == pixels.size, shadow_depths.size == pixels.size

  for i in 0..pixels.size {
    (fill, outline, glow) = @shares_at(depths[i])
    shadow = @shadow_at(depths[i], shadow_depths[i])
    pixels[i] = @over_with_shadow(pixels[i], fill, outline, glow, shadow_color, shadow)
  }
}

pub simd fn Paint.add_samples(self, depths: [F32], edit sums: Sums) {
  require sums.fill.size == depths.size

  claim sums.fill.size == depths.size

  for i in 0..depths.size {
    (fill, outline, glow) = @shares_at(depths[i])
    sums.fill[i] += fill
    sums.outline[i] += outline
    sums.glow[i] += glow
  }
}

pub simd fn Paint.add_shadow(self, depths: [F32], shadow_depths: [F32], edit sums: [F32]) {
  require depths.size == sums.size, shadow_depths.size == sums.size

  for i in 0..sums.size { sums[i] += @shadow_at(depths[i], shadow_depths[i]) }
}

// Each pixel has `fold` columns of `fold` samples, and `weight` is a sample's part of its area.
pub fn Paint.draw_sums(self, sums: Sums, fold: Length, weight: F32, edit pixels: [u32]) {
  require sums.fill.size == pixels.size * fold

  for x, edit pixel in pixels {
    (fill, outline, glow) = sums.of_pixel(x, fold)
    pixel = @over(pixel, fill * weight, outline * weight, glow * weight)
  }
}

pub fn Paint.draw_sums_with_shadow(
  self,
  sums: Sums,
  shadow_color: [F32; 4],
  shadow_sums: [F32],
  fold: Length,
  weight: F32,
  edit pixels: [u32],
) {
  require sums.fill.size == pixels.size * fold, shadow_sums.size == sums.fill.size

  for x, edit pixel in pixels {
    (fill, outline, glow) = sums.of_pixel(x, fold)
    shadow = shadow_sums[x * fold..(x + 1) * fold].sum()
    pixel = @over_with_shadow(
      pixel,
      fill * weight,
      outline * weight,
      glow * weight,
      shadow_color,
      shadow * weight,
    )
  }
}

inline fn Sums.of_pixel(self, x: Size, fold: Length) -> (F32, F32, F32) {
  require (x + 1) * fold <= @fill.size

  var fill = F32(0), outline = F32(0), glow = F32(0)
  for i in x * fold..(x + 1) * fold {
    (fill, outline, glow) = (fill + @fill[i], outline + @outline[i], glow + @glow[i])
  }

  (fill, outline, glow)
}

pub fn Sums.reset(edit self) {
  claim @fill.size == old @fill.size

  @fill.fill(0.0)
  @outline.fill(0.0)
  @glow.fill(0.0)
}
