// Lays out the samples of a field that's being drawn, and turns their rows into rows of pixels.
//
// There's a brush for each kind of style, so one with no shadow does none of a shadow's work.
import vectors { vec2 }
import ./curves { Point }
import ./field { Field, Layout, Length }
import ./paint { Paint, Sums }
import ./sampling { Sampler }
import ./styles { Shadow, Style, width_of }

// A square of `fold` by `fold` samples for each pixel, in rows of `pixels` pixels. `first` is the
// top left sample's place, and `step` is the gap to the next, both in the field's texels.
pub data Samples {
  first: Point,
  step: F64,
  pixels: Length,
  is_averaged: Bool,
  fold: Length,
  // A sample's part of its pixel's area.
  weight: F32,
} where is_averaged or fold == 1

// `start` is the first pixel's top left corner, in pixels from the field's, and `zoom` is a texel's
// side in pixels.
pub fn Samples.new(layout: Layout, start: Point, zoom: F64, pixels: Length) -> Samples {
  proved require zoom > 0.0

  claim result.pixels == pixels and not (1.0 / result.step).is_nan()

  // A field that's drawn smaller than it's stored gets a square of samples in each pixel, so that
  // no thin stroke falls between them. The square is no larger than the field, so if the pixel is,
  // the square lies in the part of it that the field does.
  is_averaged = zoom < 1.0
  side = min(1.0 / zoom, F64(layout.size()))
  fold = if is_averaged { side.ceil().to_int_clamped(1, layout.size()) } else { 1 }
  step = side / F64(fold)
  first = vec2(square_start(start.x, zoom, side), square_start(start.y, zoom, side))
    + vec2(step, step) / 2.0
  Samples { first, step, pixels, is_averaged, fold, weight: F32((step * zoom).powi(2)) }
}

// Where the first pixel's square of samples starts, in texels. `start` is where that pixel does, in
// pixels from the field's corner.
fn square_start(start: F64, zoom: F64, side: F64) -> F64 {
  max(start / zoom, min((start + 1.0) / zoom - side, 0.0))
}

// The number of samples in a row.
pub fn Samples.count(self) -> Size { @pixels * @fold }

// A total for each column of samples, which only averaging needs.
fn Samples.zeros(self) -> List<F32> {
  List.filled(if @is_averaged { @count() } else { 0 }, F32(0))
}

// Rows of samples are numbered from the top. The brushes are `inline`, since drawing a small symbol
// otherwise takes up to 5% more instructions.
pub trait Brush {
  // Whether it was made for these samples.
  spec suits(self, samples: Samples) -> Bool

  // Paints a row of pixels that have one sample each.
  paint_row(edit self, n: Int, samples: Samples, edit pixels: [u32])
    proved require @suits(samples), not samples.is_averaged, pixels.size == samples.pixels
    claim @suits(samples)

  // Adds a row of samples to the totals.
  add_row(edit self, n: Int, samples: Samples)
    proved require @suits(samples), samples.is_averaged
    claim @suits(samples)

  // Paints a row of pixels from the totals, and starts those again.
  paint_averages(edit self, samples: Samples, edit pixels: [u32])
    proved require @suits(samples), samples.is_averaged, pixels.size == samples.pixels
    claim @suits(samples)
}

// A field's depths, a row of samples at a time. `depths` has the last row that was read.
type Rows { sampler: Sampler, first_y: F64, depths: List<F32> } where depths.size == sampler.count

// `first` takes the place of the samples' own.
fn Rows.new(field: Field, first: Point, samples: Samples) -> Rows {
  claim result.depths.size == samples.count()

  sampler = Sampler.new(field, first.x, samples.step, samples.count())
  Rows { sampler, first_y: first.y, depths: List.filled(samples.count(), F32(0)) }
}

inline fn Rows.read(edit self, n: Int, step: F64) {
  claim @depths.size == old @depths.size

  @sampler.read_row(@first_y + F64(n) * step, edit @depths)
}

// Paints the fill, the outline and the glow.
pub type PlainBrush { paint: Paint, rows: Rows, sums: Sums }

pub fn PlainBrush.new(field: Field, style: Style, samples: Samples) -> PlainBrush {
  proved require width_of(style.outline) <= 126.0, not (1.0 / samples.step).is_nan()

  claim result.suits(samples)

  zeros = samples.zeros()
  PlainBrush {
    paint: Paint.new(style, 1.0 / samples.step),
    rows: Rows.new(field, samples.first, samples),
    sums: Sums { fill: zeros, outline: zeros, glow: zeros },
  }
}

pub PlainBrush is Brush {
  spec fn suits(self, samples: Samples) -> Bool {
    @rows.depths.size == samples.count()
      and (not samples.is_averaged or @sums.fill.size == samples.count())
  }

  inline fn paint_row(edit self, n: Int, samples: Samples, edit pixels: [u32]) {
    @rows.read(n, samples.step)
    @paint.draw_samples(@rows.depths, edit pixels)
  }

  inline fn add_row(edit self, n: Int, samples: Samples) {
    @rows.read(n, samples.step)
    @paint.add_samples(@rows.depths, edit @sums)
  }

  inline fn paint_averages(edit self, samples: Samples, edit pixels: [u32]) {
    @paint.draw_sums(@sums, samples.fold, samples.weight, edit pixels)
    @sums.reset()
  }
}

// Paints a shadow under those, for which it samples the field a second time. `sums` has the total
// of how much of the shadow shows in each column.
pub type ShadowBrush { symbol: PlainBrush, color: [F32; 4], moved: Rows, sums: List<F32> }

pub fn ShadowBrush.new(
  field: Field,
  style: Style,
  shadow: Shadow,
  samples: Samples,
) -> ShadowBrush {
  proved require width_of(style.outline) <= 126.0, not (1.0 / samples.step).is_nan()

  claim result.suits(samples)

  ShadowBrush {
    symbol: PlainBrush.new(field, style, samples),
    color: shadow.color.premultiplied(),
    moved: Rows.new(field, samples.first - shadow.offset, samples),
    sums: samples.zeros(),
  }
}

pub ShadowBrush is Brush {
  spec fn suits(self, samples: Samples) -> Bool {
    @symbol.suits(samples)
      and @moved.depths.size == samples.count()
      and (not samples.is_averaged or @sums.size == samples.count())
  }

  inline fn paint_row(edit self, n: Int, samples: Samples, edit pixels: [u32]) {
    @symbol.rows.read(n, samples.step)
    @moved.read(n, samples.step)
    @symbol.paint.draw_with_shadow(@symbol.rows.depths, @color, @moved.depths, edit pixels)
  }

  inline fn add_row(edit self, n: Int, samples: Samples) {
    @symbol.add_row(n, samples)
    @moved.read(n, samples.step)
    @symbol.paint.add_shadow(@symbol.rows.depths, @moved.depths, edit @sums)
  }

  inline fn paint_averages(edit self, samples: Samples, edit pixels: [u32]) {
    @symbol.paint.draw_sums_with_shadow(
      @symbol.sums,
      @color,
      @sums,
      samples.fold,
      samples.weight,
      edit pixels,
    )
    @symbol.sums.reset()
    @sums.fill(0.0)
  }
}
