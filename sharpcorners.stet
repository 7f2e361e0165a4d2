// Bakes outlines into tiny three-channel distance bitmaps, and draws those at any size with their
// corners still sharp.
//
// Make a `Shape`, `bake` it into a `Field` or have `check_sizes` choose one, and `draw` that.
// `bake_atlas` puts many symbols in one texture, at one scale.

pub module

must terminate
must only panic explicitly

import scan { ParseError }
import ./core/atlas as atlases { is_verdict, span_of }
import ./core/baking { agrees, keeps_measured_channels }
import ./core/coloring
import ./core/comparing
import ./core/curves
import ./core/drawing {
  has_bad_offset, has_proportions, is_beyond_reach, is_good_place, is_same_outside, rectangle_of,
}
import ./core/field as fields
import ./core/filling
import ./core/image as images
import ./core/saving
import ./core/shape as shapes
import ./core/svg_path
import ./core/texture as textures
import ./core/styles

pub type Place = fields.Place

pub type Channel = fields.Channel

pub type Point = curves.Point
pub type Step = curves.Step
pub type Outline = curves.Outline
pub type FillRule = filling.FillRule
pub type Shape = shapes.Shape
pub type ShapeError = shapes.ShapeError
pub type ColoredSide = shapes.ColoredSide
pub type Channels = coloring.Channels

pub type Length = fields.Length
pub type Reach = fields.Reach
pub type Layout = fields.Layout
pub type Texel = fields.Texel
pub type Field = fields.Field
pub type TooSmall = baking.TooSmall

pub type NamedShape = atlases.NamedShape
pub type Atlas = atlases.Atlas
pub type AtlasError = atlases.AtlasError
pub type LoadError = saving.LoadError
pub type Symbol = atlases.Symbol
pub type Texture = textures.Texture

pub type Color = images.Color
pub type Image = images.Image
pub type Band = styles.Band
pub type Shadow = styles.Shadow
pub type Style = styles.Style
pub type Placement = drawing.Placement
pub type DrawError = drawing.DrawError

pub type Measurement = comparing.Measurement

// The largest error to accept, as a fraction of the shape's longer side.
pub type Tolerance = F64 where it >= 0.0

// A field of one size, and how it compared with direct filling.
pub data Trial { field: Field, measurement: Measurement }

// There's a trial for each size, in the order that they were given. `recommended` is the smallest
// that meets the tolerance, or none if none does.
pub data Report { trials: List<Trial>, recommended: Trial? }

// An atlas of one size, with a measurement for each symbol, in the order of its names. `error` is
// the largest of their errors, and `worst` names the first symbol that has it.
pub data AtlasTrial {
  size: Length,
  atlas: Atlas,
  measurements: List<Measurement>,
  error: F64,
  worst: Text,
}

// As in a Report, there's a trial for each size, and the smallest that meets the tolerance.
pub data AtlasReport { trials: List<AtlasTrial>, recommended: AtlasTrial? }

// Reads the `d` attribute of an SVG path. A subpath that has no Z is closed anyway.
pub fn parse_svg_path(path: Str) -> List<Outline> fails ParseError { svg_path.parse(path) }

// Returns a field whose longer side has `size` texels. `reach` is how many texels of outline and
// glow it can be drawn with. The shape is in its middle, with a margin of `reach + 1` texels, which
// a shadow has to fit in.
pub fn bake(shape: Shape, size: Length, reach: Reach = 0) -> Field fails TooSmall {
  claim fails == (size < 2 * reach + 3)
  claim if succeeds {
    result.layout.size() == size and result.layout.reach == reach
  }

  // Every texel's median agrees with whether its center is inside the shape.
  claim if succeeds {
    every i, texel in result.texels { agrees(texel, i, result.layout, shape) }
  }

  // The stored channels are the measured ones, unless a corner, a clash or a shallow needs mending.
  claim if succeeds { keeps_measured_channels(result, shape) }

  baking.bake(shape, size, reach)
}

// Draws a field over what's in the picture. Any part that's off the picture is left out.
pub fn draw(edit image: Image, field: Field, placement: Placement, style: Style) fails DrawError {
  // It only fails for a bad placement or offset, or for a style that needs more reach, and then
  // draws nothing.
  claim (fails :bad_placement) == not is_good_place(placement, field.layout)
  claim (fails :bad_offset) == (is_good_place(placement, field.layout) and has_bad_offset(style))
  claim fails
    == (not is_good_place(placement, field.layout)
      or has_bad_offset(style)
      or is_beyond_reach(style, field))
  claim if fails { identical(image, old image) }

  // A pixel that's outside the field's rectangle is left alone.
  claim is_same_outside(image, old image, rectangle_of(field.layout, placement))

  drawing.draw(edit image, field, placement, style)
}

// Returns a new picture of the whole field, margins included, whose longer side has `size` pixels.
pub fn render(field: Field, size: Length, style: Style) -> Image fails DrawError {
  claim fails == (has_bad_offset(style) or is_beyond_reach(style, field))
  claim if fails {
    if has_bad_offset(style) { fails :bad_offset } else { fails :beyond_reach }
  }

  claim if succeeds { has_proportions(result, field.layout, size) }

  drawing.render(field, size, style)
}

// Bakes the shape at each size, enlarges it to `enlarged_size` pixels, and compares that with
// direct filling. An error is measured in whole pixels, so choose an `enlarged_size` at which the
// tolerance is a few of them. The default sees any straight gap or stroke that's wider than a
// thousandth of the shape and longer than a hundredth. A larger field isn't always a better one, so
// every size is tried.
pub fn check_sizes(
  shape: Shape,
  sizes: [Length],
  tolerance: Tolerance,
  reach: Reach = 0,
  enlarged_size: Length = 1024,
) -> Report fails TooSmall {
  claim fails == sizes.any(size => size < 2 * reach + 3)
  claim if succeeds {
    result.trials.size == sizes.size and every i, trial in result.trials {
      trial.field.layout.size() == sizes[i] and is_measured(trial, shape, enlarged_size)
    }
  }

  // Each trial is of the field that `bake` makes, so a caller may keep just the size.
  claim if succeeds {
    every i, trial in result.trials { identical(trial.field, bake(shape, sizes[i], reach)) }
  }

  // A field whose measured error exceeds the tolerance is never recommended.
  claim if succeeds and result.recommended is some(chosen) {
    comparing.measure(chosen.field, shape, enlarged_size).error <= tolerance
      and any trial in result.trials { identical(trial, chosen) }
  }

  // Nor is one that the checker saw as blank, unless the tolerance is infinite.
  claim if succeeds and tolerance.is_finite() and result.recommended is some(chosen) {
    not comparing.looks_blank(chosen.field, shape.size().max_abs_component(), enlarged_size)
  }

  // If any size meets the tolerance, then it or a smaller one is recommended.
  claim if succeeds {
    every trial in result.trials {
      if trial.measurement.error <= tolerance {
        result.recommended is some(chosen)
          and chosen.field.layout.size() <= trial.field.layout.size()
      }
    }
  }

  var trials = List<Trial>()
  for size in sizes {
    field = bake(shape, size, reach)
    trials.push(Trial { measurement: comparing.measure(field, shape, enlarged_size), field })
  }

  passed = trials.filter(trial => trial.measurement.error <= tolerance)
  Report { trials, recommended: passed.min_by(trial => trial.field.layout.size()) }
}

spec fn is_measured(trial: Trial, shape: Shape, enlarged_size: Length) -> Bool {
  identical(trial.measurement, comparing.measure(trial.field, shape, enlarged_size))
}

// Bakes the shapes at one scale, and packs their fields in a texture that's `width` texels wide.
// The span is the longest side of any shape, and a shape that long gets a field of `size` texels.
pub fn bake_atlas(symbols: [NamedShape], size: Length, width: Length, reach: Reach = 0) -> Atlas
    fails AtlasError {
  // It fails for the first reason that applies, and for no other.
  claim if fails problem { is_verdict(problem, symbols, size, width, reach) }
  claim if succeeds { is_verdict(none, symbols, size, width, reach) }

  claim if succeeds {
    result.names() == symbols.map(each => each.name) and result.texture().width == width
  }

  // The fields share one texel size, and the rules for a single field hold for each.
  claim if succeeds {
    every each in symbols {
      result.symbol(each.name) is some(Symbol { field, .. })
        and identical(field.layout.texel_size, span_of(symbols) / F64(size - 2 * (reach + 1)))
        and field.layout.reach == reach
        and keeps_measured_channels(field, each.shape)
        and every i, texel in field.texels { agrees(texel, i, field.layout, each.shape) }
    }
  }

  // A shape that's as long as the span gets just the field that it would alone.
  claim if succeeds {
    every each in symbols {
      if identical(each.shape.size().max_abs_component(), span_of(symbols)) {
        result.symbol(each.name) is some(symbol)
          and identical(symbol.field, bake(each.shape, size, reach))
      }
    }
  }

  atlases.bake(symbols, size, width, reach)
}

// Bakes an atlas at each size, and measures every symbol as `check_sizes` does. They're all
// enlarged alike, so that the span has `enlarged_size` pixels, and errors are fractions of the
// span.
pub fn check_atlas_sizes(
  symbols: [NamedShape],
  sizes: [Length],
  width: Length,
  tolerance: Tolerance,
  reach: Reach = 0,
  enlarged_size: Length = 1024,
) -> AtlasReport fails AtlasError {
  claim fails == any size in sizes { bake_atlas(symbols, size, width, reach) fails _ }

  // Each trial is of the atlas that `bake_atlas` makes, with a measurement of each of its symbols.
  claim if succeeds {
    result.trials.size == sizes.size and every i, trial in result.trials {
      trial.size == sizes[i]
        and identical(trial.atlas, bake_atlas(symbols, sizes[i], width, reach))
        and are_measured(trial, symbols, enlarged_size)
    }
  }

  // A size at which any symbol's measured error exceeds the tolerance is never recommended.
  claim if succeeds and result.recommended is some(chosen) {
    chosen.measurements.all(each => each.error <= tolerance)
      and any trial in result.trials { identical(trial, chosen) }
  }

  // Nor is one at which the checker saw any symbol as blank, unless the tolerance is infinite.
  claim if succeeds and tolerance.is_finite() and result.recommended is some(chosen) {
    every each in symbols {
      chosen.atlas.symbol(each.name) is some(symbol)
        and not comparing.looks_blank(symbol.field, span_of(symbols), enlarged_size)
    }
  }

  // If every symbol meets the tolerance at some size, then it or a smaller one is recommended.
  claim if succeeds {
    every trial in result.trials {
      if trial.measurements.all(each => each.error <= tolerance) {
        result.recommended is some(chosen) and chosen.size <= trial.size
      }
    }
  }

  var trials = List<AtlasTrial>()
  for size in sizes {
    trials.push(try_atlas(symbols, size, width, reach, enlarged_size))
  }

  passed = trials.filter(trial => trial.measurements.all(each => each.error <= tolerance))
  AtlasReport { trials, recommended: passed.min_by(trial => trial.size) }
}

fn try_atlas(
  symbols: [NamedShape],
  size: Length,
  width: Length,
  reach: Reach,
  enlarged_size: Length,
) -> AtlasTrial fails AtlasError {
  claim fails == (bake_atlas(symbols, size, width, reach) fails _)
  claim if succeeds {
    result.size == size
      and identical(result.atlas, bake_atlas(symbols, size, width, reach))
      and are_measured(result, symbols, enlarged_size)
  }

  atlas = bake_atlas(symbols, size, width, reach)
  span = span_of(symbols)
  measurements = symbols.map(each => {
    symbol = atlas.symbol(each.name) else panic("an atlas has every name that it was baked with")
    comparing.measure_at(symbol.field, each.shape, span, enlarged_size)
  })

  worst = measurements.find_max_by(each => each.error) else panic("an atlas has a symbol")
  AtlasTrial {
    size,
    atlas,
    error: measurements[worst].error,
    worst: symbols[worst].name,
    measurements,
  }
}

spec fn are_measured(trial: AtlasTrial, symbols: [NamedShape], enlarged_size: Length) -> Bool {
  trial.measurements.size == symbols.size and every i, each in symbols {
    trial.atlas.symbol(each.name) is some(symbol)
      and identical(
        trial.measurements[i],
        comparing.measure_at(symbol.field, each.shape, span_of(symbols), enlarged_size),
      )
  }
}
