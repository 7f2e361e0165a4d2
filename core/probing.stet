// Works out what a field's channels should hold at any point, before that's rounded to bytes.
import ./curves { Point }
import ./distances { Distances, Lanes, Patch, lanes, overshoot_weight }
import ./field { Channel, Layout }
import ./field_border { FieldBorder }
import ./sampling { mix }

// Sides are seen from this many texels beyond the spread, so that a texel sees both sides of a thin
// stroke, and so does every point between it and its neighbors.
const extra_sight = 1.5

// What it means when `levels` returns none.
pub const out_of_sight = [[F32(0); lanes]; 3]

pub type Probe { border: read FieldBorder, overshoot_weight: F32 }

pub fn Probe.new(border: FieldBorder) -> Probe {
  in_texels = border.shape.longer_side() / border.layout.texel_size
  Probe { border, overshoot_weight: overshoot_weight(in_texels) }
}

// Returns each channel's levels, from 0 to 255, for a patch of points that are `spacing` texels
// apart. `first` is in the shape's coordinates. A point with no side in sight gets 0, even if it's
// inside, and a patch of such points may give none.
pub fn Probe.levels(self, first: Point, spacing: F64) -> [Lanes; 3]? {
  claim every channel: Channel {
    every k in 0..lanes {
      if @own_level(first, spacing, k, channel) is some(level) {
        result is some(levels) and identical(levels[Int(channel)][k], level)
      }
    }
  }

  distances = try @border.tracing().sides.measure(@patch(first, spacing))
  to_levels(distances, F32(@border.units_per_texel), @border.layout)
}

fn Probe.patch(self, first: Point, spacing: F64) -> Patch {
  Patch {
    first: @border.shape.grid.to_grid(first),
    spacing: spacing * @border.units_per_texel,
    radius: (@border.layout.spread() + extra_sight) * @border.units_per_texel,
    overshoot_weight: @overshoot_weight,
  }
}

// The level for one channel's own distance from a patch's point k. It's none if the point is too
// far from the border for a miter, or has no side with that channel in sight.
pub spec fn Probe.own_level(self, first: Point, spacing: F64, k: Int, channel: Channel) -> F32? {
  require 0 <= k < lanes

  distances = try @border.tracing().sides.measure(@patch(first, spacing))
  own_level_in(distances, k, channel, F32(@border.units_per_texel), @border.layout)
}

spec fn own_level_in(
  distances: Distances,
  k: Int,
  channel: Channel,
  units_per_texel: F32,
  layout: Layout,
) -> F32? {
  require 0 <= k < lanes

  from_border = distances.overall.squared[k].sqrt() / units_per_texel
  is_mitered = from_border <= 1.4 or from_border <= F32(layout.reach) / 2.0
  signed = distances.of(channel).signed[k]
  if not (is_mitered and signed < F32.infinity()) { return none }
  (127.5 + signed / units_per_texel * (127.5 / F32(layout.spread()))).clamp(0.0, 255.0)
}

simd fn to_levels(distances: Distances, units_per_texel: F32, layout: Layout) -> [Lanes; 3] {
  claim every channel: Channel {
    are_own(result[Int(channel)], lanes, distances, channel, units_per_texel, layout)
  }

  spread = F32(layout.spread())

  // Edges that carry straight on make a miter, which at a narrow tip would take an outline or a
  // glow off the bitmap. So every channel blends into the true distance, from where it's no longer
  // needed for the corner to where the outermost texels are.
  blend_end = max(spread - 1.0, 1.5)
  blend_start = max(blend_end / 2.0, 1.42)

  var from_border = [F32(0); lanes], true_depth = [F32(0); lanes], blend = [F32(0); lanes]
  for k in 0..lanes {
    distance = distances.overall.squared[k].sqrt() / units_per_texel
    signed = distances.overall.signed[k]
    is_inside = (signed > 0.0) & (signed < F32.infinity())
    from_border[k] = distance
    true_depth[k] = if is_inside { distance } else { -distance }
    blend[k] = ((distance - blend_start) / (blend_end - blend_start)).clamp(0.0, 1.0)
  }

  prove blend_start >= 1.4 and blend_start >= F32(layout.reach) / 2.0

  var channels = [[F32(0); lanes]; 3]
  for c, signed in [distances.red.signed, distances.green.signed, distances.blue.signed] {
    invariant every channel: Channel {
      if Int(channel) < c {
        are_own(channels[Int(channel)], lanes, distances, channel, units_per_texel, layout)
      }
    }

    var levels = [F32(0); lanes]
    for k in 0..lanes {
      own = if signed[k] < F32.infinity() {
        signed[k] / units_per_texel
      } else {
        spread.copysign(true_depth[k])
      }

      depth = if from_border[k] <= blend_start { own } else { mix(own, true_depth[k], blend[k]) }
      levels[k] = (127.5 + depth * (127.5 / spread)).clamp(0.0, 255.0)
    }

    channels[c] = levels
  }

  channels
}

// Whether the first of a channel's levels are for its own distances, where they should be.
spec fn are_own(
  levels: Lanes,
  count: Int,
  distances: Distances,
  channel: Channel,
  units_per_texel: F32,
  layout: Layout,
) -> Bool {
  require count <= lanes

  every k in 0..count {
    if own_level_in(distances, k, channel, units_per_texel, layout) is some(level) {
      identical(levels[k], level)
    }
  }
}
