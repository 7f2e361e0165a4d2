// Works out what a field's channels should hold at any point, before that's rounded to bytes.
import ./curves { Point }
import ./distances { Distances, Lanes, Patch, lanes }
import ./field { Layout }
import ./sampling { mix }
import ./shape { Shape }

// Sides are seen from this many texels beyond the spread, so that a texel sees both sides of a thin
// stroke, and so does every point between it and its neighbors.
const extra_sight = 1.5

// What it means when `levels` returns none.
pub const out_of_sight = [[F32(0); lanes]; 3]

pub type Probe { shape: read Shape, layout: Layout }

pub fn Probe.new(shape: Shape, layout: Layout) -> Probe { Probe { shape, layout } }

// Returns each channel's levels, from 0 to 255, for a patch of points that are `spacing` texels
// apart. `first` is in the shape's coordinates. A point with no side in sight gets 0, even if it's
// inside, and a patch of such points may give none.
pub fn Probe.levels(self, first: Point, spacing: F64) -> [Lanes; 3]? {
  texel_size = @layout.texel_size / @shape.grid.unit
  patch = Patch {
    first: @shape.grid.to_grid(first),
    spacing: spacing * texel_size,
    radius: (@layout.spread() + extra_sight) * texel_size,
  }

  to_levels(try @shape.border.measure(patch), F32(texel_size), @layout)
}

// `texel_size` is in grid units.
simd fn to_levels(distances: Distances, texel_size: F32, layout: Layout) -> [Lanes; 3] {
  spread = F32(layout.spread())

  // Edges that carry straight on make a miter, which at a narrow tip would take an outline or a
  // glow off the bitmap. So every channel blends into the true distance, from where it's no longer
  // needed for the corner to where the outermost texels are.
  blend_end = max(spread - 1.0, 1.5)
  blend_start = max(blend_end / 2.0, 1.42)

  var true_depth = [F32(0); lanes], blend = [F32(0); lanes]
  for k in 0..lanes {
    distance = distances.overall.squared[k].sqrt() / texel_size
    signed = distances.overall.signed[k]
    is_inside = (signed > 0.0) & (signed < F32.infinity())
    true_depth[k] = if is_inside { distance } else { -distance }
    blend[k] = ((distance - blend_start) / (blend_end - blend_start)).clamp(0.0, 1.0)
  }

  var channels = [[F32(0); lanes]; 3]
  for c, signed in [distances.red.signed, distances.green.signed, distances.blue.signed] {
    for k in 0..lanes {
      own = if signed[k] < F32.infinity() {
        signed[k] / texel_size
      } else {
        spread.copysign(true_depth[k])
      }

      depth = mix(own, true_depth[k], blend[k])
      channels[c][k] = (127.5 + depth * (127.5 / spread)).clamp(0.0, 255.0)
    }
  }

  channels
}
