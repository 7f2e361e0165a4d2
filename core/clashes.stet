// Removes the specks and notches that appear between texels that are each right.
//
// Where two unrelated edges are both near, neighboring texels can have different channels out of
// step, and those mix into a median that's far from either texel's. Moving a stray channel toward
// the median cures that, but would round off a corner that relied on it. So each move is judged by
// whether it brings the interpolated field closer to the real one, and none may take a lone corner
// out of its place.
import vectors { vec2 }
import ./cells { Cell }
import ./corners { LoneCorners }
import ./distances { Lanes, lanes, patch_side }
import ./field { Layout, Place, Texel, median_of }
import ./field_border { FieldBorder }
import ./probing { Probe, out_of_sight }
import ./sampling { mix }

// A fault of this size or less, in squared texels over a cell's samples, is left alone.
const small_fault: F32 = 0.02

// Within this many texels of the border, a fault moves the border itself, and counts for more.
const border_width = 0.15
const border_weight: F32 = 16.0

// Enough to move each of a cell's corners once.
const moves_per_cell = 4

type Judge {
  layout: Layout,
  probe: Probe,
  // The levels between which a difference can show in a drawing, and those that are near the
  // border.
  visible: (F32, F32),
  near_border: (F32, F32),
  byte_step: F32,
  true_medians: Map<Int, Lanes> = Map(),
}
  // What's remembered is never stale.
  claim every y in 0..@layout.height - 1 {
    every x in 0..@layout.width - 1 {
      if @true_medians.get(y * @layout.width + x) is some(known) {
        identical(known, medians_of(Cell { x, y }, @probe, @layout))
      }
    }
  }

// No texel's median changes.
pub fn mend_clashes(edit texels: [Texel], border: FieldBorder, lone: LoneCorners) {
  require texels.size == border.layout.width * border.layout.height
  require lone.layout.width == border.layout.width, lone.layout.height == border.layout.height

  claim every i, texel in texels { texel.median() == (old texels)[i].median() }
  claim lone.stay_in_place(old texels, texels)
  claim if has_no_clash(old texels, border) { texels == old texels }

  var judge = Judge.new(border)
  for y in 0..border.layout.height - 1 {
    for x in 0..border.layout.width - 1 {
      cell = Cell { x, y }
      for _ in 0..moves_per_cell {
        corners = cell.corners(texels, border.layout)
        if has_one_median(corners) or not judge.is_suspect(corners) { break }
        (at, limits) = judge.best_move(cell, texels, lone) else break
        texels[at] = narrowed(texels[at], limits)
      }
    }
  }
}

// Whether each cell either looks as it would with one channel, or is close to the real field.
pub spec fn has_no_clash(texels: [Texel], border: FieldBorder) -> Bool {
  texels.size == border.layout.width * border.layout.height
    and every y in 0..border.layout.height - 1 {
      every x in 0..border.layout.width - 1 { is_sound(Cell { x, y }, texels, border) }
    }
}

spec fn is_sound(cell: Cell, texels: [Texel], border: FieldBorder) -> Bool {
  require texels.size == border.layout.width * border.layout.height, cell.is_in(border.layout)

  (judge, corners) = (Judge.new(border), cell.corners(texels, border.layout))
  has_one_median(corners)
    or not judge.is_suspect(corners)
    or judge.fault(corners, medians_of(cell, judge.probe, border.layout)) <= small_fault
}

// How far below and above its median a texel's channels may be.
type Limits { below: u8, above: u8 }

fn narrowed(texel: Texel, limits: Limits) -> Texel {
  claim result.median() == texel.median()

  (low, high) =
    (texel.median().saturating_sub(limits.below), texel.median().saturating_add(limits.above))
  Texel {
    red: texel.red.clamp(low, high),
    green: texel.green.clamp(low, high),
    blue: texel.blue.clamp(low, high),
  }
}

fn limits_to_try(texel: Texel) -> [Limits; 5] {
  below = texel.median() - min(texel.red, min(texel.green, texel.blue))
  above = max(texel.red, max(texel.green, texel.blue)) - texel.median()
  [
    Limits { below: below / 2, above },
    Limits { below, above: above / 2 },
    Limits { below: 0, above },
    Limits { below, above: 0 },
    Limits { below: 0, above: 0 },
  ]
}

// If the same channel is between the other two at every corner, or the same two are equal, that's
// the median all over the cell. Most cells are like this, and can't clash.
inline fn has_one_median(corners: [Texel; 4]) -> Bool {
  var orders: u32 = 0b11_1111
  for Texel { red, green, blue } in corners {
    orders &= u32(red <= green)
      | (u32(green <= blue) << 1)
      | (u32(blue <= red) << 2)
      | (u32(red >= green) << 3)
      | (u32(green >= blue) << 4)
      | (u32(blue >= red) << 5)
  }

  (rising, falling) = (orders & 7, orders >> 3)
  rising.count_ones() >= 2 or falling.count_ones() >= 2 or (rising & falling) != 0
}

fn Judge.new(border: FieldBorder) -> Judge {
  claim result.layout.width == border.layout.width and result.layout.height == border.layout.height

  layout = border.layout
  byte_step = layout.byte_step()
  Judge {
    layout,
    probe: Probe.new(border),
    visible: (F32(127.5 - (F64(layout.reach) + 0.5) / byte_step), F32(127.5 + 0.5 / byte_step)),
    near_border: (F32(127.5 - border_width / byte_step), F32(127.5 + border_width / byte_step)),
    byte_step: F32(byte_step),
  }
}

// A cell that looks just as it would with one channel has no clash, and that's cheap to find out.
fn Judge.is_suspect(self, corners: [Texel; 4]) -> Bool {
  @fault(corners, medians_in(as_one_channel(corners))) > small_fault
}

fn as_one_channel(take corners: [Texel; 4]) -> [Texel; 4] {
  for edit texel in corners { texel = Texel.gray(texel.median()) }
  corners
}

// Returns the position of the corner to narrow, and its limits, unless nothing helps.
fn Judge.best_move(edit self, cell: Cell, texels: [Texel], lone: LoneCorners) -> (Int, Limits)? {
  require texels.size == @layout.width * @layout.height, cell.is_in(@layout)
  require lone.layout.width == @layout.width, lone.layout.height == @layout.height

  claim if result is some((at, _)) { 0 <= at < texels.size }
  claim if result is some((at, limits)) {
    lone.stay_in_place(texels, texels.with_item_at(at, narrowed(texels[at], limits)))
  }

  claim if @fault(cell.corners(texels, @layout), medians_of(cell, @probe, @layout)) <= small_fault {
    result is none
  }

  corners = cell.corners(texels, @layout)
  truth = @true_medians_in(cell)
  fault = @fault(corners, truth)
  if fault <= small_fault { return none }

  var best: (Int, Limits)? = none, best_gain = small_fault
  for c, texel in corners {
    (x, y) = (cell.x + c % 2, cell.y + c / 2)
    for limits in limits_to_try(texel) {
      var changed = copy corners
      changed[c] = narrowed(texel, limits)
      if changed[c] == texel or @fault(changed, truth) >= fault { continue }
      gain = @gain(x, y, changed[c], texels)
      if gain > best_gain and lone.allow(x, y, changed[c], texels) {
        (best, best_gain) = ((y * @layout.width + x, limits), gain)
      }
    }
  }

  best
}

// How much less the faults of the cells around a texel would be, if it were replaced.
fn Judge.gain(edit self, x: Place, y: Place, replacement: Texel, texels: [Texel]) -> F32 {
  require texels.size == @layout.width * @layout.height

  var gain = F32(0)
  for c in 0..4 {
    if x < c % 2 or y < c / 2 { continue }
    cell = Cell { x: x - c % 2, y: y - c / 2 }
    if not cell.is_in(@layout) { continue }
    truth = @true_medians_in(cell)
    var corners = cell.corners(texels, @layout)
    gain += @fault(corners, truth)
    corners[c] = replacement
    gain -= @fault(corners, truth)
  }

  gain
}

fn Judge.true_medians_in(edit self, cell: Cell) -> Lanes {
  require cell.is_in(@layout)

  claim identical(result, medians_of(cell, @probe, @layout))

  key = cell.y * @layout.width + cell.x
  if @true_medians.get(key) is some(known) { return known }
  medians = medians_of(cell, @probe, @layout)
  @true_medians[key] = medians
  medians
}

// The real field's medians at a cell's samples.
fn medians_of(cell: Cell, probe: Probe, layout: Layout) -> Lanes {
  spacing = 1.0 / F64(patch_side)
  first = layout.center(cell.x, cell.y) + vec2(spacing, spacing) * (layout.texel_size / 2.0)
  levels = probe.levels(first, spacing) else out_of_sight
  var medians = [F32(0); lanes]
  for k in 0..lanes {
    medians[k] = median_of(levels[0][k], levels[1][k], levels[2][k])
  }

  medians
}

simd fn Judge.fault(self, corners: [Texel; 4], truth: Lanes) -> F32 {
  medians = medians_in(corners)
  var faults = [F32(0); lanes]
  for k in 0..lanes {
    anywhere = medians[k].clamp(@visible.0, @visible.1) - truth[k].clamp(@visible.0, @visible.1)
    at_border = medians[k].clamp(@near_border.0, @near_border.1)
      - truth[k].clamp(@near_border.0, @near_border.1)
    faults[k] = anywhere * anywhere + at_border * at_border * border_weight
  }

  var quarters = [F32(0); 4]
  for k in 0..4 {
    quarters[k] = (faults[k] + faults[k + 4]) + (faults[k + 8] + faults[k + 12])
  }

  ((quarters[0] + quarters[1]) + (quarters[2] + quarters[3])) * @byte_step * @byte_step
}

// Where a cell's samples are, as fractions of its side.
const sample_xs: Lanes = sample_places(k => k % patch_side)
const sample_ys: Lanes = sample_places(k => k / patch_side)

fn sample_places(position_of: fn(Int) -> Int) -> Lanes {
  var places = [F32(0); lanes]
  for k in 0..lanes { places[k] = (F32(position_of(k)) + 0.5) / F32(patch_side) }
  places
}

inline fn medians_in(corners: [Texel; 4]) -> Lanes {
  [a, b, c, d] = corners
  var medians = [F32(0); lanes]
  for k in 0..lanes {
    (x, y) = (sample_xs[k], sample_ys[k])
    medians[k] = median_of(
      interpolate(a.red, b.red, c.red, d.red, x, y),
      interpolate(a.green, b.green, c.green, d.green, x, y),
      interpolate(a.blue, b.blue, c.blue, d.blue, x, y),
    )
  }

  medians
}

inline fn interpolate(a: u8, b: u8, c: u8, d: u8, x: F32, y: F32) -> F32 {
  mix(mix(F32(a), F32(b), x), mix(F32(c), F32(d), x), y)
}
