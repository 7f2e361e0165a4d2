// Turns a shape into a field.
import vectors { vec2 }
import ./clashes { has_no_clash, mend_clashes }
import ./corners { LoneCorners }
import ./deepening { deepen_shallows }
import ./distances { Lanes, lanes, patch_side }
import ./field { Channel, Field, Layout, Length, Place, Reach, Texel, far_outside }
import ./field_border { FieldBorder }
import ./shallows { has_no_shallow }
import ./probing { Probe }
import ./shape { Shape }

// The margins for the reach that was asked for leave no room for the shape.
pub data TooSmall { least_size: Int }

pub TooSmall is Shown {
  fn text(self) -> Text {
    "a field with this reach needs a size of at least {@least_size}"
  }
}

// Returns a field whose longer side has `size` texels. The shape is in its middle, with a margin of
// `reach + 1` texels, and the shorter side is as short as that allows.
pub fn bake(shape: Shape, size: Length, reach: Reach = 0) -> Field fails TooSmall {
  claim fails == (size < 2 * reach + 3)
  claim if succeeds {
    result.layout.size() == size and result.layout.reach == reach
  }

  claim if succeeds {
    every i, texel in result.texels { agrees(texel, i, result.layout, shape) }
  }

  claim if succeeds { keeps_measured_channels(result, shape) }

  if size < 2 * reach + 3 { fail TooSmall { least_size: 2 * reach + 3 } }
  bake_in(shape, fit(shape, shape.longer_side(), size, reach))
}

// Bakes a shape in a layout that `fit` gave it.
pub fn bake_in(shape: Shape, layout: Layout) -> Field {
  claim identical(result.layout, layout)
  claim every i, texel in result.texels { agrees(texel, i, layout, shape) }
  claim keeps_measured_channels(result, shape)

  border = FieldBorder.new(shape, layout)
  var texels = measured(border)
  lone = LoneCorners.new(border)
  lone.restore(edit texels)
  mend_clashes(edit texels, border, lone)
  deepen_shallows(edit texels, border, lone)
  Field { layout, texels }
}

// Whether the median of the texel at position i agrees with whether its center is inside the shape.
pub spec fn agrees(texel: Texel, i: Size, layout: Layout, shape: Shape) -> Bool {
  (texel.median() >= 128) == shape.contains(layout.center(i % layout.width, i / layout.width))
}

// Lone corners that are all in their places as measured stay there. If there's no clash or shallow
// either, then no texel is changed.
pub spec fn keeps_measured_channels(field: Field, shape: Shape) -> Bool {
  border = FieldBorder.new(shape, field.layout)
  (texels, lone) = (measured(border), LoneCorners.new(border))
  if not lone.are_in_place(texels) { return true }
  lone.are_in_place(field.texels)
    and (field.texels == texels
      or not has_no_clash(texels, border)
      or not has_no_shallow(texels, border))
}

// Centers a shape in the fewest texels that hold it and its margins. The texels are those of a
// field of `size` for a shape whose longer side is `span`, which this shape's mustn't exceed.
pub fn fit(shape: Shape, span: F64, size: Length, reach: Reach) -> Layout {
  require size >= 2 * reach + 3

  claim result.size() <= size and result.reach == reach
  claim result.size() == size or shape.longer_side() < span
  claim identical(result.texel_size, span / F64(size - 2 * (reach + 1)))

  margins = 2 * (reach + 1)
  room = size - margins
  extent = shape.bounds.size()
  (longer, shorter) = (max(extent.x, extent.y), min(extent.x, extent.y))
  in_texels = F64(room) * (shape.longer_side() / span)
  along = margins + if shape.longer_side() < span { rounded_up(in_texels, room) } else { room }
  across = margins + rounded_up(in_texels * shorter / longer, room)
  (width, height) = if extent.x >= extent.y { (along, across) } else { (across, along) }
  texel_size = span / F64(room)
  middle = shape.grid.to_shape(shape.bounds.center())
  origin = middle - vec2(F64(width), F64(height)) * (texel_size / 2.0)
  Layout { width, height, reach, origin, texel_size }
}

// Without the allowance, rounding could cost a whole row of texels.
inline fn rounded_up(texels: F64, room: Length) -> Int {
  (texels - 0.001).ceil().to_int_clamped(1, room)
}

// Returns the texels as they are before any corner, clash or shallow is mended.
pub fn measured(border: FieldBorder) -> List<Texel> {
  claim result.size == border.layout.width * border.layout.height
  claim every i, texel in result { agrees(texel, i, border.layout, border.shape) }

  // Near the border, each channel holds its own distance, unless the texel had to change sides.
  claim every y in 0..border.layout.height {
    every x in 0..border.layout.width {
      has_own_levels(result[y * border.layout.width + x], x, y, border)
        or not is_on_its_side(estimate(border)[y * border.layout.width + x], x, y, border)
    }
  }

  var texels = estimate(border)
  fill_border(edit texels, border)
  settle_sides(edit texels, border.shape, border.layout)
  texels
}

// Whether a texel's median, the traced border and direct filling all put its center on one side.
spec fn is_on_its_side(texel: Texel, x: Int, y: Int, border: FieldBorder) -> Bool {
  require 0 <= x < border.layout.width, 0 <= y < border.layout.height

  texel.is_inside() == is_in_border(x, y, border)
    and texel.is_inside() == border.shape.contains(border.layout.center(x, y))
}

spec fn is_in_border(x: Int, y: Int, border: FieldBorder) -> Bool {
  require 0 <= x < border.layout.width, 0 <= y < border.layout.height

  first = border.shape.grid.to_grid(border.layout.center(0, y))
  border.tracing().filler.scanline(first.y).contains(first.x + F64(x) * border.units_per_texel)
}

// Measures the texels near the border. The rest are left as far outside, even those that are
// inside.
fn estimate(border: FieldBorder) -> List<Texel> {
  claim result.size == border.layout.width * border.layout.height
  claim holds_own_levels(result, border, border.layout.height, 0)

  layout = border.layout
  var texels = List.filled(layout.width * layout.height, far_outside)
  probe = Probe.new(border)
  for top in 0..layout.height by patch_side {
    invariant top % patch_side == 0 and holds_own_levels(texels, border, top, 0)

    for left in 0..layout.width by patch_side {
      invariant left % patch_side == 0 and holds_own_levels(texels, border, top, left)

      levels = probe.levels(layout.center(left, top), 1.0) else continue
      store(edit texels, layout, left, top, levels)
    }
  }

  texels
}

// Stores the part of a patch that's in the field.
inline fn store(edit texels: [Texel], layout: Layout, left: Place, top: Place, levels: [Lanes; 3]) {
  require texels.size == layout.width * layout.height

  spec patch = Stored { left, top, levels }

  claim patch.is_in(texels, old texels, layout, top + patch_side, left)

  for y in top..min(top + patch_side, layout.height) {
    for x in left..min(left + patch_side, layout.width) {
      invariant patch.is_in(texels, old texels, layout, y, x)

      texels[y * layout.width + x] = texel_of(levels, (y - top) * patch_side + x - left)
    }
  }
}

spec data Stored { left: Int, top: Int, levels: [Lanes; 3] }

// Whether the patch's texels before (column, row) have been stored, and no others have changed.
spec fn Stored.is_in(
  self,
  texels: [Texel],
  before: [Texel],
  layout: Layout,
  row: Int,
  column: Int,
) -> Bool {
  texels.size == before.size == layout.width * layout.height and every y in 0..layout.height {
    every x in 0..layout.width {
      texels[y * layout.width + x]
        == if 0 <= x - @left < patch_side
            and 0 <= y - @top < patch_side
            and (y < row or (y == row and x < column)) {
              texel_of(@levels, (y - @top) * patch_side + x - @left)
            } else {
              before[y * layout.width + x]
            }
    }
  }
}

inline fn texel_of(levels: [Lanes; 3], k: Int) -> Texel {
  require 0 <= k < lanes

  Texel { red: to_byte(levels[0][k]), green: to_byte(levels[1][k]), blue: to_byte(levels[2][k]) }
}

// Whether the patches before the one at (left, top) hold each channel's own distance, wherever
// they're near the border.
spec fn holds_own_levels(texels: [Texel], border: FieldBorder, top: Int, left: Int) -> Bool {
  layout = border.layout
  texels.size == layout.width * layout.height and every y in 0..layout.height {
    every x in 0..layout.width {
      if y < top or (y < top + patch_side and x < left) {
        has_own_levels(texels[y * layout.width + x], x, y, border)
      }
    }
  }
}

spec fn has_own_levels(texel: Texel, x: Int, y: Int, border: FieldBorder) -> Bool {
  require 0 <= x < border.layout.width, 0 <= y < border.layout.height

  first = border.layout.center(x - x % patch_side, y - y % patch_side)
  k = y % patch_side * patch_side + x % patch_side
  every channel: Channel {
    if Probe.new(border).own_level(first, 1.0, k, channel) is some(level) {
      texel.level(channel) == to_byte(level)
    }
  }
}

fn to_byte(level: F32) -> u8 { u8((level + 0.5).to_int_clamped(0, 255)) }

// Puts each texel on its side of the traced border, at the distance that was measured. That fills
// the shape's middle, and mends the sign on the border itself, and beyond a tip that's too narrow
// for rounding to tell its sides apart.
fn fill_border(edit texels: [Texel], border: FieldBorder) {
  require texels.size == border.layout.width * border.layout.height

  claim every y in 0..border.layout.height {
    every x in 0..border.layout.width {
      texels[y * border.layout.width + x] == (old texels)[y * border.layout.width + x]
        or (old texels)[y * border.layout.width + x].is_inside() != is_in_border(x, y, border)
    }
  }

  layout = border.layout
  for y in 0..layout.height {
    first = border.shape.grid.to_grid(layout.center(0, y))
    scanline = border.tracing().filler.scanline(first.y)
    for x, edit texel in texels[y * layout.width..(y + 1) * layout.width] {
      if texel.is_inside() != scanline.contains(first.x + F64(x) * border.units_per_texel) {
        texel = texel.with_median(255 - texel.median())
      }
    }
  }
}

// Direct filling has the last word. It only differs from the traced border between a curve and its
// chord, or on a line too thin to trace, so a texel that it moves is right beside the real border.
fn settle_sides(edit texels: [Texel], shape: Shape, layout: Layout) {
  require texels.size == layout.width * layout.height

  claim every i, texel in texels { agrees(texel, i, layout, shape) }
  claim every y in 0..layout.height {
    every x in 0..layout.width {
      texels[y * layout.width + x] == (old texels)[y * layout.width + x]
        or (old texels)[y * layout.width + x].is_inside() != shape.contains(layout.center(x, y))
    }
  }

  for y in 0..layout.height {
    scanline = shape.scanline(layout.center_y(y))
    for x in 0..layout.width {
      at = y * layout.width + x
      texels[at] = on_side(texels[at], scanline.contains(layout.center_x(x)))
    }
  }
}

fn on_side(texel: Texel, is_inside: Bool) -> Texel {
  claim (result.median() >= 128) == is_inside

  if texel.is_inside() == is_inside {
    texel
  } else {
    texel.with_median(if is_inside { 128 } else { 127 })
  }
}
