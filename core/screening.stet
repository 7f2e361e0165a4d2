// Rules out most of a field's cells as having no shallow, by a few bits for each texel.
//
// Each bit is a mark for something that's true of the texel. A cell goes by the marks that all four
// of its corners share.
import ./cells { Cell }
import ./field { Texel, far_outside }
import ./field_border { FieldBorder }

// A texel has a mark for its side, and one for each pair of channels that's deep on that side.
const deep_marks: u16 = 0b11_1111
const inside_mark: u16 = 1 << 6
const outside_mark: u16 = 1 << 7

// A pair is steady if both are as far outside as the median.
const steady_marks: u16 = 0b111 << 8

// A cell that has a clear point is all on one side, and a deep pair keeps its median deep.
inline fn may_spoil_fill(shared: u16) -> Bool {
  shared & deep_marks == 0 and shared & (inside_mark | outside_mark) != 0
}

// With a steady pair, a cell is nowhere shallower than its corners' medians would make it.
inline fn may_show_outline(shared: u16) -> Bool {
  shared & (outside_mark | steady_marks) == outside_mark
}

// Returns the cells whose channels may mix into a shallow, row by row. Each is all on one side.
// `deep` is the shallowest level that's deep enough for the fill.
pub fn doubtful_cells(
  texels: [Texel],
  border: FieldBorder,
  deep: u8,
  has_outline: Bool,
) -> List<Cell> {
  require texels.size == border.layout.width * border.layout.height

  // A texel's median is never shallower than the miter that's nearest to it, so filtering medians
  // alone would make no stray outline. That fails if they were measured to chords that stray.
  trusts_medians = not border.has_coarse_chords()

  (width, height) = (border.layout.width, border.layout.height)
  ring = marks_of(far_outside, deep, trusts_medians)
  var cells = List<Cell>(), above = List.filled(width + 2, ring), below = copy above
  for y in -1..height {
    swap(edit above, edit below)
    if y + 1 < height {
      mark(texels[(y + 1) * width..(y + 2) * width], deep, trusts_medians, edit below[1..width + 1])
    } else {
      below.fill(ring)
    }

    var left = above[0] & below[0]
    for x in -1..width {
      right = above[x + 2] & below[x + 2]
      shared = replace(edit left, right) & right
      if may_spoil_fill(shared) or (has_outline and may_show_outline(shared)) {
        cells.push(Cell { x, y })
      }
    }
  }

  cells
}

simd fn mark(texels: [Texel], deep: u8, trusts_medians: Bool, edit marks: [u16]) {
  require marks.size == texels.size

  for i in 0..texels.size { marks[i] = marks_of(texels[i], deep, trusts_medians) }
}

inline fn marks_of(texel: Texel, deep: u8, trusts_medians: Bool) -> u16 {
  Texel { red, green, blue } = texel
  far = 255 - deep
  steady = if trusts_medians { texel.median() } else { 0 }
  u16(min(red, green) >= deep)
    | (u16(min(green, blue) >= deep) << 1)
    | (u16(min(blue, red) >= deep) << 2)
    | (u16(max(red, green) <= far) << 3)
    | (u16(max(green, blue) <= far) << 4)
    | (u16(max(blue, red) <= far) << 5)
    | (u16(max(red, green) <= steady) << 8)
    | (u16(max(green, blue) <= steady) << 9)
    | (u16(max(blue, red) <= steady) << 10)
    | if texel.is_inside() { inside_mark } else { outside_mark }
}
