// Interpolates a field's channels and takes their median, a row of samples at a time.
//
// Each row of texels is stretched to the samples' columns once. A row of samples then only mixes
// two stretched rows, which needs no lookups.
import cpu/simd
import ./field { Field, Length, Place, median_of, texel_at }

// `upper` and `lower` hold the stretched rows `row` and `row + 1`. Rows and columns are counted in
// a bitmap that has a ring of far outside texels around the field's own.
pub type Sampler {
  field: read Field,
  pub readonly count: Size,
  byte_step: F32,
  columns: List<u32>,
  weights: List<F32>,
  packed: List<u32>,
  row: Int? = none,
  upper: Planes,
  lower: Planes,
}
  where columns.size == count,
    weights.size == count,
    upper.red.size == count,
    lower.red.size == count,
    packed.size == field.layout.width + 2,
    columns.all(column => column + 1 < packed.size)

type Planes { red: List<F32>, green: List<F32>, blue: List<F32> }
  where green.size == red.size, blue.size == red.size

// The samples of a row will be at `first_x + i * step`, in texels from the field's left side.
pub fn Sampler.new(field: Field, first_x: F64, step: F64, count: Size) -> Sampler {
  claim result.count == count

  var columns = List.filled(count, u32(0)), weights = List.filled(count, F32(0))
  for i in 0..count {
    (column, weight) = locate(first_x + F64(i) * step, field.layout.width)
    (columns[i], weights[i]) = (u32(column), weight)
  }

  plane = List.filled(count, F32(0))
  planes = Planes { red: plane, green: plane, blue: plane }
  packed = List.filled(field.layout.width + 2, u32(0))
  byte_step = F32(field.layout.byte_step())
  Sampler { field, count, byte_step, columns, weights, packed, upper: planes, lower: planes }
}

// Returns the texel whose center comes before a position, and how far it is to the next one's. It's
// counted with the ring, so among the field's own texels, that's the number of the next one.
inline fn locate(position: F64, length: Length) -> (Int, F32) {
  in_ring = (position + 0.5).clamp(0.0, F64(length) + 1.0)
  texel = in_ring.to_int_clamped(0, length)
  (texel, F32(in_ring - F64(texel)))
}

// Fills `depths` with how far inside the shape each sample is, in texels. `y` is in texels from the
// field's top. It's fastest when each call is a little below the last. Without `inline`, drawing a
// small symbol takes up to 8% more instructions.
pub inline fn Sampler.read_row(edit self, y: F64, edit depths: [F32]) {
  require depths.size == @count

  claim @count == old @count

  (row, weight) = locate(y, @field.layout.height)
  if @row != row {
    if @row == row - 1 {
      swap(edit @upper, edit @lower)
    } else {
      pack(@field, row, edit @packed)
      stretch(@packed, @columns, @weights, edit @upper)
    }

    pack(@field, row + 1, edit @packed)
    stretch(@packed, @columns, @weights, edit @lower)
    @row = row
  }

  mix_rows(@upper, @lower, weight, @byte_step, edit depths)
}

// Puts each texel of a row in one word, so that one lookup gets all of its channels.
fn pack(field: Field, row: Int, edit packed: [u32]) {
  require packed.size == field.layout.width + 2

  width = field.layout.width
  if row < 1 or row > field.layout.height {
    packed.fill(0)
    return
  }

  for x, texel in field.texels[(row - 1) * width..row * width] {
    packed[x + 1] = u32(texel.red) | (u32(texel.green) << 8) | (u32(texel.blue) << 16)
  }
}

simd fn stretch(packed: [u32], columns: [u32], weights: [F32], edit planes: Planes) {
  require weights.size == columns.size, planes.red.size == columns.size
  require columns.all(column => column + 1 < packed.size)

  claim planes.red.size == columns.size

  simd.enable_gathers()
  for i in 0..columns.size {
    (left, right) = (packed[Int(columns[i])], packed[Int(columns[i]) + 1])
    planes.red[i] = mix(low_byte(left), low_byte(right), weights[i])
    planes.green[i] = mix(low_byte(left >> 8), low_byte(right >> 8), weights[i])
    planes.blue[i] = mix(low_byte(left >> 16), low_byte(right >> 16), weights[i])
  }
}

simd fn mix_rows(upper: Planes, lower: Planes, weight: F32, byte_step: F32, edit depths: [F32]) {
  require upper.red.size == depths.size, lower.red.size == depths.size

  for i in 0..depths.size {
    red = mix(upper.red[i], lower.red[i], weight)
    green = mix(upper.green[i], lower.green[i], weight)
    blue = mix(upper.blue[i], lower.blue[i], weight)
    depths[i] = (median_of(red, green, blue) - 127.5) * byte_step
  }
}

// A line right across a field, at that many texels from its left side or its top.
pub type Line = upright(F64) | level(F64)

// Returns the greatest depth at any point of a line, in texels. That may be between the texels'
// centers, as it is where the line crosses a narrow tip.
pub fn deepest_on(field: Field, line: Line) -> F64 {
  var deepest = F32(0), last = [F32(0); 3]
  for n in 0..field.layout.size() {
    levels = levels_on(field, line, n)
    deepest = max(deepest, highest_median(last, levels))
    last = levels
  }

  field.layout.distance_of(F64(deepest) - 127.5)
}

// The channels where an upright line passes row n's centers, or a level one passes column n's.
fn levels_on(field: Field, line: Line, n: Place) -> [F32; 3] {
  Field { layout, texels } = field
  (from, to, weight) = match line {
    :upright(x) => {
      (next, part) = locate(x, layout.width)
      (texel_at(next - 1, n, texels, layout), texel_at(next, n, texels, layout), part)
    }
    :level(y) => {
      (next, part) = locate(y, layout.height)
      (texel_at(n, next - 1, texels, layout), texel_at(n, next, texels, layout), part)
    }
  }

  [
    mix(F32(from.red), F32(to.red), weight),
    mix(F32(from.green), F32(to.green), weight),
    mix(F32(from.blue), F32(to.blue), weight),
  ]
}

// Each channel changes evenly from one point to the next, so the median can only peak at the end,
// or where two channels cross. It's then their common level. The start is left to the caller.
fn highest_median(from: [F32; 3], to: [F32; 3]) -> F32 {
  var highest = median_of(to[0], to[1], to[2])
  for c in 0..3 {
    (gap_before, gap_after) = (from[c] - from[(c + 1) % 3], to[c] - to[(c + 1) % 3])
    if gap_before * gap_after < 0.0 {
      highest = max(highest, mix(from[c], to[c], gap_before / (gap_before - gap_after)))
    }
  }

  highest
}

pub inline fn low_byte(word: u32) -> F32 { F32(i32(word & 255)) }

pub inline fn mix(from: F32, to: F32, weight: F32) -> F32 { from + (to - from) * weight }
