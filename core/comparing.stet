// Compares an enlarged field with the direct filling of its shape.
//
// Both pictures are kept as runs, so their memory grows with their height and not their area.
import ./curves { Point }
import ./field { Field, Layout, Length }
import ./filling { Scanline }
import ./sampling { Sampler }
import ./shape { Shape }

// `error` is the furthest that any wrong pixel is from a pixel that's of its kind, ink or blank, in
// the other picture. That covers a lost corner, a stray speck and a gap that closed up. It's a
// fraction of the shape's longer side, or of an atlas's span. It's infinite if either picture has
// no ink.
pub data Measurement { error: F64, wrong_pixels: Int }

// The columns at which a row changes between blank and ink, in order. A row starts and ends blank,
// and so is everything around the picture.
type Row = List<Position>

// The largest picture is of a field that's all margin but for one texel, and has 255 times as many
// pixels across as the span.
const most_pixels = 1 << 24
type Position = Int where 0 <= it <= most_pixels

// The pixels of both pictures, from a field's top left corner. A pixel's side is `pixel_size` in
// the shape's coordinates, and `step` in texels.
type Pixels { origin: Point, pixel_size: F64, step: F64, width: Position, height: Position }

// Measures a field that was baked from the shape alone.
pub fn measure(field: Field, shape: Shape, enlarged_size: Length) -> Measurement {
  claim if looks_blank(field, shape.longer_side(), enlarged_size) { result.error == F64.infinity() }

  measure_at(field, shape, shape.longer_side(), enlarged_size)
}

// Enlarges a field that was baked from the shape, at the scale of `span`, until that length has
// `enlarged_size` pixels. All of the field is compared, margins included.
pub fn measure_at(field: Field, shape: Shape, span: F64, enlarged_size: Length) -> Measurement {
  claim if looks_blank(field, span, enlarged_size) { result.error == F64.infinity() }

  pixels = Pixels.new(field.layout, span, enlarged_size)
  (distance, wrong_pixels) = compare(pixels.drawn(field), pixels.filled(shape))
  Measurement { error: distance / F64(enlarged_size), wrong_pixels }
}

// Whether the field's enlargement has no ink.
pub spec fn looks_blank(field: Field, span: F64, enlarged_size: Length) -> Bool {
  every row in Pixels.new(field.layout, span, enlarged_size).drawn(field) { row.is_empty() }
}

fn Pixels.new(layout: Layout, span: F64, enlarged_size: Length) -> Pixels {
  pixel_size = span / F64(enlarged_size)
  step = pixel_size / layout.texel_size
  (width, height) = (pixels_in(layout.width, step), pixels_in(layout.height, step))
  Pixels { origin: layout.origin, pixel_size, step, width, height }
}

fn Pixels.drawn(self, field: Field) -> List<Row> {
  claim result.size == @height

  var sampler = Sampler.new(field, @step / 2.0, @step, @width), depths = List.filled(@width, F32(0))
  var rows = List<Row>()
  for y in 0..@height {
    sampler.read_row((F64(y) + 0.5) * @step, edit depths)
    rows.push(drawn_row(depths))
  }

  rows
}

fn Pixels.filled(self, shape: Shape) -> List<Row> {
  claim result.size == @height

  List.filled_by(@height, y => {
    scanline = shape.scanline(@origin.y + (F64(y) + 0.5) * @pixel_size)
    filled_row(scanline, @origin.x, @pixel_size, @width)
  })
}

fn pixels_in(texels: Length, step: F64) -> Position {
  (F64(texels) / step).ceil().to_int(0, most_pixels)
    else panic("the field was baked from the shape")
}

// A pixel is ink if drawing would cover at least half of it.
simd fn drawn_row(depths: [F32]) -> Row {
  require depths.size <= most_pixels

  var row = Row(), is_ink = false
  for start in 0..depths.size by 64 {
    block = depths[start..min(start + 64, depths.size)]
    var inked: u32 = 0
    for depth in block { inked +%= u32(depth >= 0.0) }
    if inked == if is_ink { block.size } else { 0 } { continue }
    for i, depth in block {
      if (depth >= 0.0) != is_ink {
        row.push(start + i)
        is_ink = not is_ink
      }
    }
  }

  if is_ink { row.push(depths.size) }
  row
}

fn filled_row(scanline: Scanline, left: F64, pixel_size: F64, width: Position) -> Row {
  var row = Row()
  for flip in scanline.flips {
    // Two flips between the same two pixels' centers cancel out.
    column = ((flip - left) / pixel_size - 0.5).ceil().to_int_clamped(0, width)
    if row.last() == column { _ = row.pop() } else { row.push(column) }
  }

  row
}

// Returns the worst distance in pixels, and the number of pixels that differ.
fn compare(a: [Row], b: [Row]) -> (F64, Int) {
  require a.size == b.size <= most_pixels

  claim if is_blank(a) or is_blank(b) { result.0 == F64.infinity() }

  var wrong_rows = List<Size>(), wrong_pixels = 0
  for y in 0..a.size {
    if a[y] == b[y] { continue }
    wrong_rows.push(y)
    changes = differences(a[y], b[y])
    for i in 1..changes.size by 2 {
      invariant 0 <= wrong_pixels <= y * most_pixels + (changes.get(i - 1) else most_pixels)

      wrong_pixels += changes[i] - changes[i - 1]
    }
  }

  // No shape is empty, so even two blank pictures show only that nothing was seen.
  if is_blank(a) or is_blank(b) { return (F64.infinity(), wrong_pixels) }

  // A pixel is skipped if it can't be the worst. From the top down, each row of a lost part could
  // be worse than the last and skip none, so rows that are far apart go first.
  wrong_rows.sort_by_int(y => -y.trailing_zeros())
  var worst = 0.0
  for y in wrong_rows { worst = worst_with_row(a, b, y, worst) }
  (worst, wrong_pixels)
}

fn is_blank(rows: [Row]) -> Bool { rows.all(row => row.is_empty()) }

// The rows differ after an odd number of these changes.
inline fn differences(a: Row, b: Row) -> Row { (a + b).sorted() }

// Returns the worst distance in row y, or `known` if that's worse.
fn worst_with_row(a: [Row], b: [Row], y: Size, known: F64) -> F64 {
  require a.size == b.size <= most_pixels, y < a.size

  changes = differences(a[y], b[y])
  var worst = known
  for i in 1..changes.size by 2 {
    var x = changes[i - 1]
    while x < changes[i] {
      distance = max(distance_to_other_kind(a, x, y), distance_to_other_kind(b, x, y))
      worst = max(worst, distance)

      // A step to the right adds at most 1 to either distance.
      x += 1 + (worst - distance).to_int_clamped(0, changes[i] - changes[i - 1])
    }
  }

  worst
}

// From ink, this is the distance to the nearest blank pixel, and from a blank one, to the nearest
// ink.
fn distance_to_other_kind(rows: [Row], x: Position, y: Size) -> F64 {
  require y < rows.size <= most_pixels

  wants_ink = changes_until(rows[y], x) % 2 == 0
  var best_squared = F64.infinity()
  for dy in 0..=rows.size {
    if F64(dy * dy) >= best_squared { break }
    for at in [y - dy, y + dy] {
      dx = if rows.get(at) is some(row) { gap(row, x, wants_ink) } else { gap([], x, wants_ink) }
      best_squared = min(best_squared, dx * dx + F64(dy * dy))
    }
  }

  best_squared.sqrt()
}

// The distance along a row to the nearest pixel of one kind.
fn gap(row: [Position], x: Position, wants_ink: Bool) -> F64 {
  passed = changes_until(row, x)
  if (passed % 2 == 1) == wants_ink { return 0.0 }
  left = if passed > 0 { F64(x - row[passed - 1] + 1) } else { F64.infinity() }
  right = if passed < row.size { F64(row[passed] - x) } else { F64.infinity() }
  min(left, right)
}

inline fn changes_until(row: [Position], x: Position) -> Size {
  row.partition_point(change => change <= x)
}
