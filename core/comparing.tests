import vectors { vec2 }
import ./baking { bake, bake_in, fit }
import ./drawing { Placement, draw }
import ./field { Texel }
import ./filling { FillRule }
import ./image { Color, Image }
import ./samples { Doodles, rectangle }
import ./styles { Style }
import ./svg_path

type Picture = List<List<Bool>>

// Tries every pair of pixels, including a blank ring around the pictures.
fn plain_compare(a: Picture, b: Picture) -> (F64, Int) {
  if not (a + b).any(row => row.has(true)) { return (F64.infinity(), 0) }
  var worst = 0.0, wrong_pixels = 0
  for y, row in a {
    for x, is_ink in row {
      if is_ink == b[y][x] { continue }
      wrong_pixels += 1
      worst = max(worst, max(plain_nearest(b, x, y, is_ink), plain_nearest(a, x, y, not is_ink)))
    }
  }

  (worst, wrong_pixels)
}

fn plain_nearest(picture: Picture, x: Int, y: Int, is_ink: Bool) -> F64 {
  var least = F64.infinity()
  for v in -1..=picture.size {
    for u in -1..=picture[0].size {
      here = picture.get(v) is some(row) and row.get(u) == true
      if here == is_ink {
        least = min(least, F64((u - x) * (u - x) + (v - y) * (v - y)).sqrt())
      }
    }
  }

  least
}

fn rows_of(picture: Picture) -> List<Row> {
  picture.map(row => drawn_row(row.map(is_ink => if is_ink { F32(1) } else { F32(-1) })))
}

fn picture_of(rows: [u16]) -> Picture {
  rows.map(bits => List.filled_by(16, x => ((bits >> x) & 1) == 1))
}

test "comparing runs agrees with comparing every pair of pixels" (a: [u16; 5], b: [u16; 5]) {
  expect compare(rows_of(picture_of(a)), rows_of(picture_of(b)))
    == plain_compare(picture_of(a), picture_of(b))
}

fn run(from: Position, to: Position) -> Row { [from, to] }

// These are the pictures of a bar with a dot below it that's lost, at the largest enlargement.
test "a lost dot that's far from any ink doesn't take minutes to measure" {
  drawn = List.filled_by(16_384, y => if y < 100 { run(0, 16_384) } else { Row() })
  filled = List.filled_by(16_384, y => if y < 16_084 { drawn[y] } else { run(8000, 8300) })
  expect compare(drawn, filled) == (16_284.0, 90_000)
}

// Looking for the nearest ink from each of the part's pixels would be past a test's limit.
test "a large part that only one picture has is measured in time, to its far end" {
  (breadth, height, gap_to_bar) = each((50, 16_000, 40), (300, 1000, 15_000))
  (is_upside_down, is_lost) = (each(false, true), each(false, true))
  var bare: List<Row> = [run(0, 400)]
  bare.grow_by(gap_to_bar + height, Row())
  var whole = bare[..1 + gap_to_bar] + List.filled(height, run(40, 40 + breadth))
  if is_upside_down {
    bare.reverse()
    whole.reverse()
  }

  expect (if is_lost { compare(bare, whole) } else { compare(whole, bare) })
    == (F64(gap_to_bar + height), breadth * height)
}

test "the error is that of the picture that draw makes" {
  path = each("M0 0L10 3L1 7Z", "M0 0H10V10H0ZM4 1V9H4.4V1Z", "M0 5Q5 -5 10 5L5 3.1Z")
  shape = Shape.new(svg_path.parse(path))
  field = bake(shape, 7)
  var image = Image.new(70, 70)
  draw(
    edit image,
    field,
    Placement { offset: field.layout.origin * -5.0, scale: 5.0 },
    Style { fill: Color.hex(0) },
  )
  drawn = List.filled_by(70, y => List.filled_by(70, x => image.color_at(x, y).alpha >= 128))
  filled = List.filled_by(70, y => List.filled_by(70, x => {
    shape.contains(field.layout.origin + vec2(F64(x) + 0.5, F64(y) + 0.5) / 5.0)
  }))

  (distance, wrong_pixels) = plain_compare(drawn, filled)
  expect measure(field, shape, 50) == Measurement { error: distance / 50.0, wrong_pixels }
}

type Room = Int where 1 <= it <= 12
type SmallReach = Int where 0 <= it <= 4
type Quarters = Int where 5 <= it <= 12
type Shift = Int where -1 <= it <= 1

test "the error of any shape's field is that of the picture that draw makes" (
  doodles: Doodles,
  rule: FillRule,
  room: Room,
  reach: SmallReach,
  zoom: Quarters,
  shift: (Shift, Shift),
) {
  shape = Shape.new(doodles.map(doodle => doodle.outline()), rule) catch :empty { return }
  var field = bake(shape, room + 2 * reach + 2, reach)

  // Moving the field gives it errors of all sizes. The irrational parts keep the pixels' centers
  // off the border, where rounding could put one on either side.
  in_texels = vec2(F64(shift.0), F64(shift.1)) / 2.0 + vec2(2.0.ln(), 3.0.ln()) / 50.0
  field.layout.origin += in_texels * field.layout.texel_size
  enlarged_size = (room * zoom).ceil_div(4)
  expect measure(field, shape, enlarged_size)
    == as_drawn(field, shape, shape.longer_side(), enlarged_size)
}

test "so is the error of a field at the scale of a longer shape, as a fraction of that one" (
  doodles: Doodles,
  room: Room,
  reach: SmallReach,
  zoom: Quarters,
  times: Quarters,
) {
  shape = Shape.new(doodles.map(doodle => doodle.outline())) catch :empty { return }
  span = shape.longer_side() * F64(times) / 4.0
  var field = bake_in(shape, fit(shape, span, room + 2 * reach + 2, reach))
  field.layout.origin += vec2(2.0.ln(), 3.0.ln()) / 50.0 * field.layout.texel_size
  enlarged_size = (room * zoom).ceil_div(4)
  expect measure_at(field, shape, span, enlarged_size)
    == as_drawn(field, shape, span, enlarged_size)
}

// The picture has a pixel to spare on its right and below it.
fn as_drawn(field: Field, shape: Shape, span: F64, enlarged_size: Length) -> Measurement {
  Layout { width, height, origin, texel_size, .. } = field.layout
  scale = F64(enlarged_size) / span
  columns = (F64(width) * texel_size * scale).to_int_clamped() + 2
  rows = (F64(height) * texel_size * scale).to_int_clamped() + 2
  var image = Image.new(columns, rows)
  draw(
    edit image,
    field,
    Placement { offset: origin * -scale, scale },
    Style { fill: Color.hex(0) },
  )
  drawn = List.filled_by(rows, y => List.filled_by(columns, x => image.color_at(x, y).alpha >= 128))
  filled = List.filled_by(rows, y => List.filled_by(columns, x => {
    shape.contains(origin + vec2(F64(x) + 0.5, F64(y) + 0.5) / scale)
  }))

  (distance, wrong_pixels) = plain_compare(drawn, filled)
  Measurement { error: distance / F64(enlarged_size), wrong_pixels }
}

test "three channels keep the corners that one rounds off" {
  shape = Shape.new([rectangle(0.0, 0.0, 1.0, 1.0)])
  field = bake(shape, 6)
  expect measure(field, shape, 400) == Measurement { error: 0.0, wrong_pixels: 0 }

  one_channel = Field { ..field, texels: field.texels.map(texel => Texel.gray(texel.median())) }
  expect measure(one_channel, shape, 400).error > 0.05
}

test "a speck in the margin, or a dot that's lost, is a large error though it has little area" {
  shape = Shape.new([rectangle(0.0, 0.0, 1.0, 1.0)])
  var field = bake(shape, 16, reach: 3)
  field.texels[0] = Texel.gray(140)
  expect measure(field, shape, 100).error > 0.5

  dotted = Shape.new([rectangle(0.0, 0.0, 100.0, 10.0), rectangle(50.0, 60.0, 52.0, 62.0)])
  expect measure(bake(dotted, 8), dotted, 100).error > 0.3
}

test "a field with no ink has an infinite error" {
  shape = Shape.new([rectangle(0.0, 0.0, 1.0, 1.0)])
  var field = bake(shape, 6)
  field.texels.fill(Texel.gray(0))
  expect measure(field, shape, 20) == Measurement { error: F64.infinity(), wrong_pixels: 400 }
}
