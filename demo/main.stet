// Finds the smallest field for each of a few symbols, or for the SVG paths that are given as
// arguments, and draws them in symbols.png.
//
// Each row has the stored texels, what one channel makes of them, what three do, an outline and a
// glow, and then a range of smaller sizes.
import io
import sharpcorners { Band, Color, Field, Image, Length, Placement, Shape, Style, Texel }
import vectors { vec2 }
import ./png

const symbols: List<(Text, Text)> = [
  ("star", "M50 0L79.4 90.5L2.4 34.5H97.6L20.6 90.5Z"),
  ("heart", "M50 92C20 68 2 52 2 30A24 24 0 0 1 50 26A24 24 0 0 1 98 30C98 52 80 68 50 92Z"),
  ("bolt", "M34 0H72L52 36H82L26 100L40 54H14Z"),
  (
    "shield",
    "M50 0Q70 14 92 14Q94 76 50 100Q6 76 8 14Q30 14 50 0ZM42 26V42H26V58H42V76H58V58H74V42H58V26Z",
  ),
]

const sizes: List<Length> = [8, 10, 12, 14, 16, 20, 24, 32, 48, 64]
const tolerance = 0.01
const glow_reach = 4

// Each picture of a symbol is in a square of this many pixels.
const cell = 240

const paper = Color.hex(0x14172b)
const plain = Style { fill: Color.hex(0xf4f1e8) }

const fancy = Style {
  fill: Color.hex(0xffd447),
  outline: Band { color: Color.hex(0x7a1f12), width: 0.6 },
  glow: Band { color: Color.hex(0xff6a2a), width: 3.4 },
}

fn main() -> u8 {
  arguments = Env.args()
  paths = if arguments.is_empty() {
    copy symbols
  } else {
    List.filled_by(arguments.size, i => ("path {i + 1}", "{arguments[i]}"))
  }

  height = Length.of(cell * paths.size) else {
    Log.line("there are too many paths for one picture")
    return 2
  }

  var sheet = Image.new(5 * cell, height, paper)
  for row, (name, path) in paths {
    shape = Shape.new(sharpcorners.parse_svg_path(path))
    draw_row(edit sheet, row, shape, choose_field(name, shape))
  }

  io.save("symbols.png", png.encode(sheet))
  Console.print("wrote symbols.png")
  0
}

fn choose_field(name: Str, shape: Shape) -> Field {
  report = sharpcorners.check_sizes(shape, sizes, tolerance)
  errors = report.trials.map(trial => {
    "{trial.field.layout.size()}: {(trial.measurement.error * 100.0).to_fixed(1)}%"
  })

  if report.recommended is some(trial) {
    Console.print("{name} needs {trial.field.layout.width} x {trial.field.layout.height} texels")
  } else {
    Console.print("no size is enough for {name}, so the largest is shown")
  }

  Console.print("  {errors.join("  ")}")
  report.recommended?.field else report.trials[sizes.size - 1].field
}

fn draw_row(edit sheet: Image, row: Int, shape: Shape, field: Field) {
  show_texels(edit sheet, row, field)

  one_channel = Field { ..field, texels: field.texels.map(texel => Texel.gray(texel.median())) }
  glowing = sharpcorners.bake(shape, field.layout.size() + 2 * glow_reach, glow_reach)
  draw_centered(edit sheet, one_channel, 1.5, F64(row) + 0.5, 220.0, plain)
  draw_centered(edit sheet, field, 2.5, F64(row) + 0.5, 220.0, plain)
  draw_centered(edit sheet, glowing, 3.5, F64(row) + 0.5, 240.0, fancy)
  for (x, y, size) in [
    (0.26, 0.3, 110.0),
    (0.74, 0.3, 72.0),
    (0.17, 0.75, 48.0),
    (0.42, 0.75, 32.0),
    (0.61, 0.75, 20.0),
    (0.75, 0.75, 12.0),
    (0.85, 0.75, 7.0),
  ] {
    draw_centered(edit sheet, field, 4.0 + x, F64(row) + y, size, plain)
  }
}

// `x` and `y` are in cells, and `size` is the field's longer side in pixels.
fn draw_centered(edit sheet: Image, field: Field, x: F64, y: F64, size: F64, style: Style) {
  layout = field.layout
  scale = size / (F64(layout.size()) * layout.texel_size)
  middle = layout.origin + vec2(F64(layout.width), F64(layout.height)) * (layout.texel_size / 2.0)
  offset = vec2(x, y) * F64(cell) - middle * scale
  sharpcorners.draw(edit sheet, field, Placement { offset, scale }, style)
}

fn show_texels(edit sheet: Image, row: Int, field: Field) {
  zoom = 220 / field.layout.size()
  (width, height) = (field.layout.width * zoom, field.layout.height * zoom)
  (left, top) = ((cell - width) / 2, row * cell + (cell - height) / 2)
  for y in 0..height {
    for x in 0..width {
      texel = field.texel(x / zoom, y / zoom)
      sheet.pixels[(top + y) * sheet.width + left + x] =
        0xff00_0000 | (u32(texel.blue) << 16) | (u32(texel.green) << 8) | u32(texel.red)
    }
  }
}
