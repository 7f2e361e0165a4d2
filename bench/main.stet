// Times each of the package's jobs on a symbol with curves, corners and a hole.
import sharpcorners { Band, Color, Image, Placement, Shadow, Shape, Style }
import vectors { vec2 }
import extra/timing

const shield =
  "M50 0Q70 14 92 14Q94 76 50 100Q6 76 8 14Q30 14 50 0ZM42 26V42H26V58H42V76H58V58H74V42H58V26Z"

fn main() {
  outlines = sharpcorners.parse_svg_path(shield)
  shape = Shape.new(outlines)
  field = sharpcorners.bake(shape, 32, reach: 3)
  band = Band { color: Color.hex(0xff6a2a), width: 1.5 }
  style = Style { fill: Color.hex(0xffffff), outline: band, glow: band }
  shadowed = Style { ..style, shadow: Shadow { color: Color.hex(0), offset: vec2(1.0, 1.0) } }
  var image = Image.new(1024, 1024)

  once = timing.inputs([0])
  report = timing.run((edit bench) => {
    bench.time("make a shape", once, _ => Shape.new(outlines).size())
    for size in [16, 32, 64] {
      bench.time("bake {size} texels", once, _ => sharpcorners.bake(shape, size).texels)
    }

    bench.time(
      "check 32 texels",
      once,
      _ => sharpcorners.check_sizes(shape, [32], 0.01).trials[0].measurement,
    )
    for pixels in [16, 64, 1024] {
      scale = F64(pixels) / (32.0 * field.layout.texel_size)
      placement = Placement { offset: vec2(0.0, 0.0) - field.layout.origin * scale, scale }
      bench.time("draw {pixels} pixels", once, _ => {
        sharpcorners.draw(edit image, field, placement, style)
        image.pixels[0]
      })

      bench.time("draw {pixels} with a shadow", once, _ => {
        sharpcorners.draw(edit image, field, placement, shadowed)
        image.pixels[0]
      })
    }
  })

  Console.print(report.text())
}
