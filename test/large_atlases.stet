// Puts an atlas of many symbols, and the largest texture, through a real build.
import sharpcorners { Atlas, Color, NamedShape, Shape, Style }

fn stars(count: Size) -> List<NamedShape> {
  outlines = sharpcorners.parse_svg_path("M50 0L79.4 90.5L2.4 34.5H97.6L20.6 90.5Z")
  List.filled_by(count, i => NamedShape { name: "star {i}", shape: Shape.new(outlines) })
}

fn draw_many() {
  start = Clock.monotonic()
  symbols = stars(2500)
  atlas = Atlas.from_bytes(sharpcorners.bake_atlas(symbols, 20, 1051, reach: 3).to_bytes())
  if atlas.texture().width != 1051 or atlas.texture().height != 1051 {
    panic("2,500 stars should need 1,051 by 1,051 texels")
  }

  style = Style { fill: Color.hex(0xffffff) }
  alone = sharpcorners.render(sharpcorners.bake(symbols[0].shape, 20, reach: 3), 32, style)
  for each in symbols {
    symbol = atlas.symbol(each.name) else panic("a star is missing")
    if sharpcorners.render(symbol.field, 32, style) != alone { panic("a star is drawn wrongly") }
  }

  taken = Clock.monotonic() - start
  Console.print("2,500 stars took {taken}")
  if taken >= 10s { panic("they should take under 10 seconds") }
}

fn fill_largest_texture() {
  report = sharpcorners.check_atlas_sizes(stars(9), [5460], 16_384, 0.002)
  best = report.recommended else panic("the large stars are off by more than 2 pixels")
  if best.atlas.texture().height < 15_000 {
    panic("nine large stars should fill most of the texture")
  }

  if Atlas.from_bytes(best.atlas.to_bytes()) != best.atlas { panic("the atlas didn't load back") }
}

fn main() {
  draw_many()
  fill_largest_texture()
}
