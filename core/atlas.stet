// Many symbols in one texture, at one scale.
import ./baking { TooSmall, bake_in, fit }
import ./curves { Point }
import ./field { Field, Layout, Length, Place, Reach, Texel }
import ./packing { Cell, are_separated, pack }
import ./shape { Shape }
import ./texture { Texture }

pub data NamedShape { name: Text, shape: Shape }

// A symbol's field, and the column and row of the texture that its top left texel is in.
pub data Symbol { left: Place, top: Place, field: Field }

// The names, cells and origins are all in the order that the symbols were given.
pub type Atlas {
  pub readonly texture: Texture,
  pub readonly reach: Reach,
  pub readonly texel_size: F64,
  named: Set<Text>,
  cells: List<Cell>,
  origins: List<Point>,
} where cells.size == named.size, origins.size == named.size
  // Blank texels separate the cells from each other, and from the texture's edges.
  claim are_separated(@cells, @texture.width, @texture.height)
  claim @texture.is_blank_outside(@cells)

// A case that holds a text names the first symbol at fault. `too_tall` has the rows it would take.
pub type AtlasError =
  | no_symbols
  | repeated_name(Text)
  | tiny_shape(Text)
  | too_small(TooSmall)
  | too_wide(Text)
  | too_tall(Int)

pub AtlasError is Shown {
  fn text(self) -> Text {
    match self {
      :no_symbols => "an atlas needs at least one symbol"
      :repeated_name(name) => "more than one symbol is named \"{name}\""
      :tiny_shape(name) => "\"{name}\" is under a thousandth as long as the longest shape"
      :too_small(problem) => "{problem}"
      :too_wide(name) => "the field for \"{name}\" is too wide for the texture"
      :too_tall(rows) => "the texture would be {rows} texels high, and the limit is 16,384"
    }
  }
}

// Returns the names in the order that they were given.
pub fn Atlas.names(self) -> List<Text> { @named.keys() }

// Returns a copy of the symbol that has exactly this name.
pub fn Atlas.symbol(self, name: Str) -> Symbol? {
  claim (result is not none) == @names().has(name)
  claim if result is some(symbol) { shows(@texture, symbol) }

  i = try @named.position(name)
  cell = @cells[i]
  layout = Layout {
    width: cell.width,
    height: cell.height,
    reach: @reach,
    origin: @origins[i],
    texel_size: @texel_size,
  }

  Symbol { left: cell.left, top: cell.top, field: Field { layout, texels: @texture.cut(cell) } }
}

// Filtering anywhere in a cell reads its texels and the ring around them. Those are the field's
// own, and then the 0 that `draw` puts around a field.
spec fn shows(texture: Texture, symbol: Symbol) -> Bool {
  Layout { width, height, .. } = symbol.field.layout
  1 <= symbol.left < texture.width - width
    and 1 <= symbol.top < texture.height - height
    and every y in -1..=height {
      every x in -1..=width {
        texture.texel(symbol.left + x, symbol.top + y)
          == if 0 <= x < width and 0 <= y < height {
            symbol.field.texel(x, y)
          } else {
            Texel.gray(0)
          }
      }
    }
}

// The longest side of any shape, or 0 if there are none.
pub fn span_of(symbols: [NamedShape]) -> F64 {
  symbols.map(each => each.shape.longer_side()).max() else 0.0
}

// Nothing is measured until the atlas is known to fit.
pub fn bake(symbols: [NamedShape], size: Length, width: Length, reach: Reach) -> Atlas
    fails AtlasError {
  if symbols.is_empty() { fail :no_symbols }

  var named = Set<Text>()
  for each in symbols {
    if not named.add(each.name) { fail :repeated_name(each.name) }
  }

  span = span_of(symbols)
  if symbols.first_where(each => each.shape.longer_side() < span / 1000.0) is some(tiny) {
    fail :tiny_shape(tiny.name)
  }

  if size < 2 * reach + 3 { fail :too_small(TooSmall { least_size: 2 * reach + 3 }) }
  layouts = symbols.map(each => fit(each.shape, span, size, reach))
  if layouts.find_where(layout => layout.width + 2 > width) is some(i) {
    fail :too_wide(symbols[i].name)
  }

  packing = pack(layouts, width)
  height = Length.of(packing.height) else fail :too_tall(packing.height)
  fields = List.filled_by(symbols.size, i => bake_in(symbols[i].shape, layouts[i]))
  Atlas {
    texture: Texture.of(width, height, packing.cells, fields),
    reach,
    texel_size: layouts[0].texel_size,
    named,
    cells: packing.cells,
    origins: layouts.map(layout => layout.origin),
  }
}
