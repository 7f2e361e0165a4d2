// Many symbols in one texture, at one scale.
import ./baking { TooSmall, bake_in, fit }
import ./field { Field, Layout, Length, Place, Reach, Texel }
import ./packing { AtlasCell, are_separated, pack }
import ./saving { Contents, Entry, LoadError, spells }
import ./shape { Shape }
import ./texture { Texture }

pub data NamedShape { name: Text, shape: Shape }

// A symbol's field, and the column and row of the texture that its top left texel is in.
pub data Symbol { left: Place, top: Place, field: Field }

// `named` finds an entry's position by its name.
pub type Atlas { contents: Contents, named: Set<Text> } where named.size == contents.entries.size
  claim @named.keys() == @contents.names()
  // Blank texels separate the cells from each other, and from the texture's edges.
  claim are_separated(@contents.cells(), @contents.texture.width, @contents.texture.height)
  claim @contents.texture.is_blank_outside(@contents.cells())

pub Atlas is Equal

// A case that holds a text names the first symbol at fault. `too_tall` has the rows it would take.
pub type AtlasError =
  | no_symbols
  | repeated_name(Text)
  | tiny_shape(Text)
  | too_small(TooSmall)
  | too_wide(Text)
  | too_tall(Int)

pub AtlasError is Shown {
  fn text(self) -> Text {
    match self {
      :no_symbols => "an atlas needs at least one symbol"
      :repeated_name(name) => "more than one symbol is named \"{name}\""
      :tiny_shape(name) => "\"{name}\" is under a thousandth as long as the longest shape"
      :too_small(problem) => "{problem}"
      :too_wide(name) => "the field for \"{name}\" is too wide for the texture"
      :too_tall(rows) => "the texture would be {rows} texels high, and the limit is 16,384"
    }
  }
}

pub fn Atlas.texture(self) -> read Texture { @contents.texture }

// Returns the names in the order that they were given.
pub fn Atlas.names(self) -> List<Text> { @named.keys() }

// Returns a copy of the symbol that has exactly this name.
pub fn Atlas.symbol(self, name: Str) -> Symbol? {
  claim (result is not none) == @names().has(name)
  claim if result is some(symbol) { shows(@texture(), symbol.left, symbol.top, symbol.field) }
  claim every entry in @contents.entries {
    if entry.name == name {
      result is some(symbol)
        and (symbol.left, symbol.top) == (entry.cell.left, entry.cell.top)
        and identical(symbol.field.layout, @contents.layout_of(entry))
        and @texture().holds(entry.cell, symbol.field.texels)
    }
  }

  at = try @named.position(name)
  entry = @contents.entries[at]
  field = Field { layout: @contents.layout_of(entry), texels: @texture().cut(entry.cell) }
  proof shows_only_its_field(@texture(), @contents.cells(), at, field)
  Symbol { left: entry.cell.left, top: entry.cell.top, field }
}

// Filtering anywhere in a cell reads its texels and the ring around them. Those are the field's
// own, and then the 0 that `draw` puts around a field.
spec fn shows(texture: Texture, left: Int, top: Int, field: Field) -> Bool {
  Layout { width, height, .. } = field.layout
  1 <= left < texture.width - width
    and 1 <= top < texture.height - height
    and every y in -1..=height {
      every x in -1..=width {
        texture.texel(left + x, top + y)
          == if 0 <= x < width and 0 <= y < height { field.texel(x, y) } else { Texel.gray(0) }
      }
    }
}

proof fn shows_only_its_field(texture: Texture, cells: [AtlasCell], at: Size, field: Field) {
  require at < cells.size, are_separated(cells, texture.width, texture.height)
  require texture.is_blank_outside(cells), texture.holds(cells[at], field.texels)
  require field.layout.width == cells[at].width, field.layout.height == cells[at].height

  claim shows(texture, cells[at].left, cells[at].top, field)

  cell = cells[at]
  prove every y in -1..=cell.height {
    every x in -1..=cell.width {
      cell.has(cell.left + x, cell.top + y)
        or texture.texel(cell.left + x, cell.top + y) == Texel.gray(0)
    }
  }
}

// The longest side of any shape, or 0 if there are none.
pub fn span_of(symbols: [NamedShape]) -> F64 {
  claim every each in symbols { not (each.shape.longer_side() > result) }
  claim symbols.is_empty() or any each in symbols { identical(each.shape.longer_side(), result) }

  symbols.map(each => each.shape.longer_side()).max() else 0.0
}

// Nothing is measured until the atlas is known to fit.
pub fn bake(symbols: [NamedShape], size: Length, width: Length, reach: Reach) -> Atlas
    fails AtlasError {
  claim if fails problem { is_verdict(problem, symbols, size, width, reach) }
  claim if succeeds { is_verdict(none, symbols, size, width, reach) }
  claim if succeeds {
    result.names() == symbols.map(each => each.name) and result.texture().width == width
  }

  claim if succeeds {
    every each in symbols {
      result.symbol(each.name) is some(symbol)
        and identical(
          symbol.field,
          bake_in(each.shape, fit(each.shape, span_of(symbols), size, reach)),
        )
    }
  }

  if symbols.is_empty() { fail :no_symbols }
  named = set_of(symbols.map(each => each.name)) catch Repeated { name } {
    fail :repeated_name(name)
  }

  span = span_of(symbols)
  if symbols.first_where(each => each.shape.longer_side() < span / 1000.0) is some(tiny) {
    fail :tiny_shape(tiny.name)
  }

  if size < 2 * reach + 3 { fail :too_small(TooSmall { least_size: 2 * reach + 3 }) }
  layouts = symbols.map(each => fit(each.shape, span, size, reach))
  if layouts.find_where(layout => layout.width + 2 > width) is some(i) {
    fail :too_wide(symbols[i].name)
  }

  packing = pack(layouts, width)
  height = Length.of(packing.height) else fail :too_tall(packing.height)
  fields = List.filled_by(symbols.size, i => bake_in(symbols[i].shape, layouts[i]))
  entries = List.filled_by(symbols.size, i => Entry {
    name: symbols[i].name,
    cell: packing.cells[i],
    origin: layouts[i].origin,
  })

  texture = Texture.of(width, height, packing.cells, fields)
  Atlas { contents: Contents { texture, reach, texel_size: layouts[0].texel_size, entries }, named }
}

// Whether `problem` is the first reason that there is to refuse the symbols, or none if there's
// none. Of the texture's height, this only says that it's no worse than a row for each symbol.
pub spec fn is_verdict(
  problem: AtlasError?,
  symbols: [NamedShape],
  size: Length,
  width: Length,
  reach: Reach,
) -> Bool {
  (names, span) = (symbols.map(each => each.name), span_of(symbols))
  if symbols.is_empty() { return problem is some(:no_symbols) }
  if not are_distinct(names) {
    return problem is some(:repeated_name(name)) and is_first_repeat(name, names)
  }

  if symbols.find_where(each => each.shape.longer_side() < span / 1000.0) is some(i) {
    return problem is some(:tiny_shape(name)) and name == names[i]
  }

  if size < 2 * reach + 3 { return problem is some(:too_small(_)) }
  if symbols.find_where(each => fit(each.shape, span, size, reach).width > width - 2) is some(i) {
    return problem is some(:too_wide(name)) and name == names[i]
  }

  problem is none
    or (problem is some(:too_tall(rows)) and 16_384 < rows <= 1 + symbols.size * (size + 1))
}

// Returns the bytes to save, in the format that README.md gives.
pub fn Atlas.to_bytes(self) -> List<u8> {
  claim spells(result, @contents)

  saving.encode(@contents)
}

// Undoes `to_bytes`.
pub fn Atlas.from_bytes(bytes: [u8]) -> Atlas fails LoadError {
  claim never panics

  claim every atlas: Atlas {
    if spells(bytes, atlas.contents) { succeeds and identical(result.contents, atlas.contents) }
  }

  contents = saving.decode(bytes)
  named = set_of(contents.names()) catch Repeated { name } { fail :repeated_name(name) }
  if not contents.texture.separates(contents.cells()) { fail :not_separated }
  Atlas { contents, named }
}

// A saved atlas loads back exactly as it was.
pub proof fn loads_back(atlas: Atlas) {
  spec loaded = Atlas.from_bytes(atlas.to_bytes())

  claim identical(loaded.contents, atlas.contents) and loaded.names() == atlas.names()
  claim every name: Text { identical(loaded.symbol(name), atlas.symbol(name)) }
}

type Repeated { name: Text }

// Fails with the first name that has come before.
fn set_of(names: [Text]) -> Set<Text> fails Repeated {
  claim succeeds == are_distinct(names)
  claim if succeeds { result.keys() == names }
  claim if fails Repeated { name } { is_first_repeat(name, names) }

  var named = Set<Text>()
  for done, name in names {
    invariant named.keys() == names[..done]

    if not named.add(name) { fail Repeated { name } }
  }

  named
}

pub spec fn are_distinct(names: [Text]) -> Bool {
  every j in 0..names.size {
    every i in 0..j { names[i] != names[j] }
  }
}

pub spec fn is_first_repeat(name: Str, names: [Text]) -> Bool {
  any i in 0..names.size {
    names[i] == name and names[..i].has(name) and are_distinct(names[..i])
  }
}
