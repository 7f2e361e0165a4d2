// The symbols that the tests of atlases use.
import sharpcorners { Atlas, NamedShape, Shape, Symbol }
import ../core/samples { Doodle }
import ./pictures { shape_of }

pub fn named(name: Str, path: Str) -> NamedShape { NamedShape { name, shape: shape_of(path) } }

pub fn block() -> NamedShape { named("block", "M0 0H100V100H0Z") }

pub fn bar() -> NamedShape { named("bar", "M0 0H45V20H0Z") }

pub fn dot() -> NamedShape { named("dot", "M200 300H204V304H200Z") }

pub fn star() -> NamedShape { named("star", "M50 0L79.4 90.5L2.4 34.5H97.6L20.6 90.5Z") }

pub fn slab() -> NamedShape { named("slab", "M0 0H1024V1024H0Z") }

pub fn known(atlas: Atlas, name: Str) -> Symbol {
  atlas.symbol(name) else panic("the atlas has that name")
}

pub type Sketches = List<Doodle> where 1 <= it.size <= 5

// Those that enclose no area are left out.
pub fn shapes_of(sketches: Sketches) -> List<NamedShape> {
  var symbols = List<NamedShape>()
  for i, doodle in sketches {
    shape = Shape.new([doodle.outline()]) catch :empty { continue }
    symbols.push(NamedShape { name: "{i}", shape })
  }

  symbols
}
