// The symbols that the tests of atlases use.
import sharpcorners { Atlas, NamedShape, Shape, Symbol }

pub fn named(name: Str, path: Str) -> NamedShape {
  NamedShape { name, shape: Shape.new(sharpcorners.parse_svg_path(path)) }
}

pub fn block() -> NamedShape { named("block", "M0 0H100V100H0Z") }

pub fn bar() -> NamedShape { named("bar", "M0 0H45V20H0Z") }

pub fn dot() -> NamedShape { named("dot", "M200 300H204V304H200Z") }

pub fn slab() -> NamedShape { named("slab", "M0 0H1024V1024H0Z") }

pub fn known(atlas: Atlas, name: Str) -> Symbol {
  atlas.symbol(name) else panic("the atlas has that name")
}
