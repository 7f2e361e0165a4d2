import sharpcorners {
  Atlas, AtlasError, Field, NamedShape, Shape, Symbol, Texel, TooSmall, bake, bake_atlas,
}
import vectors { vec2 }
import ./pictures { drawn, outlined, red }
import ./symbols { Sketches, bar, block, dot, known, named, shapes_of, slab }

fn three(width: sharpcorners.Length = 128) -> Atlas {
  bake_atlas([dot(), block(), bar()], 14, width, reach: 1)
}

test "each symbol has the fewest texels of one size, and the longest is as it would be alone" {
  atlas = three()
  expect atlas.names() == ["dot", "block", "bar"]
  for (name, width, height, origin) in [
    ("block", 14, 14, vec2(-20.0, -20.0)),
    ("bar", 9, 6, vec2(-22.5, -20.0)),
    ("dot", 5, 5, vec2(177.0, 277.0)),
  ] {
    layout = known(atlas, name).field.layout
    expect (layout.width, layout.height, layout.reach) == (width, height, 1)
    expect layout.texel_size.is_near(10.0, 0.001) and (layout.origin - origin).length() < 0.001
  }

  expect known(atlas, "block").field == bake(block().shape, 14, reach: 1)
  expect every i, texel in known(atlas, "dot").field.texels { texel.is_inside() == (i == 12) }
}

test "a name has to be exact" { expect three().symbol(each("Dot", "dot ", "do", "")) is none }

test "a long symbol and a short one have outlines of the same weight" {
  (name, middle) = each(("block", 50), ("bar", 22))
  image = drawn(known(three(), name).field, outlined(1.0), 1.0, vec2(30.0, 30.0), 160)
  expect 9
    <= List.filled_by(30, y => image.color_at(30 + middle, y)).count(color => color == red)
    <= 11
}

// Filters a bitmap at a point that's given in quarters of a texel from its corner. Each channel is
// in sixteenths of a level, so that it's exact.
fn bilinear(u: Int, v: Int, texel_at: fn(Int, Int) -> Texel) -> [Int; 3] {
  (x, y) = ((u - 2).floor_div(4), (v - 2).floor_div(4))
  (across, down) = ((u - 2).floor_mod(4), (v - 2).floor_mod(4))
  var sums = [0; 3]
  for (dx, dy) in [(0, 0), (1, 0), (0, 1), (1, 1)] {
    weight = (if dx == 0 { 4 - across } else { across }) * (if dy == 0 { 4 - down } else { down })
    texel = texel_at(x + dx, y + dy)
    for c, level in [texel.red, texel.green, texel.blue] { sums[c] += weight * Int(level) }
  }

  sums
}

fn texel_or_blank(field: Field, x: Int, y: Int) -> Texel {
  if 0 <= x < field.layout.width and 0 <= y < field.layout.height {
    field.texel(x, y)
  } else {
    Texel.gray(0)
  }
}

// Goes by the bytes that would be uploaded.
fn expect_only_its_fields(atlas: Atlas) {
  (rgb, width) = (atlas.texture().rgb(), atlas.texture().width)
  uploaded = rgb.chunks(3).map(bytes => Texel { red: bytes[0], green: bytes[1], blue: bytes[2] })
  var expected = List.filled(width * atlas.texture().height, Texel.gray(0))
  for name in atlas.names() {
    Symbol { left, top, field } = known(atlas, name)
    for i, texel in field.texels {
      expected[(top + i / field.layout.width) * width + left + i % field.layout.width] = texel
    }

    for v in 0..=4 * field.layout.height {
      for u in 0..=4 * field.layout.width {
        expect bilinear(4 * left + u, 4 * top + v, (x, y) => uploaded[y * width + x])
          == bilinear(u, v, (x, y) => texel_or_blank(field, x, y))
      }
    }
  }

  expect uploaded == expected
}

test "a symbol looks the same from the texture as from its field, right to its cell's rim" {
  (width, height) = each((32, 16), (16, 29))
  atlas = three(width)
  expect (atlas.texture().width, atlas.texture().height) == (width, height)
  expect_only_its_fields(atlas)
}

type Room = Int where 1 <= it <= 6
type SmallReach = Int where 0 <= it <= 1
type Spare = Int where 2 <= it <= 20

test "any shapes get fields at one scale, which are all that the texture has" (
  sketches: Sketches,
  room: Room,
  reach: SmallReach,
  spare: Spare,
) {
  symbols = shapes_of(sketches)
  lengths = symbols.map(each => each.shape.size().max_abs_component())
  span = lengths.max() else return
  size = room + 2 * reach + 2
  atlas = bake_atlas(symbols, size, size + spare, reach)
  expect atlas.names() == symbols.map(each => each.name)
  expect_only_its_fields(atlas)
  for i, NamedShape { name, shape } in symbols {
    field = known(atlas, name).field
    expect field.layout.texel_size == span / F64(room)
    expect lengths[i] < span or field == bake(shape, size, reach)

    in_texels = shape.size() / field.layout.texel_size
    for (texels, length) in [
      (field.layout.width, in_texels.x),
      (field.layout.height, in_texels.y),
    ] {
      expect F64(texels - 2 * reach - 2) == max((length - 0.001).ceil(), 1.0)
    }
  }
}

fn speck() -> NamedShape { named("speck", "M0 0H1V1H0Z") }

fn blocks(count: Size) -> List<NamedShape> {
  shape = block().shape
  List.filled_by(count, i => NamedShape { name: "{i}", shape })
}

expect bake_atlas([], 14, 128) fails :no_symbols
expect bake_atlas([block(), bar(), block()], 14, 128) fails :repeated_name("block")
expect bake_atlas([slab(), speck()], 14, 128) fails :tiny_shape("speck")
expect bake_atlas([block(), speck()], 14, 128).names() == ["block", "speck"]
expect bake_atlas([block()], 4, 128, reach: 1) fails :too_small(TooSmall { least_size: 5 })
expect three(15) fails :too_wide("block")

test "a shape of just a thousandth of the span is baked" {
  expect bake_atlas([named("long", "M0 0H1000V1H0Z"), speck()], 3, 128).names().size == 2
  expect bake_atlas([named("long", "M0 0H7V1H0Z"), named("short", "M0 0H.007V.001H0Z")], 3, 128)
      .names().size
    == 2
}

test "a texture may be 16,384 texels high, and no more" {
  expect bake_atlas(blocks(1093), 14, 16) fails :too_tall(16_396)
  texture = bake_atlas(blocks(1092), 14, 16).texture()
  expect (texture.width, texture.height) == (16, 16_381)

  post = [named("post", "M0 0H1V20000H0Z")]
  expect bake_atlas(post, 16_382, 5).texture().height == 16_384
  expect bake_atlas(post, 16_383, 5) fails :too_tall(16_385)
}

test "of several reasons the first is given, with the first symbol at fault" {
  mote = named("mote", "M0 0H.5V.5H0Z")
  expect bake_atlas([], 1, 1) fails :no_symbols
  expect bake_atlas([slab(), speck(), speck(), slab()], 1, 1) fails :repeated_name("speck")
  expect bake_atlas([speck(), mote, slab()], 1, 1) fails :tiny_shape("speck")
  expect bake_atlas([bar(), block()], 2, 1) fails :too_small(_)
  expect bake_atlas([dot(), bar(), block()], 14, 8) fails :too_wide("bar")
  expect bake_atlas([block()], 16_384, 16_384) fails :too_wide("block")
}

test "an atlas that's far too tall is refused before anything is baked" {
  expect bake_atlas(blocks(100), 16_382, 16_384) fails :too_tall(1_638_301)
}

test "a refusal says which symbol it's about" {
  expect "{AtlasError.too_wide("block")}" == `the field for "block" is too wide for the texture`
}
