import codec
import sharpcorners { Atlas, Color, Length, NamedShape, Style, bake_atlas, render }
import ./pictures { outlined }
import ./symbols { Sketches, bar, block, dot, known, named, shapes_of }

fn three() -> Atlas {
  symbols = [NamedShape { ..dot(), name: "" }, block(), NamedShape { ..bar(), name: "♞ b" }]
  bake_atlas(symbols, 14, 128, reach: 1)
}

test "a saved atlas loads back as it was" {
  atlas = three()
  loaded = Atlas.from_bytes(atlas.to_bytes())
  expect loaded == atlas and loaded.to_bytes() == atlas.to_bytes()
  expect loaded.names() == ["", "block", "♞ b"] and loaded.texture() == atlas.texture()

  style = outlined(1.0)
  for name in atlas.names() {
    expect known(loaded, name) == known(atlas, name)
    expect render(known(loaded, name).field, 48, style)
      == render(known(atlas, name).field, 48, style)
  }
}

type SmallSize = Int where 5 <= it <= 9

test "so does an atlas of any shapes" (sketches: Sketches, size: SmallSize, prefix: Text) {
  symbols = shapes_of(sketches).map(each => NamedShape { ..each, name: prefix + each.name })
  atlas = bake_atlas(symbols, size, 20, reach: 1) catch :no_symbols { return }
  expect Atlas.from_bytes(atlas.to_bytes()) == atlas
}

// Two squares of 3 by 3 texels, named "a" and "b", in a texture of 9 by 5.
fn two() -> Atlas {
  bake_atlas([named("a", "M0 0H2V2H0Z"), named("b", "M4 6H6V8H4Z")], 3, 9)
}

const second_entry = 59
const texture_start = 92

test "the format is the one that README.md gives" {
  bytes = two().to_bytes()
  expect codec.hex(bytes[..texture_start])
    == [
      "53434131 0009 0005 0000 4000000000000000 0000000000000002",
      "0001 0001 0003 0003 c000000000000000 c000000000000000 0000000000000001 61",
      "0005 0001 0003 0003 4000000000000000 4010000000000000 0000000000000001 62",
    ].join("").replace(" ", "")
  expect bytes[texture_start..] == two().texture().rgb()
}

test "an atlas that was written by hand loads, with its cell where baking wouldn't set it" {
  header = [
    "53434131 0007 0006 0000 4000000000000000 0000000000000001",
    "0003 0002 0003 0003 c000000000000000 c000000000000000 0000000000000001 61",
  ].join("").replace(" ", "")
  texture = with_bytes(List.filled(3 * 7 * 6, u8(0)), 3 * (3 * 7 + 4), [255, 255, 255])
  bytes = (codec.from_hex(header) else panic("it's hex")) + texture

  atlas = Atlas.from_bytes(bytes)
  symbol = known(atlas, "a")
  expect (symbol.left, symbol.top) == (3, 2) and symbol.field.texels.size == 9
  expect every i, texel in symbol.field.texels { texel.is_inside() == (i == 4) }
  expect atlas.to_bytes() == bytes
}

test "bytes that are cut short at any point, or that run on, are refused" {
  bytes = three().to_bytes()
  for size in 0..bytes.size { expect Atlas.from_bytes(bytes[..size]) fails :cut_short }
  for byte in [u8(0), 1, 255] { expect Atlas.from_bytes(bytes + [byte]) fails :runs_on }
}

fn with_bytes(take bytes: List<u8>, at: Size, changed: [u8]) -> List<u8> {
  bytes[at..at + changed.size].copy_from(changed)
  bytes
}

// With no ink at all, only the cells' places can be at fault.
fn blank_two() -> List<u8> {
  with_bytes(two().to_bytes(), texture_start, List.filled(135, u8(0)))
}

test "a cell that touches another or an edge, or is off the texture, is refused" {
  (left, top) = (u8(each(0..12)), u8(each(0..7)))
  bytes = with_bytes(blank_two(), second_entry, [0, left, 0, top])
  if (left, top) == (5, 1) {
    expect Atlas.from_bytes(bytes).names() == ["a", "b"]
  } else {
    expect Atlas.from_bytes(bytes) fails :not_separated
  }
}

// The bar is moved left by a texel, ink and all, so that it touches the block.
test "two cells that were moved to touch are refused" {
  atlas = three()
  var bytes = atlas.to_bytes()
  start = bytes.size - atlas.texture().rgb().size
  for y in 1..7 {
    at = start + 3 * (y * 128 + 15)
    bytes = with_bytes(bytes, at, copy bytes[at + 3..at + 33])
  }

  entry = start - 32 - "♞ b".size
  expect bytes.be16(entry) == 16
  expect Atlas.from_bytes(with_bytes(bytes, entry, [0, 15])) fails :not_separated
}

test "any channel of any texel outside the cells has to be 0" {
  bytes = two().to_bytes()
  for i in 0..135 {
    (x, y) = (i / 3 % 9, i / 27)
    damaged = with_bytes(bytes, texture_start + i, [1])
    if x % 4 == 0 or y % 4 == 0 {
      expect Atlas.from_bytes(damaged) fails :not_separated
    } else {
      expect Atlas.from_bytes(damaged).to_bytes() == damaged
    }
  }

  // This is between the block and the bar.
  var saved = three().to_bytes()
  saved[saved.size - 3 * 128 * 16 + 3 * (3 * 128 + 15)] = 1
  expect Atlas.from_bytes(saved) fails :not_separated
}

test "each other kind of damage has its own reason" {
  bytes = two().to_bytes()
  expect Atlas.from_bytes(with_bytes(bytes, 3, ['2'])) fails :not_an_atlas
  expect Atlas.from_bytes(with_bytes(bytes, texture_start - 1, ['a'])) fails :repeated_name("a")
  expect Atlas.from_bytes(with_bytes(bytes, texture_start - 1, [0xff])) fails :invalid_name
  for at in [4, 6, 8, 26, 28, 30, 32] {
    expect Atlas.from_bytes(with_bytes(bytes, at, [0x40, 1])) fails :out_of_range
  }

  for at in [4, 6, 30, 32] {
    expect Atlas.from_bytes(with_bytes(bytes, at, [0, 0])) fails :out_of_range
  }
}

test "a huge count, name or texture is refused without making room for it" {
  bytes = two().to_bytes()
  for first in [u8(0), 0x7f, 0xff] {
    expect Atlas.from_bytes(with_bytes(bytes[..texture_start], 18, [first, 0xff])) fails :cut_short
    expect Atlas.from_bytes(with_bytes(bytes, 50, [first, 0xff])) fails :cut_short
  }

  expect Atlas.from_bytes(with_bytes(bytes, 4, [0x40, 0, 0x40, 0])) fails :cut_short
}

type Offset = Int where 0 <= it < texture_start + 135

test "whatever loads from damaged bytes can be drawn" (damage: [(Offset, u8); 2]) {
  var bytes = two().to_bytes()
  for (at, byte) in damage { bytes[at] = byte }
  atlas = Atlas.from_bytes(bytes) catch _ { return }
  for name in atlas.names() {
    expect render(known(atlas, name).field, 8, Style { fill: Color.hex(0) }).pixels.size > 0
  }
}
