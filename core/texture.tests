import vectors { vec2 }
import ./field { Layout }

// Its texels count up from `first`.
fn numbered(cell: AtlasCell, first: u8) -> Field {
  Field {
    layout: Layout {
      width: cell.width,
      height: cell.height,
      reach: 0,
      origin: vec2(0.0, 0.0),
      texel_size: 1.0,
    },
    texels: List.filled_by(cell.width * cell.height, i => Texel.gray(first + u8(i))),
  }
}

test "each field goes in its cell, row by row, and comes back out" {
  cells = [
    AtlasCell { left: 4, top: 1, width: 1, height: 3 },
    AtlasCell { left: 1, top: 2, width: 2, height: 2 },
  ]
  fields = [numbered(cells[0], 1), numbered(cells[1], 4)]
  texture = Texture.of(6, 5, cells, fields)
  expect texture.texels.chunks(6).map(row => row.map(texel => "{texel.red}").join(""))
    == ["000000", "000010", "045020", "067030", "000000"]
  expect texture.cut(cells[0]) == fields[0].texels and texture.cut(cells[1]) == fields[1].texels
}

test "a texture's bytes are its channels, in order" {
  texels = [Texel { red: 1, green: 2, blue: 3 }, Texel { red: 4, green: 5, blue: 6 }]
  expect Texture { width: 1, height: 2, texels: copy texels }.rgb() == [1, 2, 3, 4, 5, 6]
}

type Start = Int where 0 <= it <= 7
type Side = Int where 1 <= it <= 2
type Boxes = List<(Start, Start, Side, Side)> where it.size <= 3

fn texels_in(cell: AtlasCell, ring: Int) -> List<(Int, Int)> {
  var texels = List<(Int, Int)>()
  for y in cell.top - ring..cell.top + cell.height + ring {
    for x in cell.left - ring..cell.left + cell.width + ring { texels.push((x, y)) }
  }

  texels
}

test "cells are separated unless one's ring meets another or leaves the texture, or ink strays" (
  boxes: Boxes,
  ink: (Start, Start)?,
) {
  cells = boxes.map(((left, top, width, height)) => AtlasCell { left, top, width, height })
  var texture = Texture { width: 9, height: 8, texels: List.filled(72, Texel.gray(0)) }
  covered = cells.flat_map(cell => texels_in(cell, 0))
  var expected = cells.all(cell => {
    around = texels_in(cell, 1)
    around.all(((x, y)) => 0 <= x < 9 and 0 <= y < 8)
      and covered.count(texel => around.has(texel)) == cell.width * cell.height
  })

  if ink is some((x, y)) {
    texture.texels[y * 9 + x].blue = 1
    if not covered.has((x, y)) { expected = false }
  }

  expect texture.separates(cells) == expected
}

test "cells that meet only at a corner aren't separated" {
  blank = Texture { width: 7, height: 7, texels: List.filled(49, Texel.gray(0)) }
  (left, top) = (each(1..=5), each(1..=5))
  cells = [
    AtlasCell { left: 3, top: 3, width: 1, height: 1 },
    AtlasCell { left, top, width: 1, height: 1 },
  ]
  expect blank.separates(cells) == (left is 1 | 5 or top is 1 | 5)
}
