import vectors { vec2 }
import ./field { Layout }

// Its texels count up from `first`.
fn numbered(cell: Cell, first: u8) -> Field {
  Field {
    layout: Layout {
      width: cell.width,
      height: cell.height,
      reach: 0,
      origin: vec2(0.0, 0.0),
      texel_size: 1.0,
    },
    texels: List.filled_by(cell.width * cell.height, i => Texel.gray(first + u8(i))),
  }
}

test "each field goes in its cell, row by row, and comes back out" {
  cells = [
    Cell { left: 4, top: 1, width: 1, height: 3 },
    Cell { left: 1, top: 2, width: 2, height: 2 },
  ]
  fields = [numbered(cells[0], 1), numbered(cells[1], 4)]
  texture = Texture.of(6, 5, cells, fields)
  expect texture.texels.chunks(6).map(row => row.map(texel => "{texel.red}").join(""))
    == ["000000", "000010", "045020", "067030", "000000"]
  expect texture.cut(cells[0]) == fields[0].texels and texture.cut(cells[1]) == fields[1].texels
}

test "a texture's bytes are its channels, in order" {
  texels = [Texel { red: 1, green: 2, blue: 3 }, Texel { red: 4, green: 5, blue: 6 }]
  expect Texture { width: 1, height: 2, texels: copy texels }.rgb() == [1, 2, 3, 4, 5, 6]
}
