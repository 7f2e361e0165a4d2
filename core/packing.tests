import vectors { vec2 }

fn layout_of(width: Length, height: Length) -> Layout {
  Layout { width, height, reach: 0, origin: vec2(0.0, 0.0), texel_size: 1.0 }
}

fn places(packing: Packing) -> List<(Int, Int)> { packing.cells.map(cell => (cell.left, cell.top)) }

test "the tallest goes first, and a row ends when the next has no texel to spare" {
  layouts = [layout_of(5, 5), layout_of(14, 14), layout_of(9, 6)]
  (width, expected, height) = each(
    (32, [(26, 1), (1, 1), (16, 1)], 16),
    (31, [(1, 16), (1, 1), (16, 1)], 22),
    (16, [(1, 23), (1, 1), (1, 16)], 29),
  )

  packing = pack(layouts, width)
  expect places(packing) == expected and packing.height == height
}

test "ties keep the given order" {
  layouts = [layout_of(3, 4), layout_of(9, 4), layout_of(3, 4), layout_of(5, 4)]
  expect places(pack(layouts, 12)) == [(1, 1), (1, 6), (1, 11), (5, 11)]
}

// Deals the fields into rows, one height at a time, and adds the rows up.
fn plain_height(layouts: [Layout], width: Int) -> Int {
  var rows = List<List<Layout>>()
  for height in reverse 1..=9 {
    for layout in layouts.filter(each => each.height == height) {
      if edit rows.last() is some(row)
          and 1 + row.sum(each => each.width + 1) + layout.width + 1 <= width {
        row.push(layout)
      } else {
        rows.push([layout])
      }
    }
  }

  1 + rows.sum(row => row[0].height + 1)
}

type Side = Int where 1 <= it <= 9
type TextureWidth = Int where 11 <= it <= 40

test "cells are as tall as plain rows, and only its own texels are in or around each" (
  sides: List<(Side, Side)>,
  width: TextureWidth,
) {
  layouts = sides.map(((across, down)) => layout_of(across, down))
  Packing { cells, height } = pack(layouts, width)
  expect height == plain_height(layouts, width)
  expect cells.is_empty() or cells.map(cell => cell.top + cell.height).max() == height - 1

  var owners = List.filled(height, List.filled(width, -1))
  for i, cell in cells {
    expect (cell.width, cell.height) == (layouts[i].width, layouts[i].height)
    for y in cell.top..cell.top + cell.height {
      owners[y][cell.left..cell.left + cell.width].fill(i)
    }
  }

  for i, cell in cells {
    around = owners[cell.top - 1..cell.top + cell.height + 1].flat_map(
      row => row[cell.left - 1..cell.left + cell.width + 1]
    )
    expect around.count(owner => owner == i) == cell.width * cell.height
    expect around.all(owner => owner == i or owner == -1)
  }
}
