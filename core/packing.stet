// Finds a place in a texture for each field.
import ./field { Layout, Length }

// The rectangle of a texture that one symbol's field takes up.
pub data AtlasCell { left: Int, top: Int, width: Length, height: Length }

// The cells are in the order that their fields were given. `height` may be too much for a texture.
pub data Packing { cells: List<AtlasCell>, height: Int }

pub spec fn AtlasCell.has(self, x: Int, y: Int) -> Bool {
  @left <= x < @left + @width and @top <= y < @top + @height
}

// Whether a texel is in it, or in the ring around it.
pub spec fn AtlasCell.is_near(self, x: Int, y: Int) -> Bool {
  @left - 1 <= x <= @left + @width and @top - 1 <= y <= @top + @height
}

// At least one texel separates it from each of a texture's edges.
pub spec fn AtlasCell.is_within(self, width: Int, height: Int) -> Bool {
  1 <= @left and @left + @width < width and 1 <= @top and @top + @height < height
}

// At least one texel separates the two, diagonally too.
pub spec fn AtlasCell.is_apart_from(self, other: AtlasCell) -> Bool {
  @left + @width < other.left
    or other.left + other.width < @left
    or @top + @height < other.top
    or other.top + other.height < @top
}

pub spec fn are_separated(cells: [AtlasCell], width: Int, height: Int) -> Bool {
  every i, cell in cells {
    cell.is_within(width, height)
      and every j, other in cells { i == j or cell.is_apart_from(other) }
  }
}

// Sets the cells in rows, tallest first, and starts a new row whenever the next doesn't fit.
pub fn pack(layouts: [Layout], width: Length) -> Packing {
  require layouts.all(layout => layout.width + 2 <= width)

  claim result.cells.size == layouts.size and every i, cell in result.cells {
    cell.width == layouts[i].width and cell.height == layouts[i].height
  }

  claim result.height >= 1 and are_separated(result.cells, width, result.height)
  claim every tallest: Length {
    if layouts.all(layout => layout.height <= tallest) {
      result.height <= 1 + layouts.size * (tallest + 1)
    }
  }

  var order = List.filled_by(layouts.size, i => i)
  order.sort_by_int(i => -layouts[i].height)

  // A cell's `left` is 0 until it's placed.
  var cells =
    layouts.map(each => AtlasCell { left: 0, top: 0, width: each.width, height: each.height })
  var left = 1, top = 1, height = 1
  for turn, i in order {
    invariant 1 <= left <= width and 1 <= top <= height <= 1 + turn * 16_385

    invariant every tallest: Length {
      if layouts.all(layout => layout.height <= tallest) { height <= 1 + turn * (tallest + 1) }
    }

    invariant every earlier in 0..turn { cells[order[earlier]].left > 0 }
    invariant every k, cell in cells {
      if cell.left != 0 {
        cell.is_within(width, height)
          and (cell.left + cell.width < left or cell.top + cell.height < top)
          and every j, other in cells { j == k or other.left == 0 or cell.is_apart_from(other) }
      }
    }

    if left + cells[i].width >= width { (left, top) = (1, height) }
    cells[i] = AtlasCell { ..cells[i], left, top }
    left += cells[i].width + 1
    height = max(height, top + cells[i].height + 1)
  }

  Packing { cells, height }
}
