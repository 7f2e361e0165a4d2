// A bitmap that holds many fields, each in its own cell.
import ./field { Field, Length, Texel, are_bytes_of, bytes_of }
import ./packing { AtlasCell, are_separated }

// The texels go row by row, from the top left.
pub data Texture { width: Length, height: Length, texels: List<Texel> }
  where texels.size == width * height

pub fn Texture.texel(self, x: Int, y: Int) -> Texel {
  require 0 <= x < @width, 0 <= y < @height

  @texels[y * @width + x]
}

// Returns three bytes for each texel, with nothing between the rows, to upload.
pub fn Texture.rgb(self) -> List<u8> {
  claim are_bytes_of(result, @texels)

  bytes_of(@texels)
}

// Whether these are the cell's texels, row by row.
internal spec fn Texture.holds(self, cell: AtlasCell, texels: [Texel]) -> Bool {
  cell.is_within(@width, @height)
    and texels.size == cell.width * cell.height
    and every y in 0..cell.height {
      every x in 0..cell.width {
        @texel(cell.left + x, cell.top + y) == texels[y * cell.width + x]
      }
    }
}

proof fn same_texel(texture: Texture, cell: AtlasCell, a: [Texel], b: [Texel], x: Int, y: Int) {
  require texture.holds(cell, a), texture.holds(cell, b), 0 <= x < cell.width, 0 <= y < cell.height

  claim a[y * cell.width + x] == b[y * cell.width + x]
}

// A cell holds only one list of texels.
pub proof fn holds_one(texture: Texture, cell: AtlasCell, a: [Texel], b: [Texel]) {
  about texture.holds(cell, a), texture.holds(cell, b)

  claim if texture.holds(cell, a) and texture.holds(cell, b) { a == b }

  if texture.holds(cell, a) and texture.holds(cell, b) {
    prove every i in 0..a.size { a[i] == b[i] } by {
      spec (x, y) = (i % cell.width, i / cell.width)

      same_texel(texture, cell, a, b, x, y)
    }
  }
}

internal spec fn Texture.is_blank_outside(self, cells: [AtlasCell]) -> Bool {
  every y in 0..@height {
    every x in 0..@width {
      @texel(x, y) == Texel.gray(0) or any cell in cells { cell.has(x, y) }
    }
  }
}

// Puts each field in its cell of a blank texture.
internal fn Texture.of(
  width: Length,
  height: Length,
  cells: [AtlasCell],
  fields: [Field],
) -> Texture {
  proved require are_separated(cells, width, height)
  proved require fields.size == cells.size
    and every i, cell in cells { fields[i].texels.size == cell.width * cell.height }

  claim result.width == width and result.height == height
  claim every i, cell in cells { result.holds(cell, fields[i].texels) }
  claim result.is_blank_outside(cells)

  var texture = Texture { width, height, texels: List.filled(width * height, Texel.gray(0)) }
  for done, cell in cells {
    // The cells are apart, so no field is pasted over an earlier one.
    invariant every i in 0..done { texture.holds(cells[i], fields[i].texels) }

    texture.paste(cell, fields[done].texels)
  }

  texture
}

fn Texture.paste(edit self, cell: AtlasCell, texels: [Texel]) {
  proved require cell.is_within(@width, @height) and texels.size == cell.width * cell.height

  claim @width == old @width and @height == old @height
  claim @holds(cell, texels)
  claim every y in 0..@height {
    every x in 0..@width { cell.has(x, y) or @texel(x, y) == (old self).texel(x, y) }
  }

  for row in 0..cell.height {
    // The cell's rows above this one have been pasted, and nothing else has changed.
    invariant every y in 0..@height {
      every x in 0..@width {
        @texel(x, y)
          == if cell.has(x, y) and y < cell.top + row {
            texels[(y - cell.top) * cell.width + x - cell.left]
          } else {
            (old self).texel(x, y)
          }
      }
    }

    start = (cell.top + row) * @width + cell.left
    @texels[start..start + cell.width].copy_from(texels[row * cell.width..(row + 1) * cell.width])
  }
}

// Returns a copy of a cell's texels.
internal fn Texture.cut(self, cell: AtlasCell) -> List<Texel> {
  proved require cell.is_within(@width, @height)

  claim @holds(cell, result)

  var texels = List<Texel>()
  texels.reserve(cell.width * cell.height)
  for row in 0..cell.height {
    start = (cell.top + row) * @width + cell.left
    texels.extend(@texels[start..start + cell.width])
  }

  texels
}

// Whether blank texels separate the cells from each other and from the edges, and fill the rest.
// However many cells there are, its time grows only with the texture's area.
internal fn Texture.separates(self, cells: [AtlasCell]) -> Bool {
  claim result == (are_separated(cells, @width, @height) and @is_blank_outside(cells))

  var taken = Mask { width: @width, height: @height, bits: List.filled(@texels.size, false) }
  for done, cell in cells {
    invariant are_separated(cells[..done], @width, @height)
    invariant every y in 0..@height {
      every x in 0..@width {
        taken.has(x, y) == any i in 0..done { cells[i].has(x, y) }
      }
    }

    if not (1 <= cell.left < @width - cell.width and 1 <= cell.top < @height - cell.height) {
      return false
    }

    if taken.touches(cell) { return false }

    // If an earlier cell weren't apart from this one, (x, y) would be in it, and in this one's
    // ring.
    prove every i in 0..done { cells[i].is_apart_from(cell) } by {
      spec x = max(cells[i].left, cell.left - 1)
      spec y = max(cells[i].top, cell.top - 1)

      prove cells[i].is_apart_from(cell) or (cells[i].has(x, y) and cell.is_near(x, y))
    }

    taken.add(cell)
  }

  for y in 0..@height {
    for x in 0..@width {
      if not taken.has(x, y) and @texel(x, y) != Texel.gray(0) { return false }
    }
  }

  true
}

// A set of a texture's texels.
type Mask { width: Length, height: Length, bits: List<Bool> } where bits.size == width * height

fn Mask.has(self, x: Int, y: Int) -> Bool {
  require 0 <= x < @width, 0 <= y < @height

  @bits[y * @width + x]
}

// Whether it has any texel of the cell, or of the ring around that.
fn Mask.touches(self, cell: AtlasCell) -> Bool {
  proved require cell.is_within(@width, @height)

  claim result != every y in 0..@height {
    every x in 0..@width { not (cell.is_near(x, y) and @has(x, y)) }
  }

  for y in cell.top - 1..cell.top + cell.height + 1 {
    for x in cell.left - 1..cell.left + cell.width + 1 {
      if @has(x, y) { return true }
    }
  }

  false
}

fn Mask.add(edit self, cell: AtlasCell) {
  proved require cell.is_within(@width, @height)

  claim @width == old @width and @height == old @height
  claim every y in 0..@height {
    every x in 0..@width { @has(x, y) == ((old self).has(x, y) or cell.has(x, y)) }
  }

  for row in cell.top..cell.top + cell.height {
    invariant every y in 0..@height {
      every x in 0..@width {
        @has(x, y) == ((old self).has(x, y) or (cell.has(x, y) and y < row))
      }
    }

    start = row * @width + cell.left
    @bits[start..start + cell.width].fill(true)
  }
}
