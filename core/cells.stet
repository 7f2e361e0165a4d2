// A cell is the square between four texels' centers, over which filtering mixes just those four.
import ./field { Layout, Texel, texel_at }

// Filtering reads a ring of far outside texels around the field, so the first cell is at -1.
pub type Index = Int where -1 <= it < 16_384

// A cell goes by the position of its top left texel.
pub data Cell { x: Index, y: Index }

// Whether all four of the cell's corners are in the field.
pub inline fn Cell.is_in(self, layout: Layout) -> Bool {
  0 <= @x < layout.width - 1 and 0 <= @y < layout.height - 1
}

// The top two and then the bottom two, each from left to right.
pub inline fn Cell.corners(self, texels: [Texel], layout: Layout) -> [Texel; 4] {
  require texels.size == layout.width * layout.height

  // Nearly every cell is like this, and one test is quicker than four.
  if @is_in(layout) {
    at = @y * layout.width + @x
    return [texels[at], texels[at + 1], texels[at + layout.width], texels[at + layout.width + 1]]
  }

  [
    texel_at(@x, @y, texels, layout),
    texel_at(@x + 1, @y, texels, layout),
    texel_at(@x, @y + 1, texels, layout),
    texel_at(@x + 1, @y + 1, texels, layout),
  ]
}
