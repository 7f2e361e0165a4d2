import math { tau }
import vectors { vec2 }
import ./baking { fit, measured }
import ./curves { Outline }
import ./field { Layout }
import ./samples { backdrop, polar, rectangle }
import ./shape { Shape }

// A square from 0 to 12 with a texel for each unit, so that texel (2, 2) is its first.
fn square() -> (Shape, Layout) {
  shape = Shape.new([rectangle(0.0, 0.0, 12.0, 12.0)])
  (shape, fit(shape, 12.0, 16, 1))
}

// Gives two texels that are side by side the same median, and channels that cross between them.
fn shallow_cells(x: Int, y: Int, median: u8, stray: u8) -> List<(Int, Int)> {
  (shape, layout) = square()
  border = FieldBorder.new(shape, layout)
  var texels = measured(border)
  texels[y * layout.width + x] = Texel { red: median, green: median, blue: stray }
  texels[y * layout.width + x + 1] = Texel { red: median, green: stray, blue: median }
  Inspector.new(border).shallows(texels).map(shallow => (Int(shallow.cell.x), Int(shallow.cell.y)))
}

// Half a texel deep is a level of 153.
test "a dip is a hole in the cells on both sides, however thin, unless it stays deep enough" {
  expect shallow_cells(7, 7, 255, 50) == [(7, 6), (7, 7)]
  expect shallow_cells(7, 7, 255, 52).is_empty()
}

// Row 2 is half a texel inside, and row 3 is just clear.
test "a dip that's near the border is no hole" {
  expect shallow_cells(7, 2, 153, 140).is_empty()
  expect shallow_cells(7, 3, 204, 90) == [(7, 2), (7, 3)]
}

test "a speck is found outside the shape, even beyond the outermost texels" {
  expect shallow_cells(7, 0, 51, 255) == [(7, -1), (7, 0)]
}

type Degrees = Int where 10 <= it <= 170
type SmallReach = Int where 0 <= it <= 8

// Otherwise deepening would change its miter.
test "a corner with nothing near it has no shallow, however narrow" (
  place: (u8, u8),
  direction: u8,
  degrees: Degrees,
  reach: SmallReach,
  is_hole: Bool,
) {
  (tip, middle) = (vec2(F64(place.0), F64(place.1)) / 256.0, tau * F64(direction) / 256.0)
  half = F64(degrees).to_radians() / 2.0
  ends = [middle - half, middle, middle + half].map(angle => tip + polar(angle, 14.0))
  shape = Shape.new(backdrop(is_hole, 20.0) + [Outline.polygon([tip] + ends)], :even_odd)
  layout = fit(shape, 40.0, 42 + 2 * reach, reach)
  border = FieldBorder.new(shape, layout)
  shallows = Inspector.new(border).shallows(measured(border))
  expect shallows.all(
    shallow => (tip - layout.center(shallow.cell.x, shallow.cell.y)).length() > 4.0
  )
}
