type Lane = Int where 0 <= it < lanes
type Tenths = Int where 0 <= it <= 10

// In 256ths of a level, at a point that's in texels from the cell's top left corner.
fn plain_median(corners: [Texel; 4], x: F64, y: F64) -> F64 {
  var levels = [0.0; 3]
  for c, texel in corners {
    weight = (if c % 2 == 0 { 1.0 - x } else { x }) * if c < 2 { 1.0 - y } else { y }
    for i, level in [texel.red, texel.green, texel.blue] { levels[i] += weight * F64(level) }
  }

  levels.sort_by(level => level)
  levels[1] * 256.0
}

test "the median is nowhere in a square below its bound, and is near it at the center" (
  corners: [Texel; 4],
  divided: Lane?,
  k: Lane,
  place: (Tenths, Tenths),
) {
  tile = if divided is some(square) { Tile.in_square(square) } else { whole_cell }
  (x, y) = (F64(tile.center(k).0), F64(tile.center(k).1))
  (side, least) = (F64(tile.step) / F64(parts), F64(tile.least_medians(corners)[k]))
  (dx, dy) = (side * F64(place.0 - 5) / 10.0, side * F64(place.1 - 5) / 10.0)
  expect dx.hypot(dy) <= F64(tile.radius())
  expect plain_median(corners, x + dx, y + dy) >= least - 1e-6
  expect plain_median(corners, x, y) <= least + side * 255.0 * 256.0
}

test "the bound is exact where two channels cross, even in the middle of a square" {
  (left, right) =
    (Texel { red: 255, green: 140, blue: 110 }, Texel { red: 255, green: 60, blue: 190 })
  expect whole_cell.least_medians([left, right, left, right])[..4]
    == [125 * 256, 130 * 256, 150 * 256, 170 * 256]
}
