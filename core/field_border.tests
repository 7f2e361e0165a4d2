import ./baking { fit }
import ./field { Length }
import ./svg_path

// Returns the number of sides that the shape has, that the field is measured to, and that are close
// to the curves.
fn side_counts(path: Str, size: Length) -> (Int, Int, Int) {
  shape = Shape.new(svg_path.parse(path))
  border = FieldBorder.new(shape, fit(shape, shape.longer_side(), size, 0))
  expect border.close_tracing().chord_error <= 0.25 * border.units_per_texel
  (side_count(shape.tracing), side_count(border.tracing()), side_count(border.close_tracing()))
}

fn side_count(tracing: Tracing) -> Int { tracing.loops.sum(each => each.nodes.size) }

test "a bevel is taken out for a small field, and kept for a large one" {
  expect side_counts("M2 0H4000V4000H0V2Z", 12) == (5, 4, 4)
  expect side_counts("M2 0H4000V4000H0V2Z", 4002) == (5, 5, 5)
}

const slab = "M0 0Q150 3.8 300 0H16382V8H0Z"

test "only a very large field is measured to finer chords" {
  expect side_counts(slab, 64) == (5, 5, 5)
  (own, measured, close) = side_counts(slab, 16_384)
  expect own < measured and measured == close
}

test "finer chords that find a sliver off the field aren't measured to, but are kept" {
  (own, measured, close) = side_counts("{slab}M0 40Q8191 43 16382 40Z", 16_384)
  expect own == measured and measured < close
}
