import ./curves { Outline, curves_of }
import ./samples { Doodle, plain_distance, plain_points, rectangle }
import ./svg_path

fn followed(outline: Outline) -> List<Point> {
  curves = curves_of(outline)
  grid = Grid.around(curves) else return [outline.start]
  grid.polygon(curves).map(node => grid.to_shape(node.point()))
}

test "a polygon keeps its own corners" {
  expect followed(rectangle(-1.0, 2.0, 3.0, 4.0))
    == [vec2(3.0, 2.0), vec2(3.0, 4.0), vec2(-1.0, 4.0), vec2(-1.0, 2.0)]
}

test "chords stay within an 8,000th of the shape's size from its curves" (doodle: Doodle) {
  polygon = followed(doodle.outline())
  expect plain_points(doodle.outline(), 7)
    .all(point => plain_distance(polygon, point) <= 8.0 / 8000.0)
}

test "a smooth outline turns gently at every joint, even where it's tiny" {
  radius = each(0.5, 0.002)
  path =
    "M0 0H1a{radius} {radius} 0 0 1 0 {2.0 * radius}H0a{radius} {radius} 0 0 1 0 {-2.0 * radius}"
  polygon = followed(svg_path.parse(path)[0])
  for i, point in polygon {
    next = polygon[(i + 1) % polygon.size]
    (before, after) = (next - point, polygon[(i + 2) % polygon.size] - next)
    expect before.cross(after).atan2(before.dot(after)).abs().to_degrees() <= 4.0
  }
}
