import random
import ./curves { Point }
import ./samples { plain_distance, plain_winding }

const step = 1 << 20

fn polygon(corners: [(Int, Int)]) -> List<Node> {
  corners.map(((x, y)) => Node { x: x * step, y: y * step })
}

fn square(left: Int, top: Int, size: Int) -> List<Node> {
  polygon([(left, top), (left + size, top), (left + size, top + size), (left, top + size)])
}

// Returns each loop's area in squares of `step`, which is negative for a hole.
fn areas(polygons: [List<Node>], rule: FillRule = :nonzero) -> List<Int> {
  trace_border(polygons, rule)
    .map(nodes => links_of(nodes).sum(link => link.side_of(nodes[0])) / (2 * step * step))
    .sorted()
}

fn points_of(polygons: [List<Node>]) -> List<List<Point>> {
  polygons.map(nodes => nodes.map(node => node.point()))
}

expect areas([square(0, 0, 4)]) == [16]
expect areas([square(0, 0, 4).reversed()]) == [16]
expect areas([square(0, 0, 4), square(0, 0, 4)]) == [16]
expect areas([square(0, 0, 4), square(0, 0, 4).reversed()]) == []
expect areas([square(0, 0, 4), square(2, 2, 4)]) == [28]
expect areas([square(0, 0, 4), square(4, 1, 2).reversed()]) == [20]
expect areas([square(0, 0, 4), square(1, 1, 2)]) == [16]
expect areas([square(0, 0, 4), square(1, 1, 2)], :even_odd) == [-4, 16]
expect areas([square(0, 0, 4), square(1, 1, 2).reversed()]) == [-4, 16]
expect areas([polygon([(0, 0), (4, 4), (4, 0), (0, 4)])]) == [4, 4]
expect areas([polygon([(0, 0), (4, 4), (2, 2)]), []]) == []

test "an outline that just misses its own start gets no extra side" {
  expect trace_border([square(0, 0, 4) + [Node { x: 3, y: 5 }]], :nonzero).map(nodes => nodes.size)
    == [4]
}

test "the border goes once around each filled point, and has the shape on just its right" {
  rule = each(FillRule.all)
  var rng = random.new(1)
  for _ in 0..100 {
    var polygons: List<List<Node>> = [[], []]
    for i in 0..10 {
      polygons[i % 2].push(Node { x: rng.below(6) * step, y: rng.below(6) * step })
    }

    (given, traced) = (points_of(polygons), points_of(trace_border(polygons, rule)))
    for _ in 0..20 {
      point = vec2(rng.float(), rng.float()) * F64(5 * step)
      if given.any(corners => plain_distance(corners, point) < 100.0) { continue }
      is_inside = is_filled(rule, given.sum(corners => plain_winding(corners, point)))
      expect traced.sum(corners => plain_winding(corners, point)) == Int(is_inside)
    }

    for corners in traced {
      for i, from in corners {
        to = corners[(i + 1) % corners.size]
        right = (to - from).perpendicular().normalize_or_zero() * 10.0
        expect [right, -right].map(offset => {
          is_filled(rule, given.sum(each => plain_winding(each, (from + to) / 2.0 + offset)))
        }) == [true, false]
      }
    }
  }
}

test "links that are crowded onto a few nodes still join into loops" {
  rule = each(FillRule.all)
  var rng = random.new(2)
  for _ in 0..200 {
    var corners = List<Node>()
    for _ in 0..12 { corners.push(Node { x: rng.below(12), y: rng.below(12) }) }
    visible = visible_links(untangle(links_of(corners)), rule)
    expect Set.of(join(visible).flat_map(nodes => links_of(nodes))) == Set.of(visible)
  }
}

test "a line that runs to and fro from a square's corner leaves no mark, however it's rounded" {
  (rule, (dx, dy)) = (each(FillRule.all), each((1, 0), (1, 1), (2, 1), (-1, -1), (-2, -1)))
  corners = square(0, 0, 8)
  var rng = random.new(3)
  for _ in 0..40 {
    var nodes = copy corners[..3]
    for _ in 0..6 {
      far = (1 + rng.below(3)) * step
      nodes.push(Node {
        x: corners[2].x + dx * far + rng.below(3) - 1,
        y: corners[2].y + dy * far + rng.below(3) - 1,
      })
    }

    expect trace_border([nodes + corners[2..]], rule).map(border => Set.of(border))
      == [Set.of(corners)]
  }
}
