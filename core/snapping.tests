import random

fn node(x: Int, y: Int) -> Node { Node { x, y } }

fn has_inside(link: Link, point: Node) -> Bool {
  link.side_of(point) == 0
    and (point.point() - link.from.point()).dot(point.point() - link.to.point()) < 0.0
}

fn straddles(a: Link, b: Link) -> Bool { a.side_of(b.from).sign() * a.side_of(b.to).sign() < 0 }

test "a bow tie gets a node where it crosses itself" {
  links = untangle(links_of([node(0, 0), node(9, 9), node(9, 0), node(0, 9)]))
  expect links.map(link => (link.from.x, link.from.y))
    == [(0, 0), (5, 5), (9, 9), (9, 0), (5, 5), (0, 9)]
}

// On a small grid, nearly every line is in some awkward position.
test "untangled links still form a chain, and meet only at their ends" {
  size = each(3, 6, 20, grid.span)
  var rng = random.new(size)
  for _ in 0..150 {
    var corners = List<Node>()
    for _ in 0..8 { corners.push(node(rng.below(size), rng.below(size))) }
    links = untangle(links_of(corners))
    expect corners.all(corner => links.any(link => link.from == corner))
    for i, a in links {
      expect a.from != a.to and a.to == links[(i + 1) % links.size].from
      expect not links.any(b => has_inside(a, b.from) or (straddles(a, b) and straddles(b, a)))
    }
  }
}
