// Splits lines where they meet, by snap rounding.
//
// Lines seldom cross exactly at a node, and moving a crossing to one can make new crossings. So
// each line is bent through every node of interest whose grid square it passes through. That's
// known to leave no crossings at all (Hobby, 1999), and it needs only exact arithmetic.
import ./bounds_tree { Bounds, BoundsTree }
import ./grid { Coordinate, Node }

// Rounding moves a node and a line's ends by under 1 unit each, so a node that was on a line is
// now well within this many of it.
const crack_width = 2.0

pub data Link { from: Node, to: Node }

pub fn Link.bounds(self) -> Bounds { Bounds.of(@from, @to) }

pub fn Link.reversed(self) -> Link { Link { from: @to, to: @from } }

// Positive if the node is on the link's right, as seen with y growing downward, and 0 if it's in
// line with the link.
pub fn Link.side_of(self, node: Node) -> Int {
  (@to.x - @from.x) * (node.y - @from.y) - (@to.y - @from.y) * (node.x - @from.x)
}

// Bends each link of some closed chains through the nodes that were on it before they were rounded.
// Otherwise a hairline crack could open where one outline stands on another's slanted side.
pub fn close_cracks(links: [Link]) -> List<Link> {
  tree = BoundsTree.new(links.map(link => Bounds.of(link.from, link.from).widened(crack_width)))
  var bent = List<Link>(), found = List<Size>(), stops = List<Node>()
  for link in links {
    tree.search(edit found, bounds => link.is_near(bounds))
    stops.clear()
    for i in found {
      if link.grazes(links[i].from) { stops.push(links[i].from) }
    }

    stops.sort_by(node => link.progress_to(node))
    var at = link.from
    for node in stops {
      bent.push(Link { from: at, to: node })
      at = node
    }

    bent.push(Link { from: at, to: link.to })
  }

  bent
}

// How far along the link a node is, times the link's length.
fn Link.progress_to(self, node: Node) -> Int {
  (@to.x - @from.x) * (node.x - @from.x) + (@to.y - @from.y) * (node.y - @from.y)
}

fn Link.grazes(self, node: Node) -> Bool {
  length_squared = @progress_to(@to)
  0 < @progress_to(node) < length_squared
    and F64(@side_of(node).abs()) <= crack_width * F64(length_squared).sqrt()
}

// Replaces each link of some closed chains with a run of links between the same ends. Any two links
// of the result either join the same nodes, or share at most an end. None has a length of 0.
pub fn untangle(links: [Link]) -> List<Link> {
  nodes = nodes_of_interest(links)
  tree = BoundsTree.new(nodes.map(node => Bounds.of(node, node)))
  var untangled = List<Link>(), found = List<Size>(), stops = List<Node>()
  for link in links {
    tree.search(edit found, bounds => link.is_near(bounds))
    stops.clear()
    for i in found {
      if link.passes_square_of(nodes[i]) { stops.push(nodes[i]) }
    }

    stops.sort_by(node => link.steps_to(node))
    for i in 1..stops.size { untangled.push(Link { from: stops[i - 1], to: stops[i] }) }
  }

  untangled
}

// Grows by 1 for each step across or down that goes the link's way.
fn Link.steps_to(self, node: Node) -> Int {
  (@to.x - @from.x).sign() * node.x + (@to.y - @from.y).sign() * node.y
}

// Returns the links' ends and the nodes nearest to their crossings, once each.
fn nodes_of_interest(links: [Link]) -> List<Node> {
  tree = BoundsTree.new(links.map(link => link.bounds()))
  var nodes = Set<Node>(), found = List<Size>()
  for i, link in links {
    nodes.add(link.from)
    tree.search(edit found, bounds => link.is_near(bounds))
    for other in found {
      if other < i and crossing(link, links[other]) is some(node) { nodes.add(node) }
    }
  }

  nodes.keys()
}

// Returns none if the links only touch, since one of them then has an end there.
fn crossing(a: Link, b: Link) -> Node? {
  (before, after) = (b.side_of(a.from), b.side_of(a.to))
  if before.sign() * after.sign() >= 0 { return none }
  if a.side_of(b.from).sign() * a.side_of(b.to).sign() >= 0 { return none }

  (part, whole) = (before.abs(), before.abs() + after.abs())
  Node { x: part_way(a.from.x, a.to.x, part, whole), y: part_way(a.from.y, a.to.y, part, whole) }
}

// Rounds a half up, to agree with `passes_square_of`.
fn part_way(from: Coordinate, to: Coordinate, part: Size, whole: Size) -> Coordinate {
  require part <= whole, whole > 0

  scaled = i128(from) * (whole - part) + i128(to) * part
  Int((2 * scaled + whole) / (2 * whole))
}

// A node's square is one unit wide, and includes its top and left sides but not the other two.
fn Link.passes_square_of(self, node: Node) -> Bool {
  (dx, dy) = (@to.x - @from.x, @to.y - @from.y)
  twice_side = 2 * @side_of(node)
  meets_top_left = twice_side == dx - dy
  @bounds().overlaps(Bounds.of(node, node))
    and (twice_side.abs() < dx.abs() + dy.abs() or meets_top_left)
}

// True if the link passes through the bounds or the square of a node in them, and sometimes if it
// only comes close.
fn Link.is_near(self, bounds: Bounds) -> Bool {
  if not @bounds().overlaps(bounds) { return false }
  along = @to.point() - @from.point()
  across = along.perpendicular().abs().dot(bounds.size() / 2.0 + 1.0)
  along.cross(bounds.center() - @from.point()).abs() <= across
}

// Returns the sides of a polygon.
pub fn links_of(corners: [Node]) -> List<Link> {
  claim result.size == corners.size

  List.filled_by(corners.size, i => Link { from: corners[i], to: corners[(i + 1) % corners.size] })
}
