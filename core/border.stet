// Finds the border that a filled shape really shows.
//
// Outlines may overlap, cross themselves or run either way. A distance to a line that's buried in
// the shape would show as a seam, and a crossing can be a corner that no outline has.
import vectors { vec2 }
import ./bounds_tree { Bounds, BoundsTree }
import ./filling { FillRule, is_filled }
import ./grid { Node }
import ./snapping { Link, close_cracks, links_of, untangle }

// Nodes that are closer together than this many grid units count as one, since the direction from
// one to the other is mostly rounding.
const weld_distance = grid.span >> 18

// Two runs along one line may be bent through different nodes, which leaves a sliver between them.
// It's under this many grid units wide.
const hairline = 4.0

// Which side of a link is filled, if just one is.
type Filled = right | left | both_or_neither

// Returns loops of at least three nodes, each with the shape on its right.
pub fn trace_border(polygons: [List<Node>], rule: FillRule) -> List<List<Node>> {
  claim result.all(nodes => nodes.size >= 3)

  links = untangle(close_cracks(polygons.flat_map(polygon => links_of(polygon))))
  join(visible_links(links, rule)).map(nodes => weld(nodes)).filter(nodes => nodes.size >= 3)
}

fn visible_links(links: [Link], rule: FillRule) -> List<Link> {
  tree = BoundsTree.new(links.map(link => link.bounds()))
  var exits = Map<Node, Int>()
  for link in links { exits.increment(link.from) }

  var visible = Set<Link>(), filled = Filled.both_or_neither
  for i, link in links {
    // The sides can only change at a junction.
    is_plain_joint = i > 0 and links[i - 1].to == link.from and exits.get(link.from) == 1
    if not is_plain_joint { filled = filled_side(link, links, tree, rule) }
    match filled {
      :right => visible.add(link)
      :left => visible.add(link.reversed())
      :both_or_neither => {}
    }
  }

  visible.keys()
}

// Counts the links that a ray crosses on its way from the left to this link's middle. For a level
// link, the ray comes from above, which is the same with x and y exchanged.
fn filled_side(link: Link, links: [Link], tree: BoundsTree, rule: FillRule) -> Filled {
  require tree.size == links.size

  is_level = link.from.y == link.to.y
  middle = link.bounds().center()
  ray = Bounds {
    low: if is_level { vec2(middle.x, 0.0) } else { vec2(0.0, middle.y) },
    high: middle,
  }

  var found = List<Size>()
  tree.search(edit found, bounds => bounds.overlaps(ray))

  target = if is_level { transposed(link) } else { link }
  var before = 0, along = 0
  for i in found {
    other = if is_level { transposed(links[i]) } else { links[i] }
    (downward, winding) = if other.from.y < other.to.y {
      (other, 1)
    } else {
      (other.reversed(), -1)
    }

    if 2 * downward.from.y <= target.from.y + target.to.y < 2 * downward.to.y {
      side = downward.side_of(target.from) + downward.side_of(target.to)
      if side < 0 { before += winding }
      if side == 0 { along += winding }
    }
  }

  is_near_side_filled = is_filled(rule, before)
  if is_near_side_filled == is_filled(rule, before + along) { return :both_or_neither }
  is_near_side_right = (target.from.y < target.to.y) != is_level
  if is_near_side_filled == is_near_side_right { :right } else { :left }
}

fn transposed(link: Link) -> Link {
  Link { from: Node { x: link.from.y, y: link.from.x }, to: Node { x: link.to.y, y: link.to.x } }
}

// Joins links into loops. At a junction, a loop takes the sharpest right turn, so that it keeps to
// one wedge of the shape.
fn join(links: [Link]) -> List<List<Node>> {
  var exits = Map<Node, List<Link>>()
  for link in links { exits.get_or_insert(link.from, []).push(link) }

  var loops = List<List<Node>>(), unused = Set.of(links)
  for first in links {
    var nodes = List<Node>(), link = first
    while unused.swap_remove(link) {
      decreases unused.size

      nodes.push(link.from)
      link = sharpest_right(link, exits.get(link.to) else [])
    }

    if not nodes.is_empty() { loops.push(nodes) }
  }

  loops
}

fn sharpest_right(link: Link, choices: [Link]) -> Link {
  var best = choices.first() else panic("as many visible links leave a node as reach it")
  for choice in choices[1..] {
    if turns_further_right(link, choice, best) { best = choice }
  }

  best
}

// Compares two different ways to go on from a link, neither of which goes straight back.
fn turns_further_right(link: Link, a: Link, b: Link) -> Bool {
  (a_side, b_side) = (link.side_of(a.to).sign(), link.side_of(b.to).sign())
  if a_side == b_side { b.side_of(a.to) > 0 } else { a_side > b_side }
}

// Leaves out the nodes that are on top of the one before, or at the end of a hairline.
fn weld(nodes: [Node]) -> List<Node> {
  var kept = Deque<Node>()
  for node in nodes {
    while kept.size >= 2 and is_hairpin(kept[kept.size - 2], kept[kept.size - 1], node) {
      _ = kept.pop_back()
    }

    if not (kept.last() is some(last) and is_welded(last, node)) { kept.push_back(node) }
  }

  // The end has to be welded to the start as well.
  while kept.size >= 3 {
    (first, last) = (kept[0], kept[kept.size - 1])
    if is_welded(first, last) or is_hairpin(kept[kept.size - 2], last, first) {
      _ = kept.pop_back()
    } else if is_hairpin(last, first, kept[1]) {
      _ = kept.pop_front()
    } else {
      break
    }
  }

  kept.map(node => node)
}

// Whether a path turns straight back at b, with no real width between its two sides.
fn is_hairpin(a: Node, b: Node, c: Node) -> Bool {
  (back, on) = (a.point() - b.point(), c.point() - b.point())
  back.dot(on) > 0.0 and back.cross(on).abs() <= hairline * max(back.length(), on.length())
}

fn is_welded(a: Node, b: Node) -> Bool { max((a.x - b.x).abs(), (a.y - b.y).abs()) < weld_distance }
