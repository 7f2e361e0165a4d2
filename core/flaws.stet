// Takes the tiny flaws out of a border, such as the flat that's left where a path misses its start.
//
// A side gets channels of its own however short it is, and carries them straight on past its ends.
// So one that's far too small to see would still cut its corner off, or give it a horn.
//
// All of a flaw is within some radius of its corner. Lengths here are in grid units, and limits are
// in those radii.
import vectors { vec2 }
import ./bounds_tree { Bounds, BoundsTree, bounds_of }
import ./curves { Point, between }
import ./grid { Node }

// Two points of a flaw may be this far apart.
const flaw_width = 2.0

// The sides of a narrow tip may meet this far from its flaw. Sides that are nearer to parallel than
// that are a stroke's, and its end stays.
const furthest_meeting = 8.0

// No flaw is longer than this, even with the sliver that's left where its sides cross.
const flaw_length = furthest_meeting + flaw_width

// These are the tangents of a sharp corner's turn, of the largest between a curve's chords, and of
// one that's too small to tilt a miter.
const sharp_slope = 1.0 / 7.0
const chord_slope = 1.0 / 14.0
const least_slope = 1.0 / 200.0

// A node's place in its polygon, on the first or the second time round.
type Position = Int where 0 <= it <= 1 << 57

// Returns the polygons as they'd be with plain corners, or none if they have no flaw.
pub fn without_flaws(polygons: [List<Node>], radius: F64) -> List<List<Node>>? {
  require polygons.all(nodes => nodes.size >= 3)

  claim if result is some(tidy) { tidy.all(nodes => nodes.size >= 3) }

  // Where a flaw runs on into the short chords of a tight curve, only its sharp turns mark it out.
  var tidy = List<List<Node>>()
  for nodes in without_corner_specks(polygons, radius) {
    tidy.push(
      if is_speck(nodes, radius) {
        nodes
      } else {
        with_plain_corners(with_plain_corners(nodes, least_slope, radius), sharp_slope, radius)
      }
    )
  }

  if tidy == polygons { none } else { tidy }
}

// Whether the polygon has a side that's short enough to be part of a flaw. Most have none.
pub fn has_tiny_side(nodes: [Node], radius: F64) -> Bool {
  for i, node in nodes {
    if (node_at(nodes, i + 1) - node.point()).length_squared() <= (flaw_width * radius).powi(2) {
      return true
    }
  }

  false
}

fn is_speck(nodes: [Node], radius: F64) -> Bool {
  require not nodes.is_empty()

  bounds_of(nodes).size().max_abs_component() <= flaw_length * radius
}

// The positions go round and round the polygon.
fn node_at(nodes: [Node], position: Int) -> Point {
  require not nodes.is_empty()

  nodes[position.floor_mod(nodes.size)].point()
}

fn turns_over(before: Point, after: Point, slope: F64) -> Bool {
  before.cross(after).abs() > slope * before.dot(after)
}

fn turns_at(nodes: [Node], position: Int, slope: F64) -> Bool {
  require not nodes.is_empty()

  i = position.floor_mod(nodes.size)
  turns_over(
    node_at(nodes, i) - node_at(nodes, i - 1),
    node_at(nodes, i + 1) - node_at(nodes, i),
    slope,
  )
}

// A node at which a polygon turns, and the length of the path to it from the last such node.
type Bend { position: Position, run_up: F64 }

// They start after the longest run, so that no flaw has bends at both ends of the list.
fn bends_of(nodes: [Node], slope: F64) -> List<Bend> {
  var bends = List<Bend>(), run_up = 0.0
  for position, node in nodes {
    // They're all from the first time round. Without this, `stet add` counts a guard.
    invariant bends.all(bend => bend.position < nodes.size)

    run_up += (node.point() - node_at(nodes, position - 1)).length()
    if turns_at(nodes, position, slope) {
      bends.push(Bend { position, run_up: replace(edit run_up, 0.0) })
    }
  }

  if edit bends.first() is some(first) { first.run_up += run_up }
  start = bends.find_max_by(bend => bend.run_up) else return []
  bends[start..] + bends[..start].map(bend => Bend { ..bend, position: bend.position + nodes.size })
}

// The nodes from `first` to `last` stand for a plain corner at `tip`.
type Flaw { first: Position, last: Position, tip: Point }

// A flaw is a huddle of bends, with none just before it or just after it.
fn flaws_in(nodes: [Node], slope: F64, radius: F64) -> List<Flaw> {
  require not nodes.is_empty()

  bends = bends_of(nodes, slope)
  var flaws = List<Flaw>()
  for i, first in bends {
    is_taken = flaws.last() is some(earlier) and first.position <= earlier.last
    if is_taken or first.run_up <= flaw_width * radius { continue }
    var longest: Flaw? = none
    for j in i + 1..bends.size {
      apart = node_at(nodes, bends[j].position) - node_at(nodes, first.position)
      if apart.length() > flaw_length * radius { break }
      clearance = min(first.run_up, bends[(j + 1) % bends.size].run_up)
      if Flaw.of(nodes, first.position, bends[j].position, clearance, radius) is some(flaw) {
        longest = flaw
      }
    }

    if longest is some(flaw) { flaws.push(flaw) }
  }

  flaws
}

// Returns none unless the nodes from `first` to `last` are a flaw. The path runs on for `clearance`
// either way, with no bend.
fn Flaw.of(nodes: [Node], first: Position, last: Position, clearance: F64, radius: F64) -> Flaw? {
  require not nodes.is_empty()

  (entry, exit) = (node_at(nodes, first), node_at(nodes, last))
  gap = exit - entry
  if clearance <= flaw_width * radius or gap.length() > flaw_width * radius { return none }

  // The sides have to open out from it, as a corner's do.
  (before, after) = (try heading(nodes, first, -1, radius), try heading(nodes, last, 1, radius))
  opening = after - before
  if gap.length() > furthest_meeting * radius * opening.length()
      or (gap + opening * clearance).length() < gap.length() {
    return none
  }

  // Sides that cross have all of their flaw beyond that point.
  middle = between(entry, exit, 0.5)
  site = if entry == exit {
    Site.at_crossing(entry, before, after, radius)
  } else {
    Site.at(middle)
  }

  var is_slight = true
  for position in first..last {
    if not site.holds(node_at(nodes, position), radius) { return none }
    side = node_at(nodes, position + 1) - node_at(nodes, position)
    if turns_over(-before, side, chord_slope) and turns_over(side, after, chord_slope) {
      is_slight = false
    }
  }

  // A curve may start with a chord that's this short, but its next is then short too.
  if is_slight and clearance < flaw_length * radius { return none }

  // The tip goes toward where the sides meet, by up to a radius, and no further than the grid does.
  to_meeting = entry + before * (gap.cross(after) / before.cross(after)) - middle
  step = (to_meeting.normalize() else vec2(0.0, 0.0)) * min(to_meeting.length(), radius)
  Flaw { first, last, tip: on_grid(if step.is_finite() { middle + step } else { middle }).point() }
}

// The direction from a node to the first one, going that way, that's too far off to share a flaw.
fn heading(nodes: [Node], from: Position, step: Int, radius: F64) -> Point? {
  require -1 <= step <= 1

  for steps_taken in 1..nodes.size {
    along = node_at(nodes, from + steps_taken * step) - node_at(nodes, from)
    if along.length() > flaw_width * radius { return along.normalize() }
  }

  none
}

// A corner's flaw lies around the line from `from` to `to`.
type Site { from: Point, to: Point }

fn Site.at(point: Point) -> Site { Site { from: point, to: point } }

// If each side ends a radius off, they cross well short of a narrow tip.
fn Site.at_crossing(crossing: Point, before: Point, after: Point, radius: F64) -> Site {
  shortfall = min(2.0 / (after - before).length() - 1.0, furthest_meeting) * radius
  Site { from: crossing, to: crossing - (before + after).normalize_or_zero() * shortfall }
}

fn Site.holds(self, point: Point, radius: F64) -> Bool {
  direction = (@to - @from).normalize_or_zero()
  along = direction.dot(point - @from).clamp(0.0, (@to - @from).length())
  (@from + direction * along - point).length() <= flaw_width * radius
}

// Moves each flaw's nodes to its tip. The edges on either side lean over along their whole length,
// since tilting just their last chords would swing the miter.
fn with_plain_corners(nodes: [Node], slope: F64, radius: F64) -> List<Node> {
  require nodes.size >= 3

  claim result.size >= 3

  flaws = flaws_in(nodes, slope, radius)
  if flaws.is_empty() { return nodes }
  var plain = List<Node>()
  for i, flaw in flaws {
    next = flaws[(i + 1) % flaws.size]
    end = if next.first > flaw.last { next.first } else { next.first + nodes.size }
    var from = flaw.last, shift = flaw.tip - node_at(nodes, flaw.last)
    for position in flaw.last + 1..end {
      if not turns_at(nodes, position, sharp_slope) { continue }
      plain.append(leaning(nodes, from, position, shift, vec2(0.0, 0.0)))
      (from, shift) = (position, vec2(0.0, 0.0))
    }

    plain.append(leaning(nodes, from, end, shift, next.tip - node_at(nodes, end)))
  }

  plain.dedup()
  if plain.first() == plain.last() { _ = plain.pop() }
  if plain.size >= 3 { plain } else { nodes }
}

// Returns an edge's nodes, without its last, as they are once its ends have been shifted.
fn leaning(nodes: [Node], from: Int, to: Int, first_shift: Point, last_shift: Point) -> List<Node> {
  require not nodes.is_empty()

  var starts = List<(Point, F64)>(), length = 0.0
  for position in from..to {
    starts.push((node_at(nodes, position), length))
    length += (node_at(nodes, position + 1) - node_at(nodes, position)).length()
  }

  starts.map(((point, along)) => on_grid(point + between(first_shift, last_shift, along / length)))
}

// The nearest node. A corner or an edge that's on the grid's rim can't move out past it.
fn on_grid(point: Point) -> Node {
  Node {
    x: point.x.round().to_int_clamped(0, grid.span),
    y: point.y.round().to_int_clamped(0, grid.span),
  }
}

// Leaves out the loops that are part of a larger one's flaw. A speck that's on its own stays.
fn without_corner_specks(polygons: [List<Node>], radius: F64) -> List<List<Node>> {
  require polygons.all(nodes => nodes.size >= 3)

  claim result.all(nodes => nodes.size >= 3)

  if not polygons.any(nodes => is_speck(nodes, radius)) { return polygons }
  var sites = List<Site>()
  for nodes in polygons {
    if is_speck(nodes, radius) { continue }
    for i, node in nodes {
      before = (node_at(nodes, i - 1) - node.point()).normalize_or_zero()
      after = (node_at(nodes, i + 1) - node.point()).normalize_or_zero()
      sites.push(Site.at_crossing(node.point(), before, after, radius))
    }
  }

  tree = BoundsTree.new(sites.map(site => Bounds { low: site.from, high: site.from }))
  polygons.filter(nodes => {
    near = bounds_of(nodes).widened(flaw_length * radius)
    not is_speck(nodes, radius)
      or not tree.any(
        sites,
        bounds => bounds.overlaps(near),
        site => nodes.all(node => site.holds(node.point(), radius)),
      )
  })
}
