// Assigns a border's edges to channels, so that every corner falls between two sets of them.
//
// An edge is a run of sides from one corner to the next.
import ./field { Channel }
import ./grid { Node }

// Each set has two of the three channels. So the median follows the nearest edge, while each edge
// at a corner has one channel to itself, in which it carries straight on.
pub table Channels | has_red: Bool | has_green: Bool | has_blue: Bool {
  cyan             | false         | true            | true
  magenta          | true          | false           | true
  yellow           | true          | true            | false
}

pub spec fn Channels.has(self, channel: Channel) -> Bool {
  match channel {
    :red => @has_red
    :green => @has_green
    :blue => @has_blue
  }
}

// Two sets that differ in name differ in their channels, and share just one.
claim every a: Channels {
  every b: Channels {
    Int(a.has_red and b.has_red) + Int(a.has_green and b.has_green) + Int(a.has_blue and b.has_blue)
      == if a == b { 2 } else { 1 }
  }
}

// A closed border. `channels[i]` is for the side from `nodes[i]` to the next node.
pub type Loop { pub readonly nodes: List<Node>, pub readonly channels: List<Channels> }
  where nodes.size >= 3, channels.size == nodes.size
  // Edges that meet at a sharp corner never have the same channels.
  claim every i in 0..@nodes.size {
    if is_sharp(@nodes[before(i, @nodes.size)], @nodes[i], @nodes[after(i, @nodes.size)]) {
      @channels[before(i, @nodes.size)] != @channels[i]
    }
  }

pub spec fn before(i: Int, count: Int) -> Int {
  if i == 0 { count - 1 } else { i - 1 }
}

pub spec fn after(i: Int, count: Int) -> Int {
  if i == count - 1 { 0 } else { i + 1 }
}

// Whether a path turns at b by more than the angle whose tangent is 1/7, which is 8.13 degrees.
pub spec fn is_sharp(a: Node, b: Node, c: Node) -> Bool {
  sine = (b.x - a.x) * (c.y - b.y) - (b.y - a.y) * (c.x - b.x)
  cosine = (b.x - a.x) * (c.x - b.x) + (b.y - a.y) * (c.y - b.y)
  cosine < 0 or 7 * sine > cosine or -7 * sine > cosine
}

// The edge that has the first side gets `first`.
pub fn Loop.new(take nodes: List<Node>, first: Channels) -> Loop {
  require nodes.size >= 3

  claim result.nodes == old nodes

  count = nodes.size
  corners = List.filled_by(count, i => {
    is_corner(
      nodes[if i == 0 { count - 1 } else { i - 1 }],
      nodes[i],
      nodes[if i == count - 1 { 0 } else { i + 1 }],
    )
  })

  Loop { nodes, channels: assign(with_second_corner(corners), first) }
}

fn is_corner(a: Node, b: Node, c: Node) -> Bool {
  claim result == is_sharp(a, b, c)

  (in_x, in_y, out_x, out_y) = (b.x - a.x, b.y - a.y, c.x - b.x, c.y - b.y)
  7 * (in_x * out_y - in_y * out_x).abs() > in_x * out_x + in_y * out_y
}

// A teardrop's only edge meets itself, so it's cut in two on the far side.
fn with_second_corner(take corners: List<Bool>) -> List<Bool> {
  require corners.size >= 2

  claim result.size == old corners.size and result.count(it => it) != 1
  claim every i, was_corner in old corners {
    if was_corner { result[i] }
  }

  if corners.count(it => it) == 1 {
    only = corners.find(true) else panic("one was counted")
    half = corners.size / 2
    corners[if only < half { only + half } else { only - half }] = true
  }

  corners
}

// Returns the channels for each side, given whether it starts at a corner.
fn assign(corners: [Bool], first: Channels) -> List<Channels> {
  require corners.size >= 2
  proved require corners.count(it => it) != 1

  claim result.size == corners.size
  claim every i in 0..corners.size { corners[i] == (result[before(i, corners.size)] != result[i]) }

  // Unless the loop starts at a corner, the sides after its last corner belong to its first edge.
  var edges_left = corners.count(it => it) - 1, current = first
  var channels: List<Channels> = [first]
  for i in 1..corners.size {
    invariant edges_left == corners[i..].count(it => it) - Int(not corners[0])
    invariant channels.size == i and channels[0] == first and channels[i - 1] == current
    invariant if edges_left <= 0 { (current == first) == (edges_left < 0) }
    invariant every k in 1..i { corners[k] == (channels[k - 1] != channels[k]) }

    if corners[i] {
      current = next_channels(current, first, edges_left)
      edges_left -= 1
    }

    channels.push(current)
  }

  channels
}

// Going round all three sets gives the edges on either side of a short one different channels too,
// which keeps a thin stroke whole. The last edge has to differ from the first as well.
fn next_channels(current: Channels, first: Channels, edges_left: Int) -> Channels {
  if edges_left == 0 { return first }
  if edges_left == 1 and current.next() == first { first.next() } else { current.next() }
}

pub table Channels.next(self) -> Channels {
  :cyan    => :magenta
  :magenta => :yellow
  :yellow  => :cyan
}
