// A traced border, with its channels, in the forms that baking needs. It's all in grid units.
import ./coloring { Channels, Loop }
import ./curves { Curve }
import ./distances { Border }
import ./filling { Filler }
import ./grid { Node }
import ./snapping { links_of }

pub type Tracing {
  pub readonly loops: List<Loop>,
  pub readonly sides: Border,
  // Fills the loops, where a shape's own filler fills its curves.
  pub readonly filler: Filler,
  // How far the sides may be from the curves.
  pub readonly chord_error: F64,
}
  // Distances are measured to the sides of these loops, in the channels that they were given.
  claim @sides.is_of(@loops)

pub fn Tracing.new(polygons: [List<Node>], chord_error: F64) -> Tracing {
  require polygons.all(nodes => nodes.size >= 3)

  loops = colored(polygons)
  Tracing { sides: Border.new(loops), filler: filler_of(loops), chord_error, loops }
}

// Loops start with different channels, which keeps a thin ring between two smooth ones whole.
fn colored(polygons: [List<Node>]) -> List<Loop> {
  require polygons.all(nodes => nodes.size >= 3)

  var loops = List<Loop>(), first = Channels.cyan
  for nodes in polygons {
    loops.push(Loop.new(from_longest_side(nodes), first))
    first = first.next()
  }

  loops
}

// The first edge and the third always differ, so starting here gives the two long sides of a thin
// bar different channels.
fn from_longest_side(nodes: [Node]) -> List<Node> {
  claim result.size == nodes.size

  longest = links_of(nodes).find_max_by(link => link.bounds().size().length_squared())
    else panic("a loop has sides")

  nodes[longest..] + nodes[..longest]
}

fn filler_of(loops: [Loop]) -> Filler {
  sides = loops
    .flat_map(each => links_of(each.nodes))
    .map(link => Curve.line(link.from.point(), link.to.point()))
  Filler.new(sides, :nonzero)
}
