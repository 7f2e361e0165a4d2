// Turns curves into polygons on a fine grid of whole numbers, where geometry can be exact.
import vectors { vec2 }
import ./curves { Cubic, Curve, Point }

// The number of grid units along a shape's longer side.
pub const span = 1 << 24

// A chord stays within this fraction of the shape's size from its curve.
pub const chord_tolerance = 1.0 / 8192.0

// A chord also stays within 2 degrees of its curve's direction, so that the joints between chords
// are never mistaken for corners. This is that angle's tangent.
const chord_slope = 0.0349

// A part of a curve that's smaller than this isn't divided, however it turns. That ends the
// dividing at a cusp.
const smallest_part = F64(span >> 16)

// A leg that spans the whole grid is within a third of that after 18 halvings.
const most_halvings = 20

pub type Coordinate = Int where 0 <= it <= span
pub data Node { x: Coordinate, y: Coordinate }

pub fn Node.point(self) -> Point { vec2(F64(@x), F64(@y)) }

// Where the grid lies in a shape's own coordinates, and how long one of its units is there.
pub data Grid { origin: Point, unit: F64 }

// Returns the grid that just covers the curves and their control points, or none if they're all one
// point. The points have to be finite.
pub fn Grid.around(curves: [Curve]) -> Grid? {
  var low = (try curves.first()).end(), high = low
  for curve in curves {
    for point in curve.control_points() { (low, high) = (low.min(point), high.max(point)) }
  }

  unit = (high - low).max_abs_component() / F64(span)
  if unit > 0.0 { Grid { origin: low, unit } } else { none }
}

pub fn Grid.size(self) -> F64 { @unit * F64(span) }

pub fn Grid.to_grid(self, point: Point) -> Point { (point - @origin) / @unit }

pub fn Grid.to_shape(self, point: Point) -> Point { @origin + point * @unit }

// Returns the corners of a polygon that follows a closed chain of curves. `shape_size` is in grid
// units.
pub fn Grid.polygon(self, curves: [Curve], shape_size: F64 = F64(span)) -> List<Node> {
  var nodes = List<Node>()
  for curve in curves {
    match curve {
      :line(_, to) => nodes.push(nearest_node(@to_grid(to)))
      :cubic(Cubic { a, b, c, d }) => {
        cubic = Cubic { a: @to_grid(a), b: @to_grid(b), c: @to_grid(c), d: @to_grid(d) }
        add_chords(edit nodes, cubic, shape_size * chord_tolerance, 0)
      }
    }
  }

  nodes
}

fn add_chords(edit nodes: List<Node>, cubic: Cubic, tolerance: F64, halvings: Int) {
  require 0 <= halvings <= most_halvings

  decreases most_halvings - halvings

  if is_one_chord(cubic, tolerance) {
    nodes.push(nearest_node(cubic.d))
    return
  }

  if halvings == most_halvings { panic("halving a curve halves its legs") }
  (first, second) = cubic.split(0.5)
  add_chords(edit nodes, first, tolerance, halvings + 1)
  add_chords(edit nodes, second, tolerance, halvings + 1)
}

// A curve's direction is always a mix of the directions of its three legs.
fn is_one_chord(cubic: Cubic, tolerance: F64) -> Bool {
  legs = [cubic.b - cubic.a, cubic.c - cubic.b, cubic.d - cubic.c]
  if legs.all(leg => leg.max_abs_component() <= smallest_part / 3.0) { return true }

  along = (cubic.d - cubic.a).normalize() else return false
  bulge = 0.75 * max(along.cross(legs[0]).abs(), along.cross(legs[2]).abs())

  // The extra unit excuses a leg that's too short to have a direction on the grid.
  bulge <= tolerance
    and legs.all(leg => along.cross(leg).abs() <= chord_slope * along.dot(leg) + 1.0)
}

fn nearest_node(point: Point) -> Node {
  Node {
    x: point.x.round().to_int(0, span) else panic("the grid covers the curves"),
    y: point.y.round().to_int(0, span) else panic("the grid covers the curves"),
  }
}
