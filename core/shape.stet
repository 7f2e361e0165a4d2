// A set of outlines that's ready to be baked, at any number of sizes.
import ./border { trace_border }
import ./bounds_tree { Bounds, bounds_of }
import ./coloring { Channels, Loop, after, before, is_sharp }
import ./curves { Curve, Outline, Point, curves_of }
import ./distances { Border }
import ./filling { FillRule, Filler, Scanline }
import ./grid { Grid, Node, chord_tolerance, span }
import ./seams { without_seams }
import ./snapping { links_of }
import ./tracing { Tracing }

// Within these limits, the square of a length neither overflows nor vanishes.
const largest_coordinate = 1e100
const smallest_size = 1e-100

// If a shape were more than this many times its size from (0, 0), neighboring texels' centers could
// round to the same point.
const furthest_in_sizes = 1e9

// Chords suit a shape of at least this many grid units. Any finer, and they'd be lost in the grid's
// own rounding.
const finest_size = F64(span) / 256.0

pub type Shape {
  chains: List<List<Curve>>,
  rule: FillRule,
  filler: Filler,
  internal readonly grid: Grid,
  internal readonly bounds: Bounds,
  internal readonly tracing: Tracing,
}

pub type ShapeError = out_of_range | empty

pub ShapeError is Shown {
  fn text(self) -> Text {
    match self {
      :out_of_range =>
        "a shape has to be from 1e-100 to 1e100 in size, and within 1e9 sizes of (0, 0)"
      :empty => "the outlines enclose no area"
    }
  }
}

// A straight piece of a shape's border, with the shape on its right.
pub data ColoredSide { from: Point, to: Point, channels: Channels }

pub fn Shape.new(outlines: [Outline], rule: FillRule = :nonzero) -> Shape fails ShapeError {
  given = outlines.map(outline => curves_of(outline))
  given_curves = given.flat_map(chain => chain)
  if not given_curves.all(curve => curve.control_points().all(point => is_in_range(point))) {
    fail :out_of_range
  }

  frame = Grid.around(given_curves) else fail :empty
  if is_too_small(frame.size(), frame.origin) { fail :out_of_range }

  // Merging two curves may bend one a little way out of the frame.
  chains = without_seams(given, frame)
  curves = chains.flat_map(chain => chain)
  grid = Grid.around(given_curves + curves) else panic("the given curves have a size")

  (polygons, chord_error) = border_of(chains, grid, rule)
  if polygons.is_empty() { fail :empty }
  has_chords = curves.any(curve => curve is :cubic(_))
  tracing = Tracing.new(polygons, if has_chords { chord_error } else { 0.0 })
  traced_bounds = bounds_of(tracing.loops.flat_map(each => each.nodes))
  bounds = with_bulges(traced_bounds, curves, grid, tracing.sides)

  // The frame also covers outlines that leave no mark, so the shape itself may be far smaller.
  if is_too_small(bounds.size().max_abs_component() * grid.unit, grid.to_shape(bounds.low)) {
    fail :out_of_range
  }

  Shape { chains, rule, filler: Filler.new(curves, rule), grid, bounds, tracing }
}

// Traces the border again, with chords that stray by at most `chord_error` grid units, or as little
// as the grid allows.
internal fn Shape.retraced(self, chord_error: F64) -> List<List<Node>> {
  claim result.all(nodes => nodes.size >= 3)

  size = max(chord_error / chord_tolerance, finest_size)
  trace_border(@chains.map(chain => @grid.polygon(chain, size)), @rule)
}

// The grid also covers outlines that leave no mark. If the shape turns out to be much smaller, it's
// traced again with chords to suit, since the first ones could bridge a real gap or lose a stroke.
// Returns the loops, and how far their chords may be from their curves.
fn border_of(chains: [List<Curve>], grid: Grid, rule: FillRule) -> (List<List<Node>>, F64) {
  claim result.0.all(nodes => nodes.size >= 3)

  rough = trace_border(chains.map(chain => grid.polygon(chain)), rule)
  nodes = rough.flat_map(each => each)
  size = if nodes.is_empty() { 0.0 } else { bounds_of(nodes).size().max_abs_component() }
  if size >= F64(span) / 4.0 { return (rough, F64(span) * chord_tolerance) }
  finer = max(size, finest_size)
  (trace_border(chains.map(chain => grid.polygon(chain, finer)), rule), finer * chord_tolerance)
}

// Widens the bounds of a traced border to take in the curves, which bulge past its chords by up to
// a 2,048th of its size. That's several texels of a large field. A curve that's further from the
// border than that leaves no mark.
fn with_bulges(traced: Bounds, curves: [Curve], grid: Grid, border: Border) -> Bounds {
  bulge = traced.size().max_abs_component() / 2000.0
  var bounds = traced
  for curve in curves {
    :cubic(cubic) = curve else continue
    for extreme in cubic.extremes() {
      // It's rounded as a node is, so one that a chord ends at changes nothing.
      point = grid.to_grid(extreme).map(part => part.round())
      if border.any_side_near(point, bulge, _ => true) {
        bounds = bounds.union(Bounds { low: point, high: point })
      }
    }
  }

  bounds
}

fn is_in_range(point: Point) -> Bool {
  point.x.abs() <= largest_coordinate and point.y.abs() <= largest_coordinate
}

fn is_too_small(size: F64, place: Point) -> Bool {
  size < max(smallest_size, place.max_abs_component() / furthest_in_sizes)
}

// Whether the point is inside the curves, where those that run together count as one. A point
// that's exactly on the border is inside if the shape is just to its right, or on a level side,
// just below that.
pub fn Shape.contains(self, point: Point) -> Bool { @scanline(point.y).contains(point.x) }

internal fn Shape.scanline(self, y: F64) -> Scanline { @filler.scanline(y) }

// The width and height of the smallest rectangle around the shape.
pub fn Shape.size(self) -> Point { @bounds.size() * @grid.unit }

internal fn Shape.longer_side(self) -> F64 { @size().max_abs_component() }

// Returns each loop of the visible border with the channels that it was given, for a tool to show.
pub fn Shape.colored_loops(self) -> List<List<ColoredSide>> {
  claim result.size == @tracing.loops.size
    and every k, each in @tracing.loops { shows(result[k], each, @grid) }

  // The sides that meet at a sharp corner never have the same channels.
  claim every k, each in @tracing.loops {
    every i, node in each.nodes {
      if is_sharp(
        each.nodes[before(i, each.nodes.size)],
        node,
        each.nodes[after(i, each.nodes.size)],
      ) {
        result[k][before(i, each.nodes.size)].channels != result[k][i].channels
      }
    }
  }

  @tracing.loops.map(each => {
    links = links_of(each.nodes)
    List.filled_by(links.size, i => ColoredSide {
      from: @grid.to_shape(links[i].from.point()),
      to: @grid.to_shape(links[i].to.point()),
      channels: each.channels[i],
    })
  })
}

// Side i goes from the loop's node i to the next one, and has the channels that it was given.
spec fn shows(sides: [ColoredSide], border: Loop, grid: Grid) -> Bool {
  sides.size == border.nodes.size and every i, side in sides {
    identical(side.from, grid.to_shape(border.nodes[i].point()))
      and identical(side.to, grid.to_shape(border.nodes[after(i, sides.size)].point()))
      and side.channels == border.channels[i]
  }
}
