import ./border { trace_border }
import ./curves { curves_of }
import ./filling { FillRule }
import ./grid { Grid }
import ./svg_path

// A flaw is within 1 of its corner, and the paths have to be within 1,000 of (0, 0).
const frame = Grid { origin: vec2(-1024.0, -1024.0), unit: 1.0 / 8192.0 }

fn tidied(path: Str, rule: FillRule = :nonzero) -> List<List<Node>>? {
  polygons = svg_path.parse(path).map(outline => frame.polygon(curves_of(outline)))
  without_flaws(trace_border(polygons, rule), 1.0 / frame.unit)
}

// Each loop's nodes, to the nearest whole number and in order of x and y.
fn corners(path: Str, rule: FillRule = :nonzero) -> List<List<(F64, F64)>>? {
  (try tidied(path, rule)).map(nodes => {
    points = nodes.map(node => frame.to_shape(node.point()))
    points.map(point => (point.x.round(), point.y.round())).sorted_by(point => point)
  })
}

test "a flat, a step, a spike or a loop becomes the plain corner" {
  flaw = each("M0 .9L.9 0", "M0 .6H.6V0", "M0 .2L-.7-.7L.2 0", "M0-.7L-.7 0", "M0 .9Q0 0 .9 0")
  expect corners("{flaw}H900V900H0Z", each(FillRule.all))
    == [[(0.0, 0.0), (0.0, 900.0), (900.0, 0.0), (900.0, 900.0)]]
}

// One step is at the corner, and the two in its sides become a node each.
test "so do the steps that are left where two parts overlap" {
  expect corners("M0 .3H900V200H0ZM.4 0H200V900H.4Z")?.map(each => each.size) == [6 + 2]
}

// Its sides cross 5 from the flaw.
test "a narrow tip or notch loses the sliver beyond where its sides cross" {
  twisted = "M0 .9L900-160V160L0-.9Z"
  plain = [(5.0, 0.0), (900.0, -160.0), (900.0, 160.0)]
  expect corners(twisted) == [plain]
  expect corners("M-50-200H950V200H-50Z{twisted}", :even_odd) is some([_, hole]) and hole == plain
}

test "what's too large for a flaw, or isn't at a corner, stays" {
  expect tidied(
    each(
      "M0 1.5L1.5 0H900V900H0Z",
      "M0 .2L-1.6-1.6L.2 0H900V900H0Z",
      "M0 0H900V1.1H0Z",
      "M0 0H900V.1H0Z",
      "M0 0Q450 200 900 0V1.1Q450 201.1 0 1.1Z",
      "M0 0H900V900H0ZM-3-3h.5v.5h-.5Z",
    )
  ) is none
}

test "a curve that starts with a tiny chord has no flaw" {
  expect tidied("M0 0C0 0 {each(20, 40, 80, 160)} 0 100 100H0Z") is none
}

// The sides would meet just off the grid. Their first chords are about 10 long.
test "a tip on the grid's rim doesn't swing its curved sides' miter" {
  path = "M-1024 .6Q-1004 20-1010 50H0V-50H-1010Q-1004-20-1024-.6Z"
  some([nodes]) = tidied(path) else panic("it has a flaw, and one loop")
  tip = nodes.find_min_by(node => node.x) else panic("it has nodes")
  along = node_at(nodes, tip + 1) - node_at(nodes, tip)
  expect along.y.abs().atan2(along.x).to_degrees().is_near(46.0, 1.5)
}
