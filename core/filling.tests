import vectors { vec2 }
import ./curves { Outline, Point, Step, curves_of }
import ./samples { Coordinate, Doodles, plain_distance, plain_points, plain_winding, rectangle }

fn filler_of(outlines: [Outline], rule: FillRule = :nonzero) -> Filler {
  Filler.new(outlines.flat_map(outline => curves_of(outline)), rule)
}

fn Filler.contains(self, point: Point) -> Bool { @scanline(point.y).contains(point.x) }

test "a square has its top and left sides, but not the other two" {
  square = filler_of([rectangle(0.0, 0.0, 2.0, 2.0)])
  expect [vec2(1.0, 1.0), vec2(0.0, 1.0), vec2(1.0, 0.0)].all(point => square.contains(point))
  expect not [vec2(3.0, 1.0), vec2(2.0, 1.0), vec2(1.0, 2.0)].any(point => square.contains(point))
}

test "the rule decides whether an overlap is filled" {
  outlines = [rectangle(0.0, 0.0, 2.0, 2.0), rectangle(1.0, 0.0, 3.0, 2.0)]
  expect filler_of(outlines, :nonzero).scanline(1.0).flips == [0.0, 3.0]
  expect filler_of(outlines, :even_odd).scanline(1.0).flips == [0.0, 1.0, 2.0, 3.0]
}

test "a parabola is followed to the last few digits" {
  // This is y = x², for x from -1 to 1.
  bowl = Outline { start: vec2(-1.0, 1.0), steps: [:quadratic(vec2(0.0, -1.0), vec2(1.0, 1.0))] }
  y = each(1e-4, 0.25, 0.5, 0.999)
  [left, right] = filler_of([bowl]).scanline(y).flips else panic("there are two sides")
  expect left.is_near(-y.sqrt(), 1e-12) and right.is_near(y.sqrt(), 1e-12)
}

// The point is level with the outlines' own points, which is where a scanline can go wrong.
test "filling agrees with counting turns around a point" (
  doodles: Doodles,
  row: Coordinate,
  rule: FillRule,
) {
  outlines = doodles.map(doodle => doodle.outline())
  polygons = outlines.map(outline => plain_points(outline, 64))
  filler = filler_of(outlines, rule)
  for column in 0..16 {
    point = vec2(F64(column) / 2.0 + 0.1, F64(row))
    if polygons.any(polygon => plain_distance(polygon, point) < 0.01) { continue }
    winding = polygons.sum(polygon => plain_winding(polygon, point))
    expect filler.contains(point)
      == if rule is :nonzero { winding != 0 } else { winding.abs() % 2 == 1 }
  }
}

type Tenths = Int where 1 <= it <= 99

test "two blocks that meet are one, however their sums were rounded" (
  parts: [Tenths; 3],
  is_stacked: Bool,
  rule: FillRule,
) {
  ends = [F64(parts.sum()) / 10.0, parts.sum(part => F64(part) / 10.0)]
  filler = filler_of(
    if is_stacked {
      [rectangle(0.0, 0.0, 30.0, ends[0]), rectangle(0.0, ends[1], 30.0, 30.0)]
    } else {
      [rectangle(0.0, 0.0, ends[0], 30.0), rectangle(ends[1], 0.0, 30.0, 30.0)]
    },
    rule,
  )

  for end in ends {
    expect filler.contains(if is_stacked { vec2(1.0, end) } else { vec2(end, 1.0) })
  }
}

// A line from x = 0 to 10. Its flatness and its distance from (0, 0) are powers of ten.
data Slope { y: Tenths, rise: Tenths, flatness: Flatness, distance: Distance }
type Flatness = Int where 0 <= it <= 18
type Distance = Int where 0 <= it <= 6

fn Slope.at(self, tenths: Int) -> Point {
  t = F64(tenths) / 10.0
  vec2(t, F64(@y) / 10.0 + 10.0.powi(@distance) + t * F64(@rise - 50) * 0.1.powi(@flatness + 1))
}

// Follows the slope from end to end, with stops on the way, and comes back `depth` below it.
fn Slope.part(self, stops: [Tenths], is_curve: Bool, depth: F64, is_upright: Bool) -> Outline {
  along = stops.sorted().map(stop => @at(stop))
  corners = (
    [@at(0)] + along + [@at(100), @at(100) + vec2(0.0, depth), @at(0) + vec2(0.0, depth)]
  ).map(point => if is_upright { vec2(point.y, point.x) } else { point })
  steps = List.filled_by(corners.size - 1, i => {
    (from, to) = (corners[i], corners[i + 1])
    if is_curve { Step.cubic(from, to, to) } else { Step.line(to) }
  })

  Outline { start: corners[0], steps }
}

test "parts that share a straight side leave no gap or ghost on it, at any slope and place" (
  slope: Slope,
  stops: [[Tenths; 2]; 2],
  are_curves: [Bool; 2],
  is_notch: Bool,
  is_upright: Bool,
) {
  expect_no_seam(slope, stops, are_curves, is_notch, is_upright)
}

test "parts leave no gap on a side that hardly rises by more than rounding" {
  lines = [false, false]
  slope = Slope { y: 1, rise: 51, flatness: 6, distance: 6 }
  expect_no_seam(slope, [[1, 1], [46, 1]], lines, false, false)
  expect_no_seam(slope, [[2, 1], [3, 3]], lines, false, false)

  flatter = Slope { y: 1, rise: 33, flatness: 11, distance: 4 }
  expect_no_seam(flatter, [[41, 1], [1, 1]], lines, false, false)
}

fn expect_no_seam(
  slope: Slope,
  stops: [[Tenths; 2]; 2],
  are_curves: [Bool; 2],
  is_notch: Bool,
  is_upright: Bool,
) {
  ground = slope.part(stops[0], are_curves[0], 2.0, is_upright)
  other = slope.part(stops[1], are_curves[1], if is_notch { 1.0 } else { -1.0 }, is_upright)
  filler = filler_of([ground, other], :even_odd)
  for tenths in 1..100 {
    point = slope.at(tenths)
    expect filler.contains(if is_upright { vec2(point.y, point.x) } else { point }) != is_notch
  }
}

test "a gap along a gentle slope stays, if it's wider than rounding" {
  slope = Slope { y: 1, rise: 51, flatness: each(0, 3, 6), distance: each(0, 3) }
  lower = slope.part([], false, 2.0, false)
  upper = Outline.polygon([
    vec2(0.0, 0.0),
    slope.at(0) - vec2(0.0, 1e-9),
    slope.at(100) - vec2(0.0, 1e-9),
    vec2(10.0, 0.0),
  ])

  expect not filler_of([lower, upper]).contains(slope.at(37) - vec2(0.0, 5e-10))
}

// A height near 5, in steps of a tenth of what counts as rounding in a shape that goes up to 10.
type Hairs = Int where -15 <= it <= 15

fn near_five(hairs: Int) -> F64 { 5.0 + F64(hairs) * 1e-14 }

// From left to right, `heights` has each end of each shoulder.
test "a stem or a slot is whole where it passes shoulders that are level but for rounding" (
  heights: [Hairs; 4],
  start: Tenths,
  is_slot: Bool,
  is_upside_down: Bool,
) {
  (left, right) = (F64(start) / 10.0, F64(start) / 10.0 + 0.05)
  (tip, base) = if is_upside_down { (10.0, 0.0) } else { (0.0, 10.0) }
  stem = Outline.polygon([
    vec2(0.0, base),
    vec2(0.0, near_five(heights[0])),
    vec2(left, near_five(heights[1])),
    vec2(left, tip),
    vec2(right, tip),
    vec2(right, near_five(heights[2])),
    vec2(10.0, near_five(heights[3])),
    vec2(10.0, base),
  ])

  filler =
    filler_of(if is_slot { [rectangle(0.0, 0.0, 10.0, 10.0), stem] } else { [stem] }, :even_odd)
  for hairs in -30..=15 {
    expect filler.contains(vec2(left + 0.025, near_five(hairs))) != is_slot
  }
}

type Copies = Int where 1 <= it <= 2

// The base is in two halves, and `heights` has its top's ends and middle. Either half may be
// doubled.
test "a part stays whole where it overlaps a top that's level but for rounding" (
  heights: [Hairs; 3],
  start: Tenths,
  width: Tenths,
  copies: [Copies; 2],
) {
  (left, right) = (F64(start) / 10.0, F64(start) / 10.0 + F64(width) / 50.0)
  var outlines: List<Outline> = [rectangle(left, 0.0, right, 8.0)]
  for i, count in copies {
    (from, to) = (5.0 * F64(i), 5.0 * F64(i + 1))
    top = [vec2(from, near_five(heights[i])), vec2(to, near_five(heights[i + 1]))]
    outlines.grow_by(count, Outline.polygon(top + [vec2(to, 10.0), vec2(from, 10.0)]))
  }

  filler = filler_of(outlines)
  for hairs in -30..=15 {
    expect filler.contains(vec2((left + right) / 2.0, near_five(hairs)))
  }
}
