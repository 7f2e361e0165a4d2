import math { tau }
import vectors { vec2 }
import ./curves { Cubic, Outline, Point, Step, curves_of }
import ./filling { FillRule }
import ./samples { Doodle, plain_distance, sharp_corners }
import ./shape { Shape }
import ./svg_path

type Percent = Int where 0 <= it <= 100
type Radius = Int where 2 <= it <= 50
type Degrees = Int where 0 <= it < 360

// A curve from left to right, which is within 100 of (0, 0) until it's turned.
type Course = bezier([Percent; 4]) | arc(Radius)
data Track { course: Course, turn: Degrees }

// An outline follows the track between two places that are on it, and is straight elsewhere.
type Place = on(F64) | off(Point)

// One of the many ways to write the same outline. `cuts` are where it divides the track.
data Spelling { cuts: List<Percent>, start: Percent, is_reversed: Bool } where cuts.size <= 4

fn fraction(percent: Percent) -> F64 { F64(percent) / 100.0 }

fn Track.at(self, t: F64) -> Point {
  match @course {
    :bezier(heights) => blossom(heights, t, t, t)
    :arc(radius) => {
      angle = (20.0 + 140.0 * t).to_radians()
      vec2(50.0 - 50.0 * angle.cos(), -F64(radius) * angle.sin())
    }
  }
}

// The part of the curve from s to t has the control points (s, s, s), (s, s, t), (s, t, t) and
// (t, t, t).
fn blossom(heights: [Percent; 4], r: F64, s: F64, t: F64) -> Point {
  var points = List.filled_by(4, i => vec2(F64(i) * 100.0 / 3.0, F64(heights[i])))
  for weight in [r, s, t] {
    points = List.filled_by(points.size - 1, i => points[i].mix(points[i + 1], weight))
  }

  points[0]
}

fn Track.turned(self, point: Point) -> Point {
  angle = F64(@turn).to_radians()
  point.rotate(vec2(angle.cos(), angle.sin()))
}

fn Track.text(self, point: Point) -> Text { "{@turned(point).x} {@turned(point).y} " }

fn Track.command(self, s: F64, t: F64) -> Text {
  match @course {
    :bezier(heights) =>
      "C{@text(blossom(heights, s, s, t))}{@text(blossom(heights, s, t, t))}{@text(@at(t))}"
    :arc(radius) => "A50 {radius} {@turn} 0 {Int(s < t)} {@text(@at(t))}"
  }
}

// Returns an outline that follows the track from `left` to `right`, and comes back at the height y.
fn Track.block(self, left: F64, right: F64, y: F64, spelling: Spelling) -> Outline {
  cuts = spelling.cuts.sorted().map(cut => fraction(cut)).filter(t => left < t < right)
  var places: List<Place> = [:off(vec2(@at(left).x, y)), :on(left)]
  for t in cuts { places.push(:on(t)) }
  places.extend([:on(right), :off(vec2(@at(right).x, y))])
  if spelling.is_reversed { places.reverse() }
  start = spelling.start % places.size
  @outline(places[start..] + places[..start])
}

fn Track.outline(self, places: [Place]) -> Outline {
  var path = ""
  for i in 0..=places.size {
    path.add(match (places[max(i - 1, 0)], places[i % places.size]) {
      (:on(s), :on(t)) if i > 0 => @command(s, t)
      (_, :on(t)) => "{if i == 0 { "M" } else { "L" }}{@text(@at(t))}"
      (_, :off(point)) => "{if i == 0 { "M" } else { "L" }}{@text(point)}"
    })
  }

  svg_path.parse(path)[0]
}

fn expect_same_symbol(parts: Shape, whole: Shape) {
  [sides] = parts.colored_loops() else panic("the parts have {parts.colored_loops().size} loops")
  [true_sides] = whole.colored_loops() else panic("the whole has one loop")
  expect (parts.size() - whole.size()).length() < 0.1

  (corners, true_corners) = (sharp_corners(sides), sharp_corners(true_sides))
  expect corners.size == true_corners.size
  expect corners.all(a => true_corners.any(b => (a - b).length() < 0.001))

  (border, true_border) = (sides.map(side => side.from), true_sides.map(side => side.from))
  expect border.all(point => plain_distance(true_border, point) < 0.1)
  expect true_border.all(point => plain_distance(border, point) < 0.1)
}

test "a block that shares some of the ground's curve gives the symbol of their single outline" (
  track: Track,
  ends: [Percent; 2],
  spellings: [Spelling; 2],
  stands_up: Bool,
  rule: FillRule,
) {
  if ends[0] == ends[1] { return }
  (left, right) = (fraction(min(ends[0], ends[1])), fraction(max(ends[0], ends[1])))
  y = if stands_up { -70.0 } else { 110.0 }
  parts = Shape.new(
    [track.block(0.0, 1.0, 120.0, spellings[0]), track.block(left, right, y, spellings[1])],
    rule,
  )

  // A block that hangs down is a notch, unless it only adds to the ground's count of turns.
  is_inlay =
    not stands_up and rule is :nonzero and spellings[0].is_reversed == spellings[1].is_reversed
  var places: List<Place> = [:off(vec2(track.at(0.0).x, 120.0)), :on(0.0)]
  if not is_inlay {
    places.extend([:on(left), :off(vec2(track.at(left).x, y))])
    places.extend([:off(vec2(track.at(right).x, y)), :on(right)])
  }

  places.extend([:on(1.0), :off(vec2(track.at(1.0).x, 120.0))])
  expect_same_symbol(parts, Shape.new([track.outline(places)]))

  // A texel's center may be anywhere, even right on the shared stretch.
  if is_inlay { return }
  for i in 1..20 {
    point = track.at(left + (right - left) * F64(i) / 20.0)
    for offset in [-1e-4, -1e-13, 0.0, 1e-13, 1e-4] {
      expect parts.contains(track.turned(point + vec2(0.0, offset))) == stands_up
    }
  }
}

// Returns the same outline, with each curve cut at each of the places.
fn divided(outline: Outline, spelling: Spelling) -> Outline {
  var cubics = List<Cubic>()
  for curve in curves_of(outline) {
    [a, b, c, d] = curve.control_points()
    var rest = Cubic { a, b, c, d }
    for cut in spelling.cuts.filter(cut => 0 < cut < 100) {
      (part, after) = rest.split(fraction(cut))
      cubics.push(part)
      rest = after
    }

    cubics.push(rest)
  }

  if cubics.is_empty() { return outline }
  if spelling.is_reversed {
    cubics = cubics.reversed().map(it => Cubic { a: it.d, b: it.c, c: it.b, d: it.a })
  }

  start = spelling.start % cubics.size
  steps = (cubics[start..] + cubics[..start]).map(it => Step.cubic(it.b, it.c, it.d))
  Outline { start: cubics[start].a, steps }
}

// These curves have loops and cusps, and cross each other.
test "an outline cancels a copy of itself, however each is divided" (
  doodle: Doodle,
  spellings: [Spelling; 2],
) {
  outlines = spellings.map(spelling => divided(doodle.outline(), spelling))
  expect Shape.new(outlines, :even_odd) fails :empty
  if spellings[0].is_reversed != spellings[1].is_reversed {
    expect Shape.new(outlines, :nonzero) fails :empty
  }
}

// Returns an ellipse that starts anywhere, in arcs that end anywhere.
fn oval(radius: Radius, spelling: Spelling) -> Outline {
  var turns =
    ([0, 40, 80, 100] + spelling.cuts).sorted().map(cut => F64(cut + spelling.start) / 100.0)
  if spelling.is_reversed { turns.reverse() }
  points = turns.map(turn => "{50.0 * (turn * tau).cos()} {F64(radius) * (turn * tau).sin()}")
  arc = "A50 {radius} 0 0 {Int(not spelling.is_reversed)} "
  svg_path.parse("M{points.join(arc)}")[0]
}

test "an ellipse that's drawn three times is one smooth loop" (
  radius: Radius,
  spellings: [Spelling; 3],
  rule: FillRule,
) {
  ovals = spellings.map(spelling => oval(radius, spelling))
  expect_same_symbol(Shape.new(ovals, rule), Shape.new(ovals[..1]))
}

test "a tip keeps its length when one of its sides is divided close to it" {
  t = each(0.003, 0.01, 0.03)
  (side, rest) = Cubic {
    a: vec2(0.0, 0.0),
    b: vec2(30.0, 0.0),
    c: vec2(70.0, 5.0),
    d: vec2(100.0, 25.0),
  }.split(t)

  horn = Outline {
    start: side.a,
    steps: [
      :cubic(side.b, side.c, side.d),
      :cubic(rest.b, rest.c, rest.d),
      :line(vec2(100.0, 50.0)),
      :quadratic(vec2(50.0, 0.0), side.a),
    ],
  }

  expect Shape.new([horn]).size().x == 100.0
}

// The outline has a cusp at its start, where its two curves are within the limit of each other.
test "a curve that only comes close doesn't get between two copies" {
  outline = svg_path.parse("M0 2C1 2 0 2 1 0C0 2 1 2 2 1")[0]
  copies = [
    divided(outline, Spelling { cuts: [4, 75, 67], start: 98, is_reversed: true }),
    divided(outline, Spelling { cuts: [99, 50], start: 66, is_reversed: false }),
  ]

  expect Shape.new(copies, :even_odd) fails :empty
}

test "a gap closes if it's within a 20,000th of the larger curve's size" {
  (gap, loops) = each((0.004, 1), (0.005, 2))
  panels = "M0 0H45Q90 45 45 90H0Zm{45.0 + gap} 0H100V90H{45.0 + gap}q45 -45 0 -90"
  expect Shape.new(svg_path.parse(panels)).colored_loops().size == loops
}

test "a gap between straight sides only closes if it's within the rounding of floats" {
  (is_stacked, limit) = each((true, 1e-14), (false, 1e-13))
  is_within = each(true, false)
  gap = limit * if is_within { 90.0 } else { 110.0 }
  (path, in_gap) = if is_stacked {
    ("M0 0H100V40H0ZM0 {40.0 + gap}H100V100H0Z", vec2(50.0, 40.0))
  } else {
    ("M0 0H40V100H0ZM{40.0 + gap} 0H100V100H{40.0 + gap}Z", vec2(40.0, 50.0))
  }

  expect Shape.new(svg_path.parse(path)).contains(in_gap) == is_within
}

// Here the gap between two sets of cubics for one arc can look like a taper.
test "two cuts may be close together at the tip of a thin ellipse" {
  outlines = [[-0.9, -0.5, 0.01, 0.8, 0.9], [-0.9, -0.5, -0.075, 0.7, 0.9]].map(angles => {
    points = angles.map(angle => "{50.0 * angle.cos()} {angle.sin()}")
    svg_path.parse("M{points.join("A50 1 0 0 1 ")}")[0]
  })

  expect Shape.new(outlines, :even_odd) fails :empty
}

test "straight cubics that double back aren't bent toward each other" {
  outline = svg_path.parse("M0 1L0 0C0 0 0 0 1 0C0 0 0 0 0 1C0 1 0 1 0 0")[0]
  copies = [
    divided(outline, Spelling { cuts: [56, 14, 75], start: 48, is_reversed: false }),
    divided(outline, Spelling { cuts: [90, 82], start: 61, is_reversed: false }),
  ]

  expect Shape.new(copies, :even_odd) fails :empty
}

// Each way along the diagonal rounds its middle to a different node.
test "a line that's followed both ways leaves no hairline" {
  outline = svg_path.parse("M0 1Q1 0 0 1Q1 0 0 0Q1 1 1 1")[0]
  copies = [
    divided(outline, Spelling { cuts: [65, 37, 55, 60], start: 51, is_reversed: true }),
    divided(outline, Spelling { cuts: [59, 75], start: 82, is_reversed: false }),
  ]

  expect Shape.new(copies, :even_odd) fails :empty
}

test "a gap or a stroke along a gentle curve stays, beside far larger outlines that cancel" {
  (path, corners) = each(
    ("M0 0H50Q50.8 25 50.8 50Q50.8 75 50 100H0ZM50.3 0H100V100H50.3Q51.9 50 50.3 0Z", 8),
    ("M50 0Q51.6 50 50 100Z", 2),
  )

  shape = Shape.new(svg_path.parse("{path}M0 0H9000V9000ZM0 0L9000 9000V0Z"))
  expect shape.colored_loops().sum(sides => sharp_corners(sides).size) == corners
}

fn moved(outline: Outline, offset: Point) -> Outline {
  steps = outline.steps.map(step => match step {
    :line(to) => Step.line(to + offset)
    :quadratic(b, to) => Step.quadratic(b + offset, to + offset)
    :cubic(b, c, to) => Step.cubic(b + offset, c + offset, to + offset)
  })

  Outline { start: outline.start + offset, steps }
}

test "a gap or a stroke of over a thousandth stays, however far a stray line goes" (
  track: Track,
  spellings: [Spelling; 2],
  stray: Percent,
  is_gap: Bool,
) {
  // The shape is under 220 across, and the curves are closest where they're steepest.
  steps = List.filled_by(100, i => track.at(F64(i + 1) / 100.0) - track.at(F64(i) / 100.0))
  lift = 0.23 * (steps.map(step => step.length() / step.x).max() else panic("there are steps"))
  upper = track.block(0.0, 1.0, if is_gap { -70.0 } else { 120.0 + lift }, spellings[1])
  outlines = [
    track.block(0.0, 1.0, 120.0, spellings[0]),
    moved(upper, track.turned(vec2(0.0, -lift))),
    Outline.polygon([vec2(0.0, 0.0), vec2(100.0 * F64(stray), 0.0)]),
  ]

  loops = Shape.new(outlines, :even_odd).colored_loops()
  expect loops.size == (if is_gap { 2 } else { 1 })

  // Where the stray line just clips a corner, welding may leave two close together.
  corners = loops.flat_map(sides => sharp_corners(sides))
  true_corners =
    Shape.new(outlines[..2], :even_odd).colored_loops().flat_map(sides => sharp_corners(sides))
  expect true_corners.size == 4 * loops.size
  expect true_corners.all(a => corners.any(b => (a - b).length() < 0.1))
}

test "a very thin ellipse that's cut close to its tip leaves no speck there" {
  arc = "A40 0.4 30 0 0 "
  points = [
    "-34.62905004510548 -20.00285388489613",
    "-26.64756487649386 -15.087807291176958",
    "3.9702523942738708 2.750749738311308",
    "34.640126321313396 20.00107058579797",
    "34.6371628036366 19.987722122843916",
    "29.469992418381118 16.769463934249032",
    "-33.74912853405243 -19.586634711834733",
    "-34.62905004510548 -20.00285388489613",
  ]

  other_points = [
    "-24.35347552844783 -14.38708429162379",
    "-15.994810760071315 -8.82368490575936",
    "19.924985806942153 11.87998783188162",
    "33.89458581790354 19.47103948598284",
    "-24.35347552844783 -14.38708429162379",
  ]

  outlines = svg_path.parse("M{points.join(arc)}M{other_points.join(arc)}")
  expect Shape.new(outlines, :even_odd) fails :empty
}
