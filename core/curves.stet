// The outlines that a caller passes in, and the lines and curves that they're made of.
import vectors { Vec2, vec2 }

// As in SVG and in a bitmap, y grows downward.
pub type Point = Vec2<F64>

// A step starts where the one before it ended. Its last point is its end, and any others are the
// control points of a Bézier curve.
pub type Step = line(Point) | quadratic(Point, Point) | cubic(Point, Point, Point)

// If the last step doesn't end at `start`, a straight line closes the outline.
pub data Outline { start: Point, steps: List<Step> }

pub data Cubic { a: Point, b: Point, c: Point, d: Point }
pub type Curve = line(Point, Point) | cubic(Cubic)

// The outline that joins the corners with straight lines.
pub fn Outline.polygon(corners: [Point]) -> Outline {
  require not corners.is_empty()

  Outline { start: corners[0], steps: corners[1..].map(corner => Step.line(corner)) }
}

// Returns a closed chain, in which each curve starts exactly where the one before it ends.
pub fn curves_of(outline: Outline) -> List<Curve> {
  var curves = List<Curve>(), at = outline.start
  for step in outline.steps {
    curve: Curve = match step {
      :line(to) => :line(at, to)
      :quadratic(control, to) => :cubic(Cubic.of_quadratic(at, control, to))
      :cubic(b, c, to) => :cubic(Cubic { a: at, b, c, d: to })
    }

    curves.push(curve)
    at = curve.end()
  }

  if at != outline.start { curves.push(:line(at, outline.start)) }
  curves
}

pub fn Curve.start(self) -> Point { @control_points()[0] }

pub fn Curve.end(self) -> Point {
  match self {
    :line(_, to) => to
    :cubic(cubic) => cubic.d
  }
}

// The curve lies within the convex hull of these. A line's ends are each given twice.
pub fn Curve.control_points(self) -> [Point; 4] {
  match self {
    :line(from, to) => [from, from, to, to]
    :cubic(cubic) => [cubic.a, cubic.b, cubic.c, cubic.d]
  }
}

fn Cubic.of_quadratic(from: Point, control: Point, to: Point) -> Cubic {
  Cubic {
    a: from,
    b: from + (control - from) * (2.0 / 3.0),
    c: to + (control - to) * (2.0 / 3.0),
    d: to,
  }
}

// Returns the parts before and after the parameter t, which is from 0 to 1.
pub fn Cubic.split(self, t: F64) -> (Cubic, Cubic) {
  (ab, bc, cd) = (between(@a, @b, t), between(@b, @c, t), between(@c, @d, t))
  (abc, bcd) = (between(ab, bc, t), between(bc, cd, t))
  middle = between(abc, bcd, t)
  (Cubic { a: @a, b: ab, c: abc, d: middle }, Cubic { a: middle, b: bcd, c: cd, d: @d })
}

// Returns the part between two parameters.
pub fn Cubic.part(self, from: F64, to: F64) -> Cubic {
  require from < to

  @split(to).0.split(from / to).1
}

pub fn Cubic.at(self, t: F64) -> Point { @split(t).0.d }

pub fn Cubic.reversed(self) -> Cubic { Cubic { a: @d, b: @c, c: @b, d: @a } }

// Returns the parameters, in order, at which the curve changes between going down and going up.
pub fn Cubic.turning_points(self) -> List<F64> {
  (p, q, r) = (@b.y - @a.y, @c.y - @b.y, @d.y - @c.y)

  // The slope is a t² + 2 b t + p. This form of its roots stays accurate when a is almost 0, as it
  // is for a quadratic curve. A root that doesn't exist comes out as an infinity or a NaN.
  (a, b) = (p - 2.0 * q + r, q - p)
  larger = -(b + (b * b - a * p).sqrt().copysign(b))
  var roots = [larger / a, p / larger].filter(t => 0.0 < t < 1.0)
  if roots.size == 2 and roots[0] > roots[1] { roots.swap(0, 1) }
  roots
}

// Returns the points between its ends at which the curve turns back, in x or in y.
pub fn Cubic.extremes(self) -> List<Point> {
  Cubic { a, b, c, d } = self
  transposed = Cubic { a: vec2(a.y, a.x), b: vec2(b.y, b.x), c: vec2(c.y, c.x), d: vec2(d.y, d.x) }
  (@turning_points() + transposed.turning_points()).map(t => @at(t))
}

// The top left and bottom right corners of the rectangle around the control points.
pub fn Cubic.box(self) -> (Point, Point) {
  (@a.min(@b).min(@c.min(@d)), @a.max(@b).max(@c.max(@d)))
}

// The longer side of that rectangle.
pub fn Cubic.size(self) -> F64 {
  (low, high) = @box()
  (high - low).max_abs_component()
}

// Whether the control points are in line, but for the rounding of floats.
pub fn Cubic.is_straight(self) -> Bool {
  (b, c, d) = (@b - @a, @c - @a, @d - @a)
  [b.cross(c), b.cross(d), c.cross(d)].all(area => area.abs() <= 1e-9 * @size().powi(2))
}

pub fn between(from: Point, to: Point, t: F64) -> Point { from + (to - from) * t }
