// Direct filling, which says what's inside a shape.
//
// It works on the curves and not their chords, and shares nothing with the code that measures
// distances, so it can judge that code's results.
import vectors { vec2 }
import ./curves { Cubic, Curve, Point }

// Which places count as inside when outlines overlap. These are SVG's two rules.
pub type FillRule = nonzero | even_odd

// Two crossings that are within `rounding.x` of each other count as being at the same place, and a
// scanline that's within `rounding.y` above a piece's end counts as being level with it.
pub type Filler { pieces: List<Piece>, rule: FillRule, rounding: Point }

// A part of an outline that only goes down or only goes up. It includes its top but not its bottom,
// so a line through the joint of two pieces meets one of them.
type Piece { top: F64, bottom: F64, winding: Direction, curve: Curve }

// 1 for down, and -1 for up.
type Direction = Int where -1 <= it <= 1

// One horizontal line through a shape. It starts outside, and changes sides at each of `flips`,
// which are in order from left to right.
pub data Scanline { flips: List<F64> }

pub fn is_filled(rule: FillRule, winding: Int) -> Bool {
  match rule {
    :nonzero => winding != 0
    :even_odd => winding % 2 != 0
  }
}

// The curves have to form closed chains.
pub fn Filler.new(curves: [Curve], rule: FillRule) -> Filler {
  var pieces = List<Piece>()
  for curve in curves {
    match curve {
      :line(from, to) => add_piece(edit pieces, curve, from.y, to.y)
      :cubic(cubic) => {
        var rest = cubic, done = 0.0
        for t in turning_points(cubic) {
          (part, after) = rest.split((t - done) / (1.0 - done))
          add_piece(edit pieces, :cubic(part), part.a.y, part.d.y)
          (rest, done) = (after, t)
        }

        add_piece(edit pieces, :cubic(rest), rest.a.y, rest.d.y)
      }
    }
  }

  var furthest = vec2(0.0, 0.0)
  for curve in curves {
    for point in curve.control_points() { furthest = furthest.max(point.abs()) }
  }

  Filler { pieces, rule, rounding: furthest * vec2(1e-13, 1e-14) }
}

fn add_piece(edit pieces: List<Piece>, curve: Curve, from_y: F64, to_y: F64) {
  if from_y < to_y {
    pieces.push(Piece { top: from_y, bottom: to_y, winding: 1, curve })
  }

  if to_y < from_y {
    pieces.push(Piece { top: to_y, bottom: from_y, winding: -1, curve })
  }
}

// Returns the parameters, in order, at which the curve changes between going down and going up.
fn turning_points(cubic: Cubic) -> List<F64> {
  (p, q, r) = (cubic.b.y - cubic.a.y, cubic.c.y - cubic.b.y, cubic.d.y - cubic.c.y)

  // The slope is a t² + 2 b t + p. This form of its roots stays accurate when a is almost 0, as it
  // is for a quadratic curve. A root that doesn't exist comes out as an infinity or a NaN.
  (a, b) = (p - 2.0 * q + r, q - p)
  larger = -(b + (b * b - a * p).sqrt().copysign(b))
  var roots = [larger / a, p / larger].filter(t => 0.0 < t < 1.0)
  if roots.size == 2 and roots[0] > roots[1] { roots.swap(0, 1) }
  roots
}

pub fn Filler.scanline(self, y: F64) -> Scanline {
  var crossings = List<(F64, Direction)>()
  level = y + @rounding.y
  for piece in @pieces {
    if piece.top <= level < piece.bottom {
      crossings.push((x_at(piece.curve, max(y, piece.top)), piece.winding))
    }
  }

  crossings.sort_with((a, b) => a.0 < b.0)
  var flips = List<F64>(), winding = 0
  for (x, change) in crossings {
    if is_filled(@rule, winding) != is_filled(@rule, winding + change) {
      if flips.last() is some(last) and x - last <= @rounding.x {
        _ = flips.pop()
      } else {
        flips.push(x)
      }
    }

    winding += change
  }

  Scanline { flips }
}

// A point that's exactly on the border is inside if the shape is to its right, or below it.
pub fn Scanline.contains(self, x: F64) -> Bool {
  @flips.partition_point(flip => flip <= x) % 2 == 1
}

fn x_at(curve: Curve, y: F64) -> F64 {
  match curve {
    :line(from, to) => {
      // Working from the top gives a line and its reverse the same answer, so no gap opens between
      // outlines that share it.
      (top, bottom) = if from.y < to.y { (from, to) } else { (to, from) }
      top.x + (bottom.x - top.x) * ((y - top.y) / (bottom.y - top.y))
    }
    :cubic(cubic) => cubic.split(parameter_at(cubic, y)).0.d.x
  }
}

// Newton's method, which falls back on halving whenever it would leave the range that has the
// answer.
fn parameter_at(cubic: Cubic, y: F64) -> F64 {
  is_descending = cubic.a.y < cubic.d.y
  var low = 0.0, high = 1.0, t = (y - cubic.a.y) / (cubic.d.y - cubic.a.y)
  for _ in 0..64 {
    (before, after) = cubic.split(t)
    miss = before.d.y - y
    if miss == 0.0 { break }
    if (miss < 0.0) == is_descending { low = t } else { high = t }

    step = miss / (3.0 * (after.b.y - before.c.y))
    if step.abs() < 1e-14 { break }
    t = if low < t - step < high { t - step } else { (low + high) / 2.0 }
  }

  t
}
