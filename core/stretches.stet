// Finds the stretch along which two curves run together.
//
// Two curves that are the same for a while stay the same until one of them ends. So each end of the
// stretch is an end of one curve that lies on the other.
import ./curves { Cubic, Point }

// Two cubics that aren't the same cross at most 9 times, so they can't hide between this many
// samples.
const samples = 16

// If the gap between two curves changes by more than this fraction of a stretch's length, they
// cross there or taper to a tip, however close they are.
const taper = 1.0 / 2000.0

// A cusp is never gentle, so the halving stops at a millionth of a curve.
const most_halvings = 20

// A place where the curves touch. `point` is the end of one, `first` and `second` are the
// parameters there, and `gap` leads from the first curve to the second.
pub data Contact { point: Point, first: F64, second: F64, gap: Point }

pub data Stretch { from: Contact, to: Contact, length: F64 }
  where from.first < to.first, from.second < to.second

// Returns the longest stretch in which the curves go the same way, side by side, and are within
// `tolerance` of each other. Their gap may change by `slack` without counting as a taper.
pub fn shared_stretch(first: Cubic, second: Cubic, tolerance: F64, slack: F64 = 0.0) -> Stretch? {
  starts = contacts(first, second, 0.0, tolerance)
  if starts.is_empty() { return none }
  ends = contacts(first, second, 1.0, tolerance)

  var stretches = List<Stretch>()
  for from in starts {
    for to in ends {
      if not (from.first < to.first and from.second < to.second) { continue }
      (a, b) = (first.part(from.first, to.first), second.part(from.second, to.second))
      length = min(length_of_legs(a), length_of_legs(b))
      is_joint = from.point == to.point and length <= tolerance
      is_parallel = (to.gap - from.gap).length() <= length * taper + slack
      if is_parallel and not is_joint and stay_together(a, b, tolerance) {
        stretches.push(Stretch { from, to, length })
      }
    }
  }

  // Where the curves end almost together, either end will do, but the one that's really on the
  // other curve bends it less.
  stretches.max_by(it => it.length - it.from.gap.length() - it.to.gap.length())
}

// Returns the places where either curve's start, or either's end, is on the other one. `end` is the
// parameter 0 or 1.
fn contacts(first: Cubic, second: Cubic, end: F64, tolerance: F64) -> List<Contact> {
  (p, q) = if end == 0.0 { (first.a, second.a) } else { (first.d, second.d) }
  var found = List<Contact>()
  for t in passes(second, p, tolerance) {
    found.push(Contact { point: p, first: end, second: t, gap: second.at(t) - p })
  }

  for t in passes(first, q, tolerance) {
    found.push(Contact { point: q, first: t, second: end, gap: q - first.at(t) })
  }

  found
}

// Returns a parameter for each time that the curve comes within `tolerance` of the point. A curve
// with a loop or a cusp may do so twice, and a pass may be listed more than once.
fn passes(cubic: Cubic, point: Point, tolerance: F64) -> List<F64> {
  var found = List<F64>()
  add_passes(edit found, cubic, Part { cubic, from: 0.0, to: 1.0 }, point, tolerance, 0)
  found
}

// The part of a curve between two of its parameters.
data Part { cubic: Cubic, from: F64, to: F64 }

fn add_passes(
  edit found: List<F64>,
  whole: Cubic,
  part: Part,
  point: Point,
  tolerance: F64,
  halvings: Int,
) {
  require 0 <= halvings <= most_halvings

  decreases most_halvings - halvings

  Part { cubic, from, to } = part
  if not may_pass(cubic, point, tolerance) { return }
  middle = (from + to) / 2.0
  if is_gentle(cubic) or cubic.size() <= tolerance or halvings == most_halvings {
    t = nearest(whole, point, middle, from, to)
    if (whole.at(t) - point).length() <= tolerance { found.push(t) }
    return
  }

  (before, after) = cubic.split(0.5)
  for half in [Part { cubic: before, from, to: middle }, Part { cubic: after, from: middle, to }] {
    add_passes(edit found, whole, half, point, tolerance, halvings + 1)
  }
}

// A curve stays inside its box, and bulges from its chord by no more than its control points do.
fn may_pass(cubic: Cubic, point: Point, tolerance: F64) -> Bool {
  (low, high) = cubic.box()
  if (point - point.max(low).min(high)).max_abs_component() > tolerance { return false }
  along = cubic.d - cubic.a
  (b, c) = (along.cross(cubic.b - cubic.a), along.cross(cubic.c - cubic.a))
  margin = tolerance * along.length()
  min(min(b, c), 0.0) - margin <= along.cross(point - cubic.a) <= max(max(b, c), 0.0) + margin
}

// Whether the curve keeps within 27 degrees of one direction, and so passes any point just once.
fn is_gentle(cubic: Cubic) -> Bool {
  along = cubic.d - cubic.a
  along.length_squared() > 0.0
    and [cubic.b - cubic.a, cubic.c - cubic.b, cubic.d - cubic.c].all(
      leg => 2.0 * along.cross(leg).abs() <= along.dot(leg)
    )
}

// Slides a parameter from `guess` to where the curve is nearest to the point, by Newton's method.
fn nearest(cubic: Cubic, point: Point, guess: F64, low: F64, high: F64) -> F64 {
  var t = guess
  for _ in 0..32 {
    (before, after) = cubic.split(t)
    velocity = (after.b - before.c) * 3.0
    step = (point - before.d).dot(velocity) / velocity.length_squared()
    if not step.is_finite() { break }
    last = replace(edit t, (t + step).clamp(low, high))
    if (t - last).abs() < 1e-12 { break }
  }

  t
}

// Parts of one Bézier curve keep in step exactly, and the cubics that follow an arc nearly do. So
// only nearby parameters are tried, which also tells a loop from one that goes the other way round.
fn stay_together(a: Cubic, b: Cubic, tolerance: F64) -> Bool {
  spacing = 1.0 / F64(samples)
  for i in 1..samples {
    t = F64(i) * spacing
    point = a.at(t)
    if (b.at(t) - point).length() <= tolerance { continue }
    if (b.at(nearest(b, point, t, t - spacing, t + spacing)) - point).length() > tolerance {
      return false
    }
  }

  true
}

fn length_of_legs(cubic: Cubic) -> F64 {
  (cubic.b - cubic.a).length() + (cubic.c - cubic.b).length() + (cubic.d - cubic.c).length()
}
