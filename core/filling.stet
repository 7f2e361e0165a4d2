// Direct filling, which says what's inside a shape.
//
// It works on the curves and not their chords, and shares nothing with the code that measures
// distances, so it can judge that code's results.
import vectors { vec2 }
import ./curves { Cubic, Curve, Point }

// Which places count as inside when outlines overlap. These are SVG's two rules.
pub type FillRule = nonzero | even_odd

// Two pieces that are within `rounding` of each other, across or down, count as touching. A
// scanline that's within `rounding.y` above a piece's end counts as being level with it.
pub type Filler { pieces: List<Piece>, rule: FillRule, rounding: Point }

// A part of an outline that only goes down or only goes up. It includes its top but not its bottom,
// so a line through the joint of two pieces meets one of them.
type Piece { top: F64, bottom: F64, winding: Direction, curve: Curve }

// 1 for down, and -1 for up.
type Direction = Int where -1 <= it <= 1

// Where a scanline meets a piece.
type Crossing { x: F64, piece: read Piece }

// One horizontal line through a shape. It starts outside, and changes sides at each of `flips`,
// which are in order from left to right.
pub data Scanline { flips: List<F64> }

pub fn is_filled(rule: FillRule, winding: Int) -> Bool {
  match rule {
    :nonzero => winding != 0
    :even_odd => winding % 2 != 0
  }
}

// The curves have to form closed chains.
pub fn Filler.new(curves: [Curve], rule: FillRule) -> Filler {
  var pieces = List<Piece>()
  for curve in curves {
    match curve {
      :line(from, to) => add_piece(edit pieces, curve, from.y, to.y)
      :cubic(cubic) => {
        var rest = cubic, done = 0.0
        for t in cubic.turning_points() {
          (part, after) = rest.split((t - done) / (1.0 - done))
          add_piece(edit pieces, :cubic(part), part.a.y, part.d.y)
          (rest, done) = (after, t)
        }

        add_piece(edit pieces, :cubic(rest), rest.a.y, rest.d.y)
      }
    }
  }

  var furthest = 0.0
  for curve in curves {
    for point in curve.control_points() { furthest = max(furthest, point.max_abs_component()) }
  }

  Filler { pieces, rule, rounding: vec2(1e-13, 1e-14) * furthest }
}

fn add_piece(edit pieces: List<Piece>, curve: Curve, from_y: F64, to_y: F64) {
  if from_y < to_y {
    pieces.push(Piece { top: from_y, bottom: to_y, winding: 1, curve })
  }

  if to_y < from_y {
    pieces.push(Piece { top: to_y, bottom: from_y, winding: -1, curve })
  }
}

pub fn Filler.scanline(self, y: F64) -> Scanline {
  var crossings = List<Crossing>()
  level = y + @rounding.y
  for piece in @pieces {
    if piece.top <= level < piece.bottom {
      // A piece that's level but for rounding is met where it was found, which may be far along it.
      is_level = piece.bottom - piece.top < 100.0 * @rounding.y
      x = x_at(piece.curve, if is_level { level } else { max(y, piece.top) })
      crossings.push(Crossing { x, piece })
    }
  }

  crossings.sort_with((a, b) => a.x < b.x)
  Scanline { flips: @flips_of(crossings).map(flip => flip.x) }
}

// Returns the crossings at which a scanline changes sides. Two of those that touch cancel out.
fn Filler.flips_of(self, crossings: [Crossing]) -> List<Crossing> {
  // This shows that the lists can't outgrow memory. `stet add` needs that to prove baking's claims,
  // though `stet prove` doesn't, so don't prune it or the invariant.
  claim result.size <= crossings.size

  decreases crossings.size

  // `buried` has the crossings inside the latest filled stretch.
  var flips = List<Crossing>(), buried = List<Crossing>(), winding = 0
  for i, crossing in crossings {
    // No crossing is in both lists.
    invariant flips.size + buried.size <= i

    was_filled = is_filled(@rule, winding)
    winding += crossing.piece.winding
    if is_filled(@rule, winding) == was_filled {
      buried.push(crossing)
    } else if flips.last() is some(last) and @are_touching(last, crossing) {
      _ = flips.pop()

      // The stretch was only a sliver, but another part may pass through it.
      // allow(deep-input): each level takes another part that overlaps all the others in one sliver
      if was_filled { flips.append(@flips_of(replace(edit buried, []))) }
    } else {
      flips.push(crossing)
      if not was_filled { buried.clear() }
    }
  }

  flips
}

// Whether only rounding lies between a crossing and one to its right. On a gentle slope, a little
// rounding in y moves a crossing a long way in x, though never off its piece. That rounding counts
// twice, since a piece may also start that far below the scanline.
fn Filler.are_touching(self, first: Crossing, second: Crossing) -> Bool {
  slide = 2.0 * @rounding.y * min(first.piece.run(), second.piece.run())
  second.x - first.x <= @rounding.x + slide
    and min(second.x, second.piece.left()) - max(first.x, first.piece.right()) <= @rounding.x
}

fn Piece.left(self) -> F64 { min(@curve.start().x, @curve.end().x) }

fn Piece.right(self) -> F64 { max(@curve.start().x, @curve.end().x) }

// How far it goes across for each unit down.
fn Piece.run(self) -> F64 { (@right() - @left()) / (@bottom - @top) }

// A point that's exactly on the border is inside if the shape is just to its right, or on a level
// side, just below that.
pub fn Scanline.contains(self, x: F64) -> Bool {
  @flips.partition_point(flip => flip <= x) % 2 == 1
}

fn x_at(curve: Curve, y: F64) -> F64 {
  match curve {
    :line(from, to) => {
      // Working from the top gives a line and its reverse the same answer, so no gap opens between
      // outlines that share it.
      (top, bottom) = if from.y < to.y { (from, to) } else { (to, from) }
      top.x + (bottom.x - top.x) * ((y - top.y) / (bottom.y - top.y))
    }
    :cubic(cubic) => cubic.split(parameter_at(cubic, y)).0.d.x
  }
}

// Newton's method, which falls back on halving whenever it would leave the range that has the
// answer.
fn parameter_at(cubic: Cubic, y: F64) -> F64 {
  is_descending = cubic.a.y < cubic.d.y
  var low = 0.0, high = 1.0, t = (y - cubic.a.y) / (cubic.d.y - cubic.a.y)
  for _ in 0..64 {
    (before, after) = cubic.split(t)
    miss = before.d.y - y
    if miss == 0.0 { break }
    if (miss < 0.0) == is_descending { low = t } else { high = t }

    step = miss / (3.0 * (after.b.y - before.c.y))
    if step.abs() < 1e-14 { break }
    t = if low < t - step < high { t - step } else { (low + high) / 2.0 }
  }

  t
}
