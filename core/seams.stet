// Makes outlines that run along the same curve use the very same numbers for it.
//
// Two outlines seldom divide a curve at the same places, so they'd get different chords, with
// slivers between them. An arc's cubics even differ themselves, which direct filling would show.
import ./bounds_tree { Bounds, BoundsTree }
import ./curves { Cubic, Curve, Point }
import ./grid { Grid }
import ./stretches { Stretch, shared_stretch }

// Two curves count as one where they're within this fraction of the larger one's size. That's
// several times what the cubics for one arc differ by.
const closeness = 1.0 / 20_000.0

// Exact copies are merged first, so that a curve that only comes close can't get between them. The
// last round is for short stretches, where the error of an arc's cubics looks like a taper until
// the stretches on either side have been merged.
const rounds = [1e-9, closeness, closeness]

// A cubic, and how many more times the outlines follow it forward than backward.
type Piece { cubic: Cubic, count: Count }

// It's never more than the number of curves.
type Count = Int where -(1 << 56) <= it <= 1 << 56

// The size of one of the given cubics, and the pieces of it that no other one stands for.
type Source { size: F64, pieces: List<Piece> }

// Takes closed chains, and returns closed chains that fill the same. A stretch that's followed once
// each way is left out, and any other that's shared is repeated exactly. If none is shared, the
// chains come back as they are. The grid has to cover them.
pub fn without_seams(chains: [List<Curve>], grid: Grid) -> List<List<Curve>> {
  // A straight cubic's chords lie right on it, however it's divided, so it's left with the lines.
  var cubics = List<Cubic>(), curves = List<Curve>()
  for chain in chains {
    for curve in chain {
      if curve is :cubic(cubic) and not cubic.is_straight() {
        cubics.push(cubic)
      } else {
        curves.push(curve)
      }
    }
  }

  // The smaller of two curves stands for what they share, since it follows an arc more closely.
  cubics.sort_by(cubic => cubic.size())
  var sources =
    cubics.map(cubic => Source { size: cubic.size(), pieces: [Piece { cubic, count: 1 }] })
  pairs = neighbors(cubics, grid)
  has_seams = pairs.any(((i, j)) => {
    (first, second) = (Piece { cubic: cubics[i], count: 1 }, Piece { cubic: cubics[j], count: 1 })
    overlap(first, second, sources[j].size * closeness) is not none
  })

  if not has_seams { return copy chains }
  for fraction in rounds {
    for (i, j) in pairs {
      tolerance = sources[j].size * fraction
      merge(edit sources[..j][i], edit sources[j], tolerance, edit curves)
    }
  }

  for source in sources {
    for piece in source.pieces {
      for _ in 0..piece.count.abs() { curves.push(:cubic(piece.forward())) }
    }
  }

  into_chains(curves)
}

// Returns the positions of each two cubics that may touch, with the earlier one first.
fn neighbors(cubics: [Cubic], grid: Grid) -> List<(Size, Size)> {
  claim result.all(((i, j)) => i < j < cubics.size)

  all_bounds = cubics.map(cubic => bounds_of(cubic, grid))
  tree = BoundsTree.new(all_bounds)
  var pairs = List<(Size, Size)>(), found = List<Size>()
  for j, bounds in all_bounds {
    tree.search(edit found, other => other.overlaps(bounds))
    for i in found {
      if i < j { pairs.push((i, j)) }
    }
  }

  pairs
}

fn bounds_of(cubic: Cubic, grid: Grid) -> Bounds {
  (low, high) = cubic.box()
  Bounds { low: grid.to_grid(low), high: grid.to_grid(high) }.widened(
    cubic.size() * closeness / grid.unit
  )
}

fn Piece.reversed(self) -> Piece { Piece { cubic: @cubic.reversed(), count: -@count } }

// The cubic, in the direction that it's followed more often.
fn Piece.forward(self) -> Cubic {
  if @count < 0 { @cubic.reversed() } else { @cubic }
}

// Has the smaller source stand for whatever the two share.
fn merge(edit smaller: Source, edit larger: Source, tolerance: F64, edit lines: List<Curve>) {
  // At the tip of a thin ellipse, a true copy tapers by about this much.
  slack = tolerance / 10.0

  // A piece that's cut is replaced by others at the end of its list, which aren't visited again.
  for i in reverse 0..smaller.pieces.size {
    for j in reverse 0..larger.pieces.size {
      kept = smaller.pieces[i]
      (other, stretch) = overlap(kept, larger.pieces[j], tolerance, slack) else continue
      (from, to) = (stretch.from, stretch.to)
      _ = smaller.pieces.swap_remove(i)
      _ = larger.pieces.swap_remove(j)
      (a, b) = (kept.cubic, other.cubic)
      both = Count.of(kept.count + other.count) else panic("each curve is counted once")
      for (cubic, count) in [
        (bent(a.split(from.first).0, a.a, from.point), kept.count),
        (bent(a.part(from.first, to.first), from.point, to.point), both),
        (bent(a.split(to.first).1, to.point, a.d), kept.count),
      ] {
        smaller.add(Piece { cubic, count }, tolerance, edit lines)
      }

      for cubic in [
        bent(b.split(from.second).0, b.a, from.point),
        bent(b.split(to.second).1, to.point, b.d),
      ] {
        larger.add(Piece { cubic, count: other.count }, tolerance, edit lines)
      }

      break
    }
  }
}

// Returns the second piece, turned to go the same way as the first, and the stretch that they
// share.
fn overlap(first: Piece, second: Piece, tolerance: F64, slack: F64 = 0.0) -> (Piece, Stretch)? {
  [second, second.reversed()]
    .filter_map(
      piece => shared_stretch(first.cubic, piece.cubic, tolerance, slack).map(it => (piece, it))
    )
    .max_by(((_, stretch)) => stretch.length)
}

// Moves a cubic's ends, and keeps its direction at each.
fn bent(cubic: Cubic, from: Point, to: Point) -> Cubic {
  Cubic { a: from, b: cubic.b + (from - cubic.a), c: cubic.c + (to - cubic.d), d: to }
}

// A scrap within the tolerance only has to keep its chain closed, so it becomes a line. As a piece,
// it would match other scraps, and make more of them.
fn Source.add(edit self, piece: Piece, tolerance: F64, edit lines: List<Curve>) {
  cubic = piece.forward()
  if cubic.size() > tolerance {
    if piece.count != 0 { @pieces.push(piece) }
  } else if cubic.a != cubic.d {
    for _ in 0..piece.count.abs() { lines.push(:line(cubic.a, cubic.d)) }
  }
}

// As many of the curves have to start at each point as end there.
fn into_chains(curves: [Curve]) -> List<List<Curve>> {
  var exits = Map<(u64, u64), List<Curve>>()
  for curve in curves { exits.get_or_insert(key_of(curve.start()), []).push(curve) }

  var chains = List<List<Curve>>()
  for first in curves {
    var chain = List<Curve>(), at = first.start()
    for _ in 0..curves.size {
      curve = exits.get_or_insert(key_of(at), []).pop() else break
      chain.push(curve)
      at = curve.end()
    }

    if not chain.is_empty() { chains.push(chain) }
  }

  chains
}

// Adding 0 turns -0 into 0.
fn key_of(point: Point) -> (u64, u64) { ((point.x + 0.0).bits(), (point.y + 0.0).bits()) }
