import vectors { vec2 }

fn cubic_of(points: [(F64, F64); 4]) -> Cubic {
  [a, b, c, d] = points.map(((x, y)) => vec2(x, y)) else panic("there are four")
  Cubic { a, b, c, d }
}

const hump = cubic_of([(0.0, 0.0), (30.0, 60.0), (70.0, 60.0), (100.0, 0.0)])
const knot = cubic_of([(0.0, 0.0), (150.0, 100.0), (-50.0, 100.0), (100.0, 0.0)])
const cusp = cubic_of([(0.0, 0.0), (100.0, 100.0), (0.0, 100.0), (100.0, 0.0)])
const drop = cubic_of([(0.0, 0.0), (100.0, 100.0), (-100.0, 100.0), (0.0, 0.0)])

test "two parts of a curve share just their overlap" {
  curve = each(hump, knot, cusp)
  (from, to) = each((0.0, 1.0), (0.2, 0.7), (0.499, 0.9), (0.1, 0.5), (0.3, 0.300001))
  stretch =
    shared_stretch(curve.part(0.0, to), curve.part(from, 1.0), 0.005) else panic("they overlap")

  expect (stretch.from.point - curve.at(from)).length() < 1e-9
  expect (stretch.to.point - curve.at(to)).length() < 1e-9
}

test "a curve shares nothing with its reverse, even if it ends where it starts" {
  curve = each(hump, knot, drop)
  expect shared_stretch(curve, curve, 0.005) is not none
  expect shared_stretch(curve, curve.reversed(), 0.005) is none
}

test "curves that only meet end to end share nothing" {
  (before, after) = each(hump, cusp).split(each(0.3, 0.5))
  expect shared_stretch(before, after, 0.005) is none
}

test "curves with the same ends are shared only if they're close all the way" {
  (lift, is_shared) = each((0.01, true), (0.012, false))

  // This moves the curve by 4/9 as much, a third of the way along.
  lifted = Cubic { ..hump, b: hump.b + vec2(-0.5, 0.866) * lift }
  expect (shared_stretch(hump, lifted, 0.005) is not none) == is_shared
}

test "the sides of a tip aren't shared, though they're within the tolerance" {
  level = cubic_of([(0.0, 0.0), (30.0, 0.0), (60.0, 0.0), (100.0, 10.0)])
  side = cubic_of([(0.0, 0.0), (0.3, 0.0), (0.6, 0.0), (1.0, 0.002)])
  expect shared_stretch(level, side, 0.005) is none
}
