import random
import vectors { vec2 }
import ./field { Layout }
import ./samples { plain_depth }

test "rows of samples match the plain version, in any order and off the field's sides" {
  (width, height, step) = (each(1, 7), each(1, 5), each(0.13, 1.0, 2.7))
  var rng = random.new(width + height)
  layout = Layout { width, height, reach: 2, origin: vec2(0.0, 0.0), texel_size: 1.0 }
  field = Field.from_rgb(layout, rng.bytes(3 * width * height)) else panic("the sizes match")
  var sampler = Sampler.new(field, -1.7, step, 83), depths = List.filled(83, F32(0))
  for n in 0..60 {
    y = if n < 30 { -1.2 + F64(n) * step } else { rng.float() * 9.0 - 2.0 }
    sampler.read_row(y, edit depths)
    for i, depth in depths {
      expect F64(depth).is_near(plain_depth(field, -1.7 + F64(i) * step, y), 1e-5)
    }
  }
}

// A channel changes by at most 7 texels of depth from one texel to the next, so samples that are a
// 200th of a texel apart come within 0.02 of any peak.
test "a line's deepest point is as deep as the deepest of many plain samples along it" {
  (width, height, at) = (each(1, 2, 7), each(1, 3), each(-0.7, 0.0, 0.5, 0.8, 1.25, 2.9, 6.6, 9.0))
  var rng = random.new(width + height + (at * 100.0).to_int_clamped(0, 999))
  layout = Layout { width, height, reach: 2, origin: vec2(0.0, 0.0), texel_size: 1.0 }
  field = Field.from_rgb(layout, rng.bytes(3 * width * height)) else panic("the sizes match")
  var upright = -F64.infinity(), level = -F64.infinity()
  for i in -200..1600 {
    upright = max(upright, plain_depth(field, at, F64(i) / 200.0))
    level = max(level, plain_depth(field, F64(i) / 200.0, at))
  }

  expect -1e-5 < deepest_on(field, :upright(at)) - upright < 0.02
  expect -1e-5 < deepest_on(field, :level(at)) - level < 0.02
}
