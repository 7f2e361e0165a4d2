import random
import vectors { vec2 }
import ./field { Layout }

// The textbook way, one sample at a time: weigh the four nearest texels, then sort the channels.
fn plain_depth(field: Field, x: F64, y: F64) -> F64 {
  var channels = [0.0; 3]
  (left, top) =
    ((x - 0.5).floor().to_int_clamped(-9, 999), (y - 0.5).floor().to_int_clamped(-9, 999))
  for row in max(top, 0)..min(top + 2, field.layout.height) {
    for column in max(left, 0)..min(left + 2, field.layout.width) {
      weight = (1.0 - (F64(column) + 0.5 - x).abs()) * (1.0 - (F64(row) + 0.5 - y).abs())
      texel = field.texel(column, row)
      for c, level in [texel.red, texel.green, texel.blue] { channels[c] += weight * F64(level) }
    }
  }

  (channels.sorted()[1] / 255.0 - 0.5) * 2.0 * (F64(field.layout.reach) + 1.5)
}

test "rows of samples match the plain version, in any order and off the field's sides" {
  (width, height, step) = (each(1, 7), each(1, 5), each(0.13, 1.0, 2.7))
  var rng = random.new(width + height)
  layout = Layout { width, height, reach: 2, origin: vec2(0.0, 0.0), texel_size: 1.0 }
  field = Field.from_rgb(layout, rng.bytes(3 * width * height)) else panic("the sizes match")
  var sampler = Sampler.new(field, -1.7, step, 83), depths = List.filled(83, F32(0))
  for n in 0..60 {
    y = if n < 30 { -1.2 + F64(n) * step } else { rng.float() * 9.0 - 2.0 }
    sampler.read_row(y, edit depths)
    for i, depth in depths {
      expect F64(depth).is_near(plain_depth(field, -1.7 + F64(i) * step, y), 1e-5)
    }
  }
}
