// Follows README.md's shader line by line, on an atlas's texture, and compares it with `draw`.
import sharpcorners { Band, Color, Point, Shadow, Style, Symbol, Texture }
import vectors { vec2 }
import ./pictures { drawn, level, with_unit_texels }
import ./symbols { block, known, named }

// Bilinear filtering, of a texture that repeats.
fn depth_at(texture: Texture, at: Point, spread: F64) -> F64 {
  (x, y) = (at.x * F64(texture.width) - 0.5, at.y * F64(texture.height) - 0.5)
  (left, top) = (x.floor().to_int_clamped(-99, 999), y.floor().to_int_clamped(-99, 999))
  var channels = [0.0; 3]
  for (column, row) in [(left, top), (left + 1, top), (left, top + 1), (left + 1, top + 1)] {
    weight = (1.0 - (F64(column) - x).abs()) * (1.0 - (F64(row) - y).abs())
    texel = texture.texel(column.floor_mod(texture.width), row.floor_mod(texture.height))
    for c, byte in [texel.red, texel.green, texel.blue] {
      channels[c] += weight * F64(byte) / 255.0
    }
  }

  (channels.sorted()[1] - 0.5) * 2.0 * spread
}

fn coverage(depth: F64, zoom: F64) -> F64 { (depth * max(zoom, 1.0) + 0.5).clamp(0.0, 1.0) }

fn premultiplied(color: Color, channel: Int) -> F64 {
  F64([color.red, color.green, color.blue, 255][channel]) * F64(color.alpha) / 255.0
}

const fill_color = Color { red: 250, green: 200, blue: 20, alpha: 128 }
const outline = Band { color: Color { red: 10, green: 90, blue: 240, alpha: 200 }, width: 1.0 }
const shadow_color = Color { red: 70, green: 160, blue: 110, alpha: 230 }

// The spikes' miters point at the square from both sides, and its moved samples would reach them.
test "the shader draws the shadow that draw does, and no neighbor's" {
  spikes = ["M0 0L100 10L0 20Z", "M100 0L0 10L100 20Z"]
  symbols = [
    named("before", "{spikes[0]}M0 90H10V100H0Z"),
    block(),
    named("after", "{spikes[1]}M90 90H100V100H90Z"),
  ]

  atlas = sharpcorners.bake_atlas(symbols, 26, 82, reach: 6)
  Symbol { left, top, field } = known(atlas, "block")
  (texture, spread) = (atlas.texture(), field.layout.spread())
  (offset, zoom) = (each(vec2(6.0, 0.0), vec2(-6.0, 1.5), vec2(0.3, -6.0)), each(1, 3))
  style = Style { fill: fill_color, outline, shadow: Shadow { color: shadow_color, offset } }
  side = 26 * zoom
  image = drawn(with_unit_texels(field), style, F64(zoom), vec2(0.0, 0.0), side)

  texel = vec2(1.0 / F64(texture.width), 1.0 / F64(texture.height))
  top_left = vec2(F64(left), F64(top)).times(texel)
  bottom_right = top_left + texel * 26.0
  for i, pixel in image.pixels {
    uv = top_left + vec2(F64(i % side) + 0.5, F64(i / side) + 0.5).times(texel) / F64(zoom)
    depth = depth_at(texture, uv, spread)
    fill = coverage(depth, F64(zoom))
    with_outline = coverage(depth + outline.width, F64(zoom))
    moved = (uv - offset.times(texel)).max(top_left - texel * 0.5).min(bottom_right + texel * 0.5)
    moved_depth = depth_at(texture, moved, spread)
    shadow = max(coverage(moved_depth + outline.width, F64(zoom)) - with_outline, 0.0)
    for c in 0..4 {
      color = premultiplied(fill_color, c) * fill
        + premultiplied(outline.color, c) * (with_outline - fill)
        + premultiplied(shadow_color, c) * shadow
      expect level(pixel, c).is_near(color, 0.51)
    }
  }
}
