// Helpers that bake SVG paths, and draw fields on pictures.
import sharpcorners {
  Band, Color, Field, Image, Layout, Length, Placement, Point, Reach, Shape, Style,
}
import vectors { vec2 }

pub const white = Color.hex(0xffffff)
pub const black = Color.hex(0x000000)
pub const red = Color.hex(0xff0000)
pub const just_fill = Style { fill: white }

// Gives a style a red outline.
pub fn outlined(width: F64, style: Style = just_fill) -> Style {
  Style { ..style, outline: Band { color: red, width } }
}

pub fn shape_of(path: Str) -> Shape { Shape.new(sharpcorners.parse_svg_path(path)) }

pub fn baked(path: Str, size: Length, reach: Reach = 0) -> Field {
  sharpcorners.bake(shape_of(path), size, reach)
}

// Returns a square picture, with `side` pixels each way.
pub fn drawn(
  field: Field,
  style: Style,
  scale: F64,
  offset: Point,
  side: Length,
  background: Color = Color.transparent(),
) -> Image {
  var image = Image.new(side, side, background)
  sharpcorners.draw(edit image, field, Placement { offset, scale }, style)
  image
}

// When this copy is drawn, the offset is where its top left corner goes, and the scale is a texel's
// side in pixels.
pub fn with_unit_texels(field: Field) -> Field {
  Field { ..field, layout: Layout { ..field.layout, origin: vec2(0.0, 0.0), texel_size: 1.0 } }
}

// Channel 3 is alpha, and the others are premultiplied.
pub fn level(pixel: u32, channel: Int) -> F64 { F64(pixel.le_bytes()[channel]) }
