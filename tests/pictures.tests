// Bakes SVG paths, and draws fields on transparent pictures.
import sharpcorners { Band, Color, Field, Image, Length, Placement, Reach, Shape, Style }
import vectors { vec2 }

pub const red = Color.hex(0xff0000)
pub const just_fill = Style { fill: Color.hex(0xffffff) }

pub fn outlined(width: F64) -> Style { Style { ..just_fill, outline: Band { color: red, width } } }

pub fn shape_of(path: Str) -> Shape { Shape.new(sharpcorners.parse_svg_path(path)) }

pub fn baked(path: Str, size: Length, reach: Reach = 0) -> Field {
  sharpcorners.bake(shape_of(path), size, reach)
}

// The picture is square, and the offset is the same both ways.
pub fn drawn(field: Field, style: Style, scale: F64, offset: F64, side: Length) -> Image {
  var image = Image.new(side, side)
  sharpcorners.draw(edit image, field, Placement { offset: vec2(offset, offset), scale }, style)
  image
}
