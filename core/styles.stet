// The colors and bands that a field is drawn with.
import ./curves { Point }
import ./image { Color }

// A band around the shape. Its width is in texels, so it grows with the symbol.
pub data Band { color: Color, width: F64 } where width >= 0.0

// The fill and the outline together, in one color, moved right and down by `offset` texels.
pub data Shadow { color: Color, offset: Point }

// The outline lies outside the fill, the glow fades away outside that, and the shadow is under them
// all. None of them shows through a translucent fill or outline.
pub data Style { fill: Color, outline: Band? = none, glow: Band? = none, shadow: Shadow? = none }

pub spec fn width_of(band: Band?) -> F64 {
  if band is some(it) { it.width } else { 0.0 }
}
