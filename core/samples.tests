// Outlines and helpers that several modules' tests use.
import math { tau }
import random
import vectors { vec2 }
import ./curves { Outline, Point, Step }
import ./drawing { Placement, draw }
import ./field { Field }
import ./image { Image }
import ./shape { ColoredSide }
import ./styles { Style }

// Few enough places that generated outlines often share points and lines.
pub type Coordinate = Int where 0 <= it <= 8
pub data Spot { x: Coordinate, y: Coordinate }
pub type Stroke = line(Spot) | quadratic(Spot, Spot) | cubic(Spot, Spot, Spot)
pub data Doodle { start: Spot, strokes: List<Stroke> } where strokes.size <= 6
pub type Doodles = List<Doodle> where it.size <= 3
pub type Polygon = List<Spot> where 3 <= it.size <= 6
pub type Polygons = List<Polygon> where 1 <= it.size <= 3

// How much shorter a shape is than an atlas's span, in hundredths of a power of ten.
pub data Shrink { steps: Int } where 0 <= steps <= 300

pub fn Shrink.times(self) -> F64 { 10.0.pow(F64(@steps) / 100.0) }

pub fn Spot.point(self) -> Point { vec2(F64(@x), F64(@y)) }

pub fn Doodle.outline(self) -> Outline {
  steps = @strokes.map(stroke => match stroke {
    :line(to) => Step.line(to.point())
    :quadratic(b, to) => Step.quadratic(b.point(), to.point())
    :cubic(b, c, to) => Step.cubic(b.point(), c.point(), to.point())
  })

  Outline { start: @start.point(), steps }
}

pub fn outlines_of(polygons: Polygons) -> List<Outline> {
  polygons.map(spots => Outline.polygon(spots.map(spot => spot.point())))
}

pub fn rectangle(left: F64, top: F64, right: F64, bottom: F64) -> Outline {
  Outline.polygon([vec2(left, top), vec2(right, top), vec2(right, bottom), vec2(left, bottom)])
}

pub fn polar(angle: F64, length: F64) -> Point { vec2(angle.cos(), angle.sin()) * length }

// Makes a shape that goes from -half to half each way, so its texels stay where they are whatever
// is put in its middle.
pub fn backdrop(is_filled: Bool, half: F64 = 12.0) -> List<Outline> {
  if is_filled { return [rectangle(-half, -half, half, half)] }
  [rectangle(-half, -half, 1.0 - half, 1.0 - half), rectangle(half - 1.0, half - 1.0, half, half)]
}

// The corners of a line that goes out with a few bends, and comes back from 1e-5 to 0.3 off. Its
// sides may cross, and its ends may be points or flats. It's within 9 of (0, 0).
pub fn hairline(edit rng: random.Rng) -> List<Point> {
  width = 0.3 * 10.0.pow(-4.5 * rng.float())
  var out = List<Point>(), back = List<Point>()
  for _ in 0..3 + rng.below(3) {
    point = polar(tau * rng.float(), 8.5 * rng.float().sqrt())
    out.push(point)
    back.push(point + polar(tau * rng.float(), if rng.below(3) == 0 { 0.0 } else { width }))
  }

  out + back.reversed()
}

// Draws what's within `radius` texels of a point, with `zoom` pixels to a texel.
pub fn close_up(field: Field, point: Point, radius: Int, zoom: Int, style: Style) -> Image {
  var image = Image.new(2 * radius * zoom, 2 * radius * zoom)
  scale = F64(zoom) / field.layout.texel_size
  offset = vec2(1.0, 1.0) * F64(radius * zoom) - point * scale
  draw(edit image, field, Placement { offset, scale }, style)
  image
}

// Returns the center of each pixel of a close-up, and whether it's at least half covered. The field
// has to have a texel for each unit.
pub fn ink_around(
  field: Field,
  point: Point,
  radius: Int,
  zoom: Int,
  style: Style,
) -> List<(Point, Bool)> {
  image = close_up(field, point, radius, zoom, style)
  List.filled_by(image.pixels.size, i => {
    in_pixels = vec2(F64(i % image.width) + 0.5, F64(i / image.width) + 0.5)
    (point + in_pixels / F64(zoom) - vec2(1.0, 1.0) * F64(radius), image.pixels[i] >> 24 >= 128)
  })
}

// How far inside the shape a field puts a point that's in texels from its top left corner. This is
// the textbook way, one sample at a time: weigh the four nearest texels, then sort the channels.
pub fn plain_depth(field: Field, x: F64, y: F64) -> F64 {
  var channels = [0.0; 3]
  (left, top) =
    ((x - 0.5).floor().to_int_clamped(-9, 999), (y - 0.5).floor().to_int_clamped(-9, 999))
  for row in max(top, 0)..min(top + 2, field.layout.height) {
    for column in max(left, 0)..min(left + 2, field.layout.width) {
      weight = (1.0 - (F64(column) + 0.5 - x).abs()) * (1.0 - (F64(row) + 0.5 - y).abs())
      texel = field.texel(column, row)
      for c, level in [texel.red, texel.green, texel.blue] { channels[c] += weight * F64(level) }
    }
  }

  (channels.sorted()[1] / 255.0 - 0.5) * 2.0 * (F64(field.layout.reach) + 1.5)
}

// Follows an outline in many equal steps, by the textbook formulas.
pub fn plain_points(outline: Outline, steps_per_curve: Int) -> List<Point> {
  var points: List<Point> = [outline.start]
  for step in outline.steps {
    a = points[points.size - 1]
    for i in 1..=steps_per_curve {
      t = F64(i) / F64(steps_per_curve)
      s = 1.0 - t
      points.push(match step {
        :line(b) => a * s + b * t
        :quadratic(b, c) => a * (s * s) + b * (2.0 * s * t) + c * (t * t)
        :cubic(b, c, d) =>
          a * (s * s * s) + b * (3.0 * s * s * t) + c * (3.0 * s * t * t) + d * (t * t * t)
      })
    }
  }

  points
}

// Counts how often a polygon goes around a point, by adding up the angles that its sides span.
pub fn plain_winding(polygon: [Point], point: Point) -> Int {
  var angle = 0.0
  for i, corner in polygon {
    (a, b) = (corner - point, polygon[(i + 1) % polygon.size] - point)
    angle += a.cross(b).atan2(a.dot(b))
  }

  (angle / 360.0.to_radians()).round().to_int() else panic("the points are finite")
}

pub fn plain_distance(polygon: [Point], point: Point) -> F64 {
  var least = F64.infinity()
  for i, a in polygon {
    side = polygon[(i + 1) % polygon.size] - a
    t = if side.length() == 0.0 { 0.0 } else { (point - a).dot(side) / side.dot(side) }
    least = min(least, (a + side * t.clamp(0.0, 1.0) - point).length())
  }

  least
}

// Returns the points at which a loop turns by more than 8.13 degrees.
pub fn sharp_corners(sides: [ColoredSide]) -> List<Point> { turns_over(8.13, sides) }

pub fn turns_over(degrees: F64, sides: [ColoredSide]) -> List<Point> {
  var corners = List<Point>()
  for i, side in sides {
    next = sides[(i + 1) % sides.size]
    (before, after) = (side.to - side.from, next.to - next.from)
    if before.cross(after).atan2(before.dot(after)).abs().to_degrees() > degrees {
      corners.push(side.to)
    }
  }

  corners
}
