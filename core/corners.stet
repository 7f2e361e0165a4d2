// Keeps a field's lone corners in their places.
//
// A lone corner is 60 degrees or more on its narrower side, and has no other side within three
// texels. So the shape around it is a plain wedge, which is cheap to compare with closely.
import vectors { vec2 }
import ./coloring { Loop }
import ./curves { Point }
import ./distances { Lanes, lanes }
import ./field { Channel, Layout, Place, Texel, median_of, texel_at }
import ./field_border { FieldBorder }
import ./sampling { mix }

// These are three texels and the cosine of 60 degrees, with a little to spare for rounding.
const clearance = 2.99
const narrowest_cosine = 0.501

// A side may come in several parts, which are in line to within this many texels.
const straightness = 0.005

// Where the columns and the rows of samples are, in texels from the tip. They're closest together
// there, or a narrow tip could be blunted between them.
const offsets: Lanes = [
  -1.0, -0.84, -0.68, -0.52, -0.36, -0.22, -0.11, -0.035, 0.035, 0.11, 0.22, 0.36, 0.52, 0.68, 0.84,
  1.0,
]

// The fill has to be right within a texel of the tip, so the samples go a little further. They're
// all drawn from one square block of texels.
const sampled_radius: F32 = 1.1
const block_side = 4
type Block = [Texel; block_side * block_side]

// Further than this many texels from the border, a sample only has to be clearly on its side.
const border_width: F32 = 0.1

// The border may be a twentieth of a texel out. A sample is held to less, since the border can
// stray further between samples, and a tip of 60 degrees moves twice as far as its sides.
const slack: F32 = 0.02

// A channel is moved by one of these many levels at a time. Each level costs a little, so that the
// smallest move that's enough is taken.
const steps: [i16; 10] = [-128, -64, -32, -16, -8, 8, 16, 32, 64, 128]
const cost_per_level: F32 = 1e-7

// Enough to move each of a block's texels twice.
const moves_per_corner = 32

// The directions are those of the two sides, away from the tip, and have a length of 1.
type Wedge { tip: Point, before: Point, after: Point }

// A block's first column or row, which may be just off the field.
type Start = Int where -2 <= it < 16_384

// The wedge is in texels from the center of the block's first texel. `forced` is the furthest that
// a flaw has made one of the block's medians move, in texels, which no other channel can make up
// for.
type Corner { left: Start, top: Start, wedge: Wedge, forced: F32 }

pub type LoneCorners { pub readonly layout: Layout, corners: List<Corner> }
  claim every j in 0..@corners.size {
    every i in 0..j { @corners[i].top <= @corners[j].top }
  }

pub fn LoneCorners.new(border: FieldBorder) -> LoneCorners {
  claim result.layout.width == border.layout.width and result.layout.height == border.layout.height

  layout = border.layout
  first_center = border.shape.grid.to_grid(layout.center(0, 0))

  // A corner that had a flaw, or its neighbor, may be a little way from where the plain one is.
  radius = clearance * border.units_per_texel - 2.0 * border.flaw_error()
  cosine = narrowest_cosine + border.flaw_error() / radius
  var corners = List<Corner>()
  for each in border.tracing().loops {
    for i in 0..each.nodes.size {
      wedge = wedge_at(each, i, radius) else continue
      if wedge.before.dot(wedge.after) > cosine or not wedge.is_lone(border, radius) { continue }

      tip = (wedge.tip - first_center) / border.units_per_texel
      left =
        (tip.x.floor().to_int(-1, layout.width) else panic("the shape is inside the field")) - 1
      top = (tip.y.floor().to_int(-1, layout.height) else panic("the shape is inside the field"))
        - 1
      in_block = Wedge { ..wedge, tip: tip - vec2(F64(left), F64(top)) }
      forced = in_block.forced_by_flaws(left, top, border)
      corners.push(Corner { left, top, wedge: in_block, forced })
    }
  }

  corners.sort_by(corner => corner.top)
  LoneCorners { layout, corners }
}

// Returns none unless node i is a corner whose edges both get `length` away from it.
fn wedge_at(border: Loop, i: Size, length: F64) -> Wedge? {
  require i < border.nodes.size

  if not starts_edge(border, i) { return none }
  Wedge {
    tip: border.nodes[i].point(),
    before: try heading(border, i, -1, length),
    after: try heading(border, i, 1, length),
  }
}

fn starts_edge(border: Loop, i: Size) -> Bool {
  require i < border.nodes.size

  border.channels[i] != border.channels[if i == 0 { border.channels.size - 1 } else { i - 1 }]
}

// The direction from a corner to the first node of its edge that's `length` away, if there is one.
fn heading(border: Loop, corner: Size, step: Int, length: F64) -> Point? {
  require corner < border.nodes.size, -1 <= step <= 1

  for steps_taken in 1..border.nodes.size {
    at = (corner + steps_taken * step).floor_mod(border.nodes.size)
    along = border.nodes[at].point() - border.nodes[corner].point()
    if along.length_squared() >= length * length { return along / along.length() }
    if starts_edge(border, at) { break }
  }

  none
}

// Whether it has no other side within the radius. The wedge and the radius are in grid units.
fn Wedge.is_lone(self, border: FieldBorder, radius: F64) -> Bool {
  margin = straightness * border.units_per_texel

  // Its own sides come in along one ray and leave along the other. One that runs the opposite way
  // is the far side of a hairline, where there's no wedge to draw.
  not border.tracing().sides.any_side_near(@tip, radius, ([from, to]) => {
    not runs_out(to - @tip, from - @tip, @before, margin)
      and not runs_out(from - @tip, to - @tip, @after, margin)
  })
}

// A texel whose center is in a flaw has to be on the flaw's side, and not on the wedge's.
fn Wedge.forced_by_flaws(self, left: Start, top: Start, border: FieldBorder) -> F32 {
  if border.flaw_error() == 0.0 { return 0.0 }
  (shape, layout) = (border.shape, border.layout)
  var furthest = 0.0
  for i in 0..block_side * block_side {
    (column, row) = (i % block_side, i / block_side)
    from_tip = vec2(F64(column), F64(row)) - @tip
    (past_before, past_after) = (from_tip.cross(@before), @after.cross(from_tip))
    points_out = @after.cross(@before) > 0.0
    depth = if (past_before < past_after) == points_out { past_before } else { past_after }
    if depth.abs() * layout.texel_size <= border.flaw_error() * shape.grid.unit
        and (depth > 0.0) != shape.contains(layout.center(left + column, top + row)) {
      furthest = max(furthest, depth.abs())
    }
  }

  F32(furthest)
}

// Whether both points are on the ray, and the second is the further out.
fn runs_out(first: Point, second: Point, direction: Point, margin: F64) -> Bool {
  is_on_ray(first, direction, margin)
    and is_on_ray(second, direction, margin)
    and direction.dot(second - first) > 0.0
}

fn is_on_ray(point: Point, direction: Point, margin: F64) -> Bool {
  direction.cross(point).abs() <= margin and direction.dot(point) >= -margin
}

// A side that's three texels from a corner can still be nearer to one of the corner's texels, and
// take the channel that the corner needs. This moves such channels until the corner is right. No
// texel's median changes.
pub fn LoneCorners.restore(self, edit texels: [Texel]) {
  require texels.size == @layout.width * @layout.height

  claim every i, texel in texels { texel.median() == (old texels)[i].median() }
  claim if @are_in_place(old texels) { texels == old texels }

  for corner in @corners {
    for _ in 0..moves_per_corner {
      if corner.is_in_place(texels, @layout) { break }
      (at, channel, step) = @best_move(corner, texels) else break
      texels[at] = with_spare_moved(texels[at], channel, step)
    }
  }
}

// Returns the position of the texel to change, and how, unless nothing helps.
fn LoneCorners.best_move(self, corner: Corner, texels: [Texel]) -> (Int, Channel, i16)? {
  require texels.size == @layout.width * @layout.height

  claim if result is some((at, _, _)) { 0 <= at < texels.size }

  var best: (Int, Channel, i16)? = none, best_gain = F32(0)
  for y in max(corner.top, 0)..min(corner.top + block_side, @layout.height) {
    for x in max(corner.left, 0)..min(corner.left + block_side, @layout.width) {
      at = y * @layout.width + x
      for channel in Channel.all {
        for step in steps {
          changed = with_spare_moved(texels[at], channel, step)
          if changed == texels[at] { continue }
          gain = @gain(x, y, changed, texels) - F32(step.abs()) * cost_per_level
          if gain > best_gain { (best, best_gain) = ((at, channel, step), gain) }
        }
      }
    }
  }

  best
}

// A channel is spare if the other two are equal. Moving any other could put a kink in the border
// between two samples, so it's left alone.
fn with_spare_moved(texel: Texel, channel: Channel, step: i16) -> Texel {
  claim result.median() == texel.median()

  match channel {
    :red if texel.green == texel.blue => Texel { ..texel, red: moved(texel.red, step) }
    :green if texel.red == texel.blue => Texel { ..texel, green: moved(texel.green, step) }
    :blue if texel.red == texel.green => Texel { ..texel, blue: moved(texel.blue, step) }
    else => texel
  }
}

fn moved(level: u8, step: i16) -> u8 { u8((Int(level) + step).clamp(0, 255)) }

// How much less the faults of the lone corners around a texel would be, if it were replaced.
fn LoneCorners.gain(self, x: Place, y: Place, replacement: Texel, texels: [Texel]) -> F32 {
  require texels.size == @layout.width * @layout.height, x < @layout.width, y < @layout.height

  var gain = F32(0)
  for corner in @in_row(y) {
    if not corner.covers(x, y) { continue }
    (before, after) = corner.faults_with(x, y, replacement, texels, @layout)
    gain += before - after
  }

  gain
}

// Whether a texel can be replaced without making any lone corner worse.
pub fn LoneCorners.allow(self, x: Place, y: Place, replacement: Texel, texels: [Texel]) -> Bool {
  require texels.size == @layout.width * @layout.height, x < @layout.width, y < @layout.height

  claim if result {
    @stay_in_place(texels, texels.with_item_at(y * @layout.width + x, replacement))
  }

  @in_row(y).all(corner => {
    if not corner.covers(x, y) { return true }
    (before, after) = corner.faults_with(x, y, replacement, texels, @layout)
    after <= before
  })
}

// Whether each corner that was in its place still is.
pub spec fn LoneCorners.stay_in_place(self, before: [Texel], after: [Texel]) -> Bool {
  before.size == after.size == @layout.width * @layout.height and every corner in @corners {
    if corner.is_in_place(before, @layout) { corner.is_in_place(after, @layout) }
  }
}

pub spec fn LoneCorners.are_in_place(self, texels: [Texel]) -> Bool {
  texels.size == @layout.width * @layout.height
    and every corner in @corners { corner.is_in_place(texels, @layout) }
}

// The corners whose blocks have texels in the row.
fn LoneCorners.in_row(self, y: Place) -> [Corner] {
  claim every corner in @corners {
    if corner.top <= y < corner.top + block_side {
      any found in result { identical(found, corner) }
    }
  }

  rest = @corners[@corners.partition_point(corner => corner.top + block_side <= y)..]
  rest[..rest.partition_point(corner => corner.top <= y)]
}

fn Corner.is_in_place(self, texels: [Texel], layout: Layout) -> Bool {
  require texels.size == layout.width * layout.height

  @fault(@block(texels, layout), layout) <= 0.0
}

// The fault as it is, and as it would be if one of the block's texels were replaced.
fn Corner.faults_with(
  self,
  x: Place,
  y: Place,
  replacement: Texel,
  texels: [Texel],
  layout: Layout,
) -> (F32, F32) {
  require texels.size == layout.width * layout.height,
    x < layout.width,
    y < layout.height,
    @covers(x, y)

  claim identical(result.0, @fault(@block(texels, layout), layout))
  claim identical(
    result.1,
    @fault(@block(texels.with_item_at(y * layout.width + x, replacement), layout), layout),
  )

  var block = @block(texels, layout)
  before = @fault(block, layout)
  block[(y - @top) * block_side + x - @left] = replacement
  (before, @fault(block, layout))
}

fn Corner.covers(self, x: Place, y: Place) -> Bool {
  @left <= x < @left + block_side and @top <= y < @top + block_side
}

fn Corner.block(self, texels: [Texel], layout: Layout) -> Block {
  require texels.size == layout.width * layout.height

  claim every i, texel in result {
    texel == texel_at(@left + i % block_side, @top + i / block_side, texels, layout)
  }

  var block = [Texel.gray(0); block_side * block_side]
  for i, edit texel in block {
    texel = texel_at(@left + i % block_side, @top + i / block_side, texels, layout)
  }

  block
}

// Adds up the squares of how far past their slack the samples' depths are. It's 0 for a corner
// that's drawn right.
simd fn Corner.fault(self, block: Block, layout: Layout) -> F32 {
  (tip, before, after) = (@wedge.tip.to_f32(), @wedge.before.to_f32(), @wedge.after.to_f32())
  points_out = after.cross(before) > 0.0
  byte_step = F32(layout.byte_step())

  // With a reach of over 2, rounding to bytes needs more slack.
  allowed = max(slack, 0.7 * byte_step) + @forced

  // Each row of the block is stretched to the samples' columns.
  var red = [[F32(0); lanes]; block_side], green = copy red, blue = copy red
  for i, texel in block {
    (column, row) = (i % block_side, i / block_side)
    for k in 0..lanes {
      weight = (1.0 - (tip.x + offsets[k] - F32(column)).abs()).clamp(0.0, 1.0)
      red[row][k] += weight * F32(texel.red)
      green[row][k] += weight * F32(texel.green)
      blue[row][k] += weight * F32(texel.blue)
    }
  }

  var faults = [F32(0); lanes]
  for y in offsets {
    row = (tip.y + y).to_int_clamped(0, block_side - 2)
    weight = tip.y + y - F32(row)
    for k in 0..lanes {
      x = offsets[k]
      median = median_of(
        mix(red[row][k], red[row + 1][k], weight),
        mix(green[row][k], green[row + 1][k], weight),
        mix(blue[row][k], blue[row + 1][k], weight),
      )

      (past_before, past_after) = (before.y * x - before.x * y, after.x * y - after.y * x)
      truth = if (past_before < past_after) == points_out { past_before } else { past_after }
      miss = near_border((median - 127.5) * byte_step) - near_border(truth)
      excess = (miss.abs() - allowed).clamp(0.0, 1.0)
      is_counted = x * x + y * y <= sampled_radius * sampled_radius
      faults[k] += if is_counted { excess * excess } else { 0.0 }
    }
  }

  faults.sum()
}

inline fn near_border(depth: F32) -> F32 { depth.clamp(-border_width, border_width) }
