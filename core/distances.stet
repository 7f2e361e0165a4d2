// Measures the distance to a border in each channel, for 16 points at a time.
import ./bounds_tree { Bounds, BoundsTree }
import ./coloring { Channels, Loop, after }
import ./curves { Point }
import ./field { Channel }
import ./snapping { Link, links_of }

// A patch is 4 rows of 4 points, and each point has a lane.
pub const patch_side = 4
pub const lanes = patch_side * patch_side
pub type Lanes = [F32; lanes]

// Beyond a corner, its two sides are equally near, and the one that faces the point more squarely
// has to win. Counting the distance past a side's end for slightly more sees to that. Around
// a shape of under a quarter of a texel it's slighter still, or the shape's far side could win.
pub fn overshoot_weight(shape_in_texels: F64) -> F32 {
  F32(1.0 + min(4.0 * shape_in_texels, 1.0) / 256.0)
}

// A straight part of the border, in grid units. Its direction has a length of 1.
type Side { from: Point, direction: Point, length: F64 }

// The sides that have one set of channels.
type Group { sides: List<Side>, tree: BoundsTree } where tree.size == sides.size

pub type Border { cyan: Group, magenta: Group, yellow: Group }

// For each point, the square of the distance to some nearest side, and the signed distance to the
// whole line that the side lies on. That's positive on the shape's side of the line.
pub data Nearest { squared: Lanes, signed: Lanes }

// What's nearest in each channel, and in any.
pub data Distances { red: Nearest, green: Nearest, blue: Nearest, overall: Nearest }

pub spec fn Distances.of(self, channel: Channel) -> Nearest {
  match channel {
    :red => @red
    :green => @green
    :blue => @blue
  }
}

pub fn Border.new(loops: [Loop]) -> Border {
  claim result.is_of(loops)

  Border {
    cyan: Group.new(loops, :cyan),
    magenta: Group.new(loops, :magenta),
    yellow: Group.new(loops, :yellow),
  }
}

// Each side of the loops is in the group for its channels, and the groups have no others.
pub spec fn Border.is_of(self, loops: [Loop]) -> Bool {
  identical(@cyan.sides, sides_with(:cyan, loops))
    and identical(@magenta.sides, sides_with(:magenta, loops))
    and identical(@yellow.sides, sides_with(:yellow, loops))
}

spec fn sides_with(channels: Channels, loops: [Loop]) -> [Side] {
  loops.flat_map(each => links_with(channels, each, each.nodes.size)).map(link => Side.of(link))
}

// Those of a loop's first sides that have the channels.
spec fn links_with(channels: Channels, border: Loop, count: Int) -> [Link] {
  require 0 <= count <= border.nodes.size

  range_list(0, count)
    .filter(i => border.channels[i] == channels)
    .map(i => Link { from: border.nodes[i], to: border.nodes[after(i, border.nodes.size)] })
}

fn Group.new(loops: [Loop], channels: Channels) -> Group {
  claim identical(result.sides, sides_with(channels, loops))

  var links = List<Link>()
  for k, each in loops {
    spec earlier = loops[..k].flat_map(it => links_with(channels, it, it.nodes.size))

    invariant links == earlier

    for i, link in links_of(each.nodes) {
      invariant links == earlier + links_with(channels, each, i)

      if each.channels[i] == channels { links.push(link) }
    }
  }

  Group {
    sides: links.map(link => Side.of(link)),
    tree: BoundsTree.new(links.map(link => link.bounds())),
  }
}

fn Side.of(link: Link) -> Side {
  along = link.to.point() - link.from.point()
  length = along.length()
  Side { from: link.from.point(), direction: along / length, length }
}

// The points to measure from, in grid units. Sides that are `radius` or more from a point are
// ignored, and if that leaves none, its distances are infinite.
pub data Patch {
  first: Point,
  spacing: F64,
  radius: F64,
  overshoot_weight: F32 = overshoot_weight(1.0),
}

// Returns none, quickly, for most patches that have no side within their radius.
pub simd fn Border.measure(self, patch: Patch) -> Distances? {
  // Each channel's distance is to a side that has that channel, or else is infinite.
  claim if result is some(distances) {
    every channel: Channel {
      every k in 0..lanes {
        (Channels.cyan.has(channel) and @cyan.gives(distances.of(channel).signed[k], patch, k))
          or (Channels.magenta.has(channel)
            and @magenta.gives(distances.of(channel).signed[k], patch, k))
          or (Channels.yellow.has(channel)
            and @yellow.gives(distances.of(channel).signed[k], patch, k))
      }
    }
  }

  var xs = [F32(0); lanes], ys = [F32(0); lanes]
  for k in 0..lanes {
    xs[k] = F32(F64(k % patch_side) * patch.spacing)
    ys[k] = F32(F64(k / patch_side) * patch.spacing)
  }

  var candidates = 0, found = List<Size>()
  found.reserve(64)
  @cyan.search(patch, edit found)
  candidates += found.size
  cyan = @cyan.nearest(found, patch, xs, ys)
  @magenta.search(patch, edit found)
  candidates += found.size
  magenta = @magenta.nearest(found, patch, xs, ys)
  @yellow.search(patch, edit found)
  candidates += found.size
  if candidates == 0 { return none }
  yellow = @yellow.nearest(found, patch, xs, ys)

  // A tie goes to cyan and then to magenta, so the side that's nearest overall is in two channels.
  red = nearer(magenta, yellow)
  Distances {
    red,
    green: nearer(cyan, yellow),
    blue: nearer(cyan, magenta),
    overall: nearer(cyan, red),
  }
}

// Whether a signed distance is from a patch's point k to the line of one of the sides, or is
// infinite.
spec fn Group.gives(self, signed: F32, patch: Patch, k: Int) -> Bool {
  require 0 <= k < lanes

  (x, y) = (F32(F64(k % patch_side) * patch.spacing), F32(F64(k / patch_side) * patch.spacing))
  @gives_at(signed, patch, x, y)
}

spec fn Group.gives_at(self, signed: F32, patch: Patch, x: F32, y: F32) -> Bool {
  identical(signed, F32.infinity()) or any side in @sides {
    identical(
      signed,
      F32(side.direction.x) * y
        - F32(side.direction.y) * x
        - F32(side.direction.cross(side.from - patch.first)),
    )
  }
}

fn Group.search(self, patch: Patch, edit found: List<Size>) {
  claim found.all(i => i < @sides.size)

  last = patch.first + Point { x: 1.0, y: 1.0 } * (F64(patch_side - 1) * patch.spacing)
  area = Bounds { low: patch.first, high: last }
  @tree.search(edit found, bounds => bounds.gap_squared(area) < patch.radius * patch.radius)
}

// `xs` and `ys` are from the patch's first point, and so is every F32 here. From a long side's
// start, their rounding would outweigh `overshoot_weight` at its other end.
inline fn Group.nearest(self, candidates: [Size], patch: Patch, xs: Lanes, ys: Lanes) -> Nearest {
  require candidates.all(i => i < @sides.size)

  claim every k in 0..lanes { @gives_at(result.signed[k], patch, xs[k], ys[k]) }

  var squared = [F32(patch.radius * patch.radius); lanes], signed = [F32.infinity(); lanes]
  for i in candidates {
    invariant every k in 0..lanes { @gives_at(signed[k], patch, xs[k], ys[k]) }

    Side { from, direction, length } = @sides[i]
    start = direction.dot(from - patch.first)
    (low, high) = (F32(start), F32(start + length))
    offset = F32(direction.cross(from - patch.first))
    (dx, dy) = (F32(direction.x), F32(direction.y))
    for k in 0..lanes {
      invariant every j in 0..lanes { @gives_at(signed[j], patch, xs[j], ys[j]) }

      (along, across) = (dx * xs[k] + dy * ys[k], dx * ys[k] - dy * xs[k] - offset)
      overshoot = along - along.clamp(low, high)
      distance_squared = across * across + overshoot * overshoot * patch.overshoot_weight
      signed[k] = if distance_squared < squared[k] { across } else { signed[k] }
      squared[k] = if distance_squared < squared[k] { distance_squared } else { squared[k] }
    }
  }

  Nearest { squared, signed }
}

inline fn nearer(a: Nearest, b: Nearest) -> Nearest {
  claim every k in 0..lanes {
    identical(result.signed[k], if b.squared[k] < a.squared[k] { b.signed[k] } else { a.signed[k] })
  }

  var best = a
  for k in 0..lanes {
    best.signed[k] = if b.squared[k] < a.squared[k] { b.signed[k] } else { a.signed[k] }
    best.squared[k] = if b.squared[k] < a.squared[k] { b.squared[k] } else { a.squared[k] }
  }

  best
}

// Whether any side that passes within `radius` of a point is wanted, going by its two ends.
pub fn Border.any_side_near(
  self,
  point: Point,
  radius: F64,
  is_wanted: fn([Point; 2]) -> Bool,
) -> Bool {
  @cyan.any_side_near(point, radius, is_wanted)
    or @magenta.any_side_near(point, radius, is_wanted)
    or @yellow.any_side_near(point, radius, is_wanted)
}

fn Group.any_side_near(self, point: Point, radius: F64, is_wanted: fn([Point; 2]) -> Bool) -> Bool {
  spot = Bounds { low: point, high: point }
  @tree.any(
    @sides,
    bounds => bounds.gap_squared(spot) < radius * radius,
    (Side { from, direction, length }) => {
      nearest = from + direction * direction.dot(point - from).clamp(0.0, length)
      (nearest - point).length_squared() < radius * radius
        and is_wanted([from, from + direction * length])
    },
  )
}
