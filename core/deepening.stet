// Fills a field's holes, by moving channels further to their texels' own side of the border.
//
// That can only deepen the median in the other cells on that side, so it never opens a hole. It can
// move the border beside a texel, so the texels that are nearest to the border are moved least.
import ./corners { LoneCorners }
import ./field { Channel, Layout, Place, Texel }
import ./holes { Hole, Inspector, as_inside }
import ./shape { Shape }

const all_levels = List.filled_by(256, level => u8(level))

// How deep a channel may be moved. Each limit is only tried if the one before wasn't enough.
type Limit =
  // No median changes. This fills nearly every hole.
  | own_median
  // Where a miter runs close by another side, medians have to move too.
  | clear_depth
  // This is enough for any hole, unless a lone corner holds some of its channels in place.
  | true_distance
  // The other channels then have to make up for those.
  | median_at_true_distance

// One channel of one of a hole's corners. The levels are as they'd be inside the shape.
type Spot { corner: Int, x: Place, y: Place, channel: Channel, before: Texel, true_level: u8 }
  where 0 <= corner < 4

// No lone corner is taken out of its place, even if that leaves some of a hole.
pub fn fill_holes(edit texels: [Texel], shape: Shape, layout: Layout, lone: LoneCorners) {
  require texels.size == layout.width * layout.height
  require lone.layout.width == layout.width, lone.layout.height == layout.height

  inspector = Inspector.new(shape, layout)
  for hole in inspector.holes(texels) { fill(edit texels, hole, inspector.deep_level(), lone) }
}

// Moves channels as far as they may go, and then takes back all that isn't needed.
fn fill(edit texels: [Texel], hole: Hole, deep: u8, lone: LoneCorners) {
  require texels.size == lone.layout.width * lone.layout.height

  spots = spots_of(hole, texels, lone.layout)
  for limit in Limit.all {
    if hole.is_filled_by(hole.cell.corners(texels, lone.layout)) { break }
    for spot in reverse spots { spot.deepen(edit texels, limit, deep, lone) }
  }

  for spot in spots { spot.take_back(edit texels, hole, lone) }
}

// Those nearest to the border come first. Of a texel's channels, the one that's deepest over the
// whole cell is first, since moving that one helps least.
fn spots_of(hole: Hole, texels: [Texel], layout: Layout) -> List<Spot> {
  require texels.size == layout.width * layout.height

  corners = hole.cell.corners(texels, layout).map(texel => as_inside(texel))
  var spots = List<Spot>()
  for corner in 0..4 {
    (x, y) = (hole.cell.x + corner % 2, hole.cell.y + corner / 2)
    if not (0 <= x < layout.width and 0 <= y < layout.height) { continue }
    level = 128.0 + F64(hole.distances[corner]) * 127.5 / layout.spread()
    true_level = u8(level.to_int_clamped(128, 255))
    for channel in Channel.all {
      spots.push(Spot { corner, x, y, channel, before: corners[corner], true_level })
    }
  }

  spots.sort_by(spot => (spot.true_level, -corners.sum(texel => Int(texel.level(spot.channel)))))
  spots
}

// The deepest that the texel's median may get.
fn Spot.ceiling(self, limit: Limit, deep: u8) -> u8 {
  max(@before.median(), match limit {
    :own_median => 0
    :clear_depth => min(deep, @true_level)
    :true_distance | :median_at_true_distance => @true_level
  })
}

fn Spot.deepen(self, edit texels: [Texel], limit: Limit, deep: u8, lone: LoneCorners) {
  at = @y * lone.layout.width + @x
  (texel, ceiling) = (texels[at], @ceiling(limit, deep))
  deeper = all_levels[Int(as_inside(texel).level(@channel)) + 1..]
  count = deeper.partition_point(level => {
    moved = @moved(texel, level)
    (level <= ceiling
        or (limit is :median_at_true_distance and as_inside(moved).median() <= ceiling))
      and lone.allow(@x, @y, moved, texels)
  })

  if count > 0 { texels[at] = @moved(texel, deeper[count - 1]) }
}

fn Spot.take_back(self, edit texels: [Texel], hole: Hole, lone: LoneCorners) {
  at = @y * lone.layout.width + @x
  texel = texels[at]
  var corners = hole.cell.corners(texels, lone.layout)
  shallower = all_levels[@before.level(@channel)..as_inside(texel).level(@channel)]
  count = shallower.partition_point(level => {
    corners[@corner] = @moved(texel, level)
    not (hole.is_filled_by(corners) and lone.allow(@x, @y, corners[@corner], texels))
  })

  if count < shallower.size { texels[at] = @moved(texel, shallower[count]) }
}

// Sets the channel to a level, which is turned over if the texel is outside.
fn Spot.moved(self, texel: Texel, level: u8) -> Texel {
  stored = if texel.is_inside() { level } else { 255 - level }
  match @channel {
    :red => Texel { ..texel, red: stored }
    :green => Texel { ..texel, green: stored }
    :blue => Texel { ..texel, blue: stored }
  }
}
