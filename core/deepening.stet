// Mends a field's shallows, by moving channels further to their texels' own side of the border.
//
// That can only deepen the median in the other cells on that side, so it never makes a new shallow.
// It can move the border beside a texel, so the texels that are nearest to the border are moved
// least.
import ./corners { LoneCorners }
import ./field { Channel, Layout, Place, Texel }
import ./field_border { FieldBorder }
import ./shallows { Shallow, Inspector, as_inside, has_no_shallow }

const all_levels = List.filled_by(256, level => u8(level))

// How deep a channel may be moved. Each limit is only tried if the one before wasn't enough.
type Limit =
  // No median changes. This mends nearly every shallow.
  | own_median
  // Where a miter runs close by another side, medians have to move too.
  | clear_depth
  // This is enough for any shallow, unless a lone corner holds some of its channels in place.
  | true_distance
  // The other channels then have to make up for those.
  | median_at_true_distance

// One channel of one of a shallow's corners. The levels are as they'd be inside the shape.
type Spot { corner: Int, x: Place, y: Place, channel: Channel, before: Texel, true_level: u8 }
  where 0 <= corner < 4

// No lone corner is taken out of its place, even if that leaves some of a shallow.
pub fn deepen_shallows(edit texels: [Texel], border: FieldBorder, lone: LoneCorners) {
  require texels.size == border.layout.width * border.layout.height
  require lone.layout.width == border.layout.width, lone.layout.height == border.layout.height

  claim are_as_deep(texels, old texels) and lone.stay_in_place(old texels, texels)
  claim if has_no_shallow(old texels, border) { texels == old texels }

  inspector = Inspector.new(border)
  for shallow in inspector.shallows(texels) {
    deepen(edit texels, shallow, inspector.deep_level(), lone)
  }
}

// Moves channels as far as they may go, and then takes back all that isn't needed.
fn deepen(edit texels: [Texel], shallow: Shallow, deep: u8, lone: LoneCorners) {
  require texels.size == lone.layout.width * lone.layout.height

  claim are_as_deep(texels, old texels) and lone.stay_in_place(old texels, texels)

  spots = spots_of(shallow, texels, lone.layout)
  for limit in Limit.all {
    invariant are_as_deep(texels, old texels) and lone.stay_in_place(old texels, texels)

    if shallow.is_mended_by(shallow.cell.corners(texels, lone.layout)) { break }
    for spot in reverse spots {
      spot.move_to(spot.deepest_level(texels, limit, deep, lone), edit texels, lone)
    }
  }

  for spot in spots {
    spot.move_to(spot.least_level(texels, shallow, lone), edit texels, lone)
  }
}

// Those nearest to the border come first. Of a texel's channels, the one that's deepest over the
// whole cell is first, since moving that one helps least.
fn spots_of(shallow: Shallow, texels: [Texel], layout: Layout) -> List<Spot> {
  require texels.size == layout.width * layout.height

  claim every spot in result { spot.is_from(texels, layout) }

  corners = shallow.cell.corners(texels, layout).map(texel => as_inside(texel))
  var spots = List<Spot>()
  for corner in 0..4 {
    (x, y) = (shallow.cell.x + corner % 2, shallow.cell.y + corner / 2)
    if not (0 <= x < layout.width and 0 <= y < layout.height) { continue }
    level = 128.0 + layout.steps_in(F64(shallow.distances[corner]))
    true_level = u8(level.to_int_clamped(128, 255))
    for channel in Channel.all {
      spots.push(Spot { corner, x, y, channel, before: corners[corner], true_level })
    }
  }

  spots.sort_by(spot => (spot.true_level, -corners.sum(texel => Int(texel.level(spot.channel)))))
  spots
}

// The deepest that the texel's median may get.
fn Spot.ceiling(self, limit: Limit, deep: u8) -> u8 {
  max(@before.median(), match limit {
    :own_median => 0
    :clear_depth => min(deep, @true_level)
    :true_distance | :median_at_true_distance => @true_level
  })
}

// How far the limit and the lone corners let the channel go.
fn Spot.deepest_level(self, texels: [Texel], limit: Limit, deep: u8, lone: LoneCorners) -> u8 {
  proved require @is_in(texels, lone.layout)

  claim result >= @before.level(@channel)

  (texel, ceiling) = (texels[@y * lone.layout.width + @x], @ceiling(limit, deep))
  now = as_inside(texel).level(@channel)
  steps = all_levels[Int(now) + 1..].partition_point(level => {
    moved = @moved(texel, level)
    is_spare = limit is :median_at_true_distance and as_inside(moved).median() <= ceiling
    (level <= ceiling or is_spare) and lone.allow(@x, @y, moved, texels)
  })

  now + u8(steps)
}

// How far the channel can go back, with the shallow still mended.
fn Spot.least_level(self, texels: [Texel], shallow: Shallow, lone: LoneCorners) -> u8 {
  proved require @is_in(texels, lone.layout)

  claim result >= @before.level(@channel)

  texel = texels[@y * lone.layout.width + @x]
  var corners = shallow.cell.corners(texels, lone.layout)
  (first, now) = (@before.level(@channel), as_inside(texel).level(@channel))
  too_shallow = all_levels[first..now].partition_point(level => {
    corners[@corner] = @moved(texel, level)
    not (shallow.is_mended_by(corners) and lone.allow(@x, @y, corners[@corner], texels))
  })

  first + u8(too_shallow)
}

fn Spot.move_to(self, level: u8, edit texels: [Texel], lone: LoneCorners) {
  proved require @is_in(texels, lone.layout), level >= @before.level(@channel)

  claim lone.stay_in_place(old texels, texels)
  claim every start: List<Texel> {
    if @is_from(start, lone.layout) and are_as_deep(old texels, start) {
      are_as_deep(texels, start)
    }
  }

  at = @y * lone.layout.width + @x
  moved = @moved(texels[at], level)
  if lone.allow(@x, @y, moved, texels) { texels[at] = moved }
}

// Sets the channel to a level, which is turned over if the texel is outside.
fn Spot.moved(self, texel: Texel, level: u8) -> Texel {
  claim every start: Texel {
    if @before == as_inside(start)
        and is_as_deep(texel, start)
        and level >= @before.level(@channel) {
      is_as_deep(result, start)
    }
  }

  stored = if texel.is_inside() { level } else { 255 - level }
  match @channel {
    :red => Texel { ..texel, red: stored }
    :green => Texel { ..texel, green: stored }
    :blue => Texel { ..texel, blue: stored }
  }
}

// Every texel is on the side that it was, and none of its channels is shallower on that side.
spec fn are_as_deep(texels: [Texel], before: [Texel]) -> Bool {
  texels.size == before.size and every i, texel in texels { is_as_deep(texel, before[i]) }
}

spec fn is_as_deep(texel: Texel, before: Texel) -> Bool {
  if before.is_inside() {
    texel.red >= before.red and texel.green >= before.green and texel.blue >= before.blue
  } else {
    texel.red <= before.red and texel.green <= before.green and texel.blue <= before.blue
  }
}

// Whether the spot is in the field, and was made from these texels.
spec fn Spot.is_from(self, texels: [Texel], layout: Layout) -> Bool {
  texels.size == layout.width * layout.height
    and @x < layout.width
    and @y < layout.height
    and @before == as_inside(texels[@y * layout.width + @x])
}

// Whether the spot is in the field, and its channel is no shallower than it started.
spec fn Spot.is_in(self, texels: [Texel], layout: Layout) -> Bool {
  texels.size == layout.width * layout.height
    and @x < layout.width
    and @y < layout.height
    and @before.level(@channel) <= as_inside(texels[@y * layout.width + @x]).level(@channel)
}
