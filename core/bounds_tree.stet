// Finds the few rectangles that matter to a query, out of many.
import vectors { vec2 }
import ./curves { Point }
import ./grid { Node }

const branches = 8

// More levels would hold more items than a list can.
const most_levels = 20

// A rectangle in grid units, which includes its sides.
pub data Bounds { low: Point, high: Point }

pub fn Bounds.of(a: Node, b: Node) -> Bounds {
  Bounds { low: a.point().min(b.point()), high: a.point().max(b.point()) }
}

pub fn Bounds.union(self, other: Bounds) -> Bounds {
  Bounds { low: @low.min(other.low), high: @high.max(other.high) }
}

pub fn Bounds.widened(self, margin: F64) -> Bounds {
  Bounds { low: @low - vec2(margin, margin), high: @high + vec2(margin, margin) }
}

pub fn Bounds.overlaps(self, other: Bounds) -> Bool {
  (@low.x <= other.high.x)
    & (other.low.x <= @high.x)
    & (@low.y <= other.high.y)
    & (other.low.y <= @high.y)
}

// The square of the distance between the nearest points of the two.
pub fn Bounds.gap_squared(self, other: Bounds) -> F64 {
  (@low - other.high).max(other.low - @high).max(vec2(0.0, 0.0)).length_squared()
}

pub fn Bounds.size(self) -> Point { @high - @low }

pub fn Bounds.center(self) -> Point { (@low + @high) / 2.0 }

// `levels[0]` has the items' bounds, in an order that keeps neighbors together, and `items` has
// their original positions. Each bounds in a later level covers `branches` of the level before it.
pub type BoundsTree { levels: List<List<Bounds>>, items: List<Size>, pub readonly size: Size }
  where 1 <= levels.size <= most_levels,
    levels[0].size == size,
    items.size == size,
    items.all(item => item < size)

pub fn BoundsTree.new(all: [Bounds]) -> BoundsTree {
  claim result.size == all.size

  var items = List.filled_by(all.size, i => Size(i))
  items.sort_by_int(i => z_order(all[i].center()))
  var levels = List<List<Bounds>>(), top = items.map(i => all[i])
  while top.size > branches {
    invariant levels.size < most_levels and top.size <= 1 << (3 * (most_levels - levels.size))
    invariant (levels.first()?.size else top.size) == all.size
    decreases top.size

    above = List.filled_by(
      top.size.ceil_div(branches),
      i => union_of(top[i * branches..].first_items(branches)),
    )
    levels.push(replace(edit top, above))
  }

  levels.push(top)
  BoundsTree { levels, items, size: all.size }
}

pub fn union_of(all: [Bounds]) -> Bounds {
  require not all.is_empty()

  var whole = all[0]
  for bounds in all { whole = whole.union(bounds) }
  whole
}

pub fn bounds_of(nodes: [Node]) -> Bounds {
  require not nodes.is_empty()

  union_of(nodes.map(node => Bounds.of(node, node)))
}

// Interleaves the top 16 bits of a point's coordinates.
fn z_order(point: Point) -> Int {
  var both = (u64(point.x.to_int_clamped(0, grid.span - 1) >> 8) << 32)
    | u64(point.y.to_int_clamped(0, grid.span - 1) >> 8)

  both = (both | (both <<% 8)) & 0x00ff_00ff_00ff_00ff
  both = (both | (both <<% 4)) & 0x0f0f_0f0f_0f0f_0f0f
  both = (both | (both <<% 2)) & 0x3333_3333_3333_3333
  both = (both | (both <<% 1)) & 0x5555_5555_5555_5555
  Int((both >> 31) | (both & 0xffff_ffff))
}

// Replaces what's in `found` with the positions of the items whose bounds match. If some bounds
// match, then so must any that contain them.
pub fn BoundsTree.search(self, edit found: List<Size>, matches: fn(Bounds) -> Bool) {
  claim found.all(item => item < @size)

  // `found` is also the queue. It holds the groups to look into at one level, and then their
  // matching members, which are the groups for the next.
  found.clear()
  found.push(0)
  for level in reverse @levels[1..] { descend(edit found, level, matches) }
  descend(edit found, @levels[0], matches)
  for edit item in found { item = @items[item] }
}

// Replaces the groups in `found` with those of their members in the level that match.
inline fn descend(edit found: List<Size>, level: [Bounds], matches: fn(Bounds) -> Bool) {
  claim found.all(member => member < level.size)

  groups = found.size
  for i in 0..groups {
    // The groups stay at the front, and the members follow. Without this, `stet add` counts a
    // guard.
    invariant groups <= found.size and every k in groups..found.size { found[k] < level.size }

    first = found[i] * branches
    for member in first..min(first + branches, level.size) {
      // So do the members that this group adds.
      invariant groups <= found.size and every k in groups..found.size { found[k] < level.size }

      if matches(level[member]) { found.push(member) }
    }
  }

  found.remove_range(0, groups)
}

// Whether a search would find one of `values` that's wanted. It stops at the first, however many
// match.
pub fn BoundsTree.any<T>(
  self,
  values: [T],
  matches: fn(Bounds) -> Bool,
  is_wanted: fn(T) -> Bool,
) -> Bool {
  require values.size == @size

  @any_in_group(values, @levels.size - 1, 0, matches, is_wanted)
}

simd fn BoundsTree.any_in_group<T>(
  self,
  values: [T],
  level: Int,
  group: Size,
  matches: fn(Bounds) -> Bool,
  is_wanted: fn(T) -> Bool,
) -> Bool {
  require values.size == @size, 0 <= level < @levels.size

  decreases level

  first = group * branches
  for member in first..min(first + branches, @levels[level].size) {
    if not matches(@levels[level][member]) { continue }
    is_found = if level == 0 {
      is_wanted(values[@items[member]])
    } else {
      @any_in_group(values, level - 1, member, matches, is_wanted)
    }

    if is_found { return true }
  }

  false
}
