import random

fn random_bounds(edit rng: random.Rng) -> Bounds {
  reach = grid.span / 8
  corner = Node { x: rng.below(grid.span - reach), y: rng.below(grid.span - reach) }
  Bounds.of(corner, Node { x: corner.x + rng.below(reach), y: corner.y + rng.below(reach) })
}

test "a search finds just what looking at every item does" {
  count = each(0, 1, 8, 9, 64, 65, 1000)
  var rng = random.new(count), all = List<Bounds>(), found = List<Size>()
  for _ in 0..count { all.push(random_bounds(edit rng)) }
  (tree, positions) = (BoundsTree.new(all), List.filled_by(count, i => Size(i)))
  for _ in 0..50 {
    query = random_bounds(edit rng)
    tree.search(edit found, bounds => bounds.overlaps(query))
    expect found.sorted() == positions.filter(i => all[i].gap_squared(query) == 0.0)
    expect tree.any(positions, bounds => bounds.overlaps(query), i => i % 5 == 0)
      == found.any(i => i % 5 == 0)
  }
}

test "a search of a small area looks at few items" {
  var all = List<Bounds>(), found = List<Size>()
  for i in 0..10_000 {
    node = Node { x: i % 100 * 100_000, y: i * 37 % 10_000 / 100 * 100_000 }
    all.push(Bounds.of(node, node))
  }

  var looks = 0
  BoundsTree.new(all).search(edit found, bounds => {
    looks += 1
    bounds.overlaps(all[5000])
  })

  expect found.has(5000) and looks < 200
}

test "looking for any item stops at the first" {
  var looks = 0
  node = Node { x: 0, y: 0 }
  is_found = BoundsTree.new(List.filled(1000, Bounds.of(node, node))).any(
    List.filled(1000, node),
    _ => true,
    _ => {
      looks += 1
      true
    },
  )

  expect is_found and looks == 1
}
