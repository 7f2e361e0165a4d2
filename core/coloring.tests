fn letters(corners: [(Int, Int)]) -> Text {
  Loop.new(corners.map(((x, y)) => Node { x, y }), :cyan).channels
    .map(set => set.name[..1])
    .join("")
}

// A polygon with 64 sides, which turns by 5.6 degrees at each.
fn circle() -> List<(Int, Int)> {
  List.filled_by(64, i => {
    angle = (F64(i) * 360.0 / 64.0).to_radians()
    ((2e4 + 1e4 * angle.cos()).to_int_clamped(), (2e4 + 1e4 * angle.sin()).to_int_clamped())
  })
}

expect letters([(0, 0), (4, 0), (0, 4)]) == "cmy"
expect letters([(0, 0), (4, 0), (4, 4), (0, 4)]) == "cmym"
expect letters([(2, 0), (4, 0), (4, 4), (0, 4), (0, 2), (0, 0)]) == "cmymmc"
expect letters(circle()) == "c".repeat(64)

test "a teardrop's edge has different channels at its two ends" {
  // From twice the radius, the tangents touch a circle 60 degrees to either side.
  expect letters([(40_000, 20_000)] + circle()[11..54]) == "c".repeat(22) + "m".repeat(22)
}

test "a corner is a turn of more than 8.13 degrees, to either side" {
  sign = each(1, -1)
  corner = Node { x: 1000, y: 1000 }
  from = Node { x: 0, y: 1000 }
  expect not is_corner(from, corner, Node { x: 1700, y: 1000 + sign * 100 })
  expect is_corner(from, corner, Node { x: 1700, y: 1000 + sign * 101 })
  expect is_corner(from, corner, Node { x: 0, y: 1000 + sign })
  expect is_corner(from, corner, from)
}

test "channels change at every corner, wherever the corners are" {
  first = each(Channels.all)
  for pattern in 0..256 {
    corners = List.filled_by(8, i => ((pattern >> i) & 1) == 1)
    channels = assign(with_second_corner(corners), first)
    expect every i in 0..8 {
      if corners[i] { channels[i] != channels[(i + 7) % 8] }
    }
  }
}
