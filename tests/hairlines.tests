// A hairline may be broken or lost, but it throws off no ink.
import vectors { vec2 }
import ./pictures { baked, drawn, just_fill }

test "a line that comes back a hair off grows no blob at its bend" {
  field = baked("M0 50H50L80 40L100 100L80 39.99L50 50V100H0Z", 32, 8)
  image = drawn(field, just_fill, 2.0, vec2(80.0, 80.0), 400)
  expect image.color_at(253, 129).alpha == 0 and image.color_at(130, 230).alpha == 255
}

test "a thin roof has no spike over its peak" {
  field = baked("M0 60V100H100V60L50 10L0 60L50 10.11L100 60Z", 12, 2)
  image = drawn(field, just_fill, 2.0, vec2(80.0, 80.0), 400)
  expect image.color_at(183, 39).alpha == 0 and image.color_at(180, 240).alpha == 255
}
