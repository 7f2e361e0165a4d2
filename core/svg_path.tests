import ./samples { plain_points, rectangle }

test "a square can be written in many ways" {
  path = each(
    "M1 1L3 1L3 3L1 3Z",
    "M 1,1 3,1 3,3 1,3",
    "m1 1h2v2h-2z",
    "m1 1 2 0 0 2-2 0z\n",
    "M9 9M+1 .1e1H3.V30E-1H1",
  )

  expect parse(path) == [rectangle(1.0, 1.0, 3.0, 3.0)]
}

test "after Z, the path goes on from where that subpath began" {
  expect parse("M1 1h2v2zm1 0h1v1zl1 1") == parse("M1 1H3V3M2 1H3V2M2 1L3 2")
}

test "S and T mirror a control point, but only one of their own kind" {
  expect parse("M0 0Q1 2 3 3T6 0t1 1") == parse("M0 0Q1 2 3 3Q5 4 6 0Q7-4 7 1")
  expect parse("M0 0c1 0 2 1 3 3s1 1 2 0") == parse("M0 0C1 0 2 1 3 3C4 5 4 4 5 3")
  expect parse("M0 0Q1 2 3 3S4 4 5 3T6 6") == parse("M0 0Q1 2 3 3C3 3 4 4 5 3Q5 3 6 6")
}

expect parse("M1.5.5-2-3") == parse("M 1.5 0.5 L -2 -3")
expect parse("M0 0a1 1 0 011 1") == parse("M0 0 A 1 1 0 0 1 1 1")
expect parse("M0 0A0 1 0 0 1 1 1") == parse("M0 0L1 1")
expect parse(" ") == []

test "an arc's flags choose its center and how far it goes" {
  (flags, center, count) = each(
    ("0 1", vec2(0.0, 1.0), 2),
    ("0 0", vec2(1.0, 0.0), 2),
    ("1 1", vec2(1.0, 0.0), 6),
    ("1 0", vec2(0.0, 1.0), 6),
  )

  outline = parse("M0 0A1 1 0 {flags} 1 1")[0]
  expect count <= outline.steps.size <= count + 1
  expect plain_points(outline, 9).all(point => (point - center).length().is_near(1.0, 5e-6))
}

test "a tilted ellipse that's too small grows until it reaches" {
  points = plain_points(parse("M0 -4A2 1 90 0 1 0 4")[0], 8)
  expect points.all(
    point => (point / vec2(2.0, 4.0)).length().is_near(1.0, 1e-5) and point.x >= 0.0
  )
}

test "a circle that's too small grows until it reaches, however small it is" {
  radius = each("4", "1e-9", "1e-200")
  points = plain_points(parse("M-5 0A{radius} {radius} 0 0 1 5 0")[0], 8)
  expect points.all(point => point.length().is_near(5.0, 1e-4))
}

test "a mistake is reported with its place" {
  (path, column, message) = each(
    ("L1 1", 1, "a path has to start with M or m"),
    ("M0 0L1", 7, "expected a number"),
    ("M0 0L1 1e999", 8, "expected a number"),
    ("M0 0X1 1", 5, "expected a path command"),
    ("M0 0h1z 5", 9, "expected a path command"),
    ("M0 0a1 1 0 2 0 1 1", 12, "expected 0 or 1"),
  )

  _ = parse(path) catch e {
    expect e.column == column and e.message == message
    return
  }

  panic("{path} was accepted")
}

test "no text makes it panic" (text: Text, numbers: [F64; 5]) {
  _ = parse("M0 0{text}") catch _ {}
  _ = parse("M0 0a{numbers[0]} {numbers[1]} {numbers[2]} 1 0 {numbers[3]} {numbers[4]}") catch _ {}
}
