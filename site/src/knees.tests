fn is_clear(degrees: F64, x: Int, y: Int, size: Int = 100) -> Bool {
  spot = Spot { point: Point { x: 0, y: 0 }, facing: Heading.at(degrees.to_radians()) }
  KneeSpace { spot, width: 400, depth: 300 }.is_clear_of(Rect.around(Point { x, y }, size, size))
}

test "knees may touch a leg, but not overlap it" {
  expect is_clear(90.0, 250, 100) and not is_clear(90.0, 249, 100)
  expect is_clear(90.0, -250, 100) and not is_clear(90.0, -249, 100)
  expect is_clear(90.0, 0, 350) and not is_clear(90.0, 0, 349)
}

test "a leg between the knees is in the way" { expect not is_clear(0.0, 150, 0, size: 2) }

test "slanting knees can stop just short of a wide column's flat side" {
  // Their far corner is at x = (300 + 200) / √2, which is 353.6.
  expect is_clear(45.0, 554, 70, size: 400)
  expect not is_clear(45.0, 553, 70, size: 400)
}
