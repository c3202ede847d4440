type Near = Int where -3 <= it <= 3

// On so small a grid, points are often repeated or in a line.
test "a hull has every point inside it, and turns at each corner" (pairs: List<(Near, Near)>) {
  triangle: List<Point> = [Point { x: 0, y: 0 }, Point { x: 1, y: 0 }, Point { x: 0, y: 1 }]
  points = triangle + pairs.map(((x, y)) => Point { x, y })
  corners = convex_hull(points)
  expect corners.size >= 3 and Set.of(corners).size == corners.size
  for i, from in corners {
    to = corners[(i + 1) % corners.size]
    expect points.has(from)
    expect points.all(point => inward(from, to, point) >= 0)
    expect inward(from, to, corners[(i + 2) % corners.size]) > 0
  }
}

// Someone who walks clockwise round a shape has its inside on their right.
fn inward(from: Point, to: Point, point: Point) -> Int {
  (right_x, right_y) = (from.y - to.y, to.x - from.x)
  (point.x - from.x) * right_x + (point.y - from.y) * right_y
}
