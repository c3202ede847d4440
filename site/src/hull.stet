import ./geometry { Point }

// The corners of the shape that a string pulled tight round the points would make, going clockwise.
pub fn convex_hull(points: [Point]) -> List<Point> {
  claim every corner in result { points.has(corner) }
  claim if points.size >= 2 { result.size >= 2 }

  sorted = points.sorted_by(point => (point.x, point.y))
  half_hull(sorted) + half_hull(sorted.reversed())
}

// This leaves out its last corner, which the other half starts with.
fn half_hull(sorted: [Point]) -> List<Point> {
  claim every corner in result { sorted.has(corner) }
  claim if sorted.size >= 2 { result.size >= 1 }

  var chain = List<Point>()
  for point in sorted {
    while chain.size >= 2
        and not turns_clockwise(chain[chain.size - 2], chain[chain.size - 1], point) {
      _ = chain.pop()
    }

    chain.push(point)
  }

  _ = chain.pop()
  chain
}

fn turns_clockwise(a: Point, b: Point, c: Point) -> Bool {
  (b.x - a.x) * (c.y - a.y) > (b.y - a.y) * (c.x - a.x)
}
