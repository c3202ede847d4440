// Whether a leg is in the way of someone's knees.
import ./geometry { Heading, Point, Rect, heading_scale }
import ./outline { Spot }

// A rectangle that reaches in under the top from a spot on its edge. On a round end it's at an
// angle.
pub data KneeSpace { spot: Spot, width: Int, depth: Int }

// The point is measured from the spot. The boundary doesn't count, so knees may just touch a leg.
spec fn KneeSpace.covers(self, x: Int, y: Int) -> Bool {
  ahead = x * @spot.facing.x + y * @spot.facing.y
  aside = x * @spot.facing.y - y * @spot.facing.x
  0 < ahead < @depth * heading_scale
    and -@width * heading_scale < 2 * aside < @width * heading_scale
}

// Two rectangles are apart just when the whole of one is beyond a side of the other.
pub fn KneeSpace.is_clear_of(self, column: Rect) -> Bool {
  // No part of the column is in the space.
  claim every point: Point {
    if result and column.contains(point) {
      not @covers(point.x - @spot.point.x, point.y - @spot.point.y)
    }
  }

  seen = column.seen_from(@spot.point)
  if @has_side_before(seen) {
    prove every point: Point {
      if column.contains(point) {
        not @covers(point.x - @spot.point.x, point.y - @spot.point.y)
      }
    } by {
      corners_are_nearest(seen, @spot.facing, point.x - @spot.point.x, point.y - @spot.point.y)
    }

    return true
  }

  if not @stops_short_of(seen) { return false }
  prove every point: Point {
    if column.contains(point) {
      not @covers(point.x - @spot.point.x, point.y - @spot.point.y)
    }
  } by {
    reaches_every_side(self, seen, point.x - @spot.point.x, point.y - @spot.point.y)
  }

  true
}

fn KneeSpace.has_side_before(self, seen: Rect) -> Bool {
  (x, y) = (@spot.facing.x, @spot.facing.y)
  nearest_along(seen, x, y) >= @depth * heading_scale
    or nearest_along(seen, -x, -y) >= 0
    or 2 * nearest_along(seen, y, -x) >= @width * heading_scale
    or 2 * nearest_along(seen, -y, x) >= @width * heading_scale
}

fn nearest_along(rect: Rect, x: Int, y: Int) -> Int {
  min(rect.left * x, rect.right * x) + min(rect.back * y, rect.front * y)
}

fn KneeSpace.stops_short_of(self, seen: Rect) -> Bool {
  (x, y) = (@spot.facing.x, @spot.facing.y)

  // Dividing first keeps the products below 2^53, past which a browser's whole numbers are slow.
  scale = 2 * ((x * x + y * y) / heading_scale)
  seen.left * scale > @reach(x, y)
    or -seen.right * scale > @reach(-x, -y)
    or seen.back * scale > @reach(y, -x)
    or -seen.front * scale > @reach(-y, x)
}

// How far the space reaches along a heading, which is given as the sitter sees it. To stay in whole
// numbers, the answer is multiplied by twice `heading_scale`.
fn KneeSpace.reach(self, ahead: Int, aside: Int) -> Int {
  2 * max(ahead, 0) * @depth + aside.abs() * @width
}

proof fn corners_are_nearest(rect: Rect, facing: Heading, x: Int, y: Int) {
  claim if rect.left <= x <= rect.right and rect.back <= y <= rect.front {
    every d in [facing.x, -facing.x, facing.y, -facing.y] {
      min(rect.left * d, rect.right * d) <= x * d and min(rect.back * d, rect.front * d) <= y * d
    }
  }
}

proof fn reaches_every_side(knees: KneeSpace, seen: Rect, x: Int, y: Int) {
  require knees.stops_short_of(seen)
  claim not (seen.left <= x <= seen.right and seen.back <= y <= seen.front and knees.covers(x, y))

  facing = knees.spot.facing
  if seen.left <= x <= seen.right and seen.back <= y <= seen.front and knees.covers(x, y) {
    within_reach(knees, facing.x, facing.y, x, y, seen.left)
    within_reach(knees, -facing.x, -facing.y, -x, -y, -seen.right)
    within_reach(knees, facing.y, -facing.x, y, -x, seen.back)
    within_reach(knees, -facing.y, facing.x, -y, x, -seen.front)
  }
}

// If knees that face (dx, dy) contain the point (x, y), they reach any side that's left of it.
proof fn within_reach(knees: KneeSpace, dx: Int, dy: Int, x: Int, y: Int, side: Int) {
  require side <= x
  require 0 < x * dx + y * dy < knees.depth * heading_scale
  require -knees.width * heading_scale < 2 * (x * dy - y * dx) < knees.width * heading_scale
  claim side * (2 * ((dx * dx + dy * dy) / heading_scale))
    <= 2 * max(dx, 0) * knees.depth + max(dy, -dy) * knees.width

  (ahead, aside) = (x * dx + y * dy, x * dy - y * dx)

  // The point's x is the sum of a part that lies ahead and a part that lies aside.
  prove x * (dx * dx + dy * dy) == dx * ahead + dy * aside

  // The depth limits the first part.
  prove dx * ahead <= max(dx, 0) * knees.depth * heading_scale

  // The width limits the second.
  prove 2 * dy * aside <= max(dy, -dy) * knees.width * heading_scale
}
