// Where a leg is in the way on a round end. Knees turn as a chair goes round, and may miss a leg at
// just one spot, so trying chairs at intervals won't do. The angles are solved for instead.
import ./design { Diner }
import ./geometry { Point, nearest }
import ./layout { Layout }
import ./outline { pi }
import ./seating { round_top_allowance }
import ./stretches { Stretch, blocked_on_side, without }
import ./units { micrometer }

// This is enough for knees that only touch a leg to fit at some whole position. The micrometer
// that's left over lets `Seating.of` accept every position that's found, however it rounds the
// spot.
const allowance = round_top_allowance - micrometer

// The clear parts of the whole edge of a top with round ends.
pub fn clear_lap(layout: Layout, diner: Diner) -> List<Stretch> {
  outline = layout.outline
  (straight, half_way) = (outline.straight(), outline.half_way())
  var blocked = List<Stretch>()
  for (start, sign) in [(0, 1), (half_way, -1)] {
    end = RoundEnd {
      positions: Stretch { first: start + straight, last: start + half_way - 1 },
      center: Point { x: sign * (straight / 2), y: 0 },
      radius: F64(outline.width) / 2.0,
      first_angle: F64(-sign) * pi / 2.0,
    }

    blocked += blocked_on_side(layout, diner, Stretch { first: start, last: start + straight - 1 })
    blocked += blocked_on_end(layout, diner, end)
  }

  without([Stretch { first: 0, last: outline.perimeter() - 1 }], blocked)
}

// Angles are in radians, clockwise from the right, as they're seen from `center`.
data RoundEnd { positions: Stretch, center: Point, radius: F64, first_angle: F64 }

fn blocked_on_end(layout: Layout, diner: Diner, end: RoundEnd) -> List<Stretch> {
  // These are the knees of someone at angle 0. Anyone else's are turned about the center.
  half_width = F64(diner.knee_width) / 2.0
  knees = Shape.of(end.radius - F64(diner.knee_depth), -half_width, end.radius, half_width)

  layout.posts.flat_map(post => {
    seen = post.column.inset(allowance).seen_from(end.center)
    end.overlapping(
      knees,
      Shape.of(F64(seen.left), F64(seen.back), F64(seen.right), F64(seen.front)),
    )
  })
}

// A rectangle, measured from the center of an end. A side's angle is the way that it faces.
data Shape { sides: [Polar; 4], corners: [Polar; 4] }

data Polar { angle: F64, distance: F64 }

fn Shape.of(left: F64, back: F64, right: F64, front: F64) -> Shape {
  Shape {
    sides: [
      Polar { angle: pi, distance: -left },
      Polar { angle: -pi / 2.0, distance: -back },
      Polar { angle: pi / 2.0, distance: front },
      Polar { angle: 0.0, distance: right },
    ],
    corners: [
      Polar.at(left, back),
      Polar.at(right, back),
      Polar.at(right, front),
      Polar.at(left, front),
    ],
  }
}

fn Polar.at(x: F64, y: F64) -> Polar { Polar { angle: y.atan2(x), distance: x.hypot(y) } }

// Two rectangles overlap just when every side of each has a corner of the other behind it.
fn RoundEnd.overlapping(self, knees: Shape, column: Shape) -> List<Stretch> {
  var blocked: List<Stretch> = [@positions]
  for side in knees.sides {
    blocked = @with_corner_behind(blocked, side, column.corners, 1.0)
  }

  for side in column.sides {
    blocked = @with_corner_behind(blocked, side, knees.corners, -1.0)
  }

  blocked
}

// Keeps the positions where one of the corners is behind the side. `sense` is 1 if it's the side
// that turns with the chair, and -1 if it's the corners.
fn RoundEnd.with_corner_behind(
  self,
  parts: [Stretch],
  side: Polar,
  corners: [Polar],
  sense: F64,
) -> List<Stretch> {
  if parts.is_empty() { return [] }
  var behind = List<Stretch>()
  for corner in corners {
    if corner.distance <= side.distance { return parts }
    if corner.distance <= -side.distance { continue }

    // A corner is farthest behind when the side faces straight away from it.
    farthest = sense * (corner.angle - side.angle) + pi
    behind += @positions_near(farthest, (-side.distance / corner.distance).acos())
  }

  without(parts, without(parts, behind))
}

// The positions that are less than `spread` from an angle, going either way round.
fn RoundEnd.positions_near(self, angle: F64, spread: F64) -> List<Stretch> {
  turn = (angle - @first_angle).floor_mod(2.0 * pi)
  [turn - 2.0 * pi, turn].map(middle => Stretch {
    first: @positions.first + nearest(((middle - spread) * @radius).floor()) + 1,
    last: @positions.first + nearest(((middle + spread) * @radius).ceil()) - 1,
  })
}
