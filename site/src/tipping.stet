// A table tips by turning about a line between two of its outermost feet, which is called a hinge
// here. Its own weight holds it down from one side, and a load on the edge lifts it from the other.
import ./earlier_loads
import ./geometry { Heading, Point, nearest }
import ./hull { convex_hull }
import ./layout { Layout }
import ./outline { Outline }
import ./standing { is_on, props_up, stands }
import ./weight { Weight }

part proofs/tipping

pub data Tip {
  hinge: (Point, Point),
  // The point of the top that's farthest past the hinge, and how far that is.
  edge: Point,
  overhang: Int,
  // How far inside the hinge the table's weight is centered. It's negative if that's outside.
  margin: Int,
  // The load at `edge` that starts to lift the table, in grams. It's 0 if it falls by itself.
  load: Int,
}

// The area that the table stands on.
pub fn footprint(layout: Layout) -> List<Point> {
  claim every corner in result { is_toe(layout, corner) }
  claim if layout.posts.size >= 1 { result.size >= 2 }

  convex_hull(layout.posts.flat_map(post => post.foot.corners()))
}

// Returns none if the feet reach past the top all round, so that no load can tip it.
pub fn easiest_tip(layout: Layout, weight: Weight) -> Tip? {
  proved require layout.posts.size >= 1

  // Any lighter load is safe, wherever on the top it's put.
  claim every load: Int {
    every at: Point {
      if is_below(load, result) and is_on(layout.outline, at) { stands(layout, weight, load, at) }
    }
  }

  corners = footprint(layout)
  var tips = List<Tip>()
  for i, from in corners {
    invariant every side in 0..i {
      is_covered(corners[side], corners[(side + 1) % corners.size], layout.outline, weight, tips)
    }

    to = corners[(i + 1) % corners.size]
    if tip_over(from, to, layout.outline, weight) is some(tip) { tips.push(tip) }
  }

  easiest = tips.min_by(tip => (tip.load, tip.margin))
  prove every load: Int {
    every at: Point {
      if is_below(load, easiest) and is_on(layout.outline, at) { stands(layout, weight, load, at) }
    }
  } by {
    holding_all_round_is_standing(layout, corners, weight, load, at)
  }

  easiest
}

pub spec fn is_below(load: Int, tip: Tip?) -> Bool {
  0 <= load and if tip is some(found) { load < found.load }
}

fn tip_over(from: Point, to: Point, outline: Outline, weight: Weight) -> Tip? {
  claim is_safe_below(result, from, to, outline, weight)

  hinge = (from, to)
  holding = -leverage(from, to, weight.center)
  lifting = most_leverage(from, to, outline)
  if holding > 0 and lifting <= 0 { return none }

  edge = farthest_past(hinge, outline)
  Tip {
    hinge,
    edge,
    overhang: distance_past(hinge, edge),
    margin: -distance_past(hinge, weight.center),
    load: if holding > 0 { balancing_load(weight.grams, holding, lifting) } else { 0 },
  }
}

// How far a point is past a hinge, times the hinge's length. That needs no rounding, and the length
// cancels out of a load.
fn leverage(from: Point, to: Point, point: Point) -> Int {
  (point.x - from.x) * (to.y - from.y) - (point.y - from.y) * (to.x - from.x)
}

// The greatest leverage that any point of the top has.
fn most_leverage(from: Point, to: Point, outline: Outline) -> Int {
  claim every at: Point {
    if is_on(outline, at) { past(from, to, at) <= result }
  }

  (along, across) = ((to.x - from.x).abs(), (to.y - from.y).abs())
  half_width = outline.width / 2
  at_end = leverage(from, to, Point { x: 0, y: 0 }) + across * (outline.straight() / 2)
  match outline.ends {
    :square => at_end + along * half_width
    :round => {
      curve = hypotenuse(along * half_width, across * half_width)
      prove every at: Point {
        if is_on(outline, at) { past(from, to, at) <= at_end + curve }
      } by {
        within_round_ends(from, to, outline, at, curve)
      }

      at_end + curve
    }
  }
}

// It's rounded up.
fn hypotenuse(one: Int, other: Int) -> Int {
  claim result >= 0 and result * result >= one * one + other * other

  var length = max(nearest(F64(one).hypot(F64(other))) - 1, 0)
  while i128(length) * length < i128(one) * one + i128(other) * other { length += 1 }
  length
}

// It's rounded down. An edge that's only a hair past the hinge could need more than an Int holds.
fn balancing_load(grams: Int, holding: Int, lifting: Int) -> Int {
  proved require grams > 0 and holding > 0 and lifting > 0
  claim 0 <= result * lifting <= grams * holding

  Int.of(i128(grams) * holding / lifting) else Int.max_value()
}

// It settles a tie between hinges, so a finer one could make an earlier link tip at another edge.
pub fn distance_past(hinge: (Point, Point), point: Point) -> Int {
  (x, y) = outward(hinge)
  earlier_loads.round(F64(point.x - hinge.0.x) * x + F64(point.y - hinge.0.y) * y)
}

// If a whole side is equally far out, this is the middle of it. A point on a curve is rounded as it
// used to be, so that an earlier link keeps its edge and its overhang.
fn farthest_past(hinge: (Point, Point), outline: Outline) -> Point {
  (x, y) = outward(hinge)
  (from, to) = hinge
  end = (to.y - from.y).sign() * (outline.straight() / 2)
  half_width = outline.width / 2
  match outline.ends {
    :square => Point { x: end, y: (from.x - to.x).sign() * half_width }
    :round => Point {
      x: end + earlier_loads.round(F64(half_width) * x),
      y: earlier_loads.round(F64(half_width) * y),
    }
  }
}

// The unit vector that points across the hinge, away from the footprint.
fn outward(hinge: (Point, Point)) -> (F64, F64) {
  (from, to) = hinge
  (x, y) = (F64(to.x - from.x), F64(to.y - from.y))
  (y / x.hypot(y), -x / x.hypot(y))
}
