// Why a table that can't tip over any side of its footprint can't tip at all.
part of tipping

spec fn is_toe(layout: Layout, point: Point) -> Bool {
  any post in layout.posts {
    (point.x == post.foot.left or point.x == post.foot.right)
      and (point.y == post.foot.back or point.y == post.foot.front)
  }
}

// A leverage that can't overflow.
spec fn past(from: Point, to: Point, point: Point) -> Int {
  (point.x - from.x) * (to.y - from.y) - (point.y - from.y) * (to.x - from.x)
}

// Whether the table's weight wins over the load, at one hinge.
spec fn holds(from: Point, to: Point, weight: Weight, load: Int, at: Point) -> Bool {
  weight.grams * past(from, to, weight.center) + load * past(from, to, at) < 0
}

spec fn is_safe_below(tip: Tip?, from: Point, to: Point, top: Outline, weight: Weight) -> Bool {
  every load: Int {
    every at: Point {
      if is_below(load, tip) and is_on(top, at) { holds(from, to, weight, load, at) }
    }
  }
}

spec fn is_covered(from: Point, to: Point, top: Outline, weight: Weight, tips: [Tip]) -> Bool {
  is_safe_below(none, from, to, top, weight)
    or any tip in tips { is_safe_below(tip, from, to, top, weight) }
}

// An arrow to a foot, from the center of the weight and the load together. It's multiplied by their
// sum, to keep it whole.
spec data Arrow { x: Int, y: Int }

spec fn arrow_to(toe: Point, weight: Weight, load: Int, at: Point) -> Arrow {
  Arrow {
    x: weight.grams * (toe.x - weight.center.x) + load * (toe.x - at.x),
    y: weight.grams * (toe.y - weight.center.y) + load * (toe.y - at.y),
  }
}

spec fn turns(one: Arrow, other: Arrow) -> Bool { one.x * other.y - one.y * other.x > 0 }

spec fn points_away(arrow: Arrow, way: Heading) -> Bool { arrow.x * way.x + arrow.y * way.y < 0 }

proof fn holding_is_turning(from: Point, to: Point, weight: Weight, load: Int, at: Point) {
  require load >= 0 and holds(from, to, weight, load, at)
  claim turns(arrow_to(from, weight, load, at), arrow_to(to, weight, load, at))

  // The area between the two arrows is the moment about the hinge, scaled up.
  (a, b) = (arrow_to(from, weight, load, at), arrow_to(to, weight, load, at))
  moment = weight.grams * past(from, to, weight.center) + load * past(from, to, at)
  prove a.x * b.y - a.y * b.x == (weight.grams + load) * -moment
}

// Arrows that all point away from something are less than half a turn apart, so two turns the same
// way make one.
proof fn turns_add_up(a: Arrow, b: Arrow, c: Arrow, way: Heading) {
  require points_away(a, way) and points_away(b, way) and points_away(c, way)
  require turns(a, b) and turns(b, c)
  claim turns(a, c)
}

// So they can't keep turning and come back to the first.
proof fn keeps_turning(
  toes: [Point],
  last: Int,
  way: Heading,
  weight: Weight,
  load: Int,
  at: Point,
) {
  require load >= 0 and 1 <= last < toes.size
  require every toe in toes { points_away(arrow_to(toe, weight, load, at), way) }
  require every side in 0..last { holds(toes[side], toes[side + 1], weight, load, at) }
  claim turns(arrow_to(toes[0], weight, load, at), arrow_to(toes[last], weight, load, at))

  holding_is_turning(toes[last - 1], toes[last], weight, load, at)
  if last > 1 {
    keeps_turning(toes, last - 1, way, weight, load, at)
    turns_add_up(
      arrow_to(toes[0], weight, load, at),
      arrow_to(toes[last - 1], weight, load, at),
      arrow_to(toes[last], weight, load, at),
      way,
    )
  }
}

proof fn some_toe_props_up(toes: [Point], way: Heading, weight: Weight, load: Int, at: Point) {
  require load >= 0 and toes.size >= 2
  require every side in 0..toes.size {
    holds(toes[side], toes[(side + 1) % toes.size], weight, load, at)
  }

  claim any toe in toes { props_up(toe.x, toe.y, way, weight, load, at) }

  if every toe in toes { not props_up(toe.x, toe.y, way, weight, load, at) } {
    keeps_turning(toes, toes.size - 1, way, weight, load, at)
    holding_is_turning(toes[toes.size - 1], toes[0], weight, load, at)
  }
}

// This needs no proof that the footprint is convex. Any loop of real toes will do.
proof fn holding_all_round_is_standing(
  layout: Layout,
  toes: [Point],
  weight: Weight,
  load: Int,
  at: Point,
) {
  require load >= 0 and toes.size >= 2
  require every toe in toes { is_toe(layout, toe) }
  require every side in 0..toes.size {
    holds(toes[side], toes[(side + 1) % toes.size], weight, load, at)
  }

  claim stands(layout, weight, load, at)

  prove every way: Heading {
    any toe in toes { props_up(toe.x, toe.y, way, weight, load, at) }
  } by {
    some_toe_props_up(toes, way, weight, load, at)
  }
}

// A point of the top is somewhere along the straight part, and then at most a radius from there.
proof fn within_round_ends(from: Point, to: Point, top: Outline, at: Point, curve: Int) {
  require top.ends == :round and is_on(top, at)
  require curve >= 0
  require curve * curve
    >= ((to.x - from.x).abs() * (top.width / 2)) * ((to.x - from.x).abs() * (top.width / 2))
      + ((to.y - from.y).abs() * (top.width / 2)) * ((to.y - from.y).abs() * (top.width / 2))
  claim at.x * (to.y - from.y) - at.y * (to.x - from.x)
    <= (to.y - from.y).abs() * ((top.length - top.width) / 2) + curve

  (along, across) = ((to.x - from.x).abs(), (to.y - from.y).abs())
  beyond = max(at.x.abs() - (top.length - top.width) / 2, 0)
  within_circle(beyond, at.y.abs(), top.width / 2, across, along, curve)
}

// The Cauchy-Schwarz inequality.
proof fn within_circle(x: Int, y: Int, radius: Int, a: Int, b: Int, bound: Int) {
  require x * x + y * y <= radius * radius
  require bound >= 0 and bound * bound >= (a * radius) * (a * radius) + (b * radius) * (b * radius)
  claim x * a + y * b <= bound

  (dot, cross) = (x * a + y * b, x * b - y * a)

  // The squares of the two products add up to a product of squared lengths, so neither is larger.
  prove dot * dot + cross * cross == (x * x + y * y) * (a * a + b * b)
  prove cross * cross >= 0
  if dot > bound { product_grows(bound + 1, bound + 1, dot, dot) }
}
