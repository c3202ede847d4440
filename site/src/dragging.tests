import ./design { Halves }
import ./samples { Digit, legs, table_of }
import ./units { Units, cm }

// A set of posts near the middle, whose distances needn't be whole steps.
data Crowded { x: Digit, y: Digit, along: Halves, across: Halves, size: Digit }

fn Crowded.support(self) -> Support {
  (x, y) = (@x * 23 * cm / 10, @y * 23 * cm / 10)
  Support { kind: :leg, x, y, along: @along, across: @across, size: (2 + 4 * @size) * cm }
}

type Move = arrow_key | drag(extra_steps: Digit)

// The top is so large that nothing has to be pulled back under it.
test "a straight move changes one distance of one set, and only joins posts that are mirrored" (
  crowded: Crowded,
  held: Digit,
  move: Move,
  is_along: Bool,
  is_backward: Bool,
  units: Units,
) {
  (support, step) = (crowded.support(), units.step)
  home = support.places()[held % support.places().size]
  sign = if is_backward { -1 } else { 1 }
  direction = if is_along { Point { x: sign, y: 0 } } else { Point { x: 0, y: sign } }
  distance = if move is :drag(extra_steps) { (1 + extra_steps) * step } else { step }
  var design = table_of(400, 200, [legs(150, 80), support])
  if move == :arrow_key {
    edits.move_support(edit design, 1, nudged(home, support, direction, step))
  } else {
    pull = Point { x: direction.x * distance, y: direction.y * distance }
    design = dragged(design, :post(1, home), pull, step)
  }

  moved = design.supports[1]
  expect design == table_of(400, 200, [legs(150, 80), moved])
  expect moved
    == if is_along {
      Support { ..support, x: moved.x, along: moved.along }
    } else {
      Support { ..support, y: moved.y, across: moved.across }
    }

  (from, halves) = if is_along { (home.x, support.along) } else { (home.y, support.across) }
  places = moved.places().map(place => if is_along { place.x } else { place.y })
  aim = from + sign * distance
  reaches_aim = places.any(place => place % step == 0 and 2 * (place - aim).abs() <= step)
  if halves != :both {
    expect reaches_aim and places.all(place => place == places[0])
  } else if from == 0 and move == :arrow_key {
    expect 0 <= 2 * places[places.size - 1] - support.size < 2 * step
  } else if places[0] == 0 {
    expect 2 * aim.abs() < support.size + step
  } else {
    expect reaches_aim and -2 * places[0] >= support.size
  }
}
