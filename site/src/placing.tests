import random
import ./plain_slides { crowded_table, slide_open }
import ./samples { end_table, legs, pedestals, table_of }

test "a support isn't offered a place that another would travel into" {
  design = Design {
    ..table_of(200, 90, [pedestals(0, 40), legs(30, 0, travels: true)]),
    leaves: :middle(1),
  }

  // The legs stand at 30 cm and then at 55 cm, and a column has to be 14 cm from either.
  places = alternatives(design, 0, cm).map(other => other.supports[0].x / cm)
  expect places == [0, 86, 81, 76, 71, 16, 11]
}

test "legs are tried from 4 cm inside the edge, in to where a pair would meet" {
  places = alternatives(table_of(200, 90, [legs(each(0, 80), 35)]), 0, cm).map(it => it.supports[0])
  expect places.filter(place => place.x == 92 * cm).map(place => place.y / cm)
    == [37, 33, 29, 25, 21, 17, 13, 9, 5]
}

test "a support is offered just the places where it collides with nothing" (
  seed: u32,
  has_end_leaves: Bool,
) {
  var rng = random.new(seed)
  var design = crowded_table(edit rng)
  if has_end_leaves { design.leaves = :ends(3, 3) }
  index = rng.below(design.supports.size)
  offered = alternatives(design, index, cm)

  // A support that's alone is offered the whole grid.
  grid = alternatives(Design { ..design, supports: [design.supports[index]] }, 0, cm)
  for _ in 0..8 {
    var moved = copy design
    moved.supports[index] = grid[rng.below(grid.size)].supports[0]
    is_clear = slide_open(moved).all(post => post.support != index or post.hit_with is none)
    expect offered.has(moved) == is_clear
  }
}

test "a score has the best ways' seats, and the worst way's load" {
  score = Score.of(end_table(2, 2, 45))
  expect (score.is_steady, score.seats, score.load / 1000) == (false, 6 + 6 + 6 + 8 + 10, 35)
}
