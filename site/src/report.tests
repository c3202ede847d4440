import ./edits
import ./samples { legs, pedestals, table_of }
import ./units { kg }

test "each number of leaves is seated by itself" {
  // Closed, each side has two places and 40 cm to spare, which is enough for only one end.
  outcomes = outcomes_of(Design { ..table_of(160, 90, [legs(70, 35, travels: true)]), leaves: 2 })
  expect outcomes.map(outcome => (outcome.leaves, outcome.seat_count())) == [(0, 5), (1, 6), (2, 8)]
}

test "a pedestal table is at its worst with every leaf in" {
  // It then weighs 82.047 kg, and overhangs by 80 cm a hinge that's 30 cm from its middle.
  design = Design { ..table_of(120, 120, [pedestals(0, 60)], ends: :round), leaves: 2 }
  expect warning_for(outcomes_of(design), 40 * kg)
    == Warning { verdict: :tips, leaves: 2, load: 82_047 * 30 / 80 }
}

test "a table whose legs travel is at its worst when it's closed, and lightest" {
  design = Design { ..table_of(160, 90, [legs(70, 35, travels: true)]), leaves: 2 }
  expect warning_for(outcomes_of(design), 40 * kg)
    == Warning { verdict: :steady, leaves: 0, load: 54_224 * 37 / 8 }
}

test "a lean that just balances the table counts as tipping it" {
  outcomes = outcomes_of(table_of(120, 120, [pedestals(0, 60)]))
  expect warning_for(outcomes, 62_000)?.verdict == :tips
  expect warning_for(outcomes, 61_999)?.verdict == :steady
}

test "any design that a link could hold gets a result" (drawn: Design) {
  var design = copy drawn
  edits.tuck_in(edit design)
  for outcome in outcomes_of(design) {
    bare = Layout { ..outcome.seating.layout, posts: [] }
    expect outcome.seat_count() <= fit_chairs(bare, design.diner).seats.size
  }
}
