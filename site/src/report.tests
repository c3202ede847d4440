import ./edits
import ./samples { crossing_legs, legs, pedestals, table_of }

test "each number of leaves is seated by itself" {
  // Closed, each side has two places and 40 cm to spare, which is enough for only one end.
  design = Design { ..table_of(160, 90, [legs(70, 35, travels: true)]), leaves: :middle(2) }
  outcomes = Report.of(design).best_outcomes
  expect outcomes.map(outcome => (outcome.way.count(), outcome.seat_count()))
    == [(0, 5), (1, 6), (2, 8)]
}

test "a pedestal table is at its worst with every leaf in" {
  // It then weighs 82.047 kg, and overhangs by 80 cm a hinge that's 30 cm from its middle.
  design = Design { ..table_of(120, 120, [pedestals(0, 60)], ends: :round), leaves: :middle(2) }
  expect Report.of(design).warning
    == Warning { verdict: :tips, way: :middle(2), load: 82_047 * 30 / 80 }
}

test "a table whose legs travel is at its worst when it's closed, and lightest" {
  design = Design { ..table_of(160, 90, [legs(70, 35, travels: true)]), leaves: :middle(2) }
  expect Report.of(design).warning
    == Warning { verdict: :steady, way: :middle(0), load: 54_224 * 37 / 8 }
}

test "the worst length can be neither the shortest nor the longest" {
  // Its feet reach 66.75, 66.75 and 91.75 cm, and its ends 80, 105 and 130 cm.
  report = Report.of(crossing_legs())
  expect report.best_outcomes.map(outcome => outcome.tip?.load)
    == [some(61_568 * 6675 / 1325), some(61_109 * 6675 / 3825), some(81_818 * 9175 / 3825)]
  expect report.warning == Warning { verdict: :steady, way: :middle(1), load: 106_641 }
}

test "a lean that just balances the table counts as tipping it" {
  var design = table_of(120, 120, [pedestals(0, 60)])
  design.diner.lean = 62_000
  expect Report.of(design).warning?.verdict == :tips
  design.diner.lean = 61_999
  expect Report.of(design).warning?.verdict == :steady
}

test "any design that a link could hold gets a result" (drawn: Design) {
  var design = copy drawn
  edits.tuck_in(edit design)
  for outcome in Report.of(design).all_outcomes {
    bare = Layout { ..outcome.seating.layout, posts: [] }
    expect outcome.seat_count() <= fit_chairs(bare, design.diner).seats.size
  }
}
