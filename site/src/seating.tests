import ./design { Design }
import ./samples { bare_top, legs, table_of }

// Returns those of the seats that are counted. Both lists are in centimeters.
fn counted(design: Design, proposed: [Int]) -> List<Int> {
  seating = Seating.of(Layout.of(design, :middle(0)), design.diner, proposed.map(seat => seat * cm))
  seating.seats.map(seat => seat / cm)
}

test "neighbors need a full elbow width" {
  expect counted(bare_top(180, 90), [30, 30, 89, 90, 150]) == [30, 90, 150]
}

test "an elbow can't hang over a corner" {
  expect counted(bare_top(180, 90), [29, 151, 209, 241]) == []
}

test "a corner belongs to the side or the end, and not both" {
  expect counted(bare_top(180, 90), [225, 150, 121, 120]) == [225, 120]
}

test "a wider or a narrower elbow is measured in full, at a corner too" {
  var design = bare_top(180, 90)
  design.diner.elbow_width = 80 * cm
  expect counted(design, [39, 141, 219, 231]) == []
  expect counted(design, [40, 119, 120]) == [40, 120]
  expect counted(design, [225, 111, 110]) == [225, 110]
  design.diner.elbow_width = 46 * cm
  expect counted(design, [22, 23, 68, 69, 158, 157]) == [23, 69, 157]
}

test "a leg in the knee space costs the seat" {
  // The leg's inner face is 14 cm from the end, and knees reach 22.5 cm to each side.
  expect counted(table_of(180, 90, [legs(80, 35)]), [36, 37]) == [37]
}

test "elbows are measured across the place where positions start again" {
  // The edge is 314.2 cm round.
  expect counted(bare_top(100, 100, ends: :round), [0, 255, 254, 640]) == [0, 254]
}
