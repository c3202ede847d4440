import test_tabs { css }
import ./design { Design, Leaves }
import ./page_steps { assumed_feet, open_design, open_example }
import ./samples { legs, pedestals, table_of }

with test_tabs

test "a table on pedestals says what feet it assumes, by their fields" {
  (example, notes) = each(("Round pedestal", 1), ("Trestle", 1), ("Farmhouse", 0))
  tab = open_example(example)
  expect tab.count(css(".support"), showing: assumed_feet) == notes
  expect tab.has_text(css("body"), "four corners") == (notes > 0)
}

test "any mix of supports has the note about feet by each pedestal, and by no legs" {
  set_time_limit(120s)
  supports = [each(legs(70, 35), pedestals(60, 30)), each(legs(30, 35), pedestals(0, 60))]
  leaves = each(Leaves.middle(0), Leaves.ends(1, 2))
  tab = open_design(Design { ..table_of(180, 90, supports), leaves })
  for i, card in tab.texts(css(".support")) {
    expect card.contains(assumed_feet) == (supports[i].kind == :pedestal)
  }
}
