// The page says what feet a pedestal's loads assume.
import test_tabs { css }
import ./page_steps { open_example }

with test_tabs

const assumed_feet = "Loads assume that a pedestal's feet reach all four corners, as drawn. A cross or a round base of the same size can tip much sooner."

test "a table on pedestals says what feet it assumes, by their fields and on every sheet" {
  (example, notes) = each(("Round pedestal", 1), ("Trestle", 1), ("Farmhouse", 0))
  tab = open_example(example)
  expect tab.count(css(".support"), showing: assumed_feet) == notes
  expect tab.has_text(css("body"), "four corners") == (notes > 0)
  tab.set_printing(true)
  expect tab.count(css(".seating-sheet"), showing: assumed_feet) == 3 * notes
  expect tab.has_text(css("body"), "four corners") == (notes > 0)
}
