// The page says what feet a pedestal's loads assume.
import test_tabs { css }
import ./design { Design, Leaves, Support }
import ./page_steps { open_design, open_example }
import ./samples { legs, pedestals, table_of }

with test_tabs

const assumed_feet = "Loads assume that a pedestal's feet reach all four corners, as drawn. A cross or a round base of the same size can tip much sooner."

test "a table on pedestals says what feet it assumes, by their fields and on every sheet" {
  (example, notes) = each(("Round pedestal", 1), ("Trestle", 1), ("Farmhouse", 0))
  tab = open_example(example)
  expect tab.count(css(".support"), showing: assumed_feet) == notes
  expect tab.has_text(css("body"), "four corners") == (notes > 0)
  tab.set_printing(true)
  expect tab.count(css(".seating-sheet"), showing: assumed_feet) == 3 * notes
  expect tab.has_text(css("body"), "four corners") == (notes > 0)
}

test "Company boards has the note on all seven sheets, which each fit a page of Letter" {
  tab = open_example("Company boards")
  for end in ["Left end", "Right end"] { tab.type(end, "3") }
  tab.resize(710, 1000)
  tab.set_printing(true)
  expect tab.count(css(".seating-sheet"), showing: assumed_feet) == 7
  expect tab.bounding_boxes(css(".seating-sheet")).all(sheet => sheet.height <= 950.0)
}

test "any mix of supports has the note by each pedestal and on each sheet, or else nowhere" {
  set_time_limit(120s)
  supports = [each(legs(70, 35), pedestals(60, 30)), each(legs(30, 35), pedestals(0, 60))]
  leaves = each(Leaves.middle(0), Leaves.ends(1, 2))
  tab = open_design(Design { ..table_of(180, 90, supports), leaves })
  for i, card in tab.texts(css(".support")) {
    expect card.contains(assumed_feet) == (supports[i].kind == :pedestal)
  }

  tab.set_printing(true)
  sheets = if supports.all(it => it.kind == :leg) { 0 } else { leaves.count() + 1 }
  expect tab.count(css(".seating-sheet"), showing: assumed_feet) == sheets
}

// Inside its margins, Letter is 710 by 950 pixels, and A4 is 688 by 1,016.
test "a sheet with the note, a long title, both warnings and any ways fits one page" {
  set_time_limit(120s)
  (width, height) = each((710, 950.0), (688, 1016.0))
  pair = Support { ..pedestals(20, 50), along: :second }
  design = each(table_of(200, 100, [pair, pair, legs(70, 35)]), table_of(70, 60, [pair, pair]))
  leaves = each(Leaves.middle(6), Leaves.ends(3, 3))
  tab = open_design(Design { ..design, leaves, title: "W".repeat(80) })
  tab.click("in")
  tab.resize(width, 1000)
  tab.set_printing(true)
  expect tab.count(css(".seating-sheet"), showing: assumed_feet) == 7
  expect tab.count(css(".sheets .collision")) == 7
  expect tab.bounding_boxes(css(".seating-sheet")).map(it => it.height).filter(it => it > height)
    == []
}
