import test_tabs { css, open_tab }
import ./design { Design, Leaves }
import ./page_steps {
  assumed_feet, collision_warning, enter, open_design, open_example, results, support_field,
  support_values, warning,
}
import ./samples { legs, pedestals, table_of }

with test_tabs

// The farmhouse table weighs 36.154 kg, and each leaf 6.804 kg. Its feet reach 82 cm along and
// 37 cm across.
test "legs that stop traveling leave the ends hanging" {
  tab = open_example("Farmhouse")
  expect results(tab) == [
    "No leaves · 180 cm 6 seats Tips at 167 kg",
    "1 leaf · 240 cm 8 seats Tips at 198 kg",
    "2 leaves · 300 cm 10 seats Tips at 230 kg",
  ]
  expect warning(tab).starts_with(
    "Steady at every length It's at its worst with no leaves, when 167 kg on the back edge"
  )

  // At full length, each side has two seats between its legs and one beyond each of them.
  tab.click("Travels with the ends")
  expect results(tab) == [
    "No leaves · 180 cm 6 seats Tips at 167 kg",
    "1 leaf · 240 cm 6 seats Tips at 92 kg",
    "2 leaves · 300 cm 8 seats Tips at 60 kg",
  ]
  expect warning(tab).contains("with 2 leaves, when 60 kg on the right end")
}

test "longer feet cure the pedestal, until the lean is harder" {
  tab = open_tab("/")
  enter(tab, "Feet along", "80")
  expect tab.texts(css(".load")) == ["Tips at 55 kg", "Tips at 63 kg", "Tips at 48 kg"]
  expect warning(tab).starts_with("Steady at every length")
  enter(tab, "Hard lean", "60")
  expect warning(tab).starts_with("A lean could tip it")
  expect tab.texts(css(".load.tips")) == ["Tips at 55 kg", "Tips at 48 kg"]
}

test "a support that's on the midline can travel, and one that's on the joint can't" {
  tab = open_example("Trestle")
  expect tab.is_enabled("Travels with the ends") and tab.is_checked("Travels with the ends")
  expect tab.is_visible("At both ends") and not tab.is_visible("On both sides")
  enter(tab, "From midline", "20")
  enter(tab, "From joint", "0")
  expect tab.is_disabled("Travels with the ends") and not tab.is_checked("Travels with the ends")
  expect tab.is_visible("On both sides") and not tab.is_visible("At both ends")
}

test "a leg can't be typed out from under the top" {
  tab = open_example("Farmhouse")
  for _ in 0..2 {
    enter(tab, "From joint", "150")
    expect tab.value("From joint") == "86"
  }
}

test "a leg that's typed past a round end is pulled back both ways, with no message" {
  tab = open_example("Five-leg banquet")
  enter(tab, support_field(1, "From joint"), "55")
  expect ["From joint", "From midline"].map(field => support_values(tab, field)[0])
    == ["≈49.5", "≈34.1"]
  expect tab.count(css(".toast")) == 0

  // An entry that's past the field's own limit does get one.
  enter(tab, support_field(1, "From joint"), "201")
  expect tab.count(css(".toast")) == 1
}

test "a table with legs at one end is said to fall" {
  tab = open_example("Farmhouse")
  tab.click("At both ends")
  expect warning(tab)
    == "It won't stand up It's at its worst with no leaves, when it falls toward the left end under its own weight."
}

test "a table with legs on one side falls toward the other" {
  tab = open_example("Farmhouse")
  enter(tab, "From midline", "20")
  tab.click("On both sides")
  expect tab.attribute("Front left leg", "cy") == "20"
  expect warning(tab).contains("falls toward the back edge")
}

test "supports can be added up to a limit, and all but one removed" {
  tab = open_tab("/")
  expect tab.is_disabled("Remove 1 pedestal")
  tab.click("Add legs")
  expect tab.count(css("#plan .post")) == 5
  tab.click("Remove 1 pedestal")
  expect tab.texts(css(".support h3")) == ["4 legs"]
  for _ in 0..5 { tab.click("Add a pedestal") }
  expect tab.is_disabled("Add legs")
}

test "a second new pedestal goes clear of the first, as a pair" {
  tab = open_example("Farmhouse")
  for _ in 0..2 { tab.click("Add a pedestal") }
  expect tab.texts(css(".support h3")) == ["4 legs", "1 pedestal", "2 pedestals"]
  fields = ["From joint", "From midline", "Column size", "Feet along", "Feet across"]
  expect fields.map(field => tab.value(support_field(2, field))) == ["0", "0", "16", "60", "60"]
  expect fields.map(field => tab.value(support_field(3, field))) == ["54", "0", "16", "60", "60"]
  expect collision_warning(tab) == "" and tab.count(css(".collides")) == 0
}

test "a table on pedestals says what feet it assumes, by their fields" {
  (example, notes) = each(("Round pedestal", 1), ("Trestle", 1), ("Farmhouse", 0))
  tab = open_example(example)
  expect tab.count(css(".support"), showing: assumed_feet) == notes
  expect tab.has_text(css("body"), "four corners") == (notes > 0)
}

test "any mix of supports has the note about feet by each pedestal, and by no legs" {
  set_time_limit(120s)
  supports = [each(legs(70, 35), pedestals(60, 30)), each(legs(30, 35), pedestals(0, 60))]
  leaves = each(Leaves.middle(0), Leaves.ends(1, 2))
  tab = open_design(Design { ..table_of(180, 90, supports), leaves })
  for i, card in tab.texts(css(".support")) {
    expect card.contains(assumed_feet) == (supports[i].kind == :pedestal)
  }
}
