// What the page shows for a table whose leaves hang on its ends.
import test_tabs { css }
import ./page_steps { enter, open_design, open_example, results, warning }
import ./samples { eight_legs, end_table, sixteen_ways, uneven_table }

with test_tabs

test "company boards seat 7 with one leaf, and tip at 35 kg" {
  tab = open_example("Company boards")
  expect tab.texts(css(".summary h2")) == ["Seats 6 to 10"]
  expect results(tab) == [
    "No leaves · 180 cm 6 seats Tips at 103 kg",
    "1 leaf · 230 cm (0 left, 1 right) 7 seats Tips at 35 kg",
    "2 leaves · 280 cm (1 left, 1 right) 10 seats Tips at 55 kg",
  ]
  expect warning(tab)
    == "A lean could tip it It's at its worst with 1 leaf (0 left, 1 right), when 35 kg on the right end tips it. A hard lean is 40 kg."
}

test "every tab can be steady while the warning has a way that isn't" {
  tab = open_design(end_table(2, 2, 45))
  expect results(tab) == [
    "No leaves · 180 cm 6 seats Tips at 286 kg",
    "1 leaf · 225 cm (0 left, 1 right) 6 seats Tips at 79 kg",
    "2 leaves · 270 cm (1 left, 1 right) 6 seats Tips at 112 kg Another way tips",
    "3 leaves · 315 cm (1 left, 2 right) 8 seats Tips at 53 kg",
    "4 leaves · 360 cm (2 left, 2 right) 10 seats Tips at 76 kg",
  ]
  expect warning(tab).starts_with(
    "A lean could tip it It's at its worst with 2 leaves (0 left, 2 right), when 35 kg"
  )

  enter(tab, "Hard lean", "30")
  expect warning(tab).starts_with("Steady at every length")
  expect results(tab)[2] == "2 leaves · 270 cm (0 left, 2 right) 8 seats Tips at 35 kg"
}

test "the warning can name the left end, while the tab has the leaf on the right" {
  tab = open_design(uneven_table())
  expect results(tab) == [
    "No leaves · 180 cm 5 seats Tips at 98 kg",
    "1 leaf · 230 cm (0 left, 1 right) 7 seats Tips at 73 kg Another way tips",
    "2 leaves · 280 cm (1 left, 1 right) 8 seats Tips at 53 kg",
  ]
  expect warning(tab).contains("with 1 leaf (1 left, 0 right), when 32 kg on the left end tips it")
}

test "three long leaves on one end pull a table over" {
  tab = open_design(end_table(3, 0, 70))
  expect results(tab) == [
    "No leaves · 180 cm 6 seats Tips at 286 kg",
    "1 leaf · 250 cm (1 left, 0 right) 7 seats Tips at 49 kg",
    "2 leaves · 320 cm (2 left, 0 right) 10 seats Tips at 15 kg",
    "3 leaves · 390 cm (3 left, 0 right) 12 seats Falls over",
  ]
  expect warning(tab)
    == "It won't stand up It's at its worst with 3 leaves (3 left, 0 right), when it falls toward the left end under its own weight."
}

test "sixteen ways have seven tabs, which each have the best way" {
  tab = open_design(sixteen_ways())
  (seats, loads) = ([7, 8, 10, 11, 12, 14, 16], [445, 99, 143, 67, 95, 55, 78])
  expect tab.texts(css(".count")) == seats.map(count => "{count} seats")
  expect tab.texts(css(".load")) == loads.map(load => "Tips at {load} kg")
  expect results(tab).map(card => card.ends_with("Another way tips"))
    == [false, false, false, true, true, false, false]
}

test "a table with middle leaves names no way" {
  tab = open_design(eight_legs(200, (40, 36), (95, 25)))
  expect tab.texts(css(".count")) == ["6 seats", "4 seats", "8 seats"]
  expect tab.texts(css(".summary h2")) == ["Seats 4 to 8"]
  expect not tab.has_text(css("body"), " left, ") and not tab.has_text(css("body"), "Another way")
}
