import test_tabs { css, open_tab, role }
import ./design { Design, Diner }
import ./page_steps { choose_length, drawn_boxes, enter, middle_of, open_design, warning }
import ./samples { bare_top, crossing_legs, end_table, long_table, pedestals, table_of }
import ./units { cm }

with test_tabs

// The first table is 377 cm round and weighs 55.047 kg. Each leaf adds 90 cm and 12.15 kg. Its feet
// reach 30 cm from the middle, and its ends overhang them by 30, 52.5 and 75 cm.
test "every number of leaves has its own result" {
  tab = open_tab("/")
  expect tab.texts(css(".summary h2")) == ["Seats 6 to 9"]
  expect tab.texts(role(:tab)) == [
    "No leaves · 120 cm 6 seats Tips at 55 kg",
    "1 leaf · 165 cm 7 seats Tips at 38 kg",
    "2 leaves · 210 cm 9 seats Tips at 31 kg",
  ]
}

test "the plan follows the chosen length, but the warning stays with the worst" {
  tab = open_tab("/")
  expect tab.count(css("#plan .chair")) == 9 and tab.count(css("#plan .leaf")) == 2
  choose_length(tab, "No leaves")
  expect tab.count(css("#plan .chair")) == 6 and tab.count(css("#plan .leaf")) == 0
  expect tab.texts(css("#plan .tip.steady")) == ["Tips at 55 kg"]
  expect tab.texts(css(".summary strong")) == ["A lean could tip it"]
  expect tab.texts(css(".summary p")) == [
    "It's at its worst with 2 leaves, when 31 kg on the right end tips it. A hard lean is 40 kg.",
  ]
}

test "the warning comes from a middle length if that's the worst, whichever length is shown" {
  tab = open_design(crossing_legs())
  enter(tab, "Hard lean", "120")
  choose_length(tab, each("No leaves", "1 leaf", "2 leaves"))
  expect tab.texts(css(".load")) == ["Tips at 310 kg", "Tips at 106 kg", "Tips at 196 kg"]
  expect tab.texts(css(".load.tips")) == ["Tips at 106 kg"]
  expect tab.count(css(".summary .verdict.tips")) == 1
  expect warning(tab)
    == "A lean could tip it It's at its worst with 1 leaf, when 106 kg on the right end tips it. A hard lean is 120 kg."
}

test "a table that can't tip while it's closed is still warned about once it has a leaf" {
  tab = open_design(table_of(80, 80, [pedestals(0, 80)]))
  expect tab.texts(css(".load.steady")) == ["Can't tip"]
  expect tab.count(css(".summary .verdict.steady")) == 1
  expect warning(tab) == "Steady at every length Its feet reach past the top all round."

  // It then weighs 54.8 kg, and overhangs by 30 cm feet that reach 40 cm.
  enter(tab, "Each leaf", "60")
  enter(tab, "Hard lean", "80")
  tab.type("Leaves", "1")
  expect tab.texts(css(".load")) == ["Can't tip", "Tips at 73 kg"]
  expect warning(tab).starts_with("A lean could tip it It's at its worst with 1 leaf, when 73 kg")
}

test "a 90 cm round table seats four, wherever the screen says or draws it" {
  tab = open_tab("/")
  enter(tab, "Closed length", "90")
  choose_length(tab, "No leaves")
  expect tab.texts(css(".summary h2")) == ["Seats 4 to 7"]
  expect tab.texts(role(:tab)) == [
    "No leaves · 90 cm 4 seats Tips at 87 kg",
    "1 leaf · 135 cm 6 seats Tips at 42 kg",
    "2 leaves · 180 cm 7 seats Tips at 31 kg",
  ]
  expect tab.is_visible("The top has room for 4, and nothing under it is in the way.")

  // The plates are 15 cm in from the right, the front, the left and the back.
  expect drawn_boxes(tab, "#plan", ".plate", 90.0).map(middle_of)
    == [(30.0, 0.0), (0.0, 30.0), (-30.0, 0.0), (0.0, -30.0)]
}

test "the longest table fits a phone or a laptop, and each of its lengths can be seen" {
  tab = open_tab("/")
  tab.resize(each(360, 1280), 740)
  tab.type("Leaves", "6")
  expect not tab.overflows_horizontally(css("html, main, .lengths"))
}

test "the page survives aimless use" {
  set_time_limit(120s)
  open_tab("/").run_random_steps(60)
}

test "a table with end leaves survives aimless use" {
  set_time_limit(120s)
  open_design(end_table(2, 1, 45)).run_random_steps(40)
}

test "a table that only just takes a hard lean isn't said to tip under it" {
  // With both leaves in, it tips at 31.7 kg.
  tab = open_tab("/")
  enter(tab, "Hard lean", "31")
  expect warning(tab)
    == "Steady at every length It's at its worst with 2 leaves, when just over a hard lean on the right end tips it. A hard lean is 31 kg."
  expect tab.texts(css(".load")) == ["Tips at 55 kg", "Tips at 38 kg", "Only just steady"]
}

test "the warning can come from the sixth leaf" {
  tab = open_design(long_table())
  expect tab.texts(css(".load")) == [445, 224, 143, 112, 95, 85, 78].map(it => "Tips at {it} kg")
  expect tab.texts(css(".summary p")) == [
    "It's at its worst with 6 leaves, when 78 kg on the right end tips it. A hard lean is 40 kg.",
  ]
}

test "each of seven lengths has its own plan, with a chair for every seat" {
  tab = open_design(long_table())
  seats = [7, 8, 10, 10, 12, 14, 16]
  expect tab.texts(css(".count")) == seats.map(count => "{count} seats")
  for leaf_count, count in seats {
    length = "{200 + 50 * leaf_count} cm"
    choose_length(tab, length)
    expect tab.texts(css("#plan .dimensions text"))[0] == length
    expect tab.count(css("#plan .leaf")) == leaf_count
    expect tab.count(css("#plan .chair")) == count and tab.count(css("#plan .plate")) == count
    expect tab.count(css("[role=tab][aria-selected=true] .chair")) == count
  }
}

test "the largest table has a chair drawn for every seat" {
  diner = Diner { elbow_width: 45 * cm, knee_width: 30 * cm }
  top = bare_top(400, 200, ends: :round)
  tab = open_design(Design { ..top, leaves: :middle(6), leaf_width: 100 * cm, diner })

  // It's 2,228 cm round.
  expect tab.texts(css(".count"))[6] == "49 seats" and tab.count(css("#plan .chair")) == 49
}
