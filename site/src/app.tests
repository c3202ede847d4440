import test_tabs { css, open_tab, role }

with test_tabs

// The first table is 377 cm round and weighs 55.047 kg. Each leaf adds 90 cm and 12.15 kg. Its feet
// reach 30 cm from the middle, and its ends overhang them by 30, 52.5 and 75 cm.
test "every number of leaves has its own result" {
  tab = open_tab("/")
  expect tab.texts(css(".summary h2")) == ["Seats 6 to 9"]
  expect tab.texts(role(:tab)) == [
    "No leaves · 120 cm 6 seats Tips at 55 kg",
    "1 leaf · 165 cm 7 seats Tips at 38 kg",
    "2 leaves · 210 cm 9 seats Tips at 31 kg",
  ]
}

test "the plan follows the chosen length, but the warning stays with the worst" {
  tab = open_tab("/")
  expect tab.count(css("#plan .chair")) == 9 and tab.count(css("#plan .leaf")) == 2
  tab.click(css("[role=tab]", showing: "No leaves"))
  expect tab.count(css("#plan .chair")) == 6 and tab.count(css("#plan .leaf")) == 0
  expect tab.texts(css("#plan .tip.steady")) == ["Tips at 55 kg"]
  expect tab.texts(css(".summary strong")) == ["A lean could tip it"]
  expect tab.texts(css(".summary p")) == [
    "It's at its worst with 2 leaves, when 31 kg on the right end tips it. A hard lean is 40 kg.",
  ]
}

test "the plan has the leaf in the middle, and the tipping line between two feet" {
  tab = open_tab("/")
  tab.click(css("[role=tab]", showing: "1 leaf"))
  expect tab.attribute(css("#plan .leaf"), "x") == "-22.5"
  expect tab.attribute(css("#plan .leaf"), "width") == "45"
  expect tab.attribute(css("#plan .hinge"), "points") == "30,-30 30,30"
  expect tab.attribute(css("#plan .footprint"), "points") == "-30,-30 30,-30 30,30 -30,30"
}

test "the longest table fits a phone or a laptop, and each of its lengths can be seen" {
  tab = open_tab("/")
  tab.resize(each(360, 1280), 740)
  tab.type("Leaves", "6")
  expect not tab.overflows_horizontally(css("html, main, .lengths"))
}

test "the page survives aimless use" {
  set_time_limit(120s)
  open_tab("/").run_random_steps(60)
}
