// The example in README.md, step by step. If either changes, so should the other.
import test_tabs { css, open_tab }
import ./page_steps { enter, results, warning }

with test_tabs

test "a newcomer cures the first table's tipping warning, and prints it" {
  tab = open_tab("/")
  expect tab.value("Width") == "120" and tab.texts(css(".support h3")) == ["1 pedestal"]
  expect tab.texts(css(".summary h2")) == ["Seats 6 to 9"]
  expect results(tab) == [
    "No leaves · 120 cm 6 seats Tips at 55 kg",
    "1 leaf · 165 cm 7 seats Tips at 38 kg",
    "2 leaves · 210 cm 9 seats Tips at 31 kg",
  ]
  expect warning(tab)
    == "A lean could tip it It's at its worst with 2 leaves, when 31 kg on the right end tips it. A hard lean is 40 kg."

  enter(tab, "Feet along", "80")
  expect warning(tab).starts_with("Steady at every length")
  expect results(tab) == [
    "No leaves · 120 cm 6 seats Tips at 55 kg",
    "1 leaf · 165 cm 7 seats Tips at 63 kg",
    "2 leaves · 210 cm 9 seats Tips at 48 kg",
  ]

  enter(tab, "Title on each sheet", "For Ada")
  tab.click("Print")
  tab.set_printing(true)
  expect tab.texts(css(".sheets .title")) == ["For Ada", "For Ada", "For Ada"]
  expect tab.texts(css(".sheets h2"))
    == ["Seats 6 with no leaves", "Seats 7 with 1 leaf", "Seats 9 with 2 leaves"]
}
