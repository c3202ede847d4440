import test_tabs { BrowserTab, css, open_tab, role }
import ./page_steps { enter, open_design, open_example, results }
import ./samples { end_table }

with test_tabs

test "the wood, the thickness and the frame all add to the weight" {
  tab = open_tab("/")
  tab.type("Leaves", "0")
  tab.click("Square")
  tab.type("Wood", "Maple")
  enter(tab, "Thickness", "5")
  enter(tab, "Frame weight", "20")
  enter(tab, "Column size", "10")
  enter(tab, "Feet across", "40")

  // The top is 50.4 kg and the column 4.9 kg, and the overhang is twice the reach of the feet.
  expect tab.texts(css(".load")) == ["Tips at 37 kg"]
}

test "each wood in the list gives its own weight" {
  // With both leaves in, the first table has 0.0951 m³ of wood, and an 8 kg frame.
  (wood, weight) = each(("Oak", 79), ("Walnut", 66), ("Cherry", 61), ("Maple", 75), ("Pine", 48))
  tab = open_tab("/")
  tab.type("Wood", wood)
  expect tab.texts(css("main .own-weight text"))[0] == "{weight} kg"
}

test "people who need more room get fewer seats" {
  tab = open_tab("/")
  enter(tab, "Elbow width", "75")
  expect tab.texts(css(".count")) == ["5 seats", "6 seats", "7 seats"]
  enter(tab, "Knee depth", "55")
  expect tab.texts(css(".count"))[0] == "0 seats"
}

test "knees that are wider than the gap between two legs lose the end seats" {
  tab = open_example("Farmhouse")
  enter(tab, "Knee width", "63")
  expect tab.texts(css(".count")) == ["4 seats", "6 seats", "8 seats"]
}

test "each field shows its own size" {
  tab = open_example("Trestle")
  fields = ["Closed length", "Width", "Thickness", "Each leaf", "From joint", "From midline"]
  expect fields.map(field => tab.value(field)) == ["200", "86", "4", "50", "55", "0"]
  sizes = ["Column size", "Feet along", "Feet across", "Elbow width", "Knee width", "Knee depth"]
  expect sizes.map(field => tab.value(field)) == ["14", "10", "64", "60", "45", "35"]
  expect tab.value("Hard lean") == "40" and tab.value("Frame weight") == "8"
}

fn end_counts(tab: BrowserTab) -> Text { "{tab.value("Left end")}, {tab.value("Right end")}" }

test "at the ends the farmhouse's legs stop traveling, and back in the middle they travel again" {
  tab = open_example("Farmhouse")
  tab.click("At the ends")
  expect end_counts(tab) == "1, 1" and tab.count(role(:field, "Leaves")) == 0
  expect tab.value("From middle") == "80" and not tab.is_visible("From joint")
  expect tab.is_disabled("Travels with the ends") and tab.count(css(".travels")) == 0
  expect tab.texts(css(".count")) == ["6 seats", "7 seats", "8 seats"]
  expect tab.texts(css(".load"))[1] == "Tips at 39 kg"

  tab.reload()
  tab.click("In the middle")
  expect tab.value("Leaves") == "2" and tab.value("From joint") == "80"
  expect tab.is_checked("Travels with the ends") and tab.count(css("#plan .post.travels")) == 4
  expect tab.texts(css(".count")) == ["6 seats", "8 seats", "10 seats"]
  expect tab.texts(css(".load")) == ["Tips at 167 kg", "Tips at 198 kg", "Tips at 230 kg"]
}

test "an odd leaf goes right, each end has its own count, and the middle adds them up" {
  tab = open_example("Fixed frame")
  tab.click("At the ends")
  expect end_counts(tab) == "1, 2"
  tab.type("Left end", "3")
  expect end_counts(tab) == "3, 2" and results(tab).size == 6
  tab.type("Right end", "1")

  // Leaves that are at the ends already aren't shared out again.
  tab.click("At the ends")
  expect end_counts(tab) == "3, 1"
  tab.click("In the middle")
  expect tab.value("Leaves") == "4"
  tab.click("Undo")
  expect end_counts(tab) == "3, 1"
}

test "a round top can't have end leaves, and says why" {
  tab = open_tab("/")
  expect tab.is_disabled("At the ends") and tab.is_visible("End leaves need square ends.")
  tab.click("Square")
  expect tab.is_enabled("At the ends") and not tab.is_visible("End leaves need square ends.")
  tab.click("Round")
  expect not tab.has_text(css("body"), "now in the middle")
}

test "choosing Round puts end leaves in the middle and says so, as one step" {
  tab = open_design(end_table(3, 0, 70))
  before = results(tab)
  tab.click("Square")
  expect end_counts(tab) == "3, 0"
  tab.click("Round")
  expect tab.value("Leaves") == "3"
  expect tab.is_visible("The leaves are now in the middle, since end leaves need square ends.")
  tab.click("Undo")
  expect end_counts(tab) == "3, 0" and tab.attribute("Square", "aria-pressed") == "true"
  expect results(tab) == before
}

test "choosing Round lengthens a short top and pulls its legs in, as one step" {
  tab = open_example("Farmhouse")
  fields = ["Closed length", "Width", "From joint", "From midline"]
  enter(tab, "Closed length", "80")
  expect fields.map(field => tab.value(field)) == ["80", "90", "30", "35"]
  tab.click("Round")
  expect fields.map(field => tab.value(field)) == ["90", "90", "≈27.8", "≈27.8"]
  tab.click("Undo")
  expect fields.map(field => tab.value(field)) == ["80", "90", "30", "35"]
}
