import test_tabs { BrowserTab, css, open_tab, role, wait }
import ./page_steps { enter, open_design, open_example, results, warning }
import ./samples { end_table }

with test_tabs

// The farmhouse table weighs 36.154 kg, and each leaf 6.804 kg. Its feet reach 82 cm along and
// 37 cm across.
test "legs that stop traveling leave the ends hanging" {
  tab = open_example("Farmhouse")
  expect results(tab) == [
    "No leaves · 180 cm 6 seats Tips at 167 kg",
    "1 leaf · 240 cm 8 seats Tips at 198 kg",
    "2 leaves · 300 cm 10 seats Tips at 230 kg",
  ]
  expect warning(tab).starts_with(
    "Steady at every length It's at its worst with no leaves, when 167 kg on the back edge"
  )

  // At full length, each side has two seats between its legs and one beyond each of them.
  tab.click("Travels with the ends")
  expect results(tab) == [
    "No leaves · 180 cm 6 seats Tips at 167 kg",
    "1 leaf · 240 cm 6 seats Tips at 92 kg",
    "2 leaves · 300 cm 8 seats Tips at 60 kg",
  ]
  expect warning(tab).contains("with 2 leaves, when 60 kg on the right end")
}

test "longer feet cure the pedestal, until the lean is harder" {
  tab = open_tab("/")
  enter(tab, "Feet along", "80")
  expect tab.texts(css(".load")) == ["Tips at 55 kg", "Tips at 63 kg", "Tips at 48 kg"]
  expect warning(tab).starts_with("Steady at every length")
  enter(tab, "Hard lean", "60")
  expect warning(tab).starts_with("A lean could tip it")
  expect tab.texts(css(".load.tips")) == ["Tips at 55 kg", "Tips at 48 kg"]
}

test "the wood, the thickness and the frame all add to the weight" {
  tab = open_tab("/")
  tab.type("Leaves", "0")
  tab.click("Square")
  tab.type("Wood", "Maple")
  enter(tab, "Thickness", "5")
  enter(tab, "Frame weight", "20")
  enter(tab, "Column size", "10")
  enter(tab, "Feet across", "40")

  // The top is 50.4 kg and the column 4.9 kg, and the overhang is twice the reach of the feet.
  expect tab.texts(css(".load")) == ["Tips at 37 kg"]
}

test "each wood in the list gives its own weight" {
  // With both leaves in, the first table has 0.0951 m³ of wood, and an 8 kg frame.
  (wood, weight) = each(("Oak", 79), ("Walnut", 66), ("Cherry", 61), ("Maple", 75), ("Pine", 48))
  tab = open_tab("/")
  tab.type("Wood", wood)
  expect tab.texts(css("main .own-weight text"))[0] == "{weight} kg"
}

test "people who need more room get fewer seats" {
  tab = open_tab("/")
  enter(tab, "Elbow width", "75")
  expect tab.texts(css(".count")) == ["5 seats", "6 seats", "7 seats"]
  enter(tab, "Knee depth", "55")
  expect tab.texts(css(".count"))[0] == "0 seats"
}

test "knees that are wider than the gap between two legs lose the end seats" {
  tab = open_example("Farmhouse")
  enter(tab, "Knee width", "63")
  expect tab.texts(css(".count")) == ["4 seats", "6 seats", "8 seats"]
}

test "an entry that's out of range or blank is turned down" {
  tab = open_tab("/")
  enter(tab, "Width", each("59", "201", "-90", "", "1e300"))
  expect tab.is_visible("Width must be from 60 to 200 cm.")
  expect tab.value("Width") == "120"
}

// A saved design or a link that's outside these would be lost, so none should shrink by accident.
test "each field has its own limits" {
  tab = open_tab("/")
  for (field, range) in [
    ("Closed length", "60 to 400 cm"),
    ("Thickness", "1 to 10 cm"),
    ("Each leaf", "10 to 100 cm"),
    ("From joint", "0 to 200 cm"),
    ("From midline", "0 to 200 cm"),
    ("Column size", "2 to 40 cm"),
    ("Feet along", "5 to 150 cm"),
    ("Feet across", "5 to 150 cm"),
    ("Elbow width", "45 to 90 cm"),
    ("Knee width", "30 to 70 cm"),
    ("Knee depth", "20 to 60 cm"),
    ("Hard lean", "5 to 150 kg"),
    ("Frame weight", "0 to 100 kg"),
  ] {
    enter(tab, field, "999")
    expect tab.is_visible("{field} must be from {range}.")
    wait(1m)
  }
}

test "each field shows its own size" {
  tab = open_example("Trestle")
  fields = ["Closed length", "Width", "Thickness", "Each leaf", "From joint", "From midline"]
  expect fields.map(field => tab.value(field)) == ["200", "86", "4", "50", "55", "0"]
  sizes = ["Column size", "Feet along", "Feet across", "Elbow width", "Knee width", "Knee depth"]
  expect sizes.map(field => tab.value(field)) == ["14", "10", "64", "60", "45", "35"]
  expect tab.value("Hard lean") == "40" and tab.value("Frame weight") == "8"
}

test "a support that's on the midline can travel, and one that's on the joint can't" {
  tab = open_example("Trestle")
  expect tab.is_enabled("Travels with the ends") and tab.is_checked("Travels with the ends")
  expect tab.is_visible("At both ends") and not tab.is_visible("On both sides")
  enter(tab, "From midline", "20")
  enter(tab, "From joint", "0")
  expect tab.is_disabled("Travels with the ends") and not tab.is_checked("Travels with the ends")
  expect tab.is_visible("On both sides") and not tab.is_visible("At both ends")
}

test "a leg can't be typed out from under the top" {
  tab = open_example("Farmhouse")
  for _ in 0..2 {
    enter(tab, "From joint", "150")
    expect tab.value("From joint") == "86"
  }
}

test "inches and pounds are shown and read" {
  tab = open_example("Farmhouse")
  tab.click("in")
  enter(tab, "Closed length", "72")
  enter(tab, "Each leaf", "18.25")
  expect tab.texts(css(".length"))
    == ["No leaves · 72 in", "1 leaf · 90 1/4 in", "2 leaves · 108 1/2 in"]
  expect warning(tab).ends_with("A hard lean is 88 lb.")
  enter(tab, "Width", "23.6")
  tab.click("cm")
  expect tab.value("Closed length") == "≈182.9" and tab.value("Width") == "60"
}

test "a top that's a little short of 72 in isn't called 72 in" {
  tab = open_example("Farmhouse")
  tab.click("in")
  enter(tab, "Closed length", "71.96")
  expect tab.value("Closed length") == "≈71 15/16"
  expect tab.texts(css(".length"))[0] == "No leaves · ≈71 15/16 in"
  enter(tab, "Closed length", "71.99")
  expect tab.texts(css(".length"))[0] == "No leaves · ≈72 in"
}

test "a table with legs at one end is said to fall" {
  tab = open_example("Farmhouse")
  tab.click("At both ends")
  expect warning(tab)
    == "It won't stand up It's at its worst with no leaves, when it falls toward the left end under its own weight."
}

test "a table with legs on one side falls toward the other" {
  tab = open_example("Farmhouse")
  enter(tab, "From midline", "20")
  tab.click("On both sides")
  expect tab.attribute("Front left leg", "cy") == "20"
  expect warning(tab).contains("falls toward the back edge")
}

test "supports can be added up to a limit, and all but one removed" {
  tab = open_tab("/")
  expect tab.is_disabled("Remove 1 pedestal")
  tab.click("Add legs")
  expect tab.count(css("#plan .post")) == 5
  tab.click("Remove 1 pedestal")
  expect tab.texts(css(".support h3")) == ["4 legs"]
  for _ in 0..5 { tab.click("Add a pedestal") }
  expect tab.is_disabled("Add legs")
}

// A number field would drop the keys that it doesn't know, so they're pressed one by one.
fn key_in(tab: BrowserTab, field: Str, text: Str) {
  tab.type(field, "")
  for key in text.chars {
    tab.press(if key == ' ' { "space" } else { "{key}" })
  }

  tab.press("enter")
}

test "a frame of 7,5 kg isn't taken for one of 75" {
  tab = open_tab("/")
  key_in(tab, "Frame weight", "7,5")
  expect warning(tab).starts_with("A lean could tip it")
  expect tab.value("Frame weight") == "8"
}

test "a mark between two digits is a decimal point, or else the entry is turned down" {
  tab = open_example("Farmhouse")
  for mark in `.,/ '"-_:;x*`.chars {
    enter(tab, "From joint", "80")
    key_in(tab, "From joint", "1{mark}2")
    expect tab.attribute("Front right leg", "cx") == if mark is '.' | ',' { "61.2" } else { "140" }
    wait(1m)
  }
}

test "someone who types a fraction in centimeters is told to use a decimal" {
  tab = open_tab("/")
  key_in(tab, "Each leaf", "18 1/2")
  expect tab.is_visible("Each leaf must be a number, such as 18 or 18.5.")
  expect tab.value("Each leaf") == "45"
}

test "the up and down keys step a field, as far as its limit" {
  tab = open_tab("/")
  tab.type("Thickness", "1.3")
  tab.press("up")
  expect tab.value("Thickness") == "2.3"
  tab.press("down")
  tab.press("down")
  tab.reload()
  expect tab.value("Thickness") == "1.3"
}

fn end_counts(tab: BrowserTab) -> Text { "{tab.value("Left end")}, {tab.value("Right end")}" }

test "at the ends the farmhouse's legs stop traveling, and back in the middle they travel again" {
  tab = open_example("Farmhouse")
  tab.click("At the ends")
  expect end_counts(tab) == "1, 1" and tab.count(role(:field, "Leaves")) == 0
  expect tab.value("From middle") == "80" and not tab.is_visible("From joint")
  expect tab.is_disabled("Travels with the ends") and tab.count(css(".travels")) == 0
  expect tab.texts(css(".count")) == ["6 seats", "7 seats", "8 seats"]
  expect tab.texts(css(".load"))[1] == "Tips at 39 kg"

  tab.reload()
  tab.click("In the middle")
  expect tab.value("Leaves") == "2" and tab.value("From joint") == "80"
  expect tab.is_checked("Travels with the ends") and tab.count(css("#plan .post.travels")) == 4
  expect tab.texts(css(".count")) == ["6 seats", "8 seats", "10 seats"]
  expect tab.texts(css(".load")) == ["Tips at 167 kg", "Tips at 198 kg", "Tips at 230 kg"]
}

test "an odd leaf goes right, each end has its own count, and the middle adds them up" {
  tab = open_example("Fixed frame")
  tab.click("At the ends")
  expect end_counts(tab) == "1, 2"
  tab.type("Left end", "3")
  expect end_counts(tab) == "3, 2" and results(tab).size == 6
  tab.type("Right end", "1")

  // Leaves that are at the ends already aren't shared out again.
  tab.click("At the ends")
  expect end_counts(tab) == "3, 1"
  tab.click("In the middle")
  expect tab.value("Leaves") == "4"
  tab.click("Undo")
  expect end_counts(tab) == "3, 1"
}

test "a round top can't have end leaves, and says why" {
  tab = open_tab("/")
  expect tab.is_disabled("At the ends") and tab.is_visible("End leaves need square ends.")
  tab.click("Square")
  expect tab.is_enabled("At the ends") and not tab.is_visible("End leaves need square ends.")
  tab.click("Round")
  expect not tab.has_text(css("body"), "now in the middle")
}

test "choosing Round puts end leaves in the middle and says so, as one step" {
  tab = open_design(end_table(3, 0, 70))
  before = results(tab)
  tab.click("Square")
  expect end_counts(tab) == "3, 0"
  tab.click("Round")
  expect tab.value("Leaves") == "3"
  expect tab.is_visible("The leaves are now in the middle, since end leaves need square ends.")
  tab.click("Undo")
  expect end_counts(tab) == "3, 0" and tab.attribute("Square", "aria-pressed") == "true"
  expect results(tab) == before
}
