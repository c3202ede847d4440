// Inches are typed and shown as a tape measure has them.
import test_tabs { BrowserTab, css, wait }
import ./page_steps { copied_code, enter, open_example }

with test_tabs

const oak_sizes = [
  ("Closed length", "72 1/2"),
  ("Width", "38 1/4"),
  ("Thickness", "1 1/8"),
  ("Each leaf", "18 3/8"),
  ("Leg size", "2 3/4"),
  ("From joint", "32 5/8"),
  ("From midline", "15 1/2"),
  ("Elbow width", "24"),
  ("Knee width", "18"),
  ("Knee depth", "14"),
]

fn open_oak_table() -> BrowserTab {
  tab = open_example("Farmhouse")
  tab.click("in")
  tab.type("Wood", "Oak")
  for (field, size) in oak_sizes { enter(tab, field, size) }
  tab
}

test "a table can be typed in fractions" {
  tab = open_oak_table()
  expect tab.texts(css(".count")) == ["6 seats", "8 seats", "9 seats"]
  expect tab.texts(css(".load")) == ["Tips at 691 lb", "Tips at 809 lb", "Tips at 927 lb"]
}

test "there are many ways to type one size" {
  tab = open_oak_table()
  code = copied_code(tab)
  for entry in ["72-1/2", " 72  1/2 ", "72 4/8", "72 8/16", "72.5", "72,5"] {
    enter(tab, "Closed length", "80")
    enter(tab, "Closed length", entry)
    expect copied_code(tab) == code
  }
}

test "a fraction that isn't on a tape is refused, and isn't a step to undo" {
  tab = open_oak_table()
  (code, shown) = (copied_code(tab), tab.value("Closed length"))
  message = "Closed length must be a number, such as 18.5 or 18 1/2, in sixteenths at the finest."
  for entry in [
    "72 1/3", "72 1/32", "72 1/0", "72 2/2", "72 5/4", "721/2", "72.5 1/4", "72 1/", "72 1/2/4",
    "long",
  ] {
    wait(1m)
    expect not tab.is_visible(message)
    enter(tab, "Closed length", entry)
    expect tab.is_visible(message) and tab.value("Closed length") == shown
  }

  expect copied_code(tab) == code
  tab.click("Undo")
  expect tab.value("Knee depth").starts_with("≈13")
}

test "a fraction has to be within the limits, which keep their decimals" {
  tab = open_oak_table()
  code = copied_code(tab)
  for entry in ["1/4", "3/8", "3 15/16", "99999999999999999999 1/2", ""] {
    wait(1m)
    enter(tab, "Thickness", entry)
    expect tab.is_visible("Thickness must be from 0.4 to 3.9 in.")
  }

  expect copied_code(tab) == code
}

test "sixteenths give the same table as their decimals" {
  tab = open_oak_table()
  var codes = List<Text>()
  for sizes in [["13/16", "38 7/16", "15 1/2"], ["0.8125", "38.4375", "15.5"]] {
    for i, field in ["Thickness", "Width", "From midline"] { enter(tab, field, sizes[i]) }
    expect tab.texts(css(".count")) == ["6 seats", "8 seats", "9 seats"]
    expect tab.texts(css(".load")) == ["Tips at 547 lb", "Tips at 630 lb", "Tips at 713 lb"]
    codes.push(copied_code(tab))
    for _ in sizes { tab.click("Undo") }
  }

  expect codes[0] == codes[1]
}

test "weights and centimeters take no fractions, and keep a phone's decimal keyboard" {
  tab = open_oak_table()
  expect oak_sizes.all(((field, _)) => tab.attribute(field, "inputmode") == "text")
  enter(tab, "Hard lean", "88 1/2")
  expect tab.is_visible("Hard lean must be a number, such as 18 or 18.5.")
  expect tab.attribute("Hard lean", "inputmode") == "decimal"

  tab.click("cm")
  enter(tab, "Closed length", "180 1/2")
  expect tab.is_visible("Closed length must be a number, such as 18 or 18.5.")
  enter(tab, "Closed length", "180.5")
  expect tab.value("Closed length") == "180.5"
  expect oak_sizes.all(((field, _)) => tab.attribute(field, "inputmode") == "decimal")
}
