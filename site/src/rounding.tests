// A size that's shown without "≈" is exactly the size that was seated.
import test_tabs { BrowserTab, css }
import ./design { Support }
import ./page_steps { enter, open_design }
import ./samples { table_of }
import ./units { cm }

with test_tabs

// Its top is a hair too short for three 21 in places.
fn open_short_table() -> BrowserTab {
  tab = open_design(table_of(160, 80, [Support { kind: :pedestal, size: 10 * cm }]))
  tab.click("in")
  enter(tab, "Elbow width", "21")
  tab
}

test "160 cm doesn't pass for 63 in, and 63 can be typed over it" {
  tab = open_short_table()
  expect tab.value("Closed length") == "≈63" and tab.value("Elbow width") == "21"
  expect tab.texts(css(".length, .count")) == ["No leaves · ≈63 in", "5 seats"]
  tab.set_printing(true)
  expect tab.texts(css(".sheets .dimensions text")) == ["≈63 in", "≈31.5 in"]
  tab.set_printing(false)

  enter(tab, "Closed length", "63")
  expect tab.value("Closed length") == "63"
  expect tab.texts(css(".length, .count")) == ["No leaves · 63 in", "6 seats"]
  tab.click("cm")
  expect tab.value("Closed length") == "≈160" and tab.value("Width") == "80"

  enter(tab, "Closed length", "127")
  tab.click("in")
  expect tab.value("Closed length") == "50"
}

test "visiting a field without typing changes nothing" {
  tab = open_short_table()
  saved = tab.stored(:local, "design") else panic("the design is saved")
  tab.focus("Closed length")
  for _ in 0..30 {
    if tab.is_focused("Title on each sheet") { break }
    tab.press("tab")
  }

  expect tab.is_focused("Title on each sheet")
  tab.press_in("Closed length", "enter")
  expect tab.stored(:local, "design") == saved and tab.texts(css(".count")) == ["5 seats"]
}

test "the arrow keys step a rounded size to an exact one" {
  (key, stepped) = each(("up", "64"), ("down", "62"))
  tab = open_short_table()
  tab.press_in("Closed length", key)
  expect tab.value("Closed length") == stepped
}
