// Undo and redo, from inside the fields that are typed in.
import test_tabs { BrowserTab, css, open_tab }
import ./page_steps { enter, open_example }

with test_tabs

fn length_and_seats(tab: BrowserTab) -> Text {
  "{tab.value("Closed length")}, {tab.texts(css(".count")).join(", ")}"
}

fn length_and_thickness(tab: BrowserTab) -> Text {
  "{tab.value("Closed length")}, {tab.value("Thickness")}"
}

// Six people at 21 in each would just fit round a top of exactly 63 in.
test "Ctrl+Z takes back typing or an entry, and leaves a rounded size as it was" {
  tab = open_tab("/")
  tab.click("Square")
  tab.type("Leaves", "0")
  for (field, size) in [("Closed length", "160"), ("Width", "80"), ("Column size", "10")] {
    enter(tab, field, size)
  }

  tab.click("in")
  enter(tab, "Elbow width", "21")
  expect length_and_seats(tab) == "≈63, 5 seats"

  tab.type("Closed length", "70")
  tab.press("ctrl+z")
  tab.press("tab")
  expect length_and_seats(tab) == "≈63, 5 seats" and tab.value("Elbow width") == "21"

  enter(tab, "Closed length", "70")
  expect length_and_seats(tab) == "70, 6 seats"
  tab.press("ctrl+z")
  expect length_and_seats(tab) == "≈63, 5 seats"
  tab.press("tab")
  expect length_and_seats(tab) == "≈63, 5 seats"
  tab.reload()
  expect length_and_seats(tab) == "≈63, 5 seats"
}

test "in a field, an arrow key's step is undone first, and then the change before it" {
  tab = open_example("Farmhouse")
  enter(tab, "Thickness", "5")
  tab.click("Closed length")
  for (key, sizes) in [
    ("up", "181, 5"),
    ("ctrl+z", "180, 5"),
    ("ctrl+z", "180, 3"),
    ("ctrl+shift+z", "180, 5"),
    ("ctrl+shift+z", "181, 5"),
  ] {
    tab.press(key)
    expect length_and_thickness(tab) == sizes and tab.is_focused("Closed length")
  }

  tab.click(css("h1"))
  expect length_and_thickness(tab) == "181, 5"
}

test "an entry that was turned down isn't typing, so Ctrl+Z undoes the change before it" {
  tab = open_example("Farmhouse")
  tab.click("in")
  enter(tab, "Thickness", "2")
  enter(tab, "Closed length", "72.5")
  enter(tab, "Closed length", "72 1/3")
  expect length_and_thickness(tab) == "72 1/2, 2"
  tab.press("ctrl+z")
  tab.press("tab")
  expect length_and_thickness(tab) == "≈70 7/8, 2"
}
