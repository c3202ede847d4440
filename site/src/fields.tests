// What a field for a size or a weight accepts, and what it turns down.
import test_tabs { BrowserTab, css, open_tab, wait }
import ./page_steps {
  copied_code, enter, oak_sizes, open_example, open_oak_table, open_short_table, warning,
}

with test_tabs

test "an entry that's out of range or blank is turned down" {
  tab = open_tab("/")
  enter(tab, "Width", each("59", "201", "-90", "", "1e300"))
  expect tab.is_visible("Width must be from 60 to 200 cm.")
  expect tab.value("Width") == "120"
}

test "an entry is only turned down once" {
  tab = open_tab("/")
  tab.type("Width", "59")
  for key in each(["enter", "tab"], ["tab", "tab"]) { tab.press(key) }
  expect tab.screen().split_text("Width must be").list().size == 2
}

// A saved design or a link that's outside these would be lost, so none should shrink by accident.
test "each field has its own limits" {
  tab = open_tab("/")
  for (field, range) in [
    ("Closed length", "60 to 400 cm"),
    ("Thickness", "1 to 10 cm"),
    ("Each leaf", "10 to 100 cm"),
    ("From joint", "0 to 200 cm"),
    ("From midline", "0 to 200 cm"),
    ("Column size", "2 to 40 cm"),
    ("Feet along", "5 to 150 cm"),
    ("Feet across", "5 to 150 cm"),
    ("Elbow width", "45 to 90 cm"),
    ("Knee width", "30 to 70 cm"),
    ("Knee depth", "20 to 60 cm"),
    ("Hard lean", "5 to 150 kg"),
    ("Frame weight", "0 to 100 kg"),
  ] {
    enter(tab, field, "999")
    expect tab.is_visible("{field} must be from {range}.")
    wait(1m)
  }
}

test "a limit's rounded number gives the limit, which is marked" {
  tab = open_short_table()
  enter(tab, "Width", "23.5")
  expect tab.is_visible("Width must be from 23.6 to 78.7 in.")
  enter(tab, "Width", "23.6")
  expect tab.value("Width") == "≈23 5/8"
}

test "inches and pounds are shown and read" {
  tab = open_example("Farmhouse")
  tab.click("in")
  enter(tab, "Closed length", "72")
  enter(tab, "Each leaf", "18.25")
  expect tab.texts(css(".length"))
    == ["No leaves · 72 in", "1 leaf · 90 1/4 in", "2 leaves · 108 1/2 in"]
  expect warning(tab).ends_with("A hard lean is 88 lb.")
  enter(tab, "Width", "23.6")
  tab.click("cm")
  expect tab.value("Closed length") == "≈182.9" and tab.value("Width") == "60"
}

// A number field would drop the keys that it doesn't know, so they're pressed one by one.
fn key_in(tab: BrowserTab, field: Str, text: Str) {
  tab.type(field, "")
  for key in text.chars {
    tab.press(if key == ' ' { "space" } else { "{key}" })
  }

  tab.press("enter")
}

test "a frame of 7,5 kg isn't taken for one of 75" {
  tab = open_tab("/")
  key_in(tab, "Frame weight", "7,5")
  expect warning(tab).starts_with("A lean could tip it")
  expect tab.value("Frame weight") == "8"
}

test "a mark between two digits is a decimal point, or else the entry is turned down" {
  tab = open_example("Farmhouse")
  for mark in `.,/ '"-_:;x*`.chars {
    enter(tab, "From joint", "80")
    key_in(tab, "From joint", "1{mark}2")
    expect tab.attribute("Front right leg", "cx") == if mark is '.' | ',' { "61.2" } else { "140" }
    wait(1m)
  }
}

test "someone who types a fraction in centimeters is told to use a decimal" {
  tab = open_tab("/")
  key_in(tab, "Each leaf", "18 1/2")
  expect tab.is_visible("Each leaf must be a number, such as 18 or 18.5.")
  expect tab.value("Each leaf") == "45"
}

test "there are many ways to type one size" {
  tab = open_oak_table()
  code = copied_code(tab)
  for entry in ["72-1/2", " 72  1/2 ", "72 4/8", "72 8/16", "72.5", "72,5"] {
    enter(tab, "Closed length", "80")
    enter(tab, "Closed length", entry)
    expect tab.value("Closed length") == "72 1/2" and copied_code(tab) == code
    tab.press_in("Closed length", "up")
    expect tab.value("Closed length") == "73 1/2"
  }
}

test "a fraction that isn't on a tape is refused, and isn't a step to undo" {
  tab = open_oak_table()
  code = copied_code(tab)
  message = "Closed length must be a number, such as 18.5 or 18 1/2, in sixteenths at the finest."
  for entry in [
    "72 1/3", "72 1/32", "72 1/0", "72 2/2", "72 5/4", "721/2", "72.5 1/4", "72 1/", "72 1/2/4",
    "long",
  ] {
    wait(1m)
    expect not tab.is_visible(message)
    enter(tab, "Closed length", entry)
    expect tab.is_visible(message) and tab.value("Closed length") == "72 1/2"
  }

  expect copied_code(tab) == code
  tab.click("Undo")
  expect tab.value("Knee depth") == "≈13 3/4"
}

test "a fraction has to be within the limits, which keep their decimals" {
  tab = open_oak_table()
  code = copied_code(tab)
  for entry in ["1/4", "3/8", "3 15/16", "99999999999999999999 1/2", ""] {
    wait(1m)
    enter(tab, "Thickness", entry)
    expect tab.is_visible("Thickness must be from 0.4 to 3.9 in.")
  }

  expect copied_code(tab) == code
}

test "weights and centimeters take no fractions, and keep a phone's decimal keyboard" {
  tab = open_oak_table()
  expect oak_sizes.all(((field, _)) => tab.attribute(field, "inputmode") == "text")
  enter(tab, "Hard lean", "88 1/2")
  expect tab.is_visible("Hard lean must be a number, such as 18 or 18.5.")
  expect tab.attribute("Hard lean", "inputmode") == "decimal"

  tab.click("cm")
  enter(tab, "Closed length", "180 1/2")
  expect tab.is_visible("Closed length must be a number, such as 18 or 18.5.")
  enter(tab, "Closed length", "180.5")
  expect tab.value("Closed length") == "180.5"
  expect oak_sizes.all(((field, _)) => tab.attribute(field, "inputmode") == "decimal")
}

test "the up and down keys step a field, as far as its limit" {
  tab = open_tab("/")
  tab.type("Thickness", "1.3")
  tab.press("up")
  expect tab.value("Thickness") == "2.3"
  tab.press("down")
  tab.press("down")
  tab.reload()
  expect tab.value("Thickness") == "1.3"
}

test "the arrow keys step a rounded size to an exact one" {
  (key, stepped) = each(("up", "64"), ("down", "62"))
  tab = open_short_table()
  tab.press_in("Closed length", key)
  expect tab.value("Closed length") == stepped
}

test "visiting a field without typing changes nothing" {
  tab = open_short_table()
  saved = tab.stored(:local, "design") else panic("the design is saved")
  tab.focus("Closed length")
  for _ in 0..30 {
    if tab.is_focused("Title on each sheet") { break }
    tab.press("tab")
  }

  expect tab.is_focused("Title on each sheet")
  tab.press_in("Closed length", "enter")
  expect tab.stored(:local, "design") == saved and tab.texts(css(".count")) == ["5 seats"]
}

test "a size that's shown as a rounded fraction is kept until it's typed or stepped" {
  tab = open_short_table()
  enter(tab, "Closed length", "71.96")
  saved = tab.stored(:local, "design")
  enter(tab, "Closed length", "≈71 15/16")
  expect tab.stored(:local, "design") == saved
  tab.press("down")
  expect tab.value("Closed length") == "70 15/16"
}

test "a size can be edited without deleting its mark" {
  (typed, shown) =
    each(("≈63.5", "63 1/2"), ("≈63 1/4", "63 1/4"), (" ≈63", "≈63"), ("≈", "≈63"), ("6≈4", "≈63"))
  tab = open_short_table()
  enter(tab, "Closed length", typed)
  expect tab.value("Closed length") == shown
}
