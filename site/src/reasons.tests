import test_tabs { css, open_tab }
import ./page_steps { choose_length, enter, open_example }

with test_tabs

test "the page says how many seats the legs cost" {
  tab = open_example("Farmhouse")
  expect tab.is_visible("The top has room for 11, but what it stands on costs 1 seat.")
  tab.click("Travels with the ends")
  expect tab.is_visible("The top has room for 11, but what it stands on costs 3 seats.")
}

test "the lever shows the chosen length's weight and load, each with its arm" {
  tab = open_tab("/")
  expect tab.texts(css("main .lever text")) == ["79 kg", "30 cm", "31 kg", "75 cm"]
  choose_length(tab, "1 leaf")
  expect tab.texts(css("main .lever text")) == ["67 kg", "30 cm", "38 kg", "52.5 cm"]
  expect tab.attribute(css("main .lean > g"), "transform") == "translate(52.5 -75)"
  expect tab.is_visible("It tips most easily at the right end, where that takes 38 kg.")
  expect tab.is_visible("The top has room for 7, and nothing under it is in the way.")
}

test "a table that falls by itself is shown with no load on it" {
  tab = open_example("Farmhouse")
  tab.click("At both ends")
  expect tab.texts(css(".load.falls")) == ["Falls over", "Falls over", "Falls over"]
  expect tab.count(css("main .own-weight")) == 1 and tab.count(css("main .lean")) == 0
  expect tab.is_visible("Its weight isn't over its feet, so it falls toward the left end.")
}

test "a top that's too small for anyone says so, and doesn't blame its legs" {
  tab = open_tab("/")
  tab.type("Leaves", "0")
  tab.click("Square")
  enter(tab, "Closed length", "80")
  enter(tab, "Width", "80")
  enter(tab, "Elbow width", "81")
  expect tab.texts(css(".summary h2")) == ["Seats nobody"]
  expect tab.is_visible("The top is too small for anyone's elbows.")
}
