import test_tabs { css, open_tab }
import ./page_steps { choose_length, open_example }

with test_tabs

test "the page says how many seats the legs cost" {
  tab = open_example("Farmhouse")
  expect tab.is_visible("The top has room for 11, but what it stands on costs 1 seat.")
  tab.click("Travels with the ends")
  expect tab.is_visible("The top has room for 11, but what it stands on costs 3 seats.")
}

test "the lever shows the chosen length's weight and load, each with its arm" {
  tab = open_tab("/")
  expect tab.texts(css("main .lever text")) == ["79 kg", "30 cm", "31 kg", "75 cm"]
  choose_length(tab, "1 leaf")
  expect tab.texts(css("main .lever text")) == ["67 kg", "30 cm", "38 kg", "52.5 cm"]
  expect tab.attribute(css("main .lean > g"), "transform") == "translate(52.5 -75)"
  expect tab.is_visible("It tips most easily at the right end, where that takes 38 kg.")
  expect tab.is_visible("The top has room for 7, and nothing under it is in the way.")
}
