// The longest numbers in inches can be read in full in the fields, the tabs and the text.
import test_tabs { BrowserTab, css }
import ./design { Design }
import ./page_steps {
  are_on_one_line, choose_example, enter, holds, open_in_inches, open_seven_lengths,
}
import ./samples { rounded_table }

with test_tabs

fn expect_whole_fields_and_tabs(tab: BrowserTab) {
  expect not tab.overflows_horizontally(css("html, main, .lengths, [role=tab], .input input"))
  expect are_on_one_line(tab, ".length .own-line") and are_on_one_line(tab, "main .unbroken")
  cards = tab.bounding_boxes(css("[role=tab]"))
  for i, length in tab.bounding_boxes(css(".length .own-line")) { expect holds(cards[i], length) }
}

test "seven lengths in sixteenths are whole in their fields and tabs" {
  set_time_limit(120s)
  tab = open_seven_lengths(each(390, 1280))
  expect tab.texts(css(".length .own-line"))
    == ["120 15/16", "140 7/8", "160 13/16", "180 3/4", "200 11/16", "220 5/8", "240 9/16"].map(
      length => "{length} in"
    )
  expect_whole_fields_and_tabs(tab)
}

test "the longest numbers are whole in fields, tabs, reasons and the names of earlier designs" {
  set_time_limit(120s)
  design = rounded_table(157, 78, 39)
  tab = open_in_inches(Design { ..design, title: "Oak for the Okafors" }, each(360, 390, 1280))
  expect tab.value("Closed length") == "≈156 15/16" and tab.value("From middle") == "≈71 15/16"
  expect_whole_fields_and_tabs(tab)

  choose_example(tab, "Trestle")
  tab.click("Examples")
  expect tab.texts(css(".examples .unbroken")) == ["≈156 15/16 × ≈77 15/16 in"]
  expect are_on_one_line(tab, ".examples .unbroken")
  expect holds(tab.bounding_box(css("html")), tab.bounding_box(css(".examples .unbroken")))
  expect not tab.overflows_horizontally(css(".examples, .examples [role=menuitem]"))
}

// A drag would otherwise move the plan, as its lengths gain and lose their fractions.
test "the tabs are as tall with long numbers as with short ones" {
  set_time_limit(120s)
  tab = open_seven_lengths(each(390, 1100, 1280))
  tall = tab.bounding_box(css(".lengths")).height
  enter(tab, "Closed length", "96")
  enter(tab, "Each leaf", "20")
  expect tab.bounding_box(css(".lengths")).height == tall
}
