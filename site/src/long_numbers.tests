// The longest numbers in inches can be read in full, on a laptop, a phone and a sheet.
import test_tabs { BrowserTab, css, open_blank_tab }
import ./design { Design, Diner, Support, Top }
import ./page_steps { enter, holds, link_to, open_oak_table }
import ./units { inch }

with test_tabs

// It's shown as in "≈120 15/16".
fn nearly(inches: Int) -> Int { inches * inch - inch / 20 }

fn rounded_table(length: Int, width: Int, leaf_width: Int) -> Design {
  support = Support {
    kind: :pedestal,
    x: nearly(length / 2 - 6),
    y: nearly(width / 2 - 6),
    size: nearly(11),
    base_length: nearly(11),
    base_width: nearly(11),
  }

  Design {
    top: Top { length: nearly(length), width: nearly(width) },
    leaves: :ends(3, 3),
    leaf_width: nearly(leaf_width),
    supports: [support],
    diner: Diner { elbow_width: nearly(24), knee_width: nearly(19), knee_depth: nearly(15) },
  }
}

fn open_in_inches(design: Design, width: Int) -> BrowserTab {
  tab = open_blank_tab()
  if width < 600 { tab.add_touch_screen() }
  tab.resize(width, 800)
  tab.visit(link_to(design))
  tab.click("in")
  tab
}

// A table whose seven lengths all have fractions.
fn open_seven_lengths(width: Int) -> BrowserTab {
  tab = open_oak_table()
  tab.resize(width, 800)
  tab.click("At the ends")
  for end in ["Left end", "Right end"] { tab.type(end, "3") }
  enter(tab, "Closed length", "120 15/16")
  enter(tab, "Each leaf", "19 15/16")
  tab
}

// Each of these is less than two lines high.
fn are_on_one_line(tab: BrowserTab, selector: Str) -> Bool {
  boxes = tab.bounding_boxes(css(selector))
  not boxes.is_empty() and boxes.all(box => box.height < 24.0)
}

fn expect_whole_fields_and_tabs(tab: BrowserTab) {
  expect not tab.overflows_horizontally(css("html, main, .lengths, [role=tab], .input input"))
  expect are_on_one_line(tab, ".length .own-line") and are_on_one_line(tab, "main .unbroken")
  cards = tab.bounding_boxes(css("[role=tab]"))
  for i, length in tab.bounding_boxes(css(".length .own-line")) { expect holds(cards[i], length) }
}

test "seven lengths in sixteenths are whole in their fields and tabs" {
  set_time_limit(120s)
  tab = open_seven_lengths(each(390, 1280))
  expect tab.texts(css(".length .own-line"))
    == ["120 15/16", "140 7/8", "160 13/16", "180 3/4", "200 11/16", "220 5/8", "240 9/16"].map(
      length => "{length} in"
    )
  expect_whole_fields_and_tabs(tab)
}

test "the longest numbers are whole in fields, tabs, reasons and the names of earlier designs" {
  set_time_limit(120s)
  design = rounded_table(157, 78, 39)
  tab = open_in_inches(Design { ..design, title: "Oak for the Okafors" }, each(360, 390, 1280))
  expect tab.value("Closed length") == "≈156 15/16" and tab.value("From middle") == "≈71 15/16"
  expect_whole_fields_and_tabs(tab)

  tab.click("Examples")
  tab.click("Trestle")
  tab.click("Examples")
  expect tab.texts(css(".examples .unbroken")) == ["≈156 15/16 × ≈77 15/16 in"]
  expect are_on_one_line(tab, ".examples .unbroken")
  expect holds(tab.bounding_box(css("html")), tab.bounding_box(css(".examples .unbroken")))
  expect not tab.overflows_horizontally(css(".examples, .examples [role=menuitem]"))
}

// A drag would otherwise move the plan, as its lengths gain and lose their fractions.
test "the tabs are as tall with long numbers as with short ones" {
  set_time_limit(120s)
  tab = open_seven_lengths(each(390, 1100, 1280))
  tall = tab.bounding_box(css(".lengths")).height
  enter(tab, "Closed length", "96")
  enter(tab, "Each leaf", "20")
  expect tab.bounding_box(css(".lengths")).height == tall
}
