import test_tabs { BrowserTab, css, open_tab }
import ./page_steps { choose_length, enter, open_design, open_example, results }
import ./samples { crossing_legs }

with test_tabs

test "every length is printed, each with the warning for the worst" {
  tab = open_tab("/")
  enter(tab, "Title on each sheet", "For Ada")
  choose_length(tab, "No leaves")
  expect tab.is_visible(css("main")) and not tab.is_visible(css(".sheets"))
  tab.set_printing(true)
  expect not tab.is_visible(css("main"))
  expect tab.texts(css(".sheets h2"))
    == ["Seats 6 with no leaves", "Seats 7 with 1 leaf", "Seats 9 with 2 leaves"]
  expect tab.texts(css(".sheets .title")) == ["For Ada", "For Ada", "For Ada"]
  expect tab.texts(css(".sheets .tip")) == ["Tips at 55 kg", "Tips at 38 kg", "Tips at 31 kg"]
  expect tab.count(css(".sheets .verdict.tips"), showing: "with 2 leaves, when 31 kg") == 3
  for i, chairs in [6, 7, 9] {
    expect tab.count(css(".seating-sheet:nth-child({i + 1}) .chair")) == chairs
  }
}

test "the most leaves give seven cards and seven sheets, which all warn of the worst" {
  tab = open_design(crossing_legs())
  tab.type("Leaves", "6")
  enter(tab, "Hard lean", "120")
  cards = results(tab)
  expect cards.size == 7
  tab.set_printing(true)

  // From the second leaf on, each adds 10.125 kg and 25 cm of reach to the same 38.25 cm overhang.
  expect tab.texts(css(".sheets .tip"))
    == [310, 106, 196, 280, 378, 489, 613].map(load => "Tips at {load} kg")
  expect tab.texts(css(".sheets header span:last-child"))
    == List.filled_by(7, i => "Sheet {i + 1} of 7")
  expect tab.count(css(".sheets .verdict.tips"), showing: "with 1 leaf, when 106 kg") == 7
  for i, card in cards {
    sheet = ".seating-sheet:nth-child({i + 1})"
    chairs = tab.count(css("{sheet} .chair"))
    expect card.ends_with(" {chairs} seats {tab.texts(css("{sheet} .tip"))[0]}")
  }
}

// The middle of each shape on the first sheet, in centimeters from the middle of its top.
fn drawn_at(tab: BrowserTab, shape: Str) -> List<(F64, F64)> {
  top = tab.bounding_box(css(".seating-sheet:first-child .top"))
  scale = 180.0 / top.width
  tab.bounding_boxes(css(".seating-sheet:first-child {shape}")).map(box => {
    x = box.x + box.width / 2.0 - top.x - top.width / 2.0
    y = box.y + box.height / 2.0 - top.y - top.height / 2.0
    ((x * scale).round_to(1), (y * scale).round_to(1))
  })
}

test "the drawing has the legs, the knees and the tipping point where they really are" {
  tab = open_example("Farmhouse")
  tab.set_printing(true)
  expect drawn_at(tab, ".post") == [(-80.0, -35.0), (-80.0, 35.0), (80.0, -35.0), (80.0, 35.0)]
  expect drawn_at(tab, ".knees")
    == [(-30.0, -27.5), (30.0, -27.5), (72.5, 0.0), (30.0, 27.5), (-30.0, 27.5), (-72.5, 0.0)]
  expect drawn_at(tab, ".cushion")
    == [(-30.0, -56.5), (30.0, -56.5), (101.5, 0.0), (30.0, 56.5), (-30.0, 56.5), (-101.5, 0.0)]
  expect drawn_at(tab, ".tip circle") == [(0.0, -45.0)]
}

test "each sheet has its own dimensions and lever" {
  tab = open_tab("/")
  tab.set_printing(true)
  expect tab.texts(css(".sheets .dimensions text"))
    == ["120 cm", "120 cm", "165 cm", "120 cm", "1 × 45 cm", "210 cm", "120 cm", "2 × 45 cm"]
  expect tab.texts(css(".sheets .lean text"))
    == ["55 kg", "30 cm", "38 kg", "52.5 cm", "31 kg", "75 cm"]
}
