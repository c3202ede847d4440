import test_tabs { BrowserTab, css, open_tab }
import ./design { Design, Diner, Support }
import ./geometry { nearest }
import ./page_steps { choose_length, drawn_boxes, enter, middle_of, open_design, open_example, results, sheet }
import ./samples { crossing_legs, legs, pedestals, table_of }
import ./units { cm }

with test_tabs

test "every length is printed, each with the warning for the worst" {
  tab = open_tab("/")
  enter(tab, "Title on each sheet", "For Ada")
  choose_length(tab, "No leaves")
  expect tab.is_visible(css("main")) and not tab.is_visible(css(".sheets"))
  tab.set_printing(true)
  expect not tab.is_visible(css("main"))
  expect tab.texts(css(".sheets h2"))
    == ["Seats 6 with no leaves", "Seats 7 with 1 leaf", "Seats 9 with 2 leaves"]
  expect tab.texts(css(".sheets .title")) == ["For Ada", "For Ada", "For Ada"]
  expect tab.texts(css(".sheets .tip")) == ["Tips at 55 kg", "Tips at 38 kg", "Tips at 31 kg"]
  expect tab.count(css(".sheets .verdict.tips"), showing: "with 2 leaves, when 31 kg") == 3
  for i, chairs in [6, 7, 9] { expect tab.count(css("{sheet(i + 1)} .chair")) == chairs }
}

test "the most leaves give seven cards and seven sheets, which all warn of the worst" {
  tab = open_design(crossing_legs())
  tab.type("Leaves", "6")
  enter(tab, "Hard lean", "120")
  cards = results(tab)
  expect cards.size == 7
  tab.set_printing(true)

  // From the second leaf on, each adds 10.125 kg and 25 cm of reach to the same 38.25 cm overhang.
  expect tab.texts(css(".sheets .tip"))
    == [310, 106, 196, 280, 378, 489, 613].map(load => "Tips at {load} kg")
  expect tab.texts(css(".sheets header span:last-child"))
    == List.filled_by(7, i => "Sheet {i + 1} of 7")
  expect tab.count(css(".sheets .verdict.tips"), showing: "with 1 leaf, when 106 kg") == 7
  for i, card in cards {
    chairs = tab.count(css("{sheet(i + 1)} .chair"))
    expect card.ends_with(" {chairs} seats {tab.texts(css("{sheet(i + 1)} .tip"))[0]}")
  }
}

fn middles_on_first_sheet(tab: BrowserTab, shape: Str, length: F64 = 180.0) -> List<(F64, F64)> {
  drawn_boxes(tab, sheet(1), shape, length).map(middle_of)
}

test "the drawing has the legs, the knees and the tipping point where they really are" {
  tab = open_example("Farmhouse")
  tab.set_printing(true)
  expect middles_on_first_sheet(tab, ".post")
    == [(-80.0, -35.0), (-80.0, 35.0), (80.0, -35.0), (80.0, 35.0)]
  expect middles_on_first_sheet(tab, ".knees")
    == [(-30.0, -27.5), (30.0, -27.5), (72.5, 0.0), (30.0, 27.5), (-30.0, 27.5), (-72.5, 0.0)]
  expect middles_on_first_sheet(tab, ".cushion")
    == [(-30.0, -56.5), (30.0, -56.5), (101.5, 0.0), (30.0, 56.5), (-30.0, 56.5), (-101.5, 0.0)]
  expect middles_on_first_sheet(tab, ".tip circle") == [(0.0, -45.0)]
}

test "each sheet has its own dimensions and lever" {
  tab = open_tab("/")
  tab.set_printing(true)
  expect tab.texts(css(".sheets .dimensions text"))
    == ["120 cm", "120 cm", "165 cm", "120 cm", "1 × 45 cm", "210 cm", "120 cm", "2 × 45 cm"]
  expect tab.texts(css(".sheets .lean text"))
    == ["55 kg", "30 cm", "38 kg", "52.5 cm", "31 kg", "75 cm"]
}

// No two of its sizes are alike, so a drawing can't swap them unnoticed. With its leaf in, it's
// 220 cm long, and the pedestal has traveled to 65 cm.
fn lopsided() -> Design {
  pair = Support { ..legs(70, 36), along: :first }
  lone = Support { ..pedestals(45, 50, travels: true), along: :second, base_width: 70 * cm }
  diner = Diner { elbow_width: 66 * cm, knee_width: 48 * cm, knee_depth: 32 * cm }
  Design { ..table_of(180, 96, [pair, lone]), leaves: :middle(1), leaf_width: 40 * cm, diner }
}

// The left, back, right and front of each such shape of that table.
fn sides_on_second_sheet(tab: BrowserTab, shape: Str) -> List<(Int, Int, Int, Int)> {
  drawn_boxes(tab, sheet(2), shape, 220.0).map(box => {
    (nearest(box.x), nearest(box.y), nearest(box.x + box.width), nearest(box.y + box.height))
  })
}

test "a sheet draws everything at its true size, and marks what travels" {
  tab = open_design(lopsided())
  tab.set_printing(true)
  expect sides_on_second_sheet(tab, ".top") == [(-110, -48, 110, 48)]
  expect sides_on_second_sheet(tab, ".leaf") == [(-20, -48, 20, 48)]
  expect sides_on_second_sheet(tab, ".post:not(.travels)")
    == [(-74, -40, -66, -32), (-74, 32, -66, 40)]
  expect sides_on_second_sheet(tab, ".post.travels") == [(55, -10, 75, 10)]
  expect sides_on_second_sheet(tab, ".footprint") == [(-72, -38, 90, 38)]

  // There are two chairs on each side and one at each end, whose knees reach in from that edge.
  knees = sides_on_second_sheet(tab, ".knees").map(((left, back, right, front)) => {
    if right - left > front - back {
      (right - left, back, front)
    } else {
      (front - back, left, right)
    }
  })

  expect knees
    == [(48, -48, -16), (48, -48, -16), (48, 78, 110), (48, 16, 48), (48, 16, 48), (48, -110, -78)]
}

test "a sheet gives the table's own sizes, and the room that each person was allowed" {
  tab = open_design(lopsided())
  tab.set_printing(true)
  expect tab.texts(css(".sheets .dimensions text"))
    == ["180 cm", "96 cm", "220 cm", "96 cm", "1 × 40 cm"]
  lines = sides_on_second_sheet(tab, ".dimensions path")
  expect lines.map(((left, back, right, front)) => max(right - left, front - back)) == [220, 96, 40]
  expect tab.texts(css(".seating-sheet:first-child .seat-reasons li")) == [
    "Everyone has 66 cm of the edge for their elbows.",
    "No leg or column stands in anyone's knee space, which is 48 cm wide and 32 cm deep.",
    "Each place reaches 30 cm onto the top, and no two share a corner.",
  ]
}

test "on a curve, each knee space is drawn facing the middle" {
  // The middle of each knee space is then 17.5 cm in from the edge, on a circle 85 cm across.
  tab = open_tab("/")
  tab.set_printing(true)
  middles = middles_on_first_sheet(tab, ".knees", length: 120.0)
  expect middles.map(((x, y)) => nearest(2.0 * x.hypot(y))) == [85, 85, 85, 85, 85, 85]
}
