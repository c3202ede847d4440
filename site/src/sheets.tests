// What the printed sheets say and draw. That they fit a page is tested in paper.tests.
import test_tabs { BrowserTab, css, open_tab }
import ./design { Design, Diner, Leaves, Support }
import ./geometry { nearest }
import ./page_steps {
  assumed_feet, choose_example, choose_length, choose_way, collision_warning, drawn_boxes, enter,
  middle_of, open_design, open_example, open_oak_table, open_short_table, results, sheet,
  support_field,
}
import ./samples {
  crossing_legs, eight_legs, end_table, legs, long_table, pedestals, sixteen_ways, table_of,
  uneven_table,
}
import ./units { cm }

with test_tabs

// Each sheet in turn has a chair and a plate for this many people.
fn expect_places(tab: BrowserTab, seats: [Int]) {
  for i, count in seats {
    expect tab.count(css("{sheet(i + 1)} .chair")) == count
    expect tab.count(css("{sheet(i + 1)} .plate")) == count
  }
}

test "every length is printed, each with the warning for the worst" {
  tab = open_tab("/")
  enter(tab, "Title on each sheet", "For Ada")
  choose_length(tab, "No leaves")
  expect tab.is_visible(css("main")) and not tab.is_visible(css(".sheets"))
  tab.set_printing(true)
  expect not tab.is_visible(css("main"))
  expect tab.texts(css(".sheets h2"))
    == ["Seats 6 with no leaves", "Seats 7 with 1 leaf", "Seats 9 with 2 leaves"]
  expect tab.texts(css(".sheets .title")) == ["For Ada", "For Ada", "For Ada"]
  expect tab.texts(css(".sheets .tip")) == ["Tips at 55 kg", "Tips at 38 kg", "Tips at 31 kg"]
  expect tab.count(css(".sheets .verdict.tips"), showing: "with 2 leaves, when 31 kg") == 3
  expect_places(tab, [6, 7, 9])
}

test "an example doesn't keep the title, so each sheet has the usual one" {
  tab = open_example("Farmhouse")
  enter(tab, "Title on each sheet", "Ada")
  choose_example(tab, "Round pedestal")
  tab.set_printing(true)
  expect tab.texts(css(".sheets .title"))
    == ["Seating drawing", "Seating drawing", "Seating drawing"]
}

test "the most leaves give seven cards and seven sheets, which all warn of the worst" {
  tab = open_design(crossing_legs())
  tab.type("Leaves", "6")
  enter(tab, "Hard lean", "120")
  cards = results(tab)
  expect cards.size == 7
  tab.set_printing(true)

  // From the second leaf on, each adds 10.125 kg and 25 cm of reach to the same 38.25 cm overhang.
  expect tab.texts(css(".sheets .tip"))
    == [310, 106, 196, 280, 378, 489, 613].map(load => "Tips at {load} kg")
  expect tab.texts(css(".sheets header span:last-child"))
    == List.filled_by(7, i => "Sheet {i + 1} of 7")
  expect tab.count(css(".sheets .verdict.tips"), showing: "with 1 leaf, when 106 kg") == 7
  for i, card in cards {
    chairs = tab.count(css("{sheet(i + 1)} .chair"))
    expect card.ends_with(" {chairs} seats {tab.texts(css("{sheet(i + 1)} .tip"))[0]}")
  }
}

fn middles_on_first_sheet(tab: BrowserTab, shape: Str, length: F64 = 180.0) -> List<(F64, F64)> {
  drawn_boxes(tab, sheet(1), shape, length).map(middle_of)
}

test "the drawing has the legs, the knees and the tipping point where they really are" {
  tab = open_example("Farmhouse")
  tab.set_printing(true)
  expect middles_on_first_sheet(tab, ".post")
    == [(-80.0, -35.0), (-80.0, 35.0), (80.0, -35.0), (80.0, 35.0)]
  expect middles_on_first_sheet(tab, ".knees")
    == [(-30.0, -27.5), (30.0, -27.5), (72.5, 0.0), (30.0, 27.5), (-30.0, 27.5), (-72.5, 0.0)]
  expect middles_on_first_sheet(tab, ".cushion")
    == [(-30.0, -56.5), (30.0, -56.5), (101.5, 0.0), (30.0, 56.5), (-30.0, 56.5), (-101.5, 0.0)]
  expect middles_on_first_sheet(tab, ".tip circle") == [(0.0, -45.0)]
}

test "each sheet has its own dimensions and lever" {
  tab = open_tab("/")
  tab.set_printing(true)
  expect tab.texts(css(".sheets .dimensions text"))
    == ["120 cm", "120 cm", "165 cm", "120 cm", "1 × 45 cm", "210 cm", "120 cm", "2 × 45 cm"]
  expect tab.texts(css(".sheets .lean text"))
    == ["55 kg", "30 cm", "38 kg", "52.5 cm", "31 kg", "75 cm"]
}

// No two of its sizes are alike, so a drawing can't swap them unnoticed. With its leaf in, it's
// 220 cm long, and the pedestal has traveled to 65 cm.
fn lopsided() -> Design {
  pair = Support { ..legs(70, 36), along: :first }
  lone = Support { ..pedestals(45, 50, travels: true), along: :second, base_width: 70 * cm }
  diner = Diner { elbow_width: 66 * cm, knee_width: 48 * cm, knee_depth: 32 * cm }
  Design { ..table_of(180, 96, [pair, lone]), leaves: :middle(1), leaf_width: 40 * cm, diner }
}

// The left, back, right and front of each such shape of that table.
fn sides_on_second_sheet(tab: BrowserTab, shape: Str) -> List<(Int, Int, Int, Int)> {
  drawn_boxes(tab, sheet(2), shape, 220.0).map(box => {
    (nearest(box.x), nearest(box.y), nearest(box.x + box.width), nearest(box.y + box.height))
  })
}

test "a sheet draws everything at its true size, and marks what travels" {
  tab = open_design(lopsided())
  tab.set_printing(true)
  expect sides_on_second_sheet(tab, ".top") == [(-110, -48, 110, 48)]
  expect sides_on_second_sheet(tab, ".leaf") == [(-20, -48, 20, 48)]
  expect sides_on_second_sheet(tab, ".post:not(.travels)")
    == [(-74, -40, -66, -32), (-74, 32, -66, 40)]
  expect sides_on_second_sheet(tab, ".post.travels") == [(55, -10, 75, 10)]
  expect sides_on_second_sheet(tab, ".footprint") == [(-72, -38, 90, 38)]

  // There are two chairs on each side and one at each end, whose knees reach in from that edge.
  knees = sides_on_second_sheet(tab, ".knees").map(((left, back, right, front)) => {
    if right - left > front - back {
      (right - left, back, front)
    } else {
      (front - back, left, right)
    }
  })

  expect knees
    == [(48, -48, -16), (48, -48, -16), (48, 78, 110), (48, 16, 48), (48, 16, 48), (48, -110, -78)]
}

test "a sheet gives the table's own sizes, and the room that each person was allowed" {
  tab = open_design(lopsided())
  tab.set_printing(true)
  expect tab.texts(css(".sheets .dimensions text"))
    == ["180 cm", "96 cm", "220 cm", "96 cm", "1 × 40 cm"]
  lines = sides_on_second_sheet(tab, ".dimensions path")
  expect lines.map(((left, back, right, front)) => max(right - left, front - back)) == [220, 96, 40]
  expect tab.texts(css(".seating-sheet:first-child .seat-reasons li")) == [
    "Everyone has 66 cm of the edge for their elbows.",
    "No leg or column stands in anyone's knee space, which is 48 cm wide and 32 cm deep.",
    "Each place reaches 30 cm onto the top, and no two share a corner.",
  ]
}

test "on a curve, each knee space is drawn facing the middle" {
  // The middle of each knee space is then 17.5 cm in from the edge, on a circle 85 cm across.
  tab = open_tab("/")
  tab.set_printing(true)
  middles = middles_on_first_sheet(tab, ".knees", length: 120.0)
  expect middles.map(((x, y)) => nearest(2.0 * x.hypot(y))) == [85, 85, 85, 85, 85, 85]
}

test "a 90 cm round table seats four on its first sheet" {
  tab = open_tab("/")
  enter(tab, "Closed length", "90")
  choose_length(tab, "No leaves")
  tab.set_printing(true)
  expect tab.texts(css(".sheets h2"))
    == ["Seats 4 with no leaves", "Seats 6 with 1 leaf", "Seats 7 with 2 leaves"]
  expect_places(tab, [4, 6, 7])
}

test "each of seven lengths has its own sheet, with a chair for every seat" {
  tab = open_design(long_table())
  tab.set_printing(true)
  expect_places(tab, [7, 8, 10, 10, 12, 14, 16])
}

test "sixteen ways have seven sheets, which each have the best way" {
  tab = open_design(sixteen_ways())
  tab.set_printing(true)
  expect tab.texts(css(".sheets .heading")) == [
    "Seats 7 with no leaves",
    "Seats 8 with 1 leaf (0 left, 1 right)",
    "Seats 10 with 2 leaves (1 left, 1 right)",
    "Seats 11 with 3 leaves (1 left, 2 right) Another way tips",
    "Seats 12 with 4 leaves (2 left, 2 right) Another way tips",
    "Seats 14 with 5 leaves (2 left, 3 right)",
    "Seats 16 with 6 leaves (3 left, 3 right)",
  ]
  expect tab.texts(css(".sheets .tip"))
    == [445, 99, 143, 67, 95, 55, 78].map(load => "Tips at {load} kg")
  expect tab.count(css(".sheets .verdict"), showing: "with 3 leaves (0 left, 3 right), when 20 kg")
    == 7
  expect_places(tab, [7, 8, 10, 11, 12, 14, 16])
}

test "each sheet lists its own ways, and marks the one that it draws" {
  tab = open_design(sixteen_ways())
  tab.set_printing(true)
  expect List.filled_by(7, i => tab.count(css("{sheet(i + 1)} .ways li"))) == [0, 2, 3, 4, 3, 2, 0]
  expect tab.texts(css("{sheet(4)} .ways .name"))
    == ["(0 left, 3 right)", "(1 left, 2 right)", "(2 left, 1 right)", "(3 left, 0 right)"]
  expect tab.texts(css("{sheet(4)} .ways [aria-current=true]"))
    == ["(1 left, 2 right) 11 seats · Tips at 67 kg"]
}

test "a length that has just one way has no list on its sheet" {
  tab = if each(true, false) {
    open_design(end_table(3, 0, 70))
  } else {
    open_example("Fixed frame")
  }

  tab.set_printing(true)
  expect tab.count(css(".seating-sheet")) == 4 and tab.count(css(".ways")) == 0
}

test "a sheet has its best way, even if another was chosen on the screen" {
  tab = open_design(uneven_table())
  choose_length(tab, "1 leaf")
  choose_way(tab, "1 left")
  tab.set_printing(true)
  expect tab.texts(css("{sheet(2)} h2")) == ["Seats 7 with 1 leaf (0 left, 1 right)"]
  expect tab.attribute(css("{sheet(2)} .leaf"), "x") == "65"
  expect tab.count(css("{sheet(2)} .chair")) == 7
  expect tab.texts(css("{sheet(2)} .ways li"))
    == ["(0 left, 1 right) 7 seats · Tips at 73 kg", "(1 left, 0 right) 6 seats · Tips at 32 kg"]
}

test "legs that only overlap between two lengths are warned of on every sheet" {
  tab = open_design(eight_legs(160, (40, 36), (55, 36)))
  tab.set_printing(true)
  for number in 1..=3 {
    expect tab.texts(css("{sheet(number)} .collision")) == ["Legs collide: it can't take 1 leaf"]
    expect tab.texts(css("{sheet(number)} .verdict strong")) == ["Steady at every length"]
    expect tab.count(css("{sheet(number)} .collides")) == 8
  }
}

test "a table on pedestals says what feet it assumes, on every sheet" {
  (example, sheets) = each(("Round pedestal", 3), ("Trestle", 3), ("Farmhouse", 0))
  tab = open_example(example)
  tab.set_printing(true)
  expect tab.count(css(".seating-sheet"), showing: assumed_feet) == sheets
  expect tab.has_text(css("body"), "four corners") == (sheets > 0)
}

test "any mix of supports has the note about feet on each sheet, or else on none" {
  set_time_limit(120s)
  supports = [each(legs(70, 35), pedestals(60, 30)), each(legs(30, 35), pedestals(0, 60))]
  leaves = each(Leaves.middle(0), Leaves.ends(1, 2))
  tab = open_design(Design { ..table_of(180, 90, supports), leaves })
  tab.set_printing(true)
  sheets = if supports.all(it => it.kind == :leg) { 0 } else { leaves.count() + 1 }
  expect tab.count(css(".seating-sheet"), showing: assumed_feet) == sheets
}

test "a table that's typed in fractions is printed in them" {
  tab = open_oak_table()
  tab.set_printing(true)
  expect tab.texts(css(".seating-sheet:last-child .dimensions text"))
    == ["109 1/4 in", "38 1/4 in", "2 × 18 3/8 in"]
}

test "160 cm doesn't pass for 63 in on a sheet" {
  tab = open_short_table()
  tab.set_printing(true)
  expect tab.texts(css(".sheets .dimensions text")) == ["≈63 in", "≈31 1/2 in"]
}

fn expect_legends(tab: BrowserTab, keys: [Text]) {
  expect tab.texts(css("main .legend li")) == keys
  tab.set_printing(true)
  for number in 1..=3 { expect tab.texts(css("{sheet(number)} .legend li")) == keys }
  tab.set_printing(false)
}

test "the legend has just the marks that a table can have, and each sheet's is the screen's" {
  tab = open_example("Farmhouse")
  keys: List<Text> = [
    "Knee space",
    "Stays put",
    "Travels with its end",
    "Footprint",
    "Tipping line",
  ]
  expect_legends(tab, keys)

  tab.click("Add legs")
  enter(tab, support_field(2, "From joint"), "100")
  expect tab.value(support_field(2, "From joint")) == "86.5"
  expect collision_warning(tab) == "Legs collide: it can't be built"
  expect_legends(tab, keys + ["Collides"])

  tab.click("At the ends")
  expect_legends(tab, ["Knee space", "Stays put", "Footprint", "Tipping line", "Collides"])
}
