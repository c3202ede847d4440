// Every sheet fits one page, however much is on it.
import test_tabs { BrowserTab, css }
import ./design { Design, Leaves, Support, Top }
import ./page_steps {
  are_on_one_line, assumed_feet, holds, open_example, open_in_inches, open_seven_lengths, sheet,
}
import ./samples { end_table, legs, pedestals, rounded_table, sixteen_ways, table_of }
import ./units { cm }

with test_tabs

// The room inside a page's margins, in pixels.
table Paper | width: Int | height: F64 {
  letter    | 710        | 950.0
  a4        | 688        | 1016.0
}

const longest_title = "W".repeat(80)

// Prints a table that has six leaves, and leaves its sheets showing.
fn expect_seven_pages(tab: BrowserTab, paper: Paper) {
  tab.resize(paper.width, 1000)
  tab.set_printing(true)
  heights = tab.bounding_boxes(css(".seating-sheet")).map(box => box.height)
  expect heights.size == 7 and heights.filter(height => height > paper.height) == []
  expect not tab.overflows_horizontally(css("html"))
}

test "Company boards has the note on all seven sheets, which each fit a page of Letter" {
  tab = open_example("Company boards")
  for end in ["Left end", "Right end"] { tab.type(end, "3") }
  expect_seven_pages(tab, :letter)
  expect tab.count(css(".seating-sheet"), showing: assumed_feet) == 7
}

test "a sheet with a long title, both warnings and four ways fits one page" {
  paper = each(Paper.all)
  small = Design {
    ..end_table(3, 3, 20),
    top: Top { length: 100 * cm, width: 90 * cm },
    supports: [legs(40, 36)],
  }

  design = each(sixteen_ways(), small)
  supports = design.supports + design.supports
  tab = open_in_inches(Design { ..design, title: longest_title, supports }, paper.width)
  expect_seven_pages(tab, paper)
  expect tab.count(css(".sheets .collision")) == 7 and tab.count(css(".sheets .other-way")) > 0
}

test "a sheet with the note, a long title, both warnings and any ways fits one page" {
  set_time_limit(120s)
  paper = each(Paper.all)
  pair = Support { ..pedestals(20, 50), along: :second }
  design = each(table_of(200, 100, [pair, pair, legs(70, 35)]), table_of(70, 60, [pair, pair]))
  leaves = each(Leaves.middle(6), Leaves.ends(3, 3))
  tab = open_in_inches(Design { ..design, leaves, title: longest_title }, paper.width)
  expect_seven_pages(tab, paper)
  expect tab.count(css(".seating-sheet"), showing: assumed_feet) == 7
  expect tab.count(css(".sheets .collision")) == 7
}

test "each of seven sheets fits one page, and has its sizes in full" {
  set_time_limit(120s)
  paper = each(Paper.all)
  tab = if each(true, false) {
    open_seven_lengths(paper.width)
  } else {
    open_in_inches(rounded_table(157, 78, 39), paper.width)
  }

  expect_seven_pages(tab, paper)
  expect are_on_one_line(tab, ".sheets .unbroken")
  for i, whole_sheet in tab.bounding_boxes(css(".seating-sheet")) {
    sizes = tab.bounding_boxes(css("{sheet(i + 1)} .dimensions text"))
    expect sizes.size >= 2 and sizes.all(size => holds(whole_sheet, size))
  }
}
