import test_tabs { BrowserTab, css }
import ./page_steps {
  choose_length, choose_way, enter, link_to, open_design, open_example, results, warning, ways,
}
import ./samples { end_table, uneven_table }

with test_tabs

fn way_shown(tab: BrowserTab) -> Text {
  tab.texts(css("main .ways [aria-pressed=true] .name")).join("")
}

test "each way of a length is listed, with its seats and its load" {
  boards = open_example("Company boards")
  choose_length(boards, "1 leaf")
  expect ways(boards)
    == ["(0 left, 1 right) 7 seats · Tips at 35 kg", "(1 left, 0 right) 7 seats · Tips at 35 kg"]

  tab = open_design(end_table(2, 2, 45))
  choose_length(tab, "2 leaves")
  expect way_shown(tab) == "(1 left, 1 right)"
  expect ways(tab) == [
    "(0 left, 2 right) 8 seats · Tips at 35 kg",
    "(1 left, 1 right) 6 seats · Tips at 112 kg",
    "(2 left, 0 right) 8 seats · Tips at 35 kg",
  ]
}

test "a length that has just one way has no list" {
  tab = if each(true, false) {
    open_design(end_table(3, 0, 70))
  } else {
    open_example("Fixed frame")
  }

  for length in ["No leaves", "1 leaf", "2 leaves", "3 leaves"] {
    choose_length(tab, length)
    expect tab.count(css(".ways")) == 0
  }
}

test "choosing a way shows its plan and its reasons, and changes no tab or warning" {
  tab = open_design(uneven_table())
  choose_length(tab, "1 leaf")
  before = (results(tab), warning(tab))
  choose_way(tab, "1 left")
  expect (results(tab), warning(tab)) == before
  expect tab.has_text(css("[role=tab][aria-selected=true]"), "1 leaf")
  expect tab.attribute(css("#plan .leaf"), "x") == "-115" and tab.count(css("#plan .chair")) == 6
  expect tab.texts(css("main h3"))
    == ["Seating with 1 leaf (1 left, 0 right)", "Tipping with 1 leaf (1 left, 0 right)"]
  expect tab.is_visible("It tips most easily at the left end, where that takes 32 kg.")
}

test "a chosen way outlasts an edit, but not a change of length, leaves or table" {
  tab = open_design(end_table(2, 2, 45))
  choose_length(tab, "2 leaves")
  choose_way(tab, "2 left")
  enter(tab, "Width", "95")
  tab.click("Undo")
  expect way_shown(tab) == "(2 left, 0 right)"
  match each("length", "leaves", "table") {
    "length" => for length in ["1 leaf", "2 leaves"] { choose_length(tab, length) }
    "leaves" => for place in ["In the middle", "At the ends"] { tab.click(place) }
    else => tab.visit(link_to(end_table(2, 2, 44)))
  }

  expect way_shown(tab) == "(1 left, 1 right)"
}

test "a way that another tab takes away gives way to the best" {
  tab = open_design(end_table(2, 2, 45))
  choose_length(tab, "2 leaves")
  choose_way(tab, "2 left")
  open_design(end_table(1, 2, 45)).close()
  expect way_shown(tab) == "(1 left, 1 right)"
}
