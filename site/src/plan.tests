import test_tabs { BrowserTab, css, open_tab }
import ./page_steps { choose_length, open_design, open_example }
import ./samples { sixteen_ways }

with test_tabs

test "the plan has the leaf in the middle, and the tipping line between two feet" {
  tab = open_tab("/")
  choose_length(tab, "1 leaf")
  expect tab.attribute(css("#plan .leaf"), "x") == "-22.5"
  expect tab.attribute(css("#plan .leaf"), "width") == "45"
  expect tab.attribute(css("#plan .hinge"), "points") == "30,-30 30,30"
  expect tab.attribute(css("#plan .footprint"), "points") == "-30,-30 30,-30 30,30 -30,30"
}

// The left edge of each shape of one kind.
fn edges(tab: BrowserTab, shape: Str) -> List<Text> {
  List.filled_by(tab.count(css(shape)), i => {
    tab.attribute(css(":nth-child({i + 1} of {shape})"), "x") else panic("it's a rectangle")
  })
}

test "the plan has each leaf where it hangs, and no joint in the middle" {
  tab = open_design(sixteen_ways())
  choose_length(tab, "3 leaves")

  // The top is 350 cm long, and its closed part runs from -125 to 75 cm.
  expect edges(tab, "#plan .leaf") == ["-175", "75", "125"]
  expect edges(tab, "#plan .post") == ["-120.5", "-120.5", "63.5", "63.5"]
  expect tab.texts(css("#plan .dimensions text")) == ["350 cm", "100 cm", "1 × 50 cm", "2 × 50 cm"]
  choose_length(tab, "No leaves")
  expect tab.count(css("#plan .leaf, #plan .joint")) == 0
  expect open_example("Farmhouse").count(css("[role=tab] .joint")) == 1
}
