// Inches are shown as a tape measure has them.
import test_tabs { css, open_tab }
import ./page_steps { choose_example, copied_code, enter, oak_sizes, open_oak_table, results }

with test_tabs

test "a table that's typed in fractions is shown in them" {
  tab = open_oak_table()
  for (field, size) in oak_sizes { expect tab.value(field) == size }
  expect results(tab) == [
    "No leaves · 72 1/2 in 6 seats Tips at 691 lb",
    "1 leaf · 90 7/8 in 8 seats Tips at 809 lb",
    "2 leaves · 109 1/4 in 9 seats Tips at 927 lb",
  ]

  expect tab.texts(css("#plan .dimensions text")) == ["109 1/4 in", "38 1/4 in", "2 × 18 3/8 in"]

  // The feet reach 16 3/16 in from the midline, and the top 2 15/16 in past that.
  expect tab.texts(css("main .lever text")) == ["168 lb", "16.2 in", "927 lb", "2.9 in"]
}

test "the reasons give each person's room in fractions" {
  tab = open_oak_table()
  for (field, size) in [("Elbow width", "24 1/16"), ("Knee width", "18 3/4")] {
    enter(tab, field, size)
  }

  expect tab.texts(css("main .seat-reasons li")) == [
    "Everyone has 24 1/16 in of the edge for their elbows.",
    "No leg or column stands in anyone's knee space, which is 18 3/4 in wide and 14 in deep.",
    "Each place reaches ≈11 13/16 in onto the top, and no two share a corner.",
  ]
}

test "end leaves and earlier designs are labeled in fractions" {
  tab = open_oak_table()
  tab.click("At the ends")
  expect tab.value("From middle") == "32 5/8"
  expect results(tab) == [
    "No leaves · 72 1/2 in 6 seats Tips at 691 lb",
    "1 leaf · 90 7/8 in (0 left, 1 right) 6 seats Tips at 183 lb",
    "2 leaves · 109 1/4 in (1 left, 1 right) 6 seats Tips at 263 lb",
  ]
  expect tab.texts(css("#plan .dimensions text"))
    == ["109 1/4 in", "38 1/4 in", "1 × 18 3/8 in", "1 × 18 3/8 in"]

  choose_example(tab, "Trestle")
  tab.click("Examples")
  expect tab.is_visible("Bring back Oak, 72 1/2 × 38 1/4 in")
}

test "a leg that follows the edge to a thirty-second is shown rounded up" {
  tab = open_oak_table()
  (width, offset) = each(("38 7/16", "≈15 5/8"), ("38 3/16", "≈15 1/2"))
  enter(tab, "Width", width)
  expect tab.value("From midline") == offset
}

test "sixteenths give the same table as their decimals, and outlast a reload and a link" {
  tab = open_oak_table()
  fields = ["Thickness", "Width", "From midline"]
  fractions: List<Text> = ["13/16", "38 7/16", "15 1/2"]
  decimals: List<Text> = ["0.8125", "38.4375", "15.5"]
  var codes = List<Text>()
  for sizes in [fractions, decimals] {
    if not codes.is_empty() {
      for _ in fields { tab.click("Undo") }
    }

    for i, field in fields { enter(tab, field, sizes[i]) }
    expect fields.map(field => tab.value(field)) == fractions
    expect tab.texts(css(".count")) == ["6 seats", "8 seats", "9 seats"]
    expect tab.texts(css(".load")) == ["Tips at 547 lb", "Tips at 630 lb", "Tips at 713 lb"]
    codes.push(copied_code(tab))
  }

  expect codes[0] == codes[1]
  tab.reload()
  for opened in [tab, open_tab("/#{codes[0]}", browser: "customer")] {
    expect fields.map(field => opened.value(field)) == fractions
  }
}
