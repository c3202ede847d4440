// Every label on a plan can be read in full.
import test_tabs { BrowserTab, css }
import ./design { Design }
import ./page_steps { check_every_way, holds, open_design, open_in_inches, open_seven_lengths }
import ./samples { end_table, legs, rounded_table, sixteen_ways, table_of }
import ./units { cm }

with test_tabs

test "every way's plan fits a phone or a laptop, and its tipping label misses the width" {
  set_time_limit(120s)
  longest = Design {
    ..table_of(400, 100, [legs(190, 42)]),
    leaves: :ends(3, 2),
    leaf_width: 100 * cm,
  }

  tab = open_design(each(sixteen_ways(), end_table(3, 0, 70), longest))
  tab.resize(each(360, 1280), 740)
  check_every_way(tab, tab.texts(css(".length")), () => {
    board = tab.bounding_box(css(".board"))
    expect tab.bounding_boxes(css("#plan :is(.chair, .grip, .tip, .dimensions text)"))
      .all(it => holds(board, it))
    expect not tab.overflows_horizontally(css("html, main, .lengths, main .ways"))

    tip = tab.bounding_box(css("#plan .tip"))
    expect not tab.bounding_boxes(css("#plan .dimensions text"))[1].overlaps(tip)
  })
}

// The sizes on the plan that are cut off, or that run into another label or under a grip.
fn unreadable_sizes(tab: BrowserTab) -> List<Text> {
  board = tab.bounding_box(css(".board"))
  sizes = tab.bounding_boxes(css("#plan .dimensions text"))
  others = tab.bounding_boxes(css("#plan .tip rect, main .ways button, figcaption"))

  // A label's box is taller than its digits, and a round grip doesn't fill the corners of its own.
  grips = tab.bounding_boxes(css("#plan .grip.size path"))
  var unreadable = List<Text>()
  for i, label in tab.texts(css("#plan .dimensions text")) {
    is_covered = (sizes[..i] + others + grips).any(other => other.overlaps(sizes[i]))
    if is_covered or not holds(board, sizes[i]) { unreadable.push(label) }
  }

  unreadable
}

fn expect_readable_plans(tab: BrowserTab, lengths: [Text]) {
  check_every_way(tab, lengths, () => { expect unreadable_sizes(tab) == [] })
}

test "every size on every way's plan can be read" {
  set_time_limit(120s)
  expect_readable_plans(open_seven_lengths(each(390, 1280)), [
    "No leaves", "1 leaf", "2 leaves", "3 leaves", "4 leaves", "5 leaves", "6 leaves",
  ])
}

test "the longest labels can be read on a table that's narrow, short or huge" {
  set_time_limit(120s)
  design = each(
    rounded_table(157, 25, 39),
    rounded_table(25, 78, 5),
    rounded_table(157, 78, 39),
    Design { ..rounded_table(121, 39, 20), leaves: :middle(6) },
  )

  expect_readable_plans(open_in_inches(design, each(360, 1280)), ["2 leaves", "6 leaves"])
}
