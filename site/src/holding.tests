// Which post a press on the plan takes hold of.
import test_tabs { BrowserTab, css, open_blank_tab }
import ./design { Design }
import ./examples { Example }
import ./page_steps { choose_length, link_to }

with test_tabs

// A phone's rings are larger than a laptop's.
fn open_closed_table(design: Design, is_phone: Bool) -> BrowserTab {
  tab = open_blank_tab()
  if is_phone { tab.add_touch_screen() }
  tab.resize(if is_phone { 390 } else { 1280 }, 800)
  tab.visit(link_to(design))
  choose_length(tab, "No leaves")
  tab
}

fn drag_left(tab: BrowserTab, x: F64, y: F64, is_phone: Bool) {
  if is_phone {
    tab.finger_down(css("#plan"), x, y)
    tab.finger_move(css("#plan"), x - 30.0, y)
    return tab.finger_up()
  }

  tab.point_at(css("#plan"), x, y)
  tab.pointer_down()
  tab.point_at(css("#plan"), x - 30.0, y)
  tab.pointer_up()
}

fn from_joint(tab: BrowserTab) -> List<Text> {
  List.filled_by(
    tab.count(css(".support")),
    i => tab.value(css(".support:nth-of-type({i + 1}) [aria-label='From joint']")),
  )
}

test "a leg that's dragged by its middle moves, though it's inside another's ring" {
  is_phone = each(false, true)
  tab = open_closed_table(Example.farmhouse.design(), is_phone)
  tab.click("Add legs")
  expect from_joint(tab) == ["80", "72"]
  drag_left(tab, 80.0, 35.0, is_phone)
  expect from_joint(tab) == ["50", "72"]
  tab.click("Undo")
  drag_left(tab, 72.0, 36.0, is_phone)
  expect from_joint(tab) == ["80", "42"]
}
