// Which post a press on the plan takes hold of.
import random
import test_tabs { BrowserTab, css, open_blank_tab }
import ./design { Design, Support }
import ./examples { Example }
import ./page_steps { choose_length, link_to }
import ./samples { legs, pedestals, table_of }
import ./sketching { in_cm }
import ./units { cm }

with test_tabs

// A phone's rings are larger than a laptop's.
fn open_closed_table(design: Design, is_phone: Bool) -> BrowserTab {
  tab = open_blank_tab()
  if is_phone { tab.add_touch_screen() }
  tab.resize(if is_phone { 390 } else { 1280 }, 800)
  tab.visit(link_to(design))
  choose_length(tab, "No leaves")
  tab
}

fn drag_left(tab: BrowserTab, x: F64, y: F64, is_phone: Bool, distance: F64 = 30.0) {
  if is_phone {
    tab.finger_down(css("#plan"), x, y)
    tab.finger_move(css("#plan"), x - distance, y)
    return tab.finger_up()
  }

  tab.point_at(css("#plan"), x, y)
  tab.pointer_down()
  tab.point_at(css("#plan"), x - distance, y)
  tab.pointer_up()
}

fn from_joint(tab: BrowserTab) -> List<Text> {
  List.filled_by(
    tab.count(css(".support")),
    i => tab.value(css(".support:nth-of-type({i + 1}) [aria-label='From joint']")),
  )
}

test "a leg that's dragged by its middle moves, though it's inside another's ring" {
  is_phone = each(false, true)
  tab = open_closed_table(Example.farmhouse.design(), is_phone)
  tab.click("Add legs")
  expect from_joint(tab) == ["80", "72"]
  drag_left(tab, 80.0, 35.0, is_phone)
  expect from_joint(tab) == ["50", "72"]
  tab.click("Undo")
  drag_left(tab, 72.0, 36.0, is_phone)
  expect from_joint(tab) == ["80", "42"]
}

// How far a point is from the edge of a set's front right post, in centimeters. It's 0 on the post.
fn gap_to(support: Support, x: F64, y: F64) -> F64 {
  (along, across) = ((x - in_cm(support.x)).abs(), (y - in_cm(support.y)).abs())
  half = in_cm(support.size) / 2.0
  max(along - half, 0.0).hypot(max(across - half, 0.0))
}

// The set that a press should hold. It's none outside the rings, or where a pixel could decide it.
fn set_to_hold(supports: [Support], radii: [F64], x: F64, y: F64, pixel: F64) -> Int? {
  var ringed = List<(F64, Int)>()
  for i, support in supports {
    past_ring = (x - in_cm(support.x)).hypot(y - in_cm(support.y)) - radii[i]
    if past_ring.abs() < 2.0 * pixel { return none }
    if past_ring < 0.0 { ringed.push((gap_to(support, x, y), i)) }
  }

  ringed.sort_by(it => it.0)
  if ringed.size > 1 and ringed[1].0 - ringed[0].0 < pixel { return none }
  ringed.first()?.1
}

fn moved_sets(before: [Text], after: [Text]) -> List<Int> {
  List.filled_by(before.size, i => i).filter(i => before[i] != after[i])
}

test "a press holds the ringed post with the nearest edge, for a drag and for the arrow keys" {
  set_time_limit(120s)
  is_phone = each(false, true)
  var rng = random.new(each(1, 2))
  var supports = [(40, 20, 30), (59, 14, 4), (62, 25, 8), (20, 30, 6)].map(
    ((x, y, size)) => Support { ..legs(x, y), along: :second, across: :second, size: size * cm }
  )

  rng.shuffle(edit supports)
  tab = open_closed_table(Design { ..table_of(180, 90, supports), leaves: :middle(2) }, is_phone)
  pixel = 180.0 / tab.bounding_box(css("#plan .top")).width
  radii = tab.bounding_boxes(css("circle.grip")).map(ring => ring.width / 2.0 * pixel)
  before = from_joint(tab)
  var presses = 0
  while presses < 12 {
    (x, y) = (F64(rng.between(5, 75)), F64(rng.between(0, 45)))
    held = set_to_hold(supports, radii, x, y, pixel) else continue
    presses += 1
    drag_left(tab, x, y, is_phone, distance: if presses % 2 == 0 { 30.0 } else { 0.0 })
    if presses % 2 == 1 { tab.press("left") }
    expect moved_sets(before, from_joint(tab)) == [held]
    tab.click("Undo")
  }
}

test "the arrow keys don't pass to another set when the posts that they held are joined" {
  tab = open_closed_table(table_of(180, 90, [pedestals(0, 60), legs(80, 35)]), false)
  tab.press_in("Middle pedestal", "right")
  if each(true, false) {
    tab.press("ctrl+z")
  } else {
    drag_left(tab, 10.0, 0.0, false, distance: 8.0)
  }

  expect from_joint(tab) == ["0", "80"]
  tab.press("right")
  expect from_joint(tab)[1] == "80"
}
