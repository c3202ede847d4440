// Which post a press on the plan takes hold of.
import random
import test_tabs { BrowserTab, css }
import ./design { Design, Support }
import ./examples { Example }
import ./page_steps { Pointer, choose_length, drag, open_in_window, support_values }
import ./samples { legs, pedestals, table_of }
import ./sketching { in_cm }
import ./units { cm }

with test_tabs

// A phone's rings are larger than a laptop's.
fn open_closed_table(design: Design, pointer: Pointer) -> BrowserTab {
  tab = open_in_window(design, if pointer == :finger { 390 } else { 1280 })
  choose_length(tab, "No leaves")
  tab
}

fn from_joint(tab: BrowserTab) -> List<Text> { support_values(tab, "From joint") }

test "a leg that's dragged by its middle moves, though it's inside another's ring" {
  pointer = each(Pointer.mouse, Pointer.finger)
  tab = open_closed_table(Example.farmhouse.design(), pointer)
  tab.click("Add legs")
  expect from_joint(tab) == ["80", "72"]
  drag(tab, (80.0, 35.0), (50.0, 35.0), pointer: pointer)
  expect from_joint(tab) == ["50", "72"]
  tab.click("Undo")
  drag(tab, (72.0, 36.0), (42.0, 36.0), pointer: pointer)
  expect from_joint(tab) == ["80", "42"]
}

// How far a point is from the edge of a set's front right post, in centimeters. It's 0 on the post.
fn gap_to(support: Support, x: F64, y: F64) -> F64 {
  (along, across) = ((x - in_cm(support.x)).abs(), (y - in_cm(support.y)).abs())
  half = in_cm(support.size) / 2.0
  max(along - half, 0.0).hypot(max(across - half, 0.0))
}

// The set that a press should hold. It's none outside the rings, or where a pixel could decide it.
fn set_to_hold(supports: [Support], radii: [F64], x: F64, y: F64, pixel: F64) -> Int? {
  var ringed = List<(F64, Int)>()
  for i, support in supports {
    past_ring = (x - in_cm(support.x)).hypot(y - in_cm(support.y)) - radii[i]
    if past_ring.abs() < 2.0 * pixel { return none }
    if past_ring < 0.0 { ringed.push((gap_to(support, x, y), i)) }
  }

  ringed.sort_by(it => it.0)
  if ringed.size > 1 and ringed[1].0 - ringed[0].0 < pixel { return none }
  ringed.first()?.1
}

fn moved_sets(before: [Text], after: [Text]) -> List<Int> {
  List.filled_by(before.size, i => i).filter(i => before[i] != after[i])
}

test "a press holds the ringed post with the nearest edge, for a drag and for the arrow keys" {
  set_time_limit(120s)
  pointer = each(Pointer.mouse, Pointer.finger)
  var rng = random.new(each(1, 2))
  var supports = [(40, 20, 30), (59, 14, 4), (62, 25, 8), (20, 30, 6)].map(
    ((x, y, size)) => Support { ..legs(x, y), along: :second, across: :second, size: size * cm }
  )

  rng.shuffle(edit supports)
  tab = open_closed_table(Design { ..table_of(180, 90, supports), leaves: :middle(2) }, pointer)
  pixel = 180.0 / tab.bounding_box(css("#plan .top")).width
  radii = tab.bounding_boxes(css("circle.grip")).map(ring => ring.width / 2.0 * pixel)
  before = from_joint(tab)
  var presses = 0
  while presses < 12 {
    (x, y) = (F64(rng.between(5, 75)), F64(rng.between(0, 45)))
    held = set_to_hold(supports, radii, x, y, pixel) else continue
    presses += 1
    drag(tab, (x, y), (if presses % 2 == 0 { x - 30.0 } else { x }, y), pointer: pointer)
    if presses % 2 == 1 { tab.press("left") }
    expect moved_sets(before, from_joint(tab)) == [held]
    tab.click("Undo")
  }
}

test "the arrow keys don't pass to another set when the posts that they held are joined" {
  tab = open_closed_table(table_of(180, 90, [pedestals(0, 60), legs(80, 35)]), :mouse)
  tab.press_in("Middle pedestal", "right")
  if each(true, false) { tab.press("ctrl+z") } else { drag(tab, (10.0, 0.0), (2.0, 0.0)) }

  expect from_joint(tab) == ["0", "80"]
  tab.press("right")
  expect from_joint(tab)[1] == "80"
}
