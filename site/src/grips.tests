import test_tabs { BrowserTab, css, open_tab }
import ./geometry { nearest }
import ./page_steps {
  choose_length, choose_way, collision_warning, drag, enter, open_design, open_example, pull,
  support_field, warning, ways,
}
import ./samples { eight_legs, end_table, uneven_table }

with test_tabs

fn place(tab: BrowserTab) -> Text { "{tab.value("From joint")}, {tab.value("From midline")}" }

// With both leaves in, the farmhouse table's legs have traveled 60 cm, to (±140, ±35).
test "dragging a leg moves all four, as one step" {
  tab = open_example("Farmhouse")
  pull(tab, (-140.0, 35.0), (-130.0, 30.0))
  tab.point_at(css("#plan"), -120.0, 20.0)
  expect tab.attribute("Back right leg", "cx") == "120"
  tab.pointer_up()
  tab.point_at(css("#plan"), 0.0, 0.0)
  expect place(tab) == "60, 20"
  tab.click("Undo")
  expect place(tab) == "80, 35"
}

test "legs join on the midline, and the drag goes on" {
  tab = open_example("Farmhouse")
  pull(tab, (140.0, 35.0), (140.0, 2.0))
  expect tab.texts(css(".support h3")) == ["2 legs"]
  tab.point_at(css("#plan"), 215.0, 90.0)
  tab.pointer_up()
  expect place(tab) == "86, 41"
}

test "a pedestal that's pulled off the joint becomes a pair" {
  tab = open_tab("/")
  drag(tab, (0.0, 0.0), (14.0, 3.0))
  expect place(tab) == "14, 0" and tab.is_visible("2 pedestals")
  expect tab.texts(css(".summary strong")) == ["Steady at every length"]
}

test "the top and its leaves can be drawn by their dimension lines" {
  tab = open_example("Farmhouse")
  drag(tab, (150.0, -93.0), (160.0, -93.0))
  drag(tab, (-208.0, 45.0), (-208.0, 50.0))
  drag(tab, (60.0, 98.0), (40.0, 98.0))
  expect tab.texts(css("#plan .dimensions text")) == ["280 cm", "100 cm", "2 × 40 cm"]
  expect place(tab) == "90, 40"
}

test "Escape calls off a drag" {
  tab = open_example("Farmhouse")
  pull(tab, (140.0, 35.0), (100.0, 20.0))
  expect place(tab) == "40, 20"
  tab.press("escape")
  tab.point_at(css("#plan"), 90.0, 20.0)
  tab.pointer_up()
  expect place(tab) == "80, 35"
}

test "a second finger is ignored, and an interrupted touch changes nothing" {
  tab = open_example("Farmhouse")
  pull(tab, (140.0, 35.0), (100.0, 20.0), pointer: :finger)
  tab.finger_down(css("#plan"), 150.0, -93.0, finger: 2)
  tab.finger_up(finger: 2)
  expect place(tab) == "40, 20"
  tab.cancel_touch()
  expect place(tab) == "80, 35"
}

test "undoing the legs that are being dragged ends the drag" {
  tab = open_tab("/")
  tab.click("Add legs")
  pull(tab, (33.0, 33.0), (20.0, 40.0))
  tab.press("ctrl+z")
  tab.point_at(css("#plan"), 25.0, 25.0)
  tab.pointer_up()
  expect tab.texts(css(".support h3")) == ["1 pedestal"] and tab.is_enabled("Redo")
}

test "a size that's typed but not entered is kept when a drag begins" {
  tab = open_example("Farmhouse")
  tab.type("Thickness", "5")
  drag(tab, (140.0, 35.0), (130.0, 35.0))
  tab.reload()
  expect place(tab) == "70, 35" and tab.value("Thickness") == "5"
}

test "a click on a leg doesn't round its place, and gives it the arrow keys" {
  tab = open_example("Farmhouse")
  enter(tab, "From joint", "79.5")
  tab.click("Back left leg")
  tab.press("up")
  expect place(tab) == "79.5, 36"
}

test "in inches an arrow key moves a leg to a half inch, and leaves its other distance alone" {
  tab = open_example("Farmhouse")
  tab.click("in")
  enter(tab, "From joint", "30")
  tab.click("Front right leg")
  tab.press("right")
  expect place(tab) == "30 1/2, ≈13 3/4"
  tab.press("up")
  expect place(tab) == "30 1/2, 13 1/2"
}

test "the arrow keys part a pedestal and join it again" {
  tab = open_tab("/")
  tab.press_in("Middle pedestal", "right")
  expect place(tab) == "10, 0" and tab.is_visible("2 pedestals")
  tab.press("right")
  expect place(tab) == "11, 0" and tab.is_focused("Middle right pedestal")
  tab.press("left")
  tab.press("left")
  expect place(tab) == "0, 0" and tab.is_focused("Middle pedestal")
}

fn open_lone_pedestal() -> BrowserTab {
  tab = open_tab("/")
  enter(tab, "From joint", "8")
  tab.click("At both ends")
  tab
}

test "a lone pedestal near the joint goes by the usual steps, and only the way it's sent" {
  tab = open_lone_pedestal()
  (key, expected) = each(("right", "9, 0"), ("left", "7, 0"), ("down", "8, 10"))
  tab.press_in("Middle right pedestal", key)
  expect place(tab) == expected
}

test "a lone pedestal that's dragged straight down keeps its distance from the joint" {
  tab = open_lone_pedestal()
  drag(tab, (8.0, 0.0), (8.0, 20.0))
  expect place(tab) == "8, 20"
}

test "the plan stays still while a drag brings or ends a collision warning" {
  tab = open_design(eight_legs(160, (40, 36), (55, 20)))
  tab.resize(each(390, 1280), 900)
  for (from, to, expected) in [
    (20.0, 36.0, "Legs collide: it can't take 1 leaf"),
    (36.0, 20.0, ""),
  ] {
    before = tab.bounding_box(css("#plan"))
    pull(tab, (55.0, from), (55.0, to))
    expect collision_warning(tab) == expected
    expect tab.bounding_box(css("#plan")) == before
    tab.pointer_up()
    expect collision_warning(tab) == expected
  }
}

// The top stays centered, so with three 40 cm leaves its ends are at ±150 cm.
test "with end leaves, each size's grip stays under the pointer" {
  tab = open_design(end_table(2, 1, 40))
  (from, to, sizes) = each(
    ((-150.0, 93.0), (-165.0, 93.0), ["330 cm", "90 cm", "2 × 50 cm", "1 × 50 cm"]),
    ((150.0, 93.0), (135.0, 93.0), ["270 cm", "90 cm", "2 × 30 cm", "1 × 30 cm"]),
    ((150.0, -93.0), (160.0, -93.0), ["320 cm", "90 cm", "2 × 40 cm", "1 × 40 cm"]),
  )

  pull(tab, from, to)
  expect tab.count(css("#plan .grip.size[transform^='translate({nearest(to.0)} {nearest(to.1)})']"))
    == 1
  tab.pointer_up()
  expect tab.texts(css("#plan .dimensions text")).join(", ") == sizes.join(", ")
}

test "a leg can't be dragged out under an end leaf" {
  tab = open_design(end_table(0, 2, 40))
  drag(tab, (40.0, 36.0), (110.0, 36.0))
  expect tab.attribute("Front right leg", "cx") == "46.5"
}

// With the leaf on the left, the closed top's middle is 25 cm right of the plan's.
test "a leg can be dragged on the plan of a chosen way, which goes on showing" {
  tab = open_design(uneven_table())
  choose_length(tab, "1 leaf")
  choose_way(tab, "1 left")
  drag(tab, (-30.0, 36.0), (-35.0, 36.0))
  expect tab.attribute("Front left leg", "cx") == "-35" and tab.count(css("#plan .chair")) == 7
  expect tab.value(support_field(1, "From middle")) == "60"
  expect ways(tab)[1] == "(1 left, 0 right) 7 seats · Tips at 38 kg"
}

test "a drag that makes another way the best keeps its own plan until it's over" {
  tab = open_design(uneven_table())
  choose_length(tab, "1 leaf")
  pull(tab, (57.0, 36.0), (15.0, 36.0))
  expect tab.texts(css("[aria-selected=true] .way")) == ["(1 left, 0 right)"]
  expect tab.attribute("Front right leg", "cx") == "15"
    and tab.attribute(css("#plan .leaf"), "x") == "65"
  tab.pointer_up()
  expect tab.attribute(css("#plan .leaf"), "x") == "-115"
}

test "the plan stays still while a drag changes what the tabs and the warning say of its ways" {
  tab = open_design(end_table(1, 1, 20))
  tab.resize(each(390, 1100, 1280), 900)
  tab.click("Front left leg")
  before = tab.bounding_box(css("#plan"))
  pull(tab, (-80.0, 36.0), (-80.0, 12.0))
  expect warning(tab).contains("with no leaves") and tab.bounding_box(css("#plan")) == before
  tab.press("escape")
  tab.pointer_up()

  uneven = open_design(uneven_table())
  expect uneven.has_text(css("main"), "Another way tips")
  still = uneven.bounding_box(css("#plan"))
  pull(uneven, (-55.0, 36.0), (-82.0, 36.0))
  expect not uneven.has_text(css("main"), "Another way tips")
    and uneven.bounding_box(css("#plan")) == still
}
