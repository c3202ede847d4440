// Steps and questions that the page tests share.
import codec
import json
import test_tabs { BoundingBox, BrowserTab, css, open_blank_tab, open_tab, role }
import ./design { Design, Support }
import ./samples { table_of }
import ./units { cm }

pub fn link_to(design: Design) -> Text { "/#{codec.base64_url(json.encode(design))}" }

pub fn open_design(design: Design) -> BrowserTab { open_tab(link_to(design)) }

// A narrow window is a phone's, and so has a touch screen.
pub fn open_in_window(design: Design, width: Int) -> BrowserTab {
  tab = open_blank_tab()
  if width < 600 { tab.add_touch_screen() }
  tab.resize(width, 800)
  tab.visit(link_to(design))
  tab
}

pub fn open_in_inches(design: Design, width: Int) -> BrowserTab {
  tab = open_in_window(design, width)
  tab.click("in")
  tab
}

// The item may also be a table to bring back.
pub fn choose_example(tab: BrowserTab, item: Str) {
  tab.click("Examples")
  tab.click(item)
}

pub fn open_example(name: Str, browser: Str = "tab") -> BrowserTab {
  tab = open_tab("/", browser: browser)
  choose_example(tab, name)
  tab
}

pub fn enter(tab: BrowserTab, field: Str, text: Str) {
  tab.type(field, text)
  tab.press("enter")
}

pub const assumed_feet = "Loads assume that a pedestal's feet reach all four corners, as drawn. A cross or a round base of the same size can tip much sooner."

pub const oak_sizes = [
  ("Closed length", "72 1/2"),
  ("Width", "38 1/4"),
  ("Thickness", "1 1/8"),
  ("Each leaf", "18 3/8"),
  ("Leg size", "2 3/4"),
  ("From joint", "32 5/8"),
  ("From midline", "15 1/2"),
  ("Elbow width", "24"),
  ("Knee width", "18"),
  ("Knee depth", "14"),
]

pub fn open_oak_table() -> BrowserTab {
  tab = open_example("Farmhouse")
  tab.click("in")
  tab.type("Wood", "Oak")
  for (field, size) in oak_sizes { enter(tab, field, size) }
  tab
}

// A table whose seven lengths all have fractions.
pub fn open_seven_lengths(width: Int) -> BrowserTab {
  tab = open_oak_table()
  tab.resize(width, 800)
  tab.click("At the ends")
  for end in ["Left end", "Right end"] { tab.type(end, "3") }
  enter(tab, "Closed length", "120 15/16")
  enter(tab, "Each leaf", "19 15/16")
  tab
}

// Its top is a hair too short for three 21 in places.
pub fn open_short_table() -> BrowserTab {
  tab = open_design(table_of(160, 80, [Support { kind: :pedestal, size: 10 * cm }]))
  tab.click("in")
  enter(tab, "Elbow width", "21")
  tab
}

// What comes after the # in the link that a tab gives.
pub fn copied_code(tab: BrowserTab) -> Text {
  tab.click("Copy link")
  link = tab.copied() else panic("nothing was copied")
  link.cut('#').1 else panic("the link has no design")
}

pub fn choose_length(tab: BrowserTab, name: Str) { tab.click(css("[role=tab]", showing: name)) }

pub fn choose_way(tab: BrowserTab, name: Str) { tab.click(css("main .ways button", showing: name)) }

pub fn ways(tab: BrowserTab) -> List<Text> { tab.texts(css("main .ways button")) }

// Shows the plan of each way of these lengths in turn, and checks it.
pub fn check_every_way(tab: BrowserTab, lengths: [Text], check: fn()) {
  for length in lengths {
    choose_length(tab, length)
    listed = ways(tab).size
    if listed == 0 { check() }
    for way in 1..=listed {
      tab.click(css("main .ways button:nth-child({way})"))
      check()
    }
  }
}

pub fn results(tab: BrowserTab) -> List<Text> { tab.texts(role(:tab)) }

pub fn warning(tab: BrowserTab) -> Text { tab.texts(css(".summary .verdict")).join("") }

// What one field holds for each set of legs or pedestals.
pub fn support_values(tab: BrowserTab, field: Str) -> List<Text> {
  List.filled_by(tab.count(css(".support")), i => tab.value(support_field(i + 1, field)))
}

// The first set is 1.
pub fn support_field(number: Int, field: Str) -> Text {
  css(".support:nth-of-type({number}) [aria-label='{field}']")
}

pub fn collision_warning(tab: BrowserTab) -> Text { tab.texts(css(".summary .collision")).join("") }

pub type Pointer = mouse | finger

// Begins a drag, and doesn't let go. Its points are in centimeters from the middle of the plan.
pub fn pull(tab: BrowserTab, from: (F64, F64), to: (F64, F64), pointer: Pointer = :mouse) {
  match pointer {
    :mouse => {
      tab.point_at(css("#plan"), from.0, from.1)
      tab.pointer_down()
      tab.point_at(css("#plan"), to.0, to.1)
    }
    :finger => {
      tab.finger_down(css("#plan"), from.0, from.1)
      tab.finger_move(css("#plan"), to.0, to.1)
    }
  }
}

pub fn drag(tab: BrowserTab, from: (F64, F64), to: (F64, F64), pointer: Pointer = :mouse) {
  pull(tab, from, to, pointer: pointer)
  if pointer == :mouse { tab.pointer_up() } else { tab.finger_up() }
}

// The box of each such shape on a plan, in centimeters from the middle of its top, which is
// `length` long.
pub fn drawn_boxes(tab: BrowserTab, plan: Str, shape: Str, length: F64) -> List<BoundingBox> {
  top = tab.bounding_box(css("{plan} .top"))
  scale = length / top.width
  tab.bounding_boxes(css("{plan} {shape}")).map(box => BoundingBox {
    x: (box.x - top.x - top.width / 2.0) * scale,
    y: (box.y - top.y - top.height / 2.0) * scale,
    width: box.width * scale,
    height: box.height * scale,
  })
}

// It's given to one decimal.
pub fn middle_of(box: BoundingBox) -> (F64, F64) {
  ((box.x + box.width / 2.0).round_to(1), (box.y + box.height / 2.0).round_to(1))
}

// The selector for one printed sheet. The first is 1.
pub fn sheet(number: Int) -> Text { ".seating-sheet:nth-child({number})" }

pub fn holds(outer: BoundingBox, inner: BoundingBox) -> Bool {
  outer.x <= inner.x
    and inner.x + inner.width <= outer.x + outer.width
    and outer.y <= inner.y
    and inner.y + inner.height <= outer.y + outer.height
}

// Each of these is less than two lines high.
pub fn are_on_one_line(tab: BrowserTab, selector: Str) -> Bool {
  boxes = tab.bounding_boxes(css(selector))
  not boxes.is_empty() and boxes.all(box => box.height < 24.0)
}
