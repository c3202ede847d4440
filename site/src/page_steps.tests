// Steps and questions that the page tests share.
import codec
import json
import test_tabs { BoundingBox, BrowserTab, css, open_tab, role }
import ./design { Design }

pub fn link_to(design: Design) -> Text { "/#{codec.base64_url(json.encode(design))}" }

pub fn open_design(design: Design) -> BrowserTab { open_tab(link_to(design)) }

pub fn open_example(name: Str) -> BrowserTab {
  tab = open_tab("/")
  tab.click("Examples")
  tab.click(name)
  tab
}

pub fn enter(tab: BrowserTab, field: Str, text: Str) {
  tab.type(field, text)
  tab.press("enter")
}

pub const oak_sizes = [
  ("Closed length", "72 1/2"),
  ("Width", "38 1/4"),
  ("Thickness", "1 1/8"),
  ("Each leaf", "18 3/8"),
  ("Leg size", "2 3/4"),
  ("From joint", "32 5/8"),
  ("From midline", "15 1/2"),
  ("Elbow width", "24"),
  ("Knee width", "18"),
  ("Knee depth", "14"),
]

pub fn open_oak_table() -> BrowserTab {
  tab = open_example("Farmhouse")
  tab.click("in")
  tab.type("Wood", "Oak")
  for (field, size) in oak_sizes { enter(tab, field, size) }
  tab
}

// What comes after the # in the link that a tab gives.
pub fn copied_code(tab: BrowserTab) -> Text {
  tab.click("Copy link")
  link = tab.copied() else panic("nothing was copied")
  link.cut('#').1 else panic("the link has no design")
}

pub fn choose_length(tab: BrowserTab, name: Str) { tab.click(css("[role=tab]", showing: name)) }

pub fn choose_way(tab: BrowserTab, name: Str) { tab.click(css("main .ways button", showing: name)) }

pub fn ways(tab: BrowserTab) -> List<Text> { tab.texts(css("main .ways button")) }

pub fn results(tab: BrowserTab) -> List<Text> { tab.texts(role(:tab)) }

pub fn warning(tab: BrowserTab) -> Text { tab.texts(css(".summary .verdict")).join("") }

pub fn collision_warning(tab: BrowserTab) -> Text { tab.texts(css(".summary .collision")).join("") }

pub fn holds(outer: BoundingBox, inner: BoundingBox) -> Bool {
  outer.x <= inner.x
    and inner.x + inner.width <= outer.x + outer.width
    and outer.y <= inner.y
    and inner.y + inner.height <= outer.y + outer.height
}
