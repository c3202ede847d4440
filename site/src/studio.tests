import test_tabs { open_blank_tab, open_tab }
import ./page_steps { enter }

with test_tabs

test "the design and the units outlast a reload" {
  tab = open_tab("/")
  tab.click("in")
  enter(tab, "Width", "42")
  tab.reload()
  expect tab.value("Width") == "42"
}

test "another tab's change shows here, and can't be undone from here" {
  (first, second) = (open_tab("/"), open_tab("/"))
  enter(first, "Width", "100")
  enter(second, "Thickness", "4")
  expect first.value("Thickness") == "4" and second.value("Width") == "100"
  expect first.is_disabled("Undo")
}

test "a damaged save gives way to the first example" {
  tab = open_blank_tab()
  tab.store(:local, "design", `{"top":{"length":0,"width":0},"supports":[]}`)
  tab.visit("/")
  expect tab.value("Width") == "120"
}

test "the planner still works if nothing can be saved" {
  tab = open_tab("/")
  tab.set_storage_full(true)
  enter(tab, "Width", "100")
  expect tab.value("Width") == "100"
}
