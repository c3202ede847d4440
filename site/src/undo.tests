// Undo and redo, by button, by key and from inside the fields that are typed in.
import random
import test_tabs { BrowserTab, css, open_tab }
import ./page_steps { choose_example, enter, open_example }

with test_tabs

test "changes can be undone and redone, by button or by key" {
  tab = open_tab("/")
  expect tab.is_disabled("Undo")
  enter(tab, "Width", "100")
  choose_example(tab, "Farmhouse")
  tab.click("Undo")
  expect tab.value("Width") == "100"
  tab.press("ctrl+z")
  expect tab.value("Width") == "120" and tab.is_disabled("Undo")
  tab.click("Redo")
  tab.press("ctrl+shift+z")
  expect tab.value("Width") == "90" and tab.is_disabled("Redo")
}

test "a change that changes nothing isn't a step" {
  tab = open_tab("/")
  tab.click("Round")
  expect tab.is_disabled("Undo")
}

fn length_and_seats(tab: BrowserTab) -> Text {
  "{tab.value("Closed length")}, {tab.texts(css(".count")).join(", ")}"
}

fn length_and_thickness(tab: BrowserTab) -> Text {
  "{tab.value("Closed length")}, {tab.value("Thickness")}"
}

// Six people at 21 in each would just fit round a top of exactly 63 in.
test "Ctrl+Z takes back typing or an entry, and leaves a rounded size as it was" {
  tab = open_tab("/")
  tab.click("Square")
  tab.type("Leaves", "0")
  for (field, size) in [("Closed length", "160"), ("Width", "80"), ("Column size", "10")] {
    enter(tab, field, size)
  }

  tab.click("in")
  enter(tab, "Elbow width", "21")
  expect length_and_seats(tab) == "≈63, 5 seats"

  tab.type("Closed length", "70")
  tab.press("ctrl+z")
  tab.press("tab")
  expect length_and_seats(tab) == "≈63, 5 seats" and tab.value("Elbow width") == "21"

  enter(tab, "Closed length", "70")
  expect length_and_seats(tab) == "70, 6 seats"
  tab.press("ctrl+z")
  expect length_and_seats(tab) == "≈63, 5 seats"
  tab.press("tab")
  expect length_and_seats(tab) == "≈63, 5 seats"
  tab.reload()
  expect length_and_seats(tab) == "≈63, 5 seats"
}

test "in a field, an arrow key's step is undone first, and then the change before it" {
  tab = open_example("Farmhouse")
  enter(tab, "Thickness", "5")
  tab.click("Closed length")
  for (key, sizes) in [
    ("up", "181, 5"),
    ("ctrl+z", "180, 5"),
    ("ctrl+z", "180, 3"),
    ("ctrl+shift+z", "180, 5"),
    ("ctrl+shift+z", "181, 5"),
  ] {
    tab.press(key)
    expect length_and_thickness(tab) == sizes and tab.is_focused("Closed length")
  }

  tab.click(css("h1"))
  expect length_and_thickness(tab) == "181, 5"
}

test "an entry that was turned down isn't typing, so Ctrl+Z undoes the change before it" {
  tab = open_example("Farmhouse")
  tab.click("in")
  enter(tab, "Thickness", "2")
  enter(tab, "Closed length", "72.5")
  enter(tab, "Closed length", "72 1/3")
  expect length_and_thickness(tab) == "72 1/2, 2"
  tab.press("ctrl+z")
  tab.press("tab")
  expect length_and_thickness(tab) == "≈70 7/8, 2"
}

test "typing counts even if it leaves the same text, but only until it's entered" {
  tab = open_example("Farmhouse")
  enter(tab, "Thickness", "5")
  tab.type("Closed length", "180")
  tab.press("ctrl+z")
  expect length_and_thickness(tab) == "180, 5"
  enter(tab, "Closed length", "180")
  tab.press("ctrl+z")
  expect length_and_thickness(tab) == "180, 3"
}

test "a size that was just undone can be typed again" {
  tab = open_example("Farmhouse")
  enter(tab, "Closed length", "170")
  tab.type("Closed length", "99")
  for _ in 0..2 { tab.press("ctrl+z") }
  tab.type("Closed length", "170")
  tab.press(each("enter", "tab"))
  expect tab.texts(css(".length"))[0] == "No leaves · 170 cm"
}

// Every field that's typed in, with an entry that it takes in inches or pounds.
const typed_fields = [
  ("Closed length", "70"),
  ("Width", "40.5"),
  ("Thickness", "2"),
  ("Each leaf", "18 1/2"),
  ("From joint", "20"),
  ("From midline", "60"),
  ("Column size", "6"),
  ("Feet along", "12"),
  ("Feet across", "25"),
  ("Elbow width", "24"),
  ("Knee width", "18"),
  ("Knee depth", "14"),
  ("Hard lean", "90"),
  ("Frame weight", "20"),
  ("Title on each sheet", " For Ada "),
]

// The table that's saved, and what's in each field.
data Snapshot { saved: Text?, fields: List<Text> }

fn snapshot(tab: BrowserTab) -> Snapshot {
  Snapshot {
    saved: tab.stored(:local, "design"),
    fields: typed_fields.map(((field, _)) => tab.value(field)),
  }
}

// The tables that the maker has had, and which of them should be open.
data Timeline { tables: List<Snapshot>, at: Int = 0, is_typing: Bool = false }

fn Timeline.note_entry(edit self, now: Snapshot) {
  @is_typing = false
  if now.saved == @tables[@at].saved { return }
  @tables.truncate(@at + 1)
  @tables.push(now)
  @at += 1
}

type Step = type_size | type_nonsense | enter | step_up | leave | undo | redo

fn Timeline.take_step(edit self, tab: BrowserTab, field: Str, size: Str, step: Step) {
  match step {
    :type_size | :type_nonsense => {
      tab.type(field, if step == :type_size { size } else { "1/3" })
      @is_typing = true
    }
    :enter | :leave => {
      tab.press(if step == :enter { "enter" } else { "shift+tab" })
      if @is_typing { @note_entry(snapshot(tab)) }
      tab.focus(field)
    }
    :step_up => if field != "Title on each sheet" {
      tab.press("up")
      @note_entry(snapshot(tab))
    }
    :undo => {
      tab.press("ctrl+z")
      if not @is_typing { @at = max(@at - 1, 0) }
      @is_typing = false
    }
    :redo => {
      tab.press("ctrl+shift+z")
      if not @is_typing { @at = min(@at + 1, @tables.size - 1) }
    }
  }

  now = snapshot(tab)
  expect now.saved == @tables[@at].saved
  if not @is_typing { expect now.fields == @tables[@at].fields }
}

test "in any field, undo and redo only give tables that the maker has had, and in order" {
  set_time_limit(120s)
  var rng = random.new(each(1, 2))
  tab = open_example("Trestle")
  tab.click("in")
  tab.reload()
  expect tab.count(css("input:not([type=checkbox]), textarea")) == typed_fields.size

  var timeline = Timeline { tables: [snapshot(tab)] }
  for (field, size) in typed_fields {
    tab.focus(field)
    var steps = Step.all.list() + [Step.type_size, Step.undo]
    rng.shuffle(edit steps)
    for step in steps + [Step.leave] { timeline.take_step(tab, field, size, step) }
  }

  expect timeline.tables.size > 1
}
