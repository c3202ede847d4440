import random
import test_tabs { BrowserTab, css, open_tab, wait }
import ./design { Design }
import ./page_steps { collision_warning, enter, open_design, open_example, support_field, warning }
import ./plain_slides { crowded_table }
import ./samples { eight_legs, end_table }
import ./units { cm }

with test_tabs

// The first set of legs or pedestals is 1.
fn ask(tab: BrowserTab, set: Int = 1) {
  tab.click(css(".support:nth-of-type({set}) button", showing: "Find a better place"))
  wait(1s)
}

test "a pedestal that tips is parted into two, and that can be undone" {
  tab = open_tab("/")
  ask(tab)
  expect tab.is_visible("Moved. It's now steady at every length.")
  expect warning(tab).starts_with("Steady") and tab.is_visible("2 pedestals")
  expect tab.texts(css(".count")) == ["6 seats", "7 seats", "9 seats"]
  ask(tab)
  expect tab.is_visible("No better place was found.")
  tab.click("Undo")
  expect tab.is_visible("1 pedestal")
}

test "legs that cost seats are moved out of the way" {
  tab = open_example("Farmhouse")
  tab.type("Leaves", "0")
  enter(tab, "Width", "80")
  enter(tab, "From joint", "50")
  expect tab.texts(css(".count")) == ["4 seats"]
  ask(tab)
  expect tab.texts(css(".count")) == ["6 seats"]
  expect tab.is_visible("Moved. That gains 2 seats, counting every length.")
}

test "the banquet's middle leg becomes two, which seat as many and are harder to tip" {
  tab = open_example("Five-leg banquet")
  seats = [4, 6, 8, 8, 10].map(count => "{count} seats")
  expect tab.texts(css(".count")) == seats and tab.texts(css(".support h3")) == ["4 legs", "1 leg"]
  expect tab.texts(css(".load")) == [52, 86, 105, 123, 142].map(load => "Tips at {load} kg")
  ask(tab, set: 2)
  expect tab.is_visible("Moved. It seats as many, and is harder to tip.")
  expect tab.texts(css(".count")) == seats and tab.texts(css(".support h3")) == ["4 legs", "2 legs"]
  expect tab.value(support_field(2, "From joint")) == "24"
  expect tab.texts(css(".load")) == [55, 89, 108, 127, 146].map(load => "Tips at {load} kg")
}

test "it says so if no place makes the table steady, and if that costs seats" {
  tab = open_tab("/")
  enter(tab, "Hard lean", "150")
  ask(tab)
  expect tab.value("From joint") == "43"
  expect tab.is_visible(
    "Moved. It's harder to tip, but still not steady. Seats go from 6, 7, 9 to 4, 4, 9."
  )
}

test "a change that's made during the search is kept" {
  tab = open_example("Farmhouse")
  tab.click("Find a better place")
  expect tab.is_disabled("Looking…")
  tab.type("Leaves", "1")
  wait(1s)
  expect tab.value("Leaves") == "1" and tab.value("From joint") == "80"
}

test "legs that travel aren't moved to where they'd run through fixed ones" {
  tab = open_design(Design { ..eight_legs(200, (40, 25), (90, 36)), leaf_width: 40 * cm })
  expect collision_warning(tab) == ""
  ask(tab)
  expect tab.has_text(css("body"), "Moved.")
  expect tab.attribute(css("#grip-0-2-2"), "cx") != "122"
  expect collision_warning(tab) == ""
}

fn seats_shown(tab: BrowserTab) -> List<Int> {
  tab.texts(css(".count"))
    .map(text => text.cut(' ').0.to_int() else panic("it starts with a number"))
}

test "a suggestion gives every length's seats just when some length loses one" {
  set_time_limit(120s)

  // The last three lose a seat at one length, and gain at least as many at the others.
  var rng = random.new(each(0, 1, 2, 3, 4, 5, 17, 22, 343, 472, 1113))
  var design = crowded_table(edit rng)
  design.leaves = :middle(min(design.leaves.count(), 2))
  tab = open_design(design)
  wait(1m)
  before = seats_shown(tab)
  ask(tab)
  after = seats_shown(tab)

  var has_lost = false
  for leaf_count, seats in before { has_lost = has_lost or after[leaf_count] < seats }
  (from, to) = (before.map(seats => "{seats}").join(", "), after.map(seats => "{seats}").join(", "))
  expect tab.has_text(css("body"), ". Seats go from {from} to {to}.") == has_lost
  expect tab.has_text(css("body"), "Seats go") == has_lost
}

test "company boards are made steady in every way, and lose no seat" {
  tab = open_example("Company boards")
  ask(tab)
  expect tab.value("From middle") == "79"
  expect tab.is_visible("Moved. It's now steady at every length.")
  expect warning(tab).starts_with("Steady at every length") and warning(tab).contains("when 92 kg")
}

test "a table whose tabs are all steady isn't called steady while another way tips" {
  tab = open_design(end_table(2, 2, 45))
  ask(tab)
  expect tab.value("From middle") == "82"
  expect tab.is_visible("Moved. It's harder to tip, but still not steady.")
  tab.click("Undo")
  expect tab.value("From middle") == "80"
}
