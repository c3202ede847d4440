import test_tabs { css }
import ./edits
import ./page_steps { choose_example, enter, open_example, warning }
import ./report { Report }

test "every example stands under its top, and seats more when it's opened" {
  for example in Example.all {
    design = example.design()
    expect design.supports.all(it => edits.is_under(design.top, it.size, it.x, it.y))
    outcomes = Report.of(design).best_outcomes
    expect 4 <= outcomes[0].seat_count() < outcomes[design.leaves.count()].seat_count()
  }
}

test "an example keeps the lean and the elbow width, but not the frame or the title"
    with test_tabs {
  tab = open_example("Farmhouse")
  fields = ["Hard lean", "Elbow width", "Frame weight", "Title on each sheet"]
  for i, entry in ["20", "75", "30", "Ada"] { enter(tab, fields[i], entry) }
  choose_example(tab, "Round pedestal")
  expect fields.map(field => tab.value(field)) == ["20", "75", "8", ""]
  expect tab.texts(css(".count")) == ["5 seats", "6 seats", "7 seats"]
  expect warning(tab).starts_with("Steady at every length")
}

test "the twin pedestal is steady, and at its worst with no leaves" with test_tabs {
  tab = open_example("Twin pedestal")
  expect tab.texts(css(".count")) == [8, 10, 11, 13].map(count => "{count} seats")
  expect tab.texts(css(".load")) == [56, 66, 75, 85].map(load => "Tips at {load} kg")
  expect warning(tab)
    == "Steady at every length It's at its worst with no leaves, when 56 kg on the back edge tips it. A hard lean is 40 kg."
}
