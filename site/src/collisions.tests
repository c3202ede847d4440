import random
import test_tabs { css, open_tab }
import ./design { EndCount }
import ./examples { Example }
import ./page_steps { choose_length, collision_warning, enter, open_design, open_example, warning }
import ./plain_slides { crowded_table, slide_open }
import ./samples { eight_legs }
import ./units { cm }

test "legs that only overlap between two lengths are warned of, and marked at every length"
    with test_tabs {
  tab = open_design(eight_legs(160, (40, 36), (55, 36)))
  expect collision_warning(tab) == "Legs collide: it can't take 1 leaf"
  expect tab.texts(css(".count")) == ["4 seats", "4 seats", "4 seats"]
  expect tab.texts(css(".load")) == ["Tips at 150 kg", "Tips at 125 kg", "Tips at 196 kg"]
  expect warning(tab).starts_with("Steady at every length")
  for length in ["No leaves", "1 leaf", "2 leaves"] {
    choose_length(tab, length)
    expect tab.count(css("#plan .collides")) == 8
  }
}

test "legs may touch, but a millimeter more is a collision" with test_tabs {
  (x_mm, y_mm, leaf_count, expected) = each(
    (720, 360, 2, "Legs collide: it can't take 2 leaves"),
    (720, 360, 1, ""),
    (719, 360, 2, "Legs collide: it can't take 1 leaf"),
    (650, 290, 2, ""),
    (650, 291, 2, "Legs collide: it can't take 1 leaf"),
    (450, 360, 2, "Legs collide: it can't be built"),
  )

  var design = eight_legs(160, (40, 36), (0, 0))
  (design.supports[1].x, design.supports[1].y) = (x_mm * cm / 10, y_mm * cm / 10)
  tab = open_design(design)
  tab.type("Leaves", "{leaf_count}")
  expect collision_warning(tab) == expected
  expect tab.count(css("#plan .collides")) == if expected == "" { 0 } else { 8 }
}

test "legs that collide as the table slides don't with end leaves, unless they overlap as they stand"
    with test_tabs {
  tab = open_design(eight_legs(160, (40, 36), (55, 36)))
  tab.click("At the ends")
  expect collision_warning(tab) == "" and tab.count(css(".collides")) == 0
  tab.click("In the middle")
  expect collision_warning(tab) == "Legs collide: it can't take 1 leaf"

  overlapping = open_design(Design { ..eight_legs(160, (40, 36), (45, 36)), leaves: :ends(0, 2) })
  expect collision_warning(overlapping) == "Legs collide: it can't be built"
  expect overlapping.count(css("#plan .collides")) == 8
}

test "no example has legs that collide" with test_tabs {
  for example in Example.all { expect collision_warning(open_example(example.label)) == "" }
}

test "a pedestal's column can collide with its mirror image, but its feet can't" with test_tabs {
  tab = open_tab("/")
  enter(tab, "From joint", "9")
  expect collision_warning(tab) == "Legs collide: it can't be built"
  expect tab.count(css("#plan .collides")) == 2
  enter(tab, "From joint", "10")
  expect collision_warning(tab) == "" and tab.count(css("#plan .collides")) == 0
}

test "just the posts that meet as a table slides open are found to collide" (
  seed: u32,
  end_leaves: (EndCount, EndCount)?,
) {
  var rng = random.new(seed)
  var design = crowded_table(edit rng)
  if end_leaves is some((left, right)) { design.leaves = :ends(left, right) }
  posts = slide_open(design)
  expect fewest_leaves_blocked(design) == posts.filter_map(post => post.hit_with).min()
  for post in posts {
    expect post_collides(
      design,
      post.support,
      Point { x: post.x, y: post.y },
      design.leaves.in_middle(),
    ) == (post.hit_with is not none)
  }
}

test "the page warns of and marks just the posts that meet as a table slides open" with test_tabs {
  set_time_limit(120s)
  var rng = random.new(each(0..40))
  design = crowded_table(edit rng)
  hit = slide_open(design).filter(post => post.hit_with is not none)
  tab = open_design(design)
  expect collision_warning(tab) == match hit.filter_map(post => post.hit_with).min() {
    none => ""
    some(0) => "Legs collide: it can't be built"
    some(1) => "Legs collide: it can't take 1 leaf"
    some(count) => "Legs collide: it can't take {count} leaves"
  }

  choose_length(tab, "No leaves")
  expect tab.count(css("#plan .collides")) == hit.size
  for post in hit {
    expect tab.count(css("#plan .collides[transform^='translate({post.x / cm} {post.y / cm})']"))
      > 0
  }
}
