import ./samples { legs, pedestals, table_of }
import ./units { cm }

fn centers(support: Support, leaf_count: Int) -> List<(Int, Int)> {
  posts = Layout.of(table_of(160, 90, [support]), :middle(leaf_count)).posts
  posts.map(post => (post.column.center().x / cm, post.column.center().y / cm))
}

test "legs that travel move out by half of each leaf" {
  expect centers(legs(70, 35, travels: true), 0) == [(-70, -35), (-70, 35), (70, -35), (70, 35)]
  expect centers(legs(70, 35, travels: true), 1) == [(-95, -35), (-95, 35), (95, -35), (95, 35)]
}

test "fixed legs stay where they are" {
  expect centers(legs(70, 35), 3) == [(-70, -35), (-70, 35), (70, -35), (70, 35)]
}

test "a post on the joint has no twin, and no end to travel with" {
  expect centers(pedestals(0, 60, travels: true), 2) == [(0, 0)]
}

test "a support in one half travels with that end" {
  lone = Support { ..legs(70, 35, travels: true), along: :first, across: :second }
  expect centers(lone, 2) == [(-120, 35)]
}

test "with end leaves no leg travels, and the closed top lies toward the end that has fewer" {
  (way, left_legs, right_legs) = each(
    (Way.ends(0, 0), -70, 70),
    (Way.ends(2, 2), -70, 70),
    (Way.ends(0, 1), -95, 45),
    (Way.ends(3, 1), -20, 120),
  )

  posts = Layout.of(table_of(160, 90, [legs(70, 35, travels: true)]), way).posts
  expect posts.map(post => post.column.center().x / cm)
    == [left_legs, left_legs, right_legs, right_legs]
  expect posts.all(post => not post.travels)
}
