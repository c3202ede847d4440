// Finds legs and columns that run into each other, while the table is closed or as it slides open.
// Lengths are doubled here, so that nothing has to be halved.
import ./design { Design, Support }
import ./geometry { Point }

// Returns 0 if posts overlap while the table is closed, and none if they never do.
pub fn fewest_leaves_blocked(design: Design) -> Int? {
  claim (result is none) == opens_freely(design, design.leaves.in_middle())
  claim if result is some(leaf_count) {
    0 <= leaf_count <= design.leaves.in_middle()
      and not opens_freely(design, leaf_count)
      and opens_freely(design, leaf_count - 1)
  }

  // With end leaves nothing slides, so posts only collide if they overlap where they stand.
  claim if design.leaves is :ends(_, _) { (result is none) == opens_freely(design, 0) }

  for leaf_count in 0..=design.leaves.in_middle() {
    for index in 0..design.supports.size {
      if support_collides(design, index, leaf_count) { return leaf_count }
    }
  }

  none
}

// Whether any post of a support hits another on the way to this many leaves.
pub fn support_collides(design: Design, index: Int, leaf_count: Int) -> Bool {
  require 0 <= index < design.supports.size and leaf_count >= 0
  claim result == any home: Point { is_hit(design, index, home, leaf_count) }

  design.supports[index].places().any(home => post_collides(design, index, home, leaf_count))
}

// The same for just one of its posts, which stands at `home` while the table is closed.
pub fn post_collides(design: Design, index: Int, home: Point, leaf_count: Int) -> Bool {
  require 0 <= index < design.supports.size and leaf_count >= 0
  claim if design.supports[index].stands_at(home.x, home.y) {
    result == is_hit(design, index, home, leaf_count)
  }

  support = design.supports[index]
  for other_index, other in design.supports {
    for place in other.places() {
      if other_index == index and place == home { continue }
      if ever_overlap(support, home, other, place, leaf_count * design.leaf_width) { return true }
    }
  }

  false
}

// The distance between two posts changes steadily, so it passes through everything between what it
// is when the table is closed and when the ends are `widest` apart.
fn ever_overlap(one: Support, at: Point, other: Support, other_at: Point, widest: Int) -> Bool {
  require widest >= 0
  claim result == any gap in 0..=widest { overlap_at(one, at, other, other_at, gap) }

  reach = one.size + other.size
  closed = 2 * (at.x - other_at.x)
  open = closed + travel(one, at, widest) - travel(other, other_at, widest)
  is_in_line = 2 * (at.y - other_at.y).abs() < reach
  meets = is_in_line and min(closed, open) < reach and max(closed, open) > -reach

  // If they meet, it's while the table is closed, or else where they come nearest.
  prove if meets {
    overlap_at(one, at, other, other_at, 0)
      or overlap_at(one, at, other, other_at, min(closed.abs(), widest))
  }

  meets
}

fn travel(support: Support, home: Point, gap: Int) -> Int {
  if support.travels { home.x.sign() * gap } else { 0 }
}

// Whether no two posts overlap at any point from closed to having room for this many leaves.
pub spec fn opens_freely(design: Design, leaf_count: Int) -> Bool {
  every index in 0..design.supports.size {
    every home: Point { not is_hit(design, index, home, leaf_count) }
  }
}

// Whether the support has a post at `home`, which overlaps a different post at some point.
pub spec fn is_hit(design: Design, index: Int, home: Point, leaf_count: Int) -> Bool {
  design.supports[index].stands_at(home.x, home.y) and any other_index, other in design.supports {
    any place: Point {
      other.stands_at(place.x, place.y)
        and (other_index != index or place != home)
        and any gap in 0..=leaf_count * design.leaf_width {
          overlap_at(design.supports[index], home, other, place, gap)
        }
    }
  }
}

// Whether two posts share some floor while the ends are `gap` apart. Touching doesn't count.
spec fn overlap_at(one: Support, at: Point, other: Support, other_at: Point, gap: Int) -> Bool {
  (x, other_x) = (twice_x(one, at.x, gap), twice_x(other, other_at.x, gap))
  x - one.size < other_x + other.size
    and other_x - other.size < x + one.size
    and 2 * at.y - one.size < 2 * other_at.y + other.size
    and 2 * other_at.y - other.size < 2 * at.y + one.size
}

spec fn twice_x(support: Support, x: Int, gap: Int) -> Int {
  if not support.travels or x == 0 { 2 * x } else if x < 0 { 2 * x - gap } else { 2 * x + gap }
}
