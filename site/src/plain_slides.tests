// A slow model of collisions, which slides a table open a little at a time and looks at each pair
// of posts. It shares no geometry with the code.
import random { Rng }
import ./design { Design, Halves, Support }
import ./samples { table_of }
import ./units { cm }

// This is fine enough for a table whose sizes are whole centimeters.
const slide_step = cm / 2

// A post's place on the closed table, and the fewest leaves that bring it into another.
pub data PlainPost { support: Int, x: Int, y: Int, hit_with: Int? = none }

fn mirrored(offset: Int, halves: Halves) -> List<Int> {
  if offset == 0 { return [0] }
  [-offset, offset].filter(at => halves == :both or (at < 0) == (halves == :first))
}

fn PlainPost.x_after(self, design: Design, slide: Int) -> Int {
  if design.supports[@support].travels { @x + @x.sign() * slide } else { @x }
}

fn overlap(design: Design, one: PlainPost, other: PlainPost, slide: Int) -> Bool {
  reach = design.supports[one.support].size / 2 + design.supports[other.support].size / 2
  along = one.x_after(design, slide) - other.x_after(design, slide)
  along.abs() < reach and (one.y - other.y).abs() < reach
}

pub fn slide_open(design: Design) -> List<PlainPost> {
  var posts = List<PlainPost>()
  for index, support in design.supports {
    for x in mirrored(support.x, support.along) {
      for y in mirrored(support.y, support.across) {
        posts.push(PlainPost { support: index, x, y })
      }
    }
  }

  // A top with end leaves doesn't slide at all.
  leaf_count = if design.leaves is :middle(count) { count } else { 0 }
  for step in 0..=leaf_count * design.leaf_width / 2 / slide_step {
    slide = step * slide_step
    for i in 0..posts.size {
      for j in 0..posts.size {
        if i != j and posts[i].hit_with is none and overlap(design, posts[i], posts[j], slide) {
          posts[i].hit_with = (2 * slide).ceil_div(design.leaf_width)
        }
      }
    }
  }

  posts
}

// Its sizes come from so few that posts often touch, or only just overlap.
pub fn crowded_table(edit rng: Rng) -> Design {
  var supports = List<Support>()
  for index in 0..rng.between(2, 3) {
    travels = rng.chance(if index == 0 { 0.9 } else { 0.25 })
    steps = if travels { rng.between(1, 12) } else { rng.between(8, 30) }
    supports.push(Support {
      kind: if rng.chance(0.7) { :leg } else { :pedestal },
      x: (if rng.chance(0.1) { rng.between(0, 3) } else { 3 * steps }) * cm,
      y: (if rng.chance(0.1) { rng.between(0, 3) } else { [24, 25, 30, 30][rng.below(4)] }) * cm,
      along: if rng.chance(0.7) { :both } else { Halves.all[rng.between(1, 2)] },
      across: if rng.chance(0.7) { :both } else { Halves.all[rng.between(1, 2)] },
      travels,
      size: [5, 6, 6, 7][rng.below(4)] * cm,
    })
  }

  leaf_width = [12, 18, 25, 60][rng.below(4)] * cm
  Design { ..table_of(200, 90, supports), leaves: :middle(rng.between(0, 6)), leaf_width }
}
