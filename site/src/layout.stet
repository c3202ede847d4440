// The table as it stands with some number of leaves in it.
import ./design { Design, Kind, LeafCount, Support }
import ./geometry { Point, Rect }
import ./outline { Outline }

// One leg or pedestal. Knees meet its `column`, and it stands on its `foot`. `home` is its place
// while the table is closed.
pub data Post { support: Int, kind: Kind, home: Point, travels: Bool, column: Rect, foot: Rect }

pub data Layout { outline: Outline, posts: List<Post> }

// The top parts in the middle, and each end slides out by half the width of the leaves.
pub fn Layout.of(design: Design, leaves: LeafCount) -> Layout {
  claim result.outline.length == design.top.length + leaves * design.leaf_width
  claim result.outline.width == design.top.width and result.outline.ends == design.top.ends

  top = design.top
  gap = leaves * design.leaf_width
  var posts = List<Post>()
  for index, support in design.supports {
    for place in support.places() { posts.push(post_at(place, gap, support, index)) }
  }

  Layout { outline: Outline { ends: top.ends, length: top.length + gap, width: top.width }, posts }
}

// A post on the joint belongs to neither end, so it stays where it is.
fn opened(place: Point, travels: Bool, gap: Int) -> Point {
  if travels {
    Point { x: place.x + place.x.sign() * (gap / 2), y: place.y }
  } else {
    place
  }
}

fn post_at(home: Point, gap: Int, support: Support, index: Int) -> Post {
  place = opened(home, support.travels, gap)
  foot = match support.kind {
    // Most legs taper or stand on a glide, so only half of the thickness is trusted at the floor.
    :leg => Rect.around(place, support.size / 2, support.size / 2)
    :pedestal => Rect.around(place, support.base_length, support.base_width)
  }

  column = Rect.around(place, support.size, support.size)
  travels = support.travels and place.x != 0
  Post { support: index, kind: support.kind, home, travels, column, foot }
}
