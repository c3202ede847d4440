// The table as it stands with some number of leaves in it.
import ./design { Design, Kind, Leaves, Support }
import ./geometry { Point, Rect }
import ./outline { Outline }

// One leg or pedestal. Knees meet its `column`, and it stands on its `foot`. `home` is its place
// while the table is closed.
pub data Post { support: Int, kind: Kind, home: Point, travels: Bool, column: Rect, foot: Rect }
  where column.left < column.right and column.back < column.front

pub data Layout { outline: Outline, posts: List<Post> }

// The top parts in the middle, and each end slides out by half the width of the leaves.
pub fn Layout.of(design: Design, leaves: Leaves) -> Layout {
  claim result.outline.length == design.top.length + leaves.count() * design.leaf_width
  claim result.outline.width == design.top.width and result.outline.ends == design.top.ends

  claim result.posts.size >= 1

  // No leg is forgotten, so none can be in someone's knees unseen.
  claim every support in design.supports {
    every x: Int {
      every y: Int {
        if support.stands_at(x, y) {
          any post in result.posts {
            is_post_of(post, support, x, y, leaves.count() * design.leaf_width)
          }
        }
      }
    }
  }

  // No leg is made up, so the table never leans on a foot that it hasn't got.
  claim every post in result.posts {
    0 <= post.support < design.supports.size
      and design.supports[post.support].stands_at(post.home.x, post.home.y)
      and is_post_of(
        post,
        design.supports[post.support],
        post.home.x,
        post.home.y,
        leaves.count() * design.leaf_width,
      )
  }

  top = design.top
  gap = leaves.count() * design.leaf_width
  var posts = List<Post>()
  for index, support in design.supports {
    for place in support.places() { posts.push(post_at(place, gap, support, index)) }
  }

  Layout { outline: Outline { ends: top.ends, length: top.length + gap, width: top.width }, posts }
}

// Whether this is the support's post from (x, y), once the ends are `gap` apart.
spec fn is_post_of(post: Post, support: Support, x: Int, y: Int, gap: Int) -> Bool {
  moved = if not support.travels or x == 0 { x } else if x < 0 { x - gap / 2 } else { x + gap / 2 }
  post.kind == support.kind
    and post.travels == (support.travels and x != 0)
    and is_centered(post.column, moved, y, support.size, support.size)
    and match support.kind {
      :leg => is_centered(post.foot, moved, y, support.size / 2, support.size / 2)
      :pedestal => is_centered(post.foot, moved, y, support.base_length, support.base_width)
    }
}

// An odd size puts the middle out by a half.
spec fn is_centered(rect: Rect, x: Int, y: Int, length: Int, width: Int) -> Bool {
  rect.right - rect.left == length
    and rect.front - rect.back == width
    and 0 <= rect.left + rect.right - 2 * x <= 1
    and 0 <= rect.back + rect.front - 2 * y <= 1
}

// A post on the joint belongs to neither end, so it stays where it is.
fn opened(place: Point, travels: Bool, gap: Int) -> Point {
  if travels {
    Point { x: place.x + place.x.sign() * (gap / 2), y: place.y }
  } else {
    place
  }
}

fn post_at(home: Point, gap: Int, support: Support, index: Int) -> Post {
  place = opened(home, support.travels, gap)
  foot = match support.kind {
    // Most legs taper or stand on a glide, so only half of the thickness is trusted at the floor.
    :leg => Rect.around(place, support.size / 2, support.size / 2)
    :pedestal => Rect.around(place, support.base_length, support.base_width)
  }

  column = Rect.around(place, support.size, support.size)
  travels = support.travels and place.x != 0
  Post { support: index, kind: support.kind, home, travels, column, foot }
}
