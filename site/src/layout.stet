// The table as it stands with some of its leaves in it, or on its ends.
import ./design { Design, Kind, LeafWidth, Support, Way }
import ./earlier_loads
import ./geometry { Point, Rect }
import ./mirrored_ways
import ./outline { Outline }
import ./units { tenth_micrometer }

// One leg or pedestal. Knees meet its `column`, and it stands on its `foot`. `home` is its place
// while the table is closed.
pub data Post { support: Int, kind: Kind, home: Point, travels: Bool, column: Rect, foot: Rect }
  where column.left < column.right and column.back < column.front

// `middle` is the x of the closed top's middle, which is off center if one end has more leaves.
pub data Layout { outline: Outline, posts: List<Post>, middle: Int = 0 }

// For middle leaves the top parts, and each end slides out by half their width. For end leaves
// nothing moves.
pub fn Layout.of(design: Design, way: Way) -> Layout {
  claim result.outline.length == design.top.length + way.count() * design.leaf_width
  claim result.outline.width == design.top.width and result.outline.ends == design.top.ends
  claim result.middle == closed_middle(way, design.leaf_width)

  claim result.posts.size >= 1

  // No leg is forgotten, so none can be in someone's knees unseen.
  claim every support in design.supports {
    every x: Int {
      every y: Int {
        if support.stands_at(x, y) {
          any post in result.posts { is_post_of(post, support, x, y, way, design.leaf_width) }
        }
      }
    }
  }

  // No leg is made up, so the table never leans on a foot that it hasn't got.
  claim every post in result.posts {
    0 <= post.support < design.supports.size
      and design.supports[post.support].stands_at(post.home.x, post.home.y)
      and is_post_of(
        post,
        design.supports[post.support],
        post.home.x,
        post.home.y,
        way,
        design.leaf_width,
      )
  }

  top = design.top
  length = top.length + way.count() * design.leaf_width
  var posts = List<Post>()
  for index, support in design.supports {
    for home in support.places() {
      posts.push(post_at(home, way, design.leaf_width, support, index))
    }
  }

  middle = middle_of(way, design.leaf_width)
  Layout { outline: Outline { ends: top.ends, length, width: top.width }, posts, middle }
}

fn middle_of(way: Way, leaf_width: LeafWidth) -> Int {
  if way is :ends(left, right) { (left - right) * leaf_width / 2 } else { 0 }
}

// Each leaf on one end leaves the closed top half its width nearer the other.
spec fn closed_middle(way: Way, leaf_width: Int) -> Int {
  match way {
    :middle(_) => 0
    :ends(left, right) => (left * leaf_width - right * leaf_width) / 2
  }
}

// Whether this is the support's post from (x, y), once the leaves are in that way.
spec fn is_post_of(
  post: Post,
  support: Support,
  x: Int,
  y: Int,
  way: Way,
  leaf_width: Int,
) -> Bool {
  moved = match way {
    :middle(count) => {
      gap = count * leaf_width
      if not support.travels or x == 0 { x } else if x < 0 { x - gap / 2 } else { x + gap / 2 }
    }
    :ends(_, _) => x + closed_middle(way, leaf_width)
  }

  place = Point { x: moved, y }

  // A foot is turned round if the left end has more leaves, so that mirrored ways tie.
  side = if closed_middle(way, leaf_width) > 0 { -1 } else { 1 }
  post.kind == support.kind
    and post.travels == (support.travels and x != 0 and way is :middle(_))
    and has_size(post.column, support.size, support.size)
    and is_centered(post.column, place, Rounding {})
    and match support.kind {
      :leg => {
        // It's whole tenths of a micrometer, so that earlier links keep their loads.
        half = support.size / 2 / tenth_micrometer * tenth_micrometer
        has_size(post.foot, half, half)
          and is_centered(post.foot, place, Rounding { step: tenth_micrometer, side })
      }
      :pedestal => has_size(post.foot, support.base_length, support.base_width)
        and is_centered(post.foot, place, Rounding { side })
    }
}

spec fn has_size(rect: Rect, length: Int, width: Int) -> Bool {
  rect.right - rect.left == length and rect.front - rect.back == width
}

// A size that's an odd number of steps puts the middle out by half of one. That's to the right if
// `side` is 1, or to the left if it's -1. Unless they're given, it's the finest step, to the right.
data Rounding { step: Int = 1, side: Int = 1 }

spec fn is_centered(rect: Rect, place: Point, rounding: Rounding) -> Bool {
  0 <= rounding.side * (rect.left + rect.right - 2 * place.x) <= rounding.step
    and 0 <= rect.back + rect.front - 2 * place.y <= rounding.step
}

fn post_at(home: Point, way: Way, leaf_width: LeafWidth, support: Support, index: Int) -> Post {
  claim result.support == index and result.home == home
  claim if support.stands_at(home.x, home.y) {
    is_post_of(result, support, home.x, home.y, way, leaf_width)
  }

  middle = middle_of(way, leaf_width)
  travels = support.travels_with(way)
  slide = if travels { home.x.sign() * (way.count() * leaf_width / 2) } else { 0 }
  place = Point { x: middle + home.x + slide, y: home.y }
  unturned_foot = match support.kind {
    :leg => foot_of_leg(place, support.size)
    :pedestal => Rect.around(place, support.base_length, support.base_width)
  }

  foot = mirrored_ways.turn_foot(unturned_foot, place.x, middle)
  column = Rect.around(place, support.size, support.size)
  Post { support: index, kind: support.kind, home, travels, column, foot }
}

// Most legs taper or stand on a glide, so only half of the thickness is trusted at the floor. The
// table tips about its feet, so a finer foot would change the loads of earlier links.
fn foot_of_leg(place: Point, thickness: Int) -> Rect {
  size = earlier_loads.round_down(thickness / 2)
  reach = earlier_loads.round_down(size / 2)
  (left, back) = (place.x - reach, place.y - reach)
  Rect { left, back, right: left + size, front: back + size }
}
