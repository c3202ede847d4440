// On a symmetrical table, mirrored ways such as (0 left, 1 right) and (1 left, 0 right) have to tie
// to the gram. Two things would otherwise favor one end, and both are made up for here: the
// rounding of a foot, for layout, and the weighing of the posts, for weight.
import ./geometry { Point, Rect }
import ./layout { Layout, Post }

// The foot of a 2.125 in leg is an odd number of tenths of a micrometer, and reaches a hair farther
// to the right. That can be worth a gram, so it's turned round if the left end has more leaves.
// `middle` is the layout's.
pub fn turn_foot(foot: Rect, post_x: Int, middle: Int) -> Rect {
  if middle > 0 { foot.mirrored(post_x) } else { foot }
}

// The x at which all the posts are weighed, or none if each is weighed where it stands. Only the
// first of two overlapping posts is weighed, and sums are rounded. So when one end has more leaves,
// a symmetrical table's posts are weighed at the middle of the closed top.
pub fn shared_weighing_x(layout: Layout) -> Int? {
  if layout.middle != 0 and is_symmetrical(layout.posts) { layout.middle } else { none }
}

// Whether each column has a twin, as far toward the other end.
fn is_symmetrical(posts: [Post]) -> Bool {
  posts.all(post => {
    opposite = Point { x: -post.home.x, y: post.home.y }
    posts.any(twin => twin.home == opposite and twin.column.length() == post.column.length())
  })
}
