// What dragging each part of the plan does to the design.
import ./design { Design, Halves, Support }
import ./edits
import ./geometry { Point, Rect }
import ./layout { Post }
import ./limits

// `home` is where the held post stands while the table is closed, and `leaf_count` is how many
// leaves show. `side` is -1 for the outer edge of the left end's leaves, and otherwise 1.
pub type Grip = post(support: Int, home: Point) | length | width | leaf(leaf_count: Int, side: Int)

// The post that a press is on, or else the one whose edge is nearest to it.
pub fn nearest_post(posts: [Post], press: Point) -> Post? {
  claim (result is none) == posts.is_empty()
  claim if result is some(held) {
    posts.has(held) and every post in posts {
      if post.column.contains(press) { held.column.contains(press) }
    }
  }

  posts.min_by(post => squared_gap(post.column, press))
}

fn squared_gap(rect: Rect, point: Point) -> Int {
  claim result >= 0 and (result == 0) == rect.contains(point)

  along = point.x - point.x.clamp(rect.left, rect.right)
  across = point.y - point.y.clamp(rect.back, rect.front)
  along * along + across * across
}

// `distance` is measured from where the drag began, and `design` is as it was then.
pub fn dragged(take design: Design, grip: Grip, distance: Point, step: Int) -> Design {
  // A press that wobbles a little isn't a drag.
  if max(distance.x.abs(), distance.y.abs()) < step { return design }

  var changed = design
  top = changed.top

  // The table stays centered, so a size changes by twice as much as its grip moves.
  match grip {
    :length => edits.set_length(edit changed, slide(top.length, 2 * distance.x, step))
    :width => edits.set_width(edit changed, slide(top.width, 2 * distance.y, step))
    :leaf(leaf_count, side) => {
      changed.leaf_width =
        limits.leaf_width.clamp(slide(changed.leaf_width, 2 * side * distance.x / leaf_count, step))
    }
    :post(support, home) => {
      Support { along, across, size, .. } = changed.supports[support]
      x = slide_post(home.x, distance.x, step, along, size)
      y = slide_post(home.y, distance.y, step, across, size)
      edits.move_support(edit changed, support, Point { x, y })
    }
  }

  changed
}

// Where an arrow key takes a post. Each part of `direction` is -1, 0 or 1.
pub fn nudged(home: Point, support: Support, direction: Point, step: Int) -> Point {
  Point {
    x: nudge(home.x, direction.x, step, support.along, support.size),
    y: nudge(home.y, direction.y, step, support.across, support.size),
  }
}

fn nudge(offset: Int, direction: Int, step: Int, halves: Halves, size: Int) -> Int {
  if offset == 0 and halves == :both { return direction * (size / 2).round_up(step) }
  slide_post(offset, direction * step, step, halves, size)
}

// A size that moves lands on a whole step, and one that hardly moves is left as it was typed.
fn slide(amount: Int, distance: Int, step: Int) -> Int {
  if distance.abs() < step { amount } else { (amount + distance + step / 2).round_down(step) }
}

// A post that would run into its mirror image joins it, on the line between them.
fn slide_post(offset: Int, distance: Int, step: Int, halves: Halves, size: Int) -> Int {
  require step > 0
  claim if distance == 0 { result == offset }

  // One that has no mirror image goes the way that it's sent, and to within half a step of there.
  claim if halves != :both and distance.abs() >= step {
    (result > offset) == (distance > 0) and 2 * (result - offset - distance).abs() <= step
  }

  moved = slide(offset, distance, step)
  if halves == :both and moved != offset and moved.abs() < size / 2 { 0 } else { moved }
}
