// The rule for what counts as a seat. fitting.stet proposes chairs, and this file decides.
import ./design { Diner }
import ./geometry { Rect }
import ./knees { KneeSpace }
import ./layout { Layout, Post }
import ./outline { Outline }
import ./units { cm }

// How far a person's forearms and plate reach onto the top.
pub const place_depth = 30 * cm

// The spots on a round top are rounded to whole micrometers, so knees that just touch a leg can
// seem to be inside it. This many micrometers of each of the leg's faces are let off.
pub const round_top_allowance = 4

// Each seat is a position on the outline. Only this file can make a Seating.
pub type Seating {
  pub readonly layout: Layout,
  pub readonly diner: Diner,
  pub readonly seats: List<Int>,
}
  // No leg stands in anyone's knee space.
  claim every seat in @seats {
    every post in @layout.posts {
      knee_space(@layout.outline, @diner, seat).is_clear_of(obstacle(@layout.outline, post))
    }
  }
  // Any two people are a full elbow width apart, whichever way you go round the edge.
  claim every later in 0..@seats.size {
    every earlier in 0..later {
      @diner.elbow_width
        <= (@seats[later] - @seats[earlier]).abs()
        <= @layout.outline.perimeter() - @diner.elbow_width
    }
  }
  // On a square top, no place hangs over a corner, and no two people share one.
  claim every seat in @seats { is_on_top(@layout.outline, @diner, seat) }
  claim every later in 0..@seats.size {
    every earlier in 0..later {
      not places_overlap(@layout.outline, @diner, @seats[earlier], @seats[later])
    }
  }

// Takes each proposed seat in turn, and keeps it if it has room.
pub fn Seating.of(layout: Layout, diner: Diner, proposed: [Int]) -> Seating {
  claim result.layout == layout and result.diner == diner

  outline = layout.outline
  var seats = List<Int>()
  for seat in proposed {
    knees = knee_space(outline, diner, seat)
    if not layout.posts.all(post => knees.is_clear_of(obstacle(outline, post))) { continue }
    if not is_on_top(outline, diner, seat) { continue }
    if seats.all(other => are_apart(outline, diner, other, seat)) { seats.push(seat) }
  }

  Seating { layout, diner, seats }
}

pub fn knee_space(outline: Outline, diner: Diner, seat: Int) -> KneeSpace {
  KneeSpace { spot: outline.spot(seat), width: diner.knee_width, depth: diner.knee_depth }
}

// What knees have to miss.
pub fn obstacle(outline: Outline, post: Post) -> Rect {
  // It's the whole column, or on a round top all but its outer 0.004 mm.
  claim if outline.ends == :square { result == post.column }
  claim result.left <= post.column.left + 4 and result.right >= post.column.right - 4
  claim result.back <= post.column.back + 4 and result.front >= post.column.front - 4

  post.column.inset(if outline.ends == :round { round_top_allowance } else { 0 })
}

fn are_apart(outline: Outline, diner: Diner, one: Int, other: Int) -> Bool {
  gap = (other - one).abs()
  min(gap, outline.perimeter() - gap) >= diner.elbow_width
    and not places_overlap(outline, diner, one, other)
}

fn is_on_top(outline: Outline, diner: Diner, seat: Int) -> Bool {
  if outline.ends == :round { return true }
  place = square_place(outline, diner, seat)
  2 * max(-place.left, place.right) <= outline.length
    and 2 * max(-place.back, place.front) <= outline.width
}

// On a round end, places narrow like slices of a pie, so they never cross.
fn places_overlap(outline: Outline, diner: Diner, one: Int, other: Int) -> Bool {
  outline.ends == :square
    and square_place(outline, diner, one).overlaps(square_place(outline, diner, other))
}

// The part of a square top that belongs to a seat.
fn square_place(outline: Outline, diner: Diner, seat: Int) -> Rect {
  spot = outline.spot(seat)
  (x, y, half) = (spot.point.x, spot.point.y, diner.elbow_width / 2)
  if spot.facing.x == 0 {
    far = y + spot.facing.y.sign() * place_depth
    Rect { left: x - half, back: min(y, far), right: x + half, front: max(y, far) }
  } else {
    far = x + spot.facing.x.sign() * place_depth
    Rect { left: min(x, far), back: y - half, right: max(x, far), front: y + half }
  }
}
