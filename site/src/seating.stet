// The rule for what counts as a seat. fitting.stet proposes chairs, and this file decides.
import ./design { Diner }
import ./geometry { Rect }
import ./knees { KneeSpace }
import ./layout { Layout, Post }
import ./outline { Outline }
import ./square_rule { crowds, has_room, leaves_none_out, place_of }
import ./units { cm, micrometer }

// How far a person's forearms and plate reach onto the top.
pub const place_depth = 30 * cm

// The spots on a round top are rounded, so knees that just touch a leg can seem to be inside it.
// This much of each of the leg's faces is let off.
pub const round_top_allowance = 4 * micrometer

// Each seat is a position on the outline. Only this file can make a Seating.
pub type Seating {
  pub readonly layout: Layout,
  pub readonly diner: Diner,
  pub readonly seats: List<Int>,
}
  // No leg stands in anyone's knee space.
  claim every seat in @seats {
    every post in @layout.posts {
      knee_space(@layout.outline, @diner, seat).is_clear_of(obstacle(@layout.outline, post))
    }
  }
  // Any two people are a full elbow width apart, whichever way you go round the edge.
  claim every later in 0..@seats.size {
    every earlier in 0..later {
      @diner.elbow_width
        <= (@seats[later] - @seats[earlier]).abs()
        <= @layout.outline.perimeter() - @diner.elbow_width
    }
  }
  // On a square top the whole rule is stated again, without any of the code's geometry. Every place
  // is on the top, no leg is in anyone's knees, and no two people share any of the top.
  claim if @layout.outline.ends == :square {
    every seat in @seats { has_room(@layout, @diner, seat) }
  }
  claim if @layout.outline.ends == :square {
    every later in 0..@seats.size {
      every earlier in 0..later {
        not place_of(@layout.outline, @diner, @seats[earlier])
          .meets(place_of(@layout.outline, @diner, @seats[later]))
      }
    }
  }

// Takes each proposed seat in turn, and keeps it if it has room.
pub fn Seating.of(layout: Layout, diner: Diner, proposed: [Int]) -> Seating {
  claim result.layout == layout and result.diner == diner

  // On a square top, a seat that has room is only turned down for someone who's counted.
  claim if layout.outline.ends == :square { leaves_none_out(layout, diner, proposed, result.seats) }

  outline = layout.outline
  var seats = List<Int>()
  for seat in proposed {
    if not fits(layout, diner, seat) { continue }
    if seats.all(other => are_apart(outline, diner, other, seat)) { seats.push(seat) }
  }

  Seating { layout, diner, seats }
}

pub fn knee_space(outline: Outline, diner: Diner, seat: Int) -> KneeSpace {
  claim result.spot == outline.spot(seat)
  claim result.width == diner.knee_width and result.depth == diner.knee_depth

  KneeSpace { spot: outline.spot(seat), width: diner.knee_width, depth: diner.knee_depth }
}

// What knees have to miss.
pub fn obstacle(outline: Outline, post: Post) -> Rect {
  // It's the whole column, or on a round top all but its outer 0.004 mm.
  claim if outline.ends == :square { result == post.column }
  claim result.left <= post.column.left + 80 and result.right >= post.column.right - 80
  claim result.back <= post.column.back + 80 and result.front >= post.column.front - 80

  post.column.inset(if outline.ends == :round { round_top_allowance } else { 0 })
}

fn fits(layout: Layout, diner: Diner, seat: Int) -> Bool {
  claim if layout.outline.ends == :square { result == has_room(layout, diner, seat) }

  knees = knee_space(layout.outline, diner, seat)
  layout.posts.all(post => knees.is_clear_of(obstacle(layout.outline, post)))
    and is_on_top(layout.outline, diner, seat)
}

fn are_apart(outline: Outline, diner: Diner, one: Int, other: Int) -> Bool {
  claim if outline.ends == :square { result == not crowds(outline, diner, one, other) }

  gap = (other - one).abs()
  min(gap, outline.perimeter() - gap) >= diner.elbow_width
    and not places_overlap(outline, diner, one, other)
}

fn is_on_top(outline: Outline, diner: Diner, seat: Int) -> Bool {
  if outline.ends == :round { return true }
  place = square_place(outline, diner, seat)
  2 * max(-place.left, place.right) <= outline.length
    and 2 * max(-place.back, place.front) <= outline.width
}

// On a round end, places narrow like slices of a pie, so they never cross.
fn places_overlap(outline: Outline, diner: Diner, one: Int, other: Int) -> Bool {
  outline.ends == :square
    and square_place(outline, diner, one).overlaps(square_place(outline, diner, other))
}

// The part of a square top that belongs to a seat.
fn square_place(outline: Outline, diner: Diner, seat: Int) -> Rect {
  spot = outline.spot(seat)
  (x, y, half) = (spot.point.x, spot.point.y, diner.elbow_width / 2)
  if spot.facing.x == 0 {
    far = y + spot.facing.y.sign() * place_depth
    Rect { left: x - half, back: min(y, far), right: x + half, front: max(y, far) }
  } else {
    far = x + spot.facing.x.sign() * place_depth
    Rect { left: min(x, far), back: y - half, right: max(x, far), front: y + half }
  }
}
