// What room a seat needs at a square top, for the claims in seating.stet. This calls none of the
// code that it judges, and repeats its numbers on purpose, so that one slip can't change both.
// Lengths are twentieths of a micrometer. Half of an odd one is rounded, but no such size can be
// typed.
import ./design { Diner }
import ./geometry { Rect }
import ./layout { Layout }
import ./outline { Outline }

pub spec data Area { left: Int, back: Int, right: Int, front: Int }

// Areas that only touch don't meet.
pub spec fn Area.meets(self, other: Area) -> Bool {
  @left < other.right and other.left < @right and @back < other.front and other.back < @front
}

spec fn area_of(rect: Rect) -> Area {
  Area { left: rect.left, back: rect.back, right: rect.right, front: rect.front }
}

// What lies in front of a seat, reaching `half` to each side of it and `depth` in from the edge.
spec fn in_front_of(top: Outline, seat: Int, half: Int, depth: Int) -> Area {
  (end, side) = (top.length / 2, top.width / 2)
  at = seat.floor_mod(2 * (top.length + top.width))
  if at < top.length {
    x = at - end
    Area { left: x - half, back: -side, right: x + half, front: depth - side }
  } else if at < top.length + top.width {
    y = at - top.length - side
    Area { left: end - depth, back: y - half, right: end, front: y + half }
  } else if at < 2 * top.length + top.width {
    x = end - (at - top.length - top.width)
    Area { left: x - half, back: side - depth, right: x + half, front: side }
  } else {
    y = side - (at - 2 * top.length - top.width)
    Area { left: -end, back: y - half, right: depth - end, front: y + half }
  }
}

// A place is a full elbow width across, and 30 cm deep.
pub spec fn place_of(top: Outline, diner: Diner, seat: Int) -> Area {
  in_front_of(top, seat, diner.elbow_width / 2, 6_000_000)
}

// Whether someone could sit here if nobody else did.
pub spec fn has_room(layout: Layout, diner: Diner, seat: Int) -> Bool {
  top = layout.outline
  place = place_of(top, diner, seat)
  knees = in_front_of(top, seat, (diner.knee_width + 1) / 2, diner.knee_depth)
  -top.length <= 2 * place.left
    and 2 * place.right <= top.length
    and -top.width <= 2 * place.back
    and 2 * place.front <= top.width
    and every post in layout.posts { not knees.meets(area_of(post.column)) }
}

// Whether each proposed seat that has room is counted, or else is too near one that is.
pub spec fn leaves_none_out(layout: Layout, diner: Diner, proposed: [Int], counted: [Int]) -> Bool {
  every seat in proposed {
    if has_room(layout, diner, seat) {
      any other in counted { crowds(layout.outline, diner, other, seat) }
    }
  }
}

// Whether two people would be short of elbow room, or would share some of the top.
pub spec fn crowds(top: Outline, diner: Diner, one: Int, other: Int) -> Bool {
  gap = (other - one).abs()
  gap < diner.elbow_width
    or 2 * (top.length + top.width) - gap < diner.elbow_width
    or place_of(top, diner, one).meets(place_of(top, diner, other))
}
