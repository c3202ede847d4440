// Changes to a design in which one part has to follow another.
import ./design { Design, Ends, Halves, Kind, PostSize, Support, Top, max_supports }
import ./geometry { Point, nearest }
import ./limits
import ./outline { Outline }
import ./standing { is_on }
import ./units { cm }

// A round-ended top can't be wider than it's long, so the other size gives way.
pub fn set_length(edit design: Design, wanted: Int) {
  length = limits.top_length.clamp(wanted)
  top = design.top
  width = if top.ends == :round { min(top.width, length) } else { top.width }
  set_top(edit design, Top { ends: top.ends, length, width })
}

pub fn set_width(edit design: Design, wanted: Int) {
  width = limits.top_width.clamp(wanted)
  top = design.top
  length = if top.ends == :round { max(top.length, width) } else { top.length }
  set_top(edit design, Top { ends: top.ends, length, width })
}

// End leaves need square ends, so round ones put the leaves in the middle.
pub fn set_ends(edit design: Design, ends: Ends) {
  if ends == :round { put_leaves_in_middle(edit design) }
  top = design.top
  length = if ends == :round { max(top.length, top.width) } else { top.length }
  set_top(edit design, Top { ends, length, width: top.width })
}

pub fn put_leaves_in_middle(edit design: Design) {
  claim design == Design { ..old design, leaves: :middle(old design.leaves.count()) }

  design.leaves = :middle(design.leaves.count())
}

// Shares middle leaves evenly, and any odd one goes right. Leaves that are at the ends stay put.
pub fn put_leaves_at_ends(edit design: Design) {
  require design.top.ends == :square
  claim design == Design { ..old design, leaves: design.leaves }
  claim match old design.leaves {
    :middle(count) =>
      design.leaves is :ends(left, right) and left + right == count and 0 <= right - left <= 1
    :ends(_, _) => design.leaves == old design.leaves
  }

  if design.leaves is :middle(count) { design.leaves = :ends(count / 2, count - count / 2) }
}

fn set_top(edit design: Design, top: Top) {
  for edit support in design.supports {
    x = follow_edge(support.x, design.top.length, top.length)
    y = follow_edge(support.y, design.top.width, top.width)
    (support.x, support.y) = under(top, support.size, x, y)
  }

  design.top = top
}

// A post that's nearer the edge than the middle keeps its distance from the edge.
fn follow_edge(offset: Int, old_span: Int, new_span: Int) -> Int {
  if offset <= old_span / 4 { return offset }
  max(offset + (new_span - old_span) / 2, new_span / 4)
}

// Puts one of a support's posts as near to a place on the closed table as it can go.
pub fn move_support(edit design: Design, index: Int, to: Point) {
  edit support = design.supports[index]
  (support.x, support.y) = under(design.top, support.size, to.x.abs(), to.y.abs())
  support.along = half_at(to.x, support.along)
  support.across = half_at(to.y, support.across)
}

fn half_at(coordinate: Int, was: Halves) -> Halves {
  if was == :both or coordinate == 0 { was } else if coordinate < 0 { :first } else { :second }
}

// Pulls in any post that sticks out from under the top.
pub fn tuck_in(edit design: Design) {
  claim every support in design.supports { is_tucked_in(design.top, support) }

  // A support that was under the top already doesn't move.
  claim design.top == old design.top and design.supports.size == old design.supports.size
  claim every i, support in old design.supports {
    if is_tucked_in(design.top, support) { design.supports[i] == support }
  }

  for edit support in design.supports {
    (support.x, support.y) = under(design.top, support.size, support.x, support.y)
  }
}

// Whether the outermost corner of a support's posts is under the closed top.
spec fn is_tucked_in(top: Top, support: Support) -> Bool {
  corner = Point { x: support.x + support.size / 2, y: support.y + support.size / 2 }
  is_on(Outline { ends: top.ends, length: top.length, width: top.width }, corner)
}

// Whether the whole of a post is under the top, at these offsets from the middle.
pub fn is_under(top: Top, size: Int, x: Int, y: Int) -> Bool {
  (out_x, out_y) = (x + size / 2, y + size / 2)
  radius = top.width / 2
  if top.ends == :square { return out_x <= top.length / 2 and out_y <= radius }
  past = max(out_x - (top.length - top.width) / 2, 0)
  past * past + out_y * out_y <= radius * radius
}

// The offsets that are nearest to `x` and `y`, and leave the whole post under the top.
fn under(top: Top, size: PostSize, x: Int, y: Int) -> (Int, Int) {
  claim is_under(top, size, result.0, result.1)
  claim if is_under(top, size, x, y) { result == (x, y) }

  if is_under(top, size, x, y) { return (x, y) }
  half = size / 2
  if top.ends == :square {
    return (min(x, top.length / 2 - half), min(y, top.width / 2 - half))
  }

  // The post's outer corner, as it's seen from the center of the round end.
  center = (top.length - top.width) / 2
  radius = top.width / 2
  (out_x, out_y) = (max(x + half - center, 0), y + half)
  distance = F64(out_x).hypot(F64(out_y))
  pulled_y = nearest(F64(out_y) * F64(radius) / distance)
  corner_y = pulled_y.clamp(half, half_chord(radius, max(half - center, 0)))
  (min(x, center + half_chord(radius, corner_y) - half), corner_y - half)
}

fn half_chord(radius: Int, offset: Int) -> Int { (radius * radius - offset * offset).isqrt() }

// The first legs go near the corners, and later ones go between them.
pub fn add_support(edit design: Design, kind: Kind) {
  if design.supports.size == max_supports { return }
  top = design.top
  percent = if top.ends == :round { 28 } else { 40 }
  x = (top.length * percent / 100).round_down(cm)
  y = if kind == :leg { (top.width * percent / 100).round_down(cm) } else { 0 }
  choices = if kind == :leg { [x, 0, x / 2, x / 4] } else { [0, x * 3 / 4, x, x / 2] }
  size = if kind == :leg { 7 * cm } else { 16 * cm }
  free = choices.first_where(choice => {
    design.supports.all(
      other => max((other.x - choice).abs(), (other.y - y).abs()) >= (other.size + size) / 2
    )
  })

  design.supports.push(Support { kind, x: free else 0, y, size })
  tuck_in(edit design)
}

// The last support stays, since a top has to stand on something.
pub fn remove_support(edit design: Design, index: Int) {
  if design.supports.size > 1 { _ = design.supports.remove(index) }
}
