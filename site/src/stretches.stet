// The parts of the edge where a chair's knees miss every leg.
import ./design { Diner }
import ./layout { Layout }
import ./seating { knee_space, obstacle }
import ./units { cm }

// On a straight side, a leg blocks more than a knee width, so this can't step over one.
const probe_step = 2 * cm

// The positions from `first` to `last`, including both. It's empty if `last` is the smaller.
pub data Stretch { first: Int, last: Int }

pub fn Stretch.has(self, position: Int) -> Bool { @first <= position <= @last }

fn Stretch.without(self, cut: Stretch) -> List<Stretch> {
  before = Stretch { first: @first, last: min(@last, cut.first - 1) }
  after = Stretch { first: max(@first, cut.last + 1), last: @last }
  [before, after].filter(part => part.first <= part.last)
}

// The positions that are in one of the parts, and in none of the cuts.
pub fn without(parts: [Stretch], cuts: [Stretch]) -> List<Stretch> {
  var left = parts.filter(part => part.first <= part.last)
  for cut in cuts { left = left.flat_map(part => part.without(cut)) }
  left
}

// Where legs are in the way on a straight side. Each is probed by itself, so a gap between two of
// them is found even if knees only just fit.
pub fn blocked_on_side(layout: Layout, diner: Diner, whole: Stretch) -> List<Stretch> {
  if whole.last < whole.first { return [] }
  steps = (whole.last - whole.first).ceil_div(probe_step)
  probes = List.filled_by(steps + 1, i => min(whole.first + i * probe_step, whole.last))
  spaces = probes.map(position => knee_space(layout.outline, diner, position))

  layout.posts.flat_map(post => {
    column = obstacle(layout.outline, post)
    found = spaces.map(space => space.is_clear_of(column))
    blocked_parts(probes, found, position => {
      knee_space(layout.outline, diner, position).is_clear_of(column)
    })
  })
}

// `found` says which probes are clear. Where two neighbors differ, bisection finds the boundary.
fn blocked_parts(probes: [Int], found: [Bool], is_clear: fn(Int) -> Bool) -> List<Stretch> {
  var blocked = List<Stretch>(), first = probes[0]
  for i in 1..probes.size {
    if found[i] == found[i - 1] { continue }
    from = probes[i - 1]
    change = from + (probes[i] - from).partition_point(n => is_clear(from + n) == found[i - 1])
    if found[i] { blocked.push(Stretch { first, last: change - 1 }) } else { first = change }
  }

  if found.last() == false {
    blocked.push(Stretch { first, last: probes[probes.size - 1] })
  }

  blocked
}

// Puts each chair at the earliest clear position that's left, which fits as many as can be fitted.
pub fn pack(clear: [Stretch], limits: Stretch, elbow_width: Int) -> List<Int> {
  var seats = List<Int>(), next = limits.first
  for stretch in clear {
    next = max(next, stretch.first)
    while next <= min(stretch.last, limits.last) {
      seats.push(next)
      next += elbow_width
    }
  }

  seats
}
