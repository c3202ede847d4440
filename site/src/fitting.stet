// Finds as many seats as it can, and then shares out the spare room between them. Whatever it
// proposes is judged by `Seating.of`, so a mistake here could lose a seat but never add a bad one.
import ./curves { clear_lap }
import ./design { Diner }
import ./layout { Layout }
import ./seating { Seating, place_depth }
import ./stretches { Stretch, blocked_on_side, pack, without }

const easing_rounds = 80

pub fn fit_chairs(layout: Layout, diner: Diner) -> Seating {
  claim result.layout == layout and result.diner == diner

  proposed = match layout.outline.ends {
    :square => along_four_sides(layout, diner)
    :round => round_the_ring(layout, diner)
  }

  Seating.of(layout, diner, proposed)
}

// One side of a square top. `limits` has the positions where no elbow is past a corner.
data Side { limits: Stretch, clear: List<Stretch> }

// Each corner can go to only one of the sides that meet there, so this tries all 16 choices.
fn along_four_sides(layout: Layout, diner: Diner) -> List<Int> {
  elbow = diner.elbow_width
  sides = List.filled_by(4, index => side_of(layout, diner, index))
  choices = List.filled_by(16, corners => share_corners(sides, corners))
  best = choices.max_by(choice => merit(choice, elbow)) else panic("there are 16 choices")
  best.flat_map(side => side.seats(elbow))
}

fn side_of(layout: Layout, diner: Diner, index: Int) -> Side {
  (length, width) = (layout.outline.length, layout.outline.width)
  corners = [0, length, length + width, 2 * length + width, 2 * (length + width)]
  half = diner.elbow_width.ceil_div(2)
  limits = Stretch { first: corners[index] + half, last: corners[index + 1] - half }
  Side { limits, clear: without([limits], blocked_on_side(layout, diner, limits)) }
}

// Bit n of `corners` is set if side n gives up the corner where it starts.
fn share_corners(sides: [Side], corners: Int) -> List<Side> {
  List.filled_by(4, index => {
    var limits = sides[index].limits
    if (corners >> index) & 1 == 1 { limits.first += place_depth }
    if (corners >> ((index + 1) % 4)) & 1 == 0 { limits.last -= place_depth }
    Side { limits, clear: sides[index].clear }
  })
}

// The most seats wins. Ties go to matching opposite sides, then to pushing the fewest chairs off
// center, and then to using more sides.
fn merit(sides: [Side], elbow: Int) -> (Int, Int, Int, Int) {
  counts = sides.map(side => Int(pack(side.clear, side.limits, elbow).size))
  mismatch = (counts[0] - counts[2]).abs() + (counts[1] - counts[3]).abs()
  shift = List.filled_by(4, index => counts[index] * sides[index].shift()).sum()
  (counts.sum(), -mismatch, -shift, counts.count(count => count > 0))
}

// How much more of the clear room the limits cut from one end of the side than from the other.
fn Side.shift(self) -> Int {
  (some(head), some(tail)) = (@clear.first(), @clear.last()) else return 0
  (max(@limits.first - head.first, 0) - max(tail.last - @limits.last, 0)).abs()
}

fn Side.seats(self, elbow: Int) -> List<Int> {
  packed = pack(@clear, @limits, elbow)
  first = packed.first() else return []
  tail = @clear.last_where(part => part.first <= @limits.last) else panic("a seat was clear")
  last = min(tail.last, @limits.last)

  // The chair at each end of the row gets half as much spare room as lies between two chairs.
  ease(packed, @clear, (seats, i) => match (i == 0, i == seats.size - 1) {
    (true, true) => (first + last) / 2
    (true, false) => (2 * first + seats[1] - elbow) / 3
    (false, true) => (2 * last + seats[i - 1] + elbow) / 3
    (false, false) => (seats[i - 1] + seats[i + 1]) / 2
  })
}

// Any ring of chairs can be slid back until one is at the start of a clear stretch, so those are
// the only starts that need trying.
fn round_the_ring(layout: Layout, diner: Diner) -> List<Int> {
  (lap, elbow) = (layout.outline.perimeter(), diner.elbow_width)
  one_lap = clear_lap(layout, diner)
  clear = unroll(one_lap, lap)
  rings =
    one_lap.map(part => pack(clear, Stretch { ..part, last: part.first + lap - elbow }, elbow))
  most = rings.map(ring => ring.size).max() else return []
  fullest = rings.filter(ring => ring.size == most)

  head = (layout.outline.straight() + layout.outline.half_way()) / 2
  even = [0, 2, 1, 3].map(
    quarters => List.filled_by(most, i => head + (4 * i + quarters) * lap / (4 * most))
  )
  eased = fullest.map(ring => ease_ring(ring, clear, lap)).sorted_by(ring => -least_gap(ring, lap))

  // The best-looking rings come first, and so they win a tie.
  proposals = even + eased + fullest
  proposals.min_by(ring => most - Seating.of(layout, diner, ring).seats.size)
    else panic("there's a ring")
}

// Repeats the stretches for several laps, so that a ring can pass position 0.
fn unroll(one_lap: [Stretch], lap: Int) -> List<Stretch> {
  var laps = List<Stretch>()
  for start in [-lap, 0, lap, 2 * lap] {
    for part in one_lap {
      if laps.last()?.last == start + part.first - 1 {
        laps[laps.size - 1].last = start + part.last
      } else {
        laps.push(Stretch { first: start + part.first, last: start + part.last })
      }
    }
  }

  laps
}

fn ease_ring(ring: [Int], clear: [Stretch], lap: Int) -> List<Int> {
  ease(
    ring,
    clear,
    (seats, i) => (in_ring(seats, i - 1, lap) + in_ring(seats, i + 1, lap)).floor_div(2),
  )
}

fn least_gap(ring: [Int], lap: Int) -> Int {
  List.filled_by(ring.size, i => in_ring(ring, i + 1, lap) - ring[i]).min() else lap
}

// The position of a seat, where an index past either end is in the next lap or the one before.
fn in_ring(ring: [Int], index: Int, lap: Int) -> Int {
  ring[index.floor_mod(ring.size)] + index.floor_div(ring.size) * lap
}

// Slides each chair toward its ideal position again and again, without leaving its clear stretch.
fn ease(packed: [Int], clear: [Stretch], ideal: fn([Int], Int) -> Int) -> List<Int> {
  homes = packed.map(seat => clear.first_where(part => part.has(seat)) else panic("it was clear"))
  var seats: List<Int> = packed
  for _ in 0..easing_rounds {
    for i, home in homes { seats[i] = ideal(seats, i).clamp(home.first, home.last) }
  }

  seats
}
