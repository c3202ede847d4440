// The places that are worth trying for a support, and how to compare them.
import ./collisions { is_hit, support_collides }
import ./design { Design }
import ./edits
import ./geometry { Point }
import ./report { Report }
import ./units { cm }

// A suggestion leaves a little of the top overhanging, as a maker would.
const least_inset = 4 * cm
const most_tries_along = 20
const most_tries_across = 10

// `seats` is the total for each length's best way, and `load` is what tips the worst of all ways.
pub data Score { is_steady: Bool, seats: Int, load: Int }

pub fn Score.of(design: Design) -> Score {
  report = Report.of(design)
  seats = report.best_outcomes.sum(outcome => outcome.seat_count())
  match report.warning {
    some(worst) => Score { is_steady: worst.verdict == :steady, seats, load: worst.load }
    none => Score { is_steady: true, seats, load: Int.max_value() }
  }
}

// Seats only count once a table is steady.
pub fn Score.beats(self, other: Score) -> Bool {
  claim if other.is_steady and result { @is_steady and @seats >= other.seats }
  claim if @is_steady and not other.is_steady { result }
  claim if not @is_steady and result { @load > other.load }

  if @is_steady != other.is_steady { return @is_steady }
  if @is_steady and @seats != other.seats { @seats > other.seats } else { @load > other.load }
}

// The design with one support at each place of a grid. One that's on the midline stays on it, and
// legs that aren't stay in pairs.
pub fn alternatives(design: Design, index: Int, step: Int) -> List<Design> {
  claim every moved in result {
    0 <= index < moved.supports.size
      and every home: Point { not is_hit(moved, index, home, moved.leaves.in_middle()) }
  }

  support = design.supports[index]
  along = [0] + offsets(design.top.length, support.size, step, most_tries_along)
  across: List<Int> = if support.y == 0 {
    [0]
  } else {
    offsets(design.top.width, support.size, step, most_tries_across)
  }

  along.flat_map(x => across.filter_map(y => placed(design, index, x, y)))
}

fn offsets(span: Int, size: Int, step: Int, most_tries: Int) -> List<Int> {
  outermost = (span / 2 - size / 2 - least_inset).round_down(step)
  stride = outermost.ceil_div(most_tries).round_up(step)
  List.filled_by(most_tries, i => outermost - i * stride).filter(offset => offset >= size / 2)
}

// Returns none if the support would be too near the edge there, or would run into any post.
fn placed(design: Design, index: Int, x: Int, y: Int) -> Design? {
  padded_size = design.supports[index].size + 2 * least_inset
  if not edits.is_under(design.top, padded_size, x, y) { return none }

  var moved = design
  (moved.supports[index].x, moved.supports[index].y) = (x, y)
  if support_collides(moved, index, moved.leaves.in_middle()) { return none }
  moved
}
