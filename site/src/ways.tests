// Every way of sharing leaves between the ends is seated and tipped, and the right ones are picked.
import random { Rng }
import ./design { Design, Halves, Leaves, Support, Top, Way }
import ./plain_squares { PlainSquare }
import ./report { Outcome, Report }
import ./rulers { Block, Ruler }
import ./samples { end_table, pedestals, sixteen_ways, uneven_table }
import ./units { cm, inch, kg }

fn load_of(outcome: Outcome) -> Int { outcome.tip?.load else panic("it can tip") }

// Each way's leaves and seats, and its load in whole kilograms.
fn figures(outcomes: [Outcome]) -> List<(Way, Int, Int)> {
  outcomes.map(outcome => (outcome.way, outcome.seat_count(), load_of(outcome) / kg))
}

test "a steady way beats one with more seats, until that one is steady too" {
  var design = end_table(2, 2, 45)
  report = Report.of(design)
  expect figures(report.outcomes_with(2))
    == [(:ends(0, 2), 8, 35), (:ends(1, 1), 6, 112), (:ends(2, 0), 8, 35)]
  expect report.best_outcomes[2].way == :ends(1, 1) and report.another_way_tips(2)
  expect report.warning?.way == :ends(0, 2) and report.warning?.verdict == :tips

  design.diner.lean = 30 * kg
  gentle = Report.of(design)
  expect gentle.best_outcomes[2].way == :ends(0, 2) and not gentle.another_way_tips(2)
}

test "if no way is steady, the one that's hardest to tip is the best, whatever it seats" {
  var design = end_table(2, 2, 45)
  design.diner.lean = 150 * kg
  report = Report.of(design)
  expect report.best_outcomes[2].way == :ends(1, 1) and not report.another_way_tips(2)
}

test "the worst way can be on the left" {
  report = Report.of(uneven_table())
  expect figures(report.outcomes_with(1)) == [(:ends(0, 1), 7, 73), (:ends(1, 0), 6, 32)]
  expect report.warning?.way == :ends(1, 0)
}

test "of the ways that fall over, the warning has the fewest leaves, and then the most on the right" {
  design = Design { ..end_table(3, 3, 100), supports: [pedestals(0, 10)] }
  expect Report.of(design).warning?.way == :ends(0, 1)
}

test "three leaves for each end make 16 ways" {
  report = Report.of(sixteen_ways())
  expect List.filled_by(7, count => report.outcomes_with(count).size) == [1, 2, 3, 4, 3, 2, 1]
}

// Its posts are in mirrored sets, which are apart unless they overlap their own images.
fn random_table(edit rng: Rng, ruler: Ruler) -> Design {
  top = Top { length: ruler.size(edit rng, 100, 240), width: ruler.size(edit rng, 80, 120) }
  support = Support {
    kind: if rng.chance(0.6) { :leg } else { :pedestal },
    x: ruler.size(edit rng, 0, if rng.chance(0.2) { 8 } else { top.length / 2 / cm - 8 }),
    y: ruler.size(edit rng, 10, 30),
    travels: rng.chance(0.5),
    size: ruler.size(edit rng, 4, 14),
    base_length: ruler.size(edit rng, 5, 60),
    base_width: ruler.size(edit rng, 5, 15),
  }

  leaves = Leaves.ends(rng.between(0, 3), rng.between(0, 3))
  leaf_width = ruler.size(edit rng, 10, 70)
  Design { top, leaves, leaf_width, supports: [support], diner: ruler.diner(edit rng) }
}

test "on a symmetrical table mirrored ways tie, in any units and even if its posts overlap" (
  seed: u32,
  ruler: Ruler,
  is_in_halves: Bool,
) {
  var rng = random.new(seed)
  var design = Design { ..random_table(edit rng, ruler), leaves: :ends(2, 2) }
  if is_in_halves {
    design.supports =
      [Halves.second, Halves.first].map(along => Support { ..design.supports[0], along })
  }

  report = Report.of(design)
  for outcome in report.all_outcomes {
    :ends(left, right) = outcome.way else panic("its leaves are at the ends")
    mirrored = report.outcome_for(:ends(right, left)) else panic("it takes as many at each end")
    expect (outcome.seat_count(), load_of(outcome)) == (mirrored.seat_count(), load_of(mirrored))
  }

  for way in report.best_outcomes.map(best => best.way) + [report.warning?.way else :middle(0)] {
    expect way is :ends(left, right) and left <= right
  }
}

test "mirrored ways tie to the gram on legs such as 2 1/8 in, whose feet have an odd size" {
  var design = end_table(1, 1, 20)
  design.supports[0].size = each(33, 34, 35) * inch / 16
  for x in 60..=87 {
    design.supports[0].x = x * cm
    outcomes = Report.of(design).outcomes_with(1)
    expect load_of(outcomes[0]) == load_of(outcomes[1])
  }
}

test "as many leaves on each end are like middle leaves over legs that don't travel" (
  seed: u32,
  ruler: Ruler,
) {
  var rng = random.new(seed)
  design = Design { ..random_table(edit rng, ruler), leaves: :ends(1, 1) }
  fixed = Support { ..design.supports[0], travels: false }
  (at_ends, in_middle) =
    (Report.of(design), Report.of(Design { ..design, leaves: :middle(2), supports: [fixed] }))
  for count in [0, 2] {
    (one, other) = (
      at_ends.outcome_for(:ends(count / 2, count / 2)) else panic("it's a way"),
      in_middle.best_outcomes[count],
    )
    expect one.seating == other.seating and one.tip == other.tip
  }
}

// The load at each edge of a table on two pairs of legs, as a maker would work it out from the
// middle of the closed top. The least of them tips it.
fn plain_load(design: Design, left: Int, right: Int) -> F64 {
  (top, leaf, size) = (design.top, design.leaf_width, F64(design.supports[0].size))
  (left_x, right_x) = (-F64(design.supports[0].x), F64(design.supports[1].x))
  (left_end, right_end) = (F64(-top.length / 2 - left * leaf), F64(top.length / 2 + right * leaf))
  oak = 0.75 / F64(cm * cm * cm)
  boards = (right_end - left_end) * F64(top.width * 3 * cm) * oak
  pair = 2.0 * size * size * F64(72 * cm) * oak
  grams = boards + 2.0 * pair + 8000.0
  center = (boards * (left_end + right_end) / 2.0 + pair * (left_x + right_x)) / grams

  (left_toe, right_toe) = (left_x - size / 4.0, right_x + size / 4.0)
  side_toe = F64(design.supports[0].y) + size / 4.0
  at_left = (center - left_toe) / (left_toe - left_end)
  at_right = (right_toe - center) / (right_end - right_toe)
  grams * max(min(min(at_left, at_right), side_toe / (F64(top.width / 2) - side_toe)), 0.0)
}

fn plain_top(design: Design, left: Int, right: Int) -> PlainSquare {
  length = design.top.length + (left + right) * design.leaf_width
  from_left_end = left * design.leaf_width + design.top.length / 2
  (y, size) = (design.supports[0].y, design.supports[0].size)
  blocks = [-design.supports[0].x, design.supports[1].x].flat_map(x => {
    [-y, y].map(side => Block { x: from_left_end + x - length / 2, y: side, size })
  })

  PlainSquare { length, width: design.top.width, diner: design.diner, blocks }
}

test "every way has the seats and the load that a plain model gives it" (seed: u32) {
  var rng = random.new(seed)
  var design = random_table(edit rng, :centimeters)
  pair = Support { ..design.supports[0], kind: :leg }
  design.supports = [Halves.first, Halves.second].map(along => {
    Support {
      ..pair,
      along,
      x: rng.between(10 * cm, design.top.length / 2 - 8 * cm).round_down(cm),
    }
  })

  report = Report.of(design)
  :ends(most_left, most_right) = design.leaves else panic("its leaves are at the ends")
  expect report.all_outcomes.size == (most_left + 1) * (most_right + 1)
  for left in 0..=most_left {
    for right in 0..=most_right {
      outcome = report.outcome_for(:ends(left, right)) else panic("the ends can take these")
      load = plain_load(design, left, right)
      expect (F64(load_of(outcome)) - load).abs() <= 2.0 + load / 10_000.0
      expect report.warning is some(warning) and warning.load <= load_of(outcome)

      plain = plain_top(design, left, right)
      expect plain.checked(outcome.seating.seats) >= plain.most_seats(F64(cm) / 2.0)
    }
  }
}
