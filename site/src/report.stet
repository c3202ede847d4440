// Checks a design with every way of putting in its leaves. Middle leaves have one for each number.
import ./design { Design, Way }
import ./fitting { fit_chairs }
import ./geometry { Point }
import ./layout { Layout }
import ./seating { Seating }
import ./standing { is_on, stands }
import ./tipping { Tip, easiest_tip, is_below }
import ./weight { Weight }

// All that's known about a design. Only this file can make a Report, an Outcome or a Warning, so
// the page can't leave out a way, or work out a warning from just some of them.
pub type Report {
  pub readonly design: Design,
  // The result of every way, with the fewest leaves first.
  pub readonly all_outcomes: List<Outcome>,
  // The best of those for each number of leaves, so that its index is that number.
  pub readonly best_outcomes: List<Outcome>,
  // It's none if nothing can tip the table in any way.
  pub readonly warning: Warning?,
}
  // Every way that the table allows is seated and tipped on its own layout, and no other is.
  claim every way: Way {
    if @design.leaves.allows(way) {
      any outcome in @all_outcomes { outcome.way == way }
    }
  }
  claim every outcome in @all_outcomes {
    @design.leaves.allows(outcome.way) and is_outcome_for(outcome, @design)
  }
  // Every number of leaves, from none to all, has the best of its ways.
  claim @best_outcomes.size == @design.leaves.count() + 1
  claim every count, best in @best_outcomes { is_best_of(best, @all_outcomes, count) }
  // The warning gives one way's own load and verdict, and no way tips more easily.
  claim if @warning is some(warning) {
    any outcome in @all_outcomes { is_warning_of(warning, outcome) }
  }
  claim every outcome in @all_outcomes {
    if outcome.tip is some(tip) {
      @warning is some(warning) and is_named_before(warning, outcome.way, tip.load)
    }
  }
  // Nobody is told that a table is steady if their lean would tip it in some way.
  claim every outcome in @all_outcomes {
    if outcome.tip is some(tip) and tip.load <= @design.diner.lean {
      @warning is some(warning) and warning.verdict != :steady
    }
  }
  // And if they are told so, their lean is safe anywhere on the top, however the leaves are put in.
  claim if not (@warning is some(warning) and warning.verdict != :steady) {
    every outcome in @all_outcomes {
      every at: Point {
        if is_on(outcome.seating.layout.outline, at) {
          stands(outcome.seating.layout, outcome.weight, @design.diner.lean, at)
        }
      }
    }
  }

pub fn Report.of(design: Design) -> Report {
  claim result.design == design

  var all_outcomes = List<Outcome>(), best_outcomes = List<Outcome>()
  for count in 0..=design.leaves.count() {
    invariant every way: Way {
      if design.leaves.allows(way) and way.count() < count {
        any outcome in all_outcomes { outcome.way == way }
      }
    }

    invariant every outcome in all_outcomes { outcome.way.count() < count }
    invariant best_outcomes.size == count
    invariant every earlier, best in best_outcomes { is_best_of(best, all_outcomes, earlier) }

    found = design.leaves.ways(count).map(way => outcome_of(design, way))
    best_outcomes.push(best_of(found))
    all_outcomes += found
  }

  Report { design, all_outcomes, best_outcomes, warning: warning_for(all_outcomes) }
}

pub fn Report.outcomes_with(self, count: Int) -> List<Outcome> {
  @all_outcomes.filter(outcome => outcome.way.count() == count)
}

pub fn Report.has_choice_of_ways(self) -> Bool { @all_outcomes.size > @best_outcomes.size }

pub fn Report.outcome_for(self, way: Way) -> read Outcome? {
  @all_outcomes.first_where(outcome => outcome.way == way)
}

// Whether the best way with this many leaves is steady, and hides one that isn't.
pub fn Report.another_way_tips(self, count: Int) -> Bool {
  require 0 <= count < @best_outcomes.size
  claim result
    == ((any one in @all_outcomes { one.way.count() == count and one.verdict() == :steady })
      and any other in @all_outcomes { other.way.count() == count and other.verdict() != :steady })

  @best_outcomes[count].verdict() == :steady
    and @all_outcomes.any(outcome => outcome.way.count() == count and outcome.verdict() != :steady)
}

// The result for one way of putting in the leaves.
pub type Outcome {
  pub readonly key way: Way,
  pub readonly seating: Seating,
  pub readonly weight: Weight,
  pub readonly tip: Tip?,
}
  // Any lighter load than the tip's is safe, wherever on the top it's put.
  claim every load: Int {
    every at: Point {
      if is_below(load, @tip) and is_on(@seating.layout.outline, at) {
        stands(@seating.layout, @weight, load, at)
      }
    }
  }

pub fn Outcome.seat_count(self) -> Int { @seating.seats.size }

spec fn is_outcome_for(outcome: Outcome, design: Design) -> Bool {
  layout = Layout.of(design, outcome.way)
  outcome.seating.layout == layout
    and outcome.seating.diner == design.diner
    and outcome.weight == Weight.of(design, layout)
    and outcome.tip == easiest_tip(layout, outcome.weight)
}

fn outcome_of(design: Design, way: Way) -> Outcome {
  claim result.way == way and is_outcome_for(result, design)

  layout = Layout.of(design, way)
  weight = Weight.of(design, layout)
  seating = fit_chairs(layout, design.diner)
  Outcome { way, seating, weight, tip: easiest_tip(layout, weight) }
}

fn best_of(outcomes: [Outcome]) -> Outcome {
  claim outcomes.has(result) and every other in outcomes { not is_better(other, result) }

  outcomes.max_by(outcome => outcome.merit()) else panic("every number of leaves has a way")
}

// Seats only count once a way is steady.
fn Outcome.merit(self) -> (Bool, Int, Int, Int) {
  is_steady = @verdict() == :steady
  seats = if is_steady { @seat_count() } else { 0 }
  (is_steady, seats, @tip?.load else Int.max_value(), @way.on_right())
}

spec fn is_best_of(best: Outcome, outcomes: [Outcome], count: Int) -> Bool {
  best.way.count() == count and outcomes.has(best) and every other in outcomes {
    if other.way.count() == count { not is_better(other, best) }
  }
}

// The rule for comparing two ways with as many leaves.
spec fn is_better(one: Outcome, other: Outcome) -> Bool {
  (is_steady, is_other_steady) = (one.verdict() == :steady, other.verdict() == :steady)
  (seats, other_seats) = (one.seating.seats.size, other.seating.seats.size)
  (load, other_load) = (one.tip?.load else Int.max_value(), other.tip?.load else Int.max_value())
  if is_steady != is_other_steady { return is_steady }
  if is_steady and seats != other_seats { return seats > other_seats }
  if load != other_load { return load > other_load }
  has_more_on_right(one.way, other.way)
}

spec fn has_more_on_right(one: Way, other: Way) -> Bool {
  one is :ends(_, right) and right > if other is :ends(_, other_right) { other_right } else { 0 }
}

pub type Verdict = steady | tips | falls

pub fn Outcome.verdict(self) -> Verdict {
  // A lean that just balances the table counts as tipping it.
  claim (result != :steady) == (@tip is some(tip) and tip.load <= @seating.diner.lean)
  claim (result == :falls) == (@tip is some(tip) and tip.load <= 0)

  load = @tip?.load else return :steady
  if load > @seating.diner.lean { :steady } else if load > 0 { :tips } else { :falls }
}

// The tipping warning, and the way that it comes from.
pub type Warning { pub readonly verdict: Verdict, pub readonly way: Way, pub readonly load: Int }

fn warning_for(outcomes: [Outcome]) -> Warning? {
  claim if result is some(warning) {
    any outcome in outcomes { is_warning_of(warning, outcome) }
  }

  claim every outcome in outcomes {
    if outcome.tip is some(tip) {
      result is some(warning) and is_named_before(warning, outcome.way, tip.load)
    }
  }

  var worst: Warning? = none
  for outcome in outcomes {
    tip = outcome.tip else continue
    warning = Warning { verdict: outcome.verdict(), way: outcome.way, load: tip.load }
    if worst is some(known) and known.order() <= warning.order() { continue }
    worst = warning
  }

  worst
}

fn Warning.order(self) -> (Int, Int, Int) { (@load, @way.count(), -@way.on_right()) }

spec fn is_warning_of(warning: Warning, outcome: Outcome) -> Bool {
  outcome.way == warning.way
    and outcome.tip?.load == warning.load
    and outcome.verdict() == warning.verdict
}

// The smallest load is the worst. A tie goes to fewer leaves, and then to more on the right.
spec fn is_named_before(warning: Warning, way: Way, load: Int) -> Bool {
  if warning.load != load { return warning.load < load }
  if warning.way.count() != way.count() { return warning.way.count() < way.count() }
  not has_more_on_right(way, warning.way)
}
