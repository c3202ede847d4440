// Checks a design with every way of putting in its leaves. Middle leaves have one for each number.
import ./design { Design, Leaves }
import ./fitting { fit_chairs }
import ./geometry { Point }
import ./layout { Layout }
import ./seating { Seating }
import ./standing { is_on, stands }
import ./tipping { Tip, easiest_tip, is_below }
import ./weight { Weight }

// All that's known about a design. Only this file can make a Report, an Outcome or a Warning, so
// the page can't leave out a way, or work out a warning from just some of them.
pub type Report {
  pub readonly design: Design,
  // The result of every way, with the fewest leaves first.
  pub readonly ways: List<Outcome>,
  // The best of those for each number of leaves.
  pub readonly outcomes: List<Outcome>,
  // It's none if nothing can tip the table in any way.
  pub readonly warning: Warning?,
}
  // Every way that the table allows is seated and tipped on its own layout, and no other is.
  claim every leaves: Leaves {
    if @design.leaves.allows(leaves) {
      any way in @ways { way.leaves == leaves }
    }
  }
  claim every way in @ways {
    @design.leaves.allows(way.leaves) and is_outcome_for(way, @design)
  }
  // Every number of leaves, from none to all, has the best of its ways.
  claim @outcomes.size == @design.leaves.count() + 1
  claim every count, best in @outcomes { is_best_of(best, @ways, count) }
  // The warning gives one way's own load and verdict, and no way tips more easily.
  claim if @warning is some(warning) {
    any way in @ways { is_warning_of(warning, way) }
  }
  claim every way in @ways {
    if way.tip is some(tip) {
      @warning is some(warning) and is_named_before(warning, way.leaves, tip.load)
    }
  }
  // Nobody is told that a table is steady if their lean would tip it in some way.
  claim every way in @ways {
    if way.tip is some(tip) and tip.load <= @design.diner.lean {
      @warning is some(warning) and warning.verdict != :steady
    }
  }
  // And if they are told so, their lean is safe anywhere on the top, however the leaves are put in.
  claim if not (@warning is some(warning) and warning.verdict != :steady) {
    every way in @ways {
      every at: Point {
        if is_on(way.seating.layout.outline, at) {
          stands(way.seating.layout, way.weight, @design.diner.lean, at)
        }
      }
    }
  }

pub fn Report.of(design: Design) -> Report {
  claim result.design == design

  var ways = List<Outcome>(), outcomes = List<Outcome>()
  for count in 0..=design.leaves.count() {
    invariant every leaves: Leaves {
      if design.leaves.allows(leaves) and leaves.count() < count {
        any way in ways { way.leaves == leaves }
      }
    }

    invariant every way in ways { way.leaves.count() < count }
    invariant outcomes.size == count
    invariant every earlier, best in outcomes { is_best_of(best, ways, earlier) }

    found = design.leaves.ways(count).map(leaves => outcome_of(design, leaves))
    outcomes.push(best_of(found))
    ways += found
  }

  Report { design, ways, outcomes, warning: warning_for(ways) }
}

pub fn Report.ways_with(self, count: Int) -> List<Outcome> {
  @ways.filter(way => way.leaves.count() == count)
}

pub fn Report.has_choice_of_ways(self) -> Bool { @ways.size > @outcomes.size }

pub fn Report.way(self, leaves: Leaves) -> read Outcome? {
  @ways.first_where(way => way.leaves == leaves)
}

// Whether the best way with this many leaves is steady, and hides one that isn't.
pub fn Report.another_way_tips(self, count: Int) -> Bool {
  require 0 <= count < @outcomes.size
  claim result
    == ((any way in @ways { way.leaves.count() == count and way.verdict() == :steady })
      and any way in @ways { way.leaves.count() == count and way.verdict() != :steady })

  @outcomes[count].verdict() == :steady
    and @ways.any(way => way.leaves.count() == count and way.verdict() != :steady)
}

// The result for one way of putting in the leaves.
pub type Outcome {
  pub readonly key leaves: Leaves,
  pub readonly seating: Seating,
  pub readonly weight: Weight,
  pub readonly tip: Tip?,
}
  // Any lighter load than the tip's is safe, wherever on the top it's put.
  claim every load: Int {
    every at: Point {
      if is_below(load, @tip) and is_on(@seating.layout.outline, at) {
        stands(@seating.layout, @weight, load, at)
      }
    }
  }

pub fn Outcome.seat_count(self) -> Int { @seating.seats.size }

spec fn is_outcome_for(outcome: Outcome, design: Design) -> Bool {
  layout = Layout.of(design, outcome.leaves)
  outcome.seating.layout == layout
    and outcome.seating.diner == design.diner
    and outcome.weight == Weight.of(design, layout)
    and outcome.tip == easiest_tip(layout, outcome.weight)
}

fn outcome_of(design: Design, leaves: Leaves) -> Outcome {
  claim result.leaves == leaves and is_outcome_for(result, design)

  layout = Layout.of(design, leaves)
  weight = Weight.of(design, layout)
  seating = fit_chairs(layout, design.diner)
  Outcome { leaves, seating, weight, tip: easiest_tip(layout, weight) }
}

fn best_of(ways: [Outcome]) -> Outcome {
  claim ways.has(result) and every other in ways { not is_better(other, result) }

  ways.max_by(way => way.merit()) else panic("every number of leaves has a way")
}

// Seats only count once a way is steady.
fn Outcome.merit(self) -> (Bool, Int, Int, Int) {
  is_steady = @verdict() == :steady
  seats = if is_steady { @seat_count() } else { 0 }
  (is_steady, seats, @tip?.load else Int.max_value(), @leaves.on_right())
}

spec fn is_best_of(best: Outcome, ways: [Outcome], count: Int) -> Bool {
  best.leaves.count() == count and ways.has(best) and every other in ways {
    if other.leaves.count() == count { not is_better(other, best) }
  }
}

// The rule for comparing two ways with as many leaves.
spec fn is_better(one: Outcome, other: Outcome) -> Bool {
  (is_steady, is_other_steady) = (one.verdict() == :steady, other.verdict() == :steady)
  (seats, other_seats) = (one.seating.seats.size, other.seating.seats.size)
  (load, other_load) = (one.tip?.load else Int.max_value(), other.tip?.load else Int.max_value())
  if is_steady != is_other_steady { return is_steady }
  if is_steady and seats != other_seats { return seats > other_seats }
  if load != other_load { return load > other_load }
  has_more_on_right(one.leaves, other.leaves)
}

spec fn has_more_on_right(one: Leaves, other: Leaves) -> Bool {
  one is :ends(_, right) and right > if other is :ends(_, other_right) { other_right } else { 0 }
}

pub type Verdict = steady | tips | falls

pub fn Outcome.verdict(self) -> Verdict {
  // A lean that just balances the table counts as tipping it.
  claim (result != :steady) == (@tip is some(tip) and tip.load <= @seating.diner.lean)
  claim (result == :falls) == (@tip is some(tip) and tip.load <= 0)

  load = @tip?.load else return :steady
  if load > @seating.diner.lean { :steady } else if load > 0 { :tips } else { :falls }
}

// The tipping warning, and the way that it comes from.
pub type Warning {
  pub readonly verdict: Verdict,
  pub readonly leaves: Leaves,
  pub readonly load: Int,
}

fn warning_for(ways: [Outcome]) -> Warning? {
  claim if result is some(warning) {
    any way in ways { is_warning_of(warning, way) }
  }

  claim every way in ways {
    if way.tip is some(tip) {
      result is some(warning) and is_named_before(warning, way.leaves, tip.load)
    }
  }

  var worst: Warning? = none
  for way in ways {
    tip = way.tip else continue
    warning = Warning { verdict: way.verdict(), leaves: way.leaves, load: tip.load }
    if worst is some(known) and known.order() <= warning.order() { continue }
    worst = warning
  }

  worst
}

fn Warning.order(self) -> (Int, Int, Int) { (@load, @leaves.count(), -@leaves.on_right()) }

spec fn is_warning_of(warning: Warning, way: Outcome) -> Bool {
  way.leaves == warning.leaves
    and way.tip?.load == warning.load
    and way.verdict() == warning.verdict
}

// The smallest load is the worst. A tie goes to fewer leaves, and then to more on the right.
spec fn is_named_before(warning: Warning, leaves: Leaves, load: Int) -> Bool {
  if warning.load != load { return warning.load < load }
  if warning.leaves.count() != leaves.count() { return warning.leaves.count() < leaves.count() }
  not has_more_on_right(leaves, warning.leaves)
}
