// Checks a design with every number of leaves.
import ./design { Design, LeafCount }
import ./fitting { fit_chairs }
import ./geometry { Point }
import ./layout { Layout }
import ./seating { Seating }
import ./standing { is_on, stands }
import ./tipping { Tip, easiest_tip, is_below }
import ./weight { Weight }

// All that's known about a design. Only this file can make a Report, an Outcome or a Warning, so
// the page can't leave out a length, or work out a warning from just some of them.
pub type Report {
  pub readonly design: Design,
  pub readonly outcomes: List<Outcome>,
  // It's none if nothing can tip the table at any length.
  pub readonly warning: Warning?,
}
  // Every number of leaves, from none to all, is seated and tipped on its own layout.
  claim @outcomes.size == @design.leaves.count() + 1
  claim every leaves: LeafCount {
    if leaves <= @design.leaves.count() { is_outcome_for(@outcomes[leaves], @design, leaves) }
  }
  // The warning gives one length's own load and verdict, and no length tips more easily.
  claim if @warning is some(warning) {
    0 <= warning.leaves <= @design.leaves.count()
      and @outcomes[warning.leaves].tip?.load == warning.load
      and @outcomes[warning.leaves].verdict() == warning.verdict
  }
  claim every outcome in @outcomes {
    if outcome.tip is some(tip) { @warning is some(warning) and warning.load <= tip.load }
  }
  // Nobody is told that a table is steady if their lean would tip it at some length.
  claim every outcome in @outcomes {
    if outcome.tip is some(tip) and tip.load <= @design.diner.lean {
      @warning is some(warning) and warning.verdict != :steady
    }
  }
  // And if they are told so, their lean is safe anywhere on the top, with any number of leaves.
  claim if not (@warning is some(warning) and warning.verdict != :steady) {
    every outcome in @outcomes {
      every at: Point {
        if is_on(outcome.seating.layout.outline, at) {
          stands(outcome.seating.layout, outcome.weight, @design.diner.lean, at)
        }
      }
    }
  }

pub fn Report.of(design: Design) -> Report {
  claim result.design == design

  var outcomes = List<Outcome>()
  for leaves in 0..=design.leaves.count() { outcomes.push(outcome_of(design, leaves)) }
  Report { design, outcomes, warning: warning_for(outcomes) }
}

// The result for one number of leaves.
pub type Outcome {
  pub readonly key leaves: Int,
  pub readonly seating: Seating,
  pub readonly weight: Weight,
  pub readonly tip: Tip?,
}
  // Any lighter load than the tip's is safe, wherever on the top it's put.
  claim every load: Int {
    every at: Point {
      if is_below(load, @tip) and is_on(@seating.layout.outline, at) {
        stands(@seating.layout, @weight, load, at)
      }
    }
  }

pub fn Outcome.seat_count(self) -> Int { @seating.seats.size }

spec fn is_outcome_for(outcome: Outcome, design: Design, leaves: LeafCount) -> Bool {
  layout = Layout.of(design, :middle(leaves))
  outcome.leaves == leaves
    and outcome.seating.layout == layout
    and outcome.seating.diner == design.diner
    and outcome.weight == Weight.of(design, layout)
    and outcome.tip == easiest_tip(layout, outcome.weight)
}

fn outcome_of(design: Design, leaves: LeafCount) -> Outcome {
  claim is_outcome_for(result, design, leaves)

  layout = Layout.of(design, :middle(leaves))
  weight = Weight.of(design, layout)
  seating = fit_chairs(layout, design.diner)
  Outcome { leaves, seating, weight, tip: easiest_tip(layout, weight) }
}

pub type Verdict = steady | tips | falls

pub fn Outcome.verdict(self) -> Verdict {
  // A lean that just balances the table counts as tipping it.
  claim (result != :steady) == (@tip is some(tip) and tip.load <= @seating.diner.lean)
  claim (result == :falls) == (@tip is some(tip) and tip.load <= 0)

  load = @tip?.load else return :steady
  if load > @seating.diner.lean { :steady } else if load > 0 { :tips } else { :falls }
}

// The tipping warning, and the number of leaves that it comes from.
pub type Warning { pub readonly verdict: Verdict, pub readonly leaves: Int, pub readonly load: Int }

fn warning_for(outcomes: [Outcome]) -> Warning? {
  claim if result is some(warning) {
    any outcome in outcomes {
      outcome.leaves == warning.leaves
        and outcome.tip?.load == warning.load
        and outcome.verdict() == warning.verdict
    }
  }

  claim every outcome in outcomes {
    if outcome.tip is some(tip) { result is some(warning) and warning.load <= tip.load }
  }

  var worst: Warning? = none
  for outcome in outcomes {
    tip = outcome.tip else continue
    if worst is some(known) and known.load <= tip.load { continue }
    worst = Warning { verdict: outcome.verdict(), leaves: outcome.leaves, load: tip.load }
  }

  worst
}
