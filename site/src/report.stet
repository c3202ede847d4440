// Checks a design with every number of leaves.
import ./design { Design, LeafCount }
import ./fitting { fit_chairs }
import ./layout { Layout }
import ./seating { Seating }
import ./tipping { Tip, easiest_tip }
import ./weight { Weight }

// The result for one number of leaves.
pub data Outcome { key leaves: Int, seating: Seating, weight: Weight, tip: Tip? }

pub fn Outcome.seat_count(self) -> Int { @seating.seats.size }

pub fn outcomes_of(design: Design) -> List<Outcome> {
  // Every number of leaves, from none to all, is seated and tipped on its own layout.
  claim result.size == design.leaves + 1
  claim every leaves: LeafCount {
    if leaves <= design.leaves { is_outcome_for(result[leaves], design, leaves) }
  }

  var outcomes = List<Outcome>()
  for leaves in 0..=design.leaves { outcomes.push(outcome_of(design, leaves)) }
  outcomes
}

spec fn is_outcome_for(outcome: Outcome, design: Design, leaves: LeafCount) -> Bool {
  layout = Layout.of(design, leaves)
  outcome.leaves == leaves
    and outcome.seating.layout == layout
    and outcome.seating.diner == design.diner
    and outcome.tip == easiest_tip(layout, Weight.of(design, layout))
}

fn outcome_of(design: Design, leaves: LeafCount) -> Outcome {
  claim is_outcome_for(result, design, leaves)

  layout = Layout.of(design, leaves)
  weight = Weight.of(design, layout)
  seating = fit_chairs(layout, design.diner)
  Outcome { leaves, seating, weight, tip: easiest_tip(layout, weight) }
}

pub type Verdict = steady | tips | falls

pub fn Outcome.verdict(self) -> Verdict { verdict_on(@tip, @seating.diner.lean) }

fn verdict_on(tip: Tip?, lean: Int) -> Verdict {
  load = tip?.load else return :steady
  if load > lean { :steady } else if load > 0 { :tips } else { :falls }
}

// The tipping warning, and the number of leaves that it comes from.
pub data Warning { verdict: Verdict, leaves: Int, load: Int }

// Returns none if nothing can tip the table at any length.
pub fn warning_for(outcomes: [Outcome], lean: Int) -> Warning? {
  claim (result is none) == every outcome in outcomes { outcome.tip is none }

  // The warning gives one length's own load and verdict, and no length tips more easily.
  claim if result is some(warning) {
    any outcome in outcomes {
      outcome.leaves == warning.leaves
        and outcome.tip?.load == warning.load
        and warning.verdict == verdict_on(outcome.tip, lean)
    }
  }

  claim every outcome in outcomes {
    if outcome.tip is some(tip) { result is some(warning) and warning.load <= tip.load }
  }

  // Nobody is told that a table is steady if their lean would tip it at some length.
  claim every outcome in outcomes {
    if outcome.tip is some(tip) and tip.load <= lean {
      result is some(warning) and warning.verdict != :steady
    }
  }

  var worst: Warning? = none
  for outcome in outcomes {
    tip = outcome.tip else continue
    if worst is some(known) and known.load <= tip.load { continue }
    worst = Warning { verdict: verdict_on(tip, lean), leaves: outcome.leaves, load: tip.load }
  }

  worst
}
