// The design that's being worked on, and what follows from it.
import ./design { Design, max_leaves }
import ./edits
import ./examples { Example }
import ./report { outcomes_of, warning_for }
import ./units { Units }

pub var design = Example.round_pedestal.design()
pub var units = Units.metric
var chosen_leaves = max_leaves

pub live outcomes = outcomes_of(@design)
pub live warning = warning_for(@outcomes, @design.diner.lean)
pub live shown = @outcomes[min(@chosen_leaves, @design.leaves)]

pub fn show(leaves: Int) { @chosen_leaves = leaves }

pub fn set_units(chosen: Units) { @units = chosen }

pub fn change(make_change: fn(edit Design)) {
  var changed = @design
  make_change(edit changed)
  edits.tuck_in(edit changed)
  if changed.leaves != @design.leaves { show(changed.leaves) }
  @design = changed
}

// An example replaces the table, but not the shop's idea of how much room a person needs.
pub fn start_from(example: Example) {
  change(it => it = Design { ..example.design(), diner: it.diner })
}
