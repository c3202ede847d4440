// The design that's being worked on, and what follows from it.
import ./examples { Example }
import ./report { outcomes_of, warning_for }
import ./units { Units }

pub var design = Example.round_pedestal.design()
pub var units = Units.metric
var chosen_leaves = 2

pub live outcomes = outcomes_of(@design)
pub live warning = warning_for(@outcomes, @design.diner.lean)
pub live shown = @outcomes[min(@chosen_leaves, @design.leaves)]

pub fn show(leaves: Int) { @chosen_leaves = leaves }
