// The design that's being worked on, and what follows from it.
import storage
import extra/undo
import ./design { Design, max_leaves }
import ./edits
import ./examples { Example }
import ./report { outcomes_of, warning_for }
import ./units { Units }

var history = undo.History<Design>.new(max_steps: 200)
var chosen_leaves = max_leaves

// Undo would erase what another tab has done, so a change from there ends the history.
live saved =
  storage.slot("design", Example.round_pedestal.design(), on.outside_change: @history.clear())

live saved_units = storage.slot("units", Units.metric)

pub live design = @saved.value
pub live units = @saved_units.value
pub live outcomes = outcomes_of(@design)
pub live warning = warning_for(@outcomes, @design.diner.lean)
pub live shown = @outcomes[min(@chosen_leaves, @design.leaves)]
pub live can_undo = @history.can_undo()
pub live can_redo = @history.can_redo()

pub fn show(leaves: Int) { @chosen_leaves = leaves }

pub fn set_units(chosen: Units) { @saved_units.set(chosen) }

// Makes a change as one step that can be undone.
pub fn change(make_change: fn(edit Design)) {
  var changed = copy @saved.value
  make_change(edit changed)
  edits.tuck_in(edit changed)
  if changed == @saved.value { return }
  @history.record(@saved.value)
  keep(changed)
}

// An example replaces the table, but not the shop's idea of how much room a person needs.
pub fn start_from(example: Example) {
  change(it => it = Design { ..example.design(), diner: it.diner })
}

pub fn undo_change() {
  var earlier = copy @saved.value
  if @history.undo(edit earlier) { keep(earlier) }
}

pub fn redo_change() {
  var later = copy @saved.value
  if @history.redo(edit later) { keep(later) }
}

fn keep(changed: Design) {
  if changed.leaves != @saved.value.leaves { show(changed.leaves) }
  @saved.set(changed)
}
