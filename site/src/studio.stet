// The design that's being worked on, and what follows from it.
import storage
import extra/undo
import ./collisions { fewest_leaves_blocked }
import ./design { Design, max_leaves }
import ./dragging { Grip, dragged }
import ./edits
import ./examples { Example }
import ./geometry { Point }
import ./report { Report }
import ./shelf { shelve }
import ./units { Units }

data Drag { grip: Grip, distance: Point }

var drag: Drag? = none
var history = undo.History<Design>.new(max_steps: 200)
var chosen_leaves = max_leaves

live saved =
  storage.slot("design", Example.round_pedestal.design(), on.outside_change: yield_to_other_tab())

live saved_shelf = storage.slot("shelf", List<Design>())
live saved_units = storage.slot("units", Units.metric)

pub live kept = @saved.value

// A drag shows in the design at once, but isn't kept until it's finished.
pub live design = if @drag is some(drag) {
  dragged(@kept, drag.grip, drag.distance, @units.step)
} else {
  @kept
}

pub live is_dragging = @drag is not none
pub live shelved = @saved_shelf.value
pub live units = @saved_units.value
pub live report = Report.of(@design)
pub live leaves_blocked = fewest_leaves_blocked(@design)
pub live shown = @report.outcomes[min(@chosen_leaves, @design.leaves.count())]
pub live longest = @report.outcomes[@design.leaves.count()].seating.layout.outline
pub live can_undo = @history.can_undo()
pub live can_redo = @history.can_redo()

pub fn show(leaves: Int) { @chosen_leaves = leaves }

pub fn set_units(chosen: Units) { @saved_units.set(chosen) }

// Makes a change as one step that can be undone.
pub fn change(make_change: fn(edit Design)) {
  var changed = copy @saved.value
  make_change(edit changed)
  edits.tuck_in(edit changed)
  if changed == @saved.value { return }
  @history.record(@saved.value)
  keep(changed)
}

// Replaces the whole table, and shelves the one that was open.
pub fn open(replacement: Design) {
  replaced = copy @saved.value
  @saved_shelf.change(it => shelve(edit it, replaced, replacement))
  change(it => it = copy replacement)
}

pub fn start_from(example: Example) { open(example.design_for(@saved.value.diner)) }

pub fn undo_change() {
  var earlier = copy @saved.value
  if @history.undo(edit earlier) { keep(earlier) }
}

pub fn redo_change() {
  var later = copy @saved.value
  if @history.redo(edit later) { keep(later) }
}

pub fn begin_drag(grip: Grip) { @drag = Drag { grip, distance: Point { x: 0, y: 0 } } }

pub fn drag_by(distance: Point) {
  if edit @drag is some(drag) { drag.distance = distance }
}

pub fn finish_drag() {
  moved = copy @design
  cancel_drag()
  change(it => it = moved)
}

pub fn cancel_drag() { @drag = none }

// Undo would erase what the other tab has done, and a drag may be holding something that's gone.
fn yield_to_other_tab() {
  cancel_drag()
  @history.clear()
}

fn keep(changed: Design) {
  cancel_drag()
  if changed.leaves.count() != @saved.value.leaves.count() { show(changed.leaves.count()) }
  @saved.set(changed)
}
