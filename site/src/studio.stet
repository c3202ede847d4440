// The design that's being worked on, and what follows from it.
import storage
import extra/undo
import ./collisions { fewest_leaves_blocked }
import ./design { Design, Way, max_leaves }
import ./dragging { Grip, dragged }
import ./edits
import ./examples { Example }
import ./geometry { Point }
import ./label_room { frame_for }
import ./layout { Layout }
import ./report { Report }
import ./shelf { shelve }
import ./units { Units }

// `way` is the one whose plan was showing when the drag began.
data Drag { grip: Grip, way: Way, distance: Point }

var drag: Drag? = none
var history = undo.History<Design>.new(max_steps: 200)
var chosen_leaf_count = max_leaves
var chosen_way: Way? = none

live saved =
  storage.slot("design", Example.round_pedestal.design(), on.outside_change: yield_to_other_tab())

live saved_shelf = storage.slot("shelf", List<Design>())
live saved_units = storage.slot("units", Units.metric)

pub live kept = @saved.value

// A drag shows in the design at once, but isn't kept until it's finished.
pub live design = if @drag is some(drag) {
  dragged(@kept, drag.grip, drag.distance, @units.step)
} else {
  @kept
}

pub live is_dragging = @drag is not none
pub live shelved = @saved_shelf.value
pub live units = @saved_units.value
pub live report = Report.of(@design)
pub live blocked_leaf_count = fewest_leaves_blocked(@design)
pub live longest = @report.best_outcomes[@design.leaves.count()].seating.layout.outline
pub live can_undo = @history.can_undo()
pub live can_redo = @history.can_redo()

// The plan has a length's best way, unless another was chosen. A drag may change which is best, so
// it holds on to the one that it began with.
pub live shown = if (@drag?.way else @chosen_way) is some(way)
    and @report.outcome_for(way) is some(outcome) {
  outcome
} else {
  @report.best_outcomes[min(@chosen_leaf_count, @design.leaves.count())]
}

// On the screen, every length is drawn to the scale of the longest. That doesn't change until a
// drag is over, so that a grip stays under the pointer.
pub live frame = frame_for(Layout.of(@kept, @kept.leaves).outline, @units)

pub fn show_length(leaf_count: Int) { (@chosen_leaf_count, @chosen_way) = (leaf_count, none) }

pub fn show_way(way: Way) { (@chosen_leaf_count, @chosen_way) = (way.count(), way) }

pub fn set_units(chosen: Units) { @saved_units.set(chosen) }

// Makes a change as one step that can be undone.
pub fn change(make_change: fn(edit Design)) {
  var changed = copy @saved.value
  make_change(edit changed)
  edits.tuck_in(edit changed)
  if changed == @saved.value { return }
  @history.record(@saved.value)
  keep(changed)
}

// Replaces the whole table, and shelves the one that was open.
pub fn open(replacement: Design) {
  replaced = copy @saved.value
  @saved_shelf.change(it => shelve(edit it, replaced, replacement))
  @chosen_way = none
  change(it => it = copy replacement)
}

pub fn start_from(example: Example) { open(example.design_for(@saved.value.diner)) }

pub fn undo_change() {
  var earlier = copy @saved.value
  if @history.undo(edit earlier) { keep(earlier) }
}

pub fn redo_change() {
  var later = copy @saved.value
  if @history.redo(edit later) { keep(later) }
}

pub fn begin_drag(grip: Grip) {
  @drag = Drag { grip, way: @shown.way, distance: Point { x: 0, y: 0 } }
}

pub fn drag_by(distance: Point) {
  if edit @drag is some(drag) { drag.distance = distance }
}

pub fn finish_drag() {
  moved = copy @design
  cancel_drag()
  change(it => it = moved)
}

pub fn cancel_drag() { @drag = none }

// Undo would erase what the other tab has done, and a drag may be holding something that's gone.
fn yield_to_other_tab() {
  cancel_drag()
  @history.clear()
}

fn keep(changed: Design) {
  cancel_drag()
  if changed.leaves != @saved.value.leaves { @chosen_way = none }
  if changed.leaves.count() != @saved.value.leaves.count() { show_length(changed.leaves.count()) }
  @saved.set(changed)
}
