// The answers: how many the table seats at each length, and whether it opens and is steady.
import icons { Icon }
import widgets/tabs
import ./collisions { fewest_leaves_blocked }
import ./drawing { SeatedTable }
import ./report { Outcome, Verdict }
import ./sketching { Frame, chair_margin }
import ./studio
import ./wording

pub view Warnings() {
  <div class="warnings">
    <CollisionWarning/>
    <TippingWarning/>
  </div>
}

// It doesn't take or give up any room until a drag is over, since that would move the plan.
view CollisionWarning() {
  live before_drag = fewest_leaves_blocked(studio.kept)

  leaf_count = studio.blocked_leaf_count else @before_drag else return

  <div
    class="collision"
    class.floating={@before_drag is none}
    class.gone={studio.blocked_leaf_count is none}
  >
    <Icon name={icons.octagon_x}/><strong>{wording.collision_warning(leaf_count)}</strong>
  </div>
}

view TippingWarning() {
  verdict = studio.report.warning?.verdict else Verdict.steady
  detail = wording.warning_detail(studio.report, studio.units)

  <div class="verdict {verdict.name}">
    <Icon name={if verdict == :steady { icons.circle_check } else { icons.triangle_alert }}/>
    <div>
      <strong>{wording.warning_headline(studio.report.warning)}</strong>
      <p class.floating={studio.is_dragging}>{detail}</p>
      if studio.is_dragging { <RoomFor text={detail}/> }
    </div>
  </div>
}

// Keeps the room that the words took when a drag began, since a line more would move the plan.
view RoomFor(text: Str) {
  var first_text: Text = text

  <div class="room">{@first_text}</div>
}

pub view LengthTabs() {
  <tabs.Tabs
    id="lengths"
    class="lengths"
    aria-label="Number of leaves"
    items={studio.report.best_outcomes.map(outcome => outcome.way.count())}
    selected={studio.shown.way.count()}
    on.select={studio.show_length(value)}
  >
    view label(leaf_count) {
      if studio.report.best_outcomes.get(leaf_count) is some(outcome) {
        <LengthCard outcome={outcome}/>
      }
    }
  </tabs.Tabs>
}

view LengthCard(outcome: Outcome) {
  frame = Frame.around(studio.longest, chair_margin)
  count = outcome.way.count()
  length = studio.units.length.marked_with_symbol(outcome.seating.layout.outline.length)
  is_in_inches = studio.units.length == :inches

  <svg viewBox={frame.view_box()} aria-hidden="true">
    <SeatedTable design={studio.design} outcome={outcome}/>
  </svg>
  <div class="figures">
    // A length in inches always has a line of its own, so that a drag can't bring or take one.
    <div class="length">
      {wording.leaf_count_name(count)}
      <span class.sr-only={is_in_inches}>" · "</span>
      <span class.own-line={is_in_inches}>{length}</span>
    </div>
    if outcome.way.are_at_ends() {
      <div class="way">{wording.way_name(outcome.way) else ""}</div>
    }
    <div class="count">{outcome.seat_count().with_noun("seat")}</div>
    <div class="load {outcome.verdict().name}">{wording.tip_label(outcome, studio.units)}</div>

    // Its line is kept while it's empty, so that a drag that brings it doesn't move the plan.
    if studio.report.has_choice_of_ways() {
      <div class="other-way tips">
        if studio.report.another_way_tips(count) { {wording.another_way_tips} }
      </div>
    }
  </div>
}
