// The ways of sharing one number of leaves between the ends, if there are several.
import ./report { Outcome }
import ./studio
import ./wording

pub view WayChooser() {
  outcomes = studio.report.outcomes_with(studio.shown.way.count())

  if outcomes.size < 2 { return }

  <div class="ways" role="group" aria-label="Ways to share the leaves">
    for outcome in outcomes {
      <button
        class="plain"
        aria-pressed={outcome.way == studio.shown.way}
        on.click={studio.show_way(outcome.way)}
      >
        <WayFigures outcome={outcome}/>
      </button>
    }
  </div>
}

pub view PrintedWays(drawn: Outcome) {
  outcomes = studio.report.outcomes_with(drawn.way.count())

  if outcomes.size < 2 { return }

  <ul class="ways">
    for outcome in outcomes {
      <li aria-current={outcome.way == drawn.way}><WayFigures outcome={outcome}/></li>
    }
  </ul>
}

view WayFigures(outcome: Outcome) {
  if wording.way_name(outcome.way) is some(name) { <div class="name">{name}</div> }
  <div>
    "{outcome.seat_count().with_noun("seat")} · "
    <span class={outcome.verdict().name}>{wording.tip_label(outcome, studio.units)}</span>
  </div>
}
