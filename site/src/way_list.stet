// The ways of sharing one number of leaves between the ends, if there are several.
import ./report { Outcome }
import ./studio
import ./wording

pub view WayChooser() {
  ways = studio.report.ways_with(studio.shown.leaves.count())

  if ways.size < 2 { return }

  <div class="ways" role="group" aria-label="Ways to share the leaves">
    for way in ways {
      <button
        class="plain"
        aria-pressed={way.leaves == studio.shown.leaves}
        on.click={studio.show_way(way.leaves)}
      >
        <WayFigures way={way}/>
      </button>
    }
  </div>
}

pub view PrintedWays(drawn: Outcome) {
  ways = studio.report.ways_with(drawn.leaves.count())

  if ways.size < 2 { return }

  <ul class="ways">
    for way in ways {
      <li aria-current={way.leaves == drawn.leaves}><WayFigures way={way}/></li>
    }
  </ul>
}

view WayFigures(way: Outcome) {
  if wording.way_name(way.leaves) is some(name) { <div class="name">{name}</div> }
  <div>
    "{way.seat_count().with_noun("seat")} · "
    <span class={way.verdict().name}>{wording.tip_label(way, studio.units)}</span>
  </div>
}
