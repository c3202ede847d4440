// What's printed: a sheet for every length, all to the same scale.
import ./label_room { frame_for }
import ./plan { Legend, Plan }
import ./reasons { Reasons }
import ./report { Outcome }
import ./results { Warnings }
import ./sketching { Frame }
import ./studio
import ./way_list { PrintedWays }
import ./wording

pub view Sheets() {
  frame = frame_for(studio.longest, studio.units)

  <div class="sheets">
    for outcome in studio.report.best_outcomes { <Sheet outcome={outcome} frame={frame}/> }
  </div>
}

// A customer may keep just one sheet, so each has the warnings for every length.
view Sheet(outcome: Outcome, frame: Frame) {
  count = outcome.way.count()
  has_pedestal = studio.design.supports.any(support => support.kind == :pedestal)

  <article class="seating-sheet" class.tight={has_pedestal}>
    <header>
      <span class="title">
        if studio.design.title.is_blank() { "Seating drawing" } else { {studio.design.title} }
      </span>
      <span>"Sheet {count + 1} of {studio.report.best_outcomes.size}"</span>
    </header>
    <div class="heading">
      <h2 class.names-way={wording.way_name(outcome.way) is not none}>
        "{wording.seats_headline([outcome])} {wording.with_leaves(outcome.way)}"
      </h2>
      if studio.report.another_way_tips(count) {
        <strong class="other-way tips">{wording.another_way_tips}</strong>
      }
    </div>
    <svg
      class="plan"
      class.with-ways={studio.report.has_choice_of_ways()}
      viewBox={frame.view_box()}
      role="img"
      aria-label="Seating drawing"
    >
      <Plan outcome={outcome} frame={frame}/>
    </svg>
    <Legend/>
    <PrintedWays drawn={outcome}/>
    <Warnings/>
    <Reasons outcome={outcome}/>
    <footer>
      if has_pedestal { <p class="assumed-feet">{wording.assumed_feet}</p> }
      {wording.caution}
    </footer>
  </article>
}
