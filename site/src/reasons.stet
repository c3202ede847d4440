// Explains one length's result: what the legs cost in seats, and why it tips where it does.
import ./fitting { fit_chairs }
import ./layout { Layout }
import ./lever { Lever }
import ./report { Outcome }
import ./seating { place_depth }
import ./studio
import ./wording

pub view Reasons(outcome: Outcome) {
  <div class="reasons">
    <SeatReasons outcome={outcome}/>
    <section class="tip-reasons">
      <h3>"Tipping {wording.with_leaves(outcome.way)}"</h3>
      <p>{wording.tip_detail(outcome, studio.units)}</p>
      if outcome.tip is some(tip) {
        <Lever design={studio.design} outcome={outcome} tip={tip} units={studio.units}/>
        <small class="muted">"Seen along the tipping line, with that edge on the right."</small>
      }
    </section>
  </div>
}

view SeatReasons(outcome: Outcome) {
  live outline = outcome.seating.layout.outline
  live diner = outcome.seating.diner
  live without_legs = fit_chairs(Layout { outline: @outline, posts: [] }, @diner).seats.size

  <section class="seat-reasons">
    <h3>"Seating {wording.with_leaves(outcome.way)}"</h3>
    <p>{wording.cost_of_legs(@without_legs, outcome.seat_count())}</p>
    <ul>
      <li>
        "Everyone has " <Length amount={@diner.elbow_width}/> " of the edge for their elbows."
      </li>
      <li>
        "No leg or column stands in anyone's knee space, which is "
        <Length amount={@diner.knee_width}/>
        " wide and "
        <Length amount={@diner.knee_depth}/>
        " deep."
      </li>
      if @outline.ends == :square {
        <li>
          "Each place reaches " <Length amount={place_depth}/>
          " onto the top, and no two share a corner."
        </li>
      }
    </ul>
  </section>
}

view Length(amount: Int) {
  <span class="unbroken">{studio.units.length.marked_with_symbol(amount)}</span>
}
