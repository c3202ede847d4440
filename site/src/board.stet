// The large plan of the chosen length, where the legs and the top's sizes can be dragged.
import ./grips { Grips }
import ./plan { Legend, Plan }
import ./sketching { Frame }
import ./studio
import ./way_list { WayChooser }
import ./wording

pub view Board() {
  Frame { width, height } = studio.frame
  outcome = studio.shown

  // End leaves make the tabs taller, and need room for the list of ways.
  most_vh = if outcome.way.are_at_ends() { 46.0 } else { 56.0 }

  <figure class="board">
    <svg
      id="plan"
      class.end-leaves={outcome.way.are_at_ends()}
      viewBox={studio.frame.view_box()}
      style.max-width="{most_vh * width / height}vh"
      role="group"
      aria-label="Plan {wording.with_leaves(outcome.way)}"
      // With both handlers, the plan keeps the pointer even if the post that's held disappears.
      on.pointerdown={}
      on.pointermove={grips.follow(event)}
      on.pointerup={grips.let_go(event)}
      on.pointercancel={studio.cancel_drag()}
    >
      <Plan outcome={outcome} frame={studio.frame}/>
      <Grips/>
    </svg>
    <WayChooser/>
    <figcaption>
      <Legend/>
      <span>"Drag anything that's ringed."</span>
    </figcaption>
  </figure>
}
