// The large plan of the chosen length, where the legs and the top's sizes can be dragged.
import ./grips { Grips }
import ./label_room { ScreenRoom }
import ./plan { Legend, Plan }
import ./sketching { Frame }
import ./studio
import ./way_list { WayChooser }
import ./wording

pub view Board() {
  Frame { width, height } = studio.frame
  outcome = studio.shown
  room = ScreenRoom.of(outcome.way)

  <figure class="board">
    <svg
      id="plan"
      viewBox={studio.frame.view_box()}
      style.max-width="{room.most_height * width / height}vh"
      style.--plan-width="{room.width}%"
      style.--phone-plan-width="{room.phone_width}%"
      style.--phone-plan-margin="{room.phone_margin}rem"
      role="group"
      aria-label="Plan {wording.with_leaves(outcome.way)}"
      // With both handlers, the plan keeps the pointer even if the post that's held disappears.
      on.pointerdown={}
      on.pointermove={grips.follow(event)}
      on.pointerup={grips.let_go(event)}
      on.pointercancel={studio.cancel_drag()}
    >
      <Plan outcome={outcome} frame={studio.frame}/>
      <Grips/>
    </svg>
    <WayChooser/>
    <figcaption>
      <Legend/>
      <span>"Drag anything that's ringed."</span>
    </figcaption>
  </figure>
}
