// The large plan of the chosen length.
import ./drawing { SeatedTable, TipMarks }
import ./layout { Layout }
import ./sketching { Frame, full_margin }
import ./studio
import ./wording

// Every length is drawn to the scale of the longest.
live frame = Frame.around(Layout.of(studio.design, studio.design.leaves).outline, full_margin)

pub view Board() {
  Frame { width, height } = @frame

  <figure class="board">
    <svg
      id="plan"
      viewBox="{-width / 2.0} {-height / 2.0} {width} {height}"
      style.max-width="{58.0 * width / height}vh"
      role="group"
      aria-label="Plan {wording.with_leaves(studio.shown.leaves)}"
    >
      <SeatedTable design={studio.design} seating={studio.shown.seating}/>
      <TipMarks outcome={studio.shown} units={studio.units} text_size={@frame.text_size()}/>
    </svg>
    <figcaption><Legend/></figcaption>
  </figure>
}

pub view Legend() {
  <ul class="legend">
    <li class="key-knees">"Knee space"</li>
    <li class="key-fixed">"Stays put"</li>
    <li class="key-traveling">"Travels with its end"</li>
    <li class="key-footprint">"Footprint"</li>
    <li class="key-hinge">"Tipping line"</li>
  </ul>
}
