// A plan with all of its marks, and the legend for them. The screen and every sheet draw these, so
// a mark that's added here reaches both.
import ./dimensions { Dimensions }
import ./drawing { CollisionMarks, Footprint, SeatedTable, TipMarker }
import ./label_room { text_size_in }
import ./report { Outcome }
import ./sketching { Frame }
import ./studio

// It goes inside an svg that has the frame's view box.
pub view Plan(outcome: Outcome, frame: Frame) {
  text_size = text_size_in(frame)

  <Dimensions design={studio.design} outcome={outcome} units={studio.units} text_size={text_size}/>
  <SeatedTable design={studio.design} outcome={outcome}>
    <Footprint outcome={outcome}/>
  </SeatedTable>
  <TipMarker outcome={outcome} units={studio.units} text_size={text_size}/>
  <CollisionMarks design={studio.design} outcome={outcome} text_size={text_size}/>
}

pub view Legend() {
  <ul class="legend">
    <li class="key-knees">"Knee space"</li>
    <li class="key-fixed">"Stays put"</li>
    if not studio.design.leaves.are_at_ends() {
      <li class="key-traveling">"Travels with its end"</li>
    }
    <li class="key-footprint">"Footprint"</li>
    <li class="key-hinge">"Tipping line"</li>
    if studio.blocked_leaf_count is not none { <li class="key-collides">"Collides"</li> }
  </ul>
}
