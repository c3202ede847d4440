// The plan of a table at one length: its top, its chairs, what it stands on and where it tips.
import ./collisions { post_collides }
import ./design { Design, Way }
import ./geometry { Point, Rect }
import ./label_room { tag_height, tag_units, tip_tag }
import ./layout { Post }
import ./outline { Outline }
import ./report { Outcome }
import ./seating { Seating, knee_space }
import ./sketching { Block, in_cm, leaf_runs, points_text, turn_for }
import ./tipping { footprint }
import ./units { Units }
import ./wording

// The children are drawn over the top, and under the plates and the posts.
pub view SeatedTable(design: Design, outcome: Outcome, children: view()) {
  seating = outcome.seating

  <g class="wood-{design.wood.name}">
    <Chairs seating={seating}/>
    <TableTop design={design} way={outcome.way} outline={seating.layout.outline}/>
    for i, post in seating.layout.posts key i {
      if post.kind == :pedestal { <PedestalFeet post={post}/> }
    }
    children()
    <Places seating={seating}/>
    for i, post in seating.layout.posts key i {
      <Block class="post" class.travels={post.travels} area={post.column} rx="0.6"/>
    }
  </g>
}

view Chairs(seating: Seating) {
  for i, seat in seating.seats key i {
    spot = seating.layout.outline.spot(seat)
    <g
      class="chair"
      transform="translate({in_cm(spot.point.x)} {in_cm(spot.point.y)}) rotate({turn_for(spot)})"
    >
      <path class="cushion" d="M-21 8 L-19 -27 Q0 -35 19 -27 L21 8 Z"/>
      <path class="rail" d="M-20 -27 Q0 -38 20 -27"/>
    </g>
  }
}

view TableTop(design: Design, way: Way, outline: Outline) {
  whole = Rect.around(Point { x: 0, y: 0 }, outline.length, outline.width)
  radius = if outline.ends == :round { in_cm(outline.width) / 2.0 } else { 1.0 }

  <Block class="top" area={whole} rx={radius}/>
  if way.count() == 0 and design.leaves.in_middle() > 0 {
    <line class="joint" y1={in_cm(whole.back)} y2={in_cm(whole.front)}/>
  }
  for run in leaf_runs(design, way) key run.side {
    for leaf in 0..run.count {
      left = run.left + leaf * design.leaf_width
      <Block class="leaf" area={Rect { ..whole, left, right: left + design.leaf_width }}/>
    }
  }
}

// Each person's knee space, with a numbered plate over it.
view Places(seating: Seating) {
  for i, seat in seating.seats key i {
    knees = knee_space(seating.layout.outline, seating.diner, seat)
    turn = turn_for(knees.spot)
    <g transform="translate({in_cm(knees.spot.point.x)} {in_cm(knees.spot.point.y)}) rotate({turn})">
      <rect
        class="knees"
        x={-in_cm(knees.width) / 2.0}
        width={in_cm(knees.width)}
        height={in_cm(knees.depth)}
      />
      <circle class="plate" cy="15" r="10.5"/>
      <circle class="plate-well" cy="15" r="7.5"/>
      <text class="seat-number" transform="translate(0 15) rotate({-turn})">"{i + 1}"</text>
    </g>
  }
}

// A base that's no wider than its column is a trestle's single foot. Any other has four.
view PedestalFeet(post: Post) {
  foot = post.foot

  <g class="feet" class.travels={post.travels}>
    if min(foot.length(), foot.width()) <= post.column.length() {
      <Block area={foot} rx="2"/>
    } else {
      for i, toe in foot.corners() key i { <polyline points={points_text([foot.center(), toe])}/> }
    }
  </g>
}

pub view Footprint(outcome: Outcome) {
  <polygon class="footprint" points={points_text(footprint(outcome.seating.layout))}/>
  if outcome.tip is some(tip) {
    <polyline
      class="hinge {outcome.verdict().name}"
      points={points_text([tip.hinge.0, tip.hinge.1])}
    />
  }
}

// A cross behind each post that collides at any point, even if it's clear at this length.
pub view CollisionMarks(design: Design, outcome: Outcome, text_size: F64) {
  for i, post in outcome.seating.layout.posts key i {
    if not post_collides(design, post.support, post.home, design.leaves.in_middle()) { continue }
    center = post.column.center()
    corner = in_cm(post.column.length()) / 2.0
    <g class="collides" transform="translate({in_cm(center.x)} {in_cm(center.y)})">
      for turn in [0, 90, 180, 270] {
        <g transform="rotate({turn}) translate({corner} {corner}) scale({text_size / 10.0})">
          <path class="halo" d="M1 1 l4 4"/>
          <path d="M1 1 l4 4"/>
        </g>
      }
    </g>
  }
}

pub view TipMarker(outcome: Outcome, units: Units, text_size: F64) {
  if outcome.tip is some(tip) {
    label = wording.tip_label(outcome, units)
    tag = tip_tag(label, tip.edge)
    <g class="tip {outcome.verdict().name}">
      <g
        class="tip-point"
        transform="translate({in_cm(tip.edge.x)} {in_cm(tip.edge.y)}) scale({text_size / tag_units})"
      >
        <circle r="5"/>
        <rect
          x={tag.x - tag.width / 2.0}
          y={tag.y - tag_height / 2.0}
          width={tag.width}
          height={tag_height}
          rx={tag_height / 2.0}
        />
        <text x={tag.x} y={tag.y}>{label}</text>
      </g>
    </g>
  }
}
