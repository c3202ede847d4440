// The table as it's seen along the line that it tips over, where it's a plain lever. Here x is the
// distance past that line, and the floor is at y = 0.
import ./design { Design }
import ./geometry { Point, Rect }
import ./layout { Post }
import ./report { Outcome }
import ./sketching { Block, in_cm, points_text }
import ./tipping { Tip, distance_past }
import ./units { Units, cm }
import ./weight { table_height }

pub view Lever(design: Design, outcome: Outcome, tip: Tip, units: Units) {
  far_edge = distance_past(tip.hinge, Point { x: -tip.edge.x, y: -tip.edge.y })
  underside = design.thickness - table_height
  width = max(in_cm(tip.overhang - far_edge) * 1.3, 330.0)
  left = in_cm(tip.overhang + far_edge) / 2.0 - width / 2.0
  text_size = width / 32.0
  sky = in_cm(table_height) + 4.0 * text_size

  <svg
    class="lever wood-{design.wood.name} {outcome.verdict().name}"
    viewBox="{left} {-sky} {width} {sky + 3.0 * text_size}"
    font-size={text_size}
    role="img"
    aria-label="The table as a lever"
  >
    <path class="floor" d="M{left} 0 h{width}"/>
    for i, post in outcome.seating.layout.posts key i {
      <Upright post={post} tip={tip} underside={underside}/>
    }
    <Block
      class="timber"
      area={Rect { left: far_edge, back: -table_height, right: tip.overhang, front: underside }}
    />
    <g class="own-weight">
      <Force
        at={-tip.margin}
        label={units.weight.marked_with_symbol(outcome.weight.grams)}
        size={text_size}
      />
      <Arm to={-tip.margin} units={units} size={text_size}/>
    </g>
    if tip.load > 0 {
      <g class="lean">
        <Force
          at={tip.overhang}
          label={units.weight.at_most_with_symbol(tip.load)}
          size={text_size}
        />
        <Arm to={tip.overhang} units={units} size={text_size}/>
      </g>
    }
    <circle class="pivot" r={text_size * 0.3}/>
  </svg>
}

view Upright(post: Post, tip: Tip, underside: Int) {
  (left, right) = span(post.column, tip)
  (heel, toe) = span(post.foot, tip)
  ankle = if post.kind == :leg { underside + 12 * cm } else { -10 * cm }
  taper = [
    Point { x: left, y: ankle },
    Point { x: right, y: ankle },
    Point { x: toe, y: 0 },
    Point { x: heel, y: 0 },
  ]

  <Block class="timber" area={Rect { left, back: underside, right, front: ankle }}/>
  <polygon class="timber" points={points_text(taper)}/>
}

fn span(rect: Rect, tip: Tip) -> (Int, Int) {
  distances = rect.corners().map(corner => distance_past(tip.hinge, corner)).sorted()
  (distances[0], distances[3])
}

view Force(at: Int, label: Str, size: F64) {
  <g transform="translate({in_cm(at)} {-in_cm(table_height)})">
    <path class="arrow" transform="scale({size / 10.0})" d="M0 -1 l-5 -8 h3.5 v-12 h3 v12 h3.5 Z"/>
    <text y={-2.6 * size} text-anchor="middle">{label}</text>
  </g>
}

// Each label runs away from the pivot, so that two short arms can't collide.
view Arm(to: Int, units: Units, size: F64) {
  <path class="arm" d="M0 {size * 0.5} v{size * 0.5} H{in_cm(to)} v{-size * 0.5}"/>
  <text
    x={F64(to.sign()) * size * 0.4}
    y={2.3 * size}
    text-anchor={if to < 0 { "end" } else { "start" }}
  >
    {units.length.decimal_with_symbol(to.abs())}
  </text>
}
