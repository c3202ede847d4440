// The dimension lines that lie outside a plan's chairs.
import ./design { Design }
import ./report { Outcome }
import ./sketching { LeafRun, chair_margin, in_cm, leaf_runs }
import ./units { Units }

// How far from the middle of the table the lines lie, beside a top of this length or width.
pub fn line_offset(span: Int) -> F64 { in_cm(span) / 2.0 + chair_margin + 6.0 }

pub view Dimensions(design: Design, outcome: Outcome, units: Units, text_size: F64) {
  unit = units.length
  outline = outcome.seating.layout.outline
  width_label = unit.show(outline.width)

  <g class="dimensions" font-size={text_size}>
    <g transform="translate(0 {-line_offset(outline.width)})">
      <Dimension span={outline.length} label={unit.show(outline.length)}/>
    </g>
    <g transform="translate({-line_offset(outline.length)} 0) rotate(-90)">
      <Dimension
        span={outline.width}
        label={width_label}
        place={width_place(outcome, units, room_for(width_label, text_size))}
      />
    </g>
    for run in leaf_runs(design, outcome.way) key run.side {
      label = "{run.count} × {unit.show(design.leaf_width)}"
      <g transform="translate({in_cm(run.left + run.right) / 2.0} {line_offset(outline.width)})">
        <Dimension
          span={run.right - run.left}
          label={label}
          place={leaf_place(run, outcome, units, room_for(label, text_size))}
        />
      </g>
    }
  </g>
}

// The most that a label and a grip take of a line, which is on a phone, where lettering is larger.
fn room_for(label: Str, text_size: F64) -> F64 {
  (0.75 * F64(label.char_count()) + 1.5) * text_size
}

// The width's label is at the end of its line, since the tipping label may cross the middle, and
// farther out if it does. One in inches can be too long for either, and starts past the middle.
fn width_place(outcome: Outcome, units: Units, room: F64) -> LabelPlace {
  tips_left = outcome.tip is some(tip) and tip.edge.x < 0 and tip.edge.y == 0
  is_crowded = room > in_cm(outcome.seating.layout.outline.width)
  if units == :imperial and (tips_left or is_crowded) { return :past_middle }
  if tips_left { :over_end } else { :at_end }
}

// An end's leaves are labeled from the outside in, clear of their grip. A label in inches moves
// aside if it would reach the middle leaves' grip, or the other end's label.
fn leaf_place(run: LeafRun, outcome: Outcome, units: Units, room: F64) -> LabelPlace {
  :ends(left, right) = outcome.way else {
    is_crowded = units == :imperial and room > in_cm(run.right - run.left)
    return if is_crowded { :below_right } else { :below }
  }

  half_length = in_cm(outcome.seating.layout.outline.length) / 2.0
  if units == :imperial and left > 0 and right > 0 and room > half_length {
    return if run.side < 0 { :past_left } else { :past_right }
  }

  if run.side < 0 { :below_left } else { :below_right }
}

// `along` runs from -1 at one end of the line to 1 at the other.
table LabelPlace | along: F64 | anchor: Literal | dx: Literal | dy: Literal {
  above          | 0.0        | "middle"        | "0"         | "-0.45em"
  at_end         | 1.0        | "end"           | "0"         | "-0.45em"
  over_end       | 1.0        | "middle"        | "1.1em"     | "-0.45em"
  past_middle    | 0.0        | "start"         | "1.1em"     | "-0.45em"
  below          | 0.0        | "middle"        | "0"         | "1.15em"
  below_left     | -1.0       | "start"         | "0.9em"     | "1.15em"
  below_right    | 1.0        | "end"           | "-0.9em"    | "1.15em"
  past_left      | -1.0       | "end"           | "-0.9em"    | "1.15em"
  past_right     | 1.0        | "start"         | "0.9em"     | "1.15em"
}

view Dimension(span: Int, label: Str, place: LabelPlace = :above) {
  half = in_cm(span) / 2.0

  <path d="M{-half} -3 v6 m0 -3 H{half} m0 -3 v6"/>
  <text x={place.along * half} text-anchor={place.anchor} dx={place.dx} dy={place.dy}>{label}</text>
}
