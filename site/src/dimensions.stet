// The dimension lines that lie outside a plan's chairs.
import ./design { Design }
import ./report { Outcome }
import ./sketching { chair_margin, in_cm, leaf_runs }
import ./units { Units }

// How far from the middle of the table the lines lie, beside a top of this length or width.
pub fn line_offset(span: Int) -> F64 { in_cm(span) / 2.0 + chair_margin + 6.0 }

pub view Dimensions(design: Design, outcome: Outcome, units: Units, text_size: F64) {
  unit = units.length
  outline = outcome.seating.layout.outline
  tips_left = outcome.tip is some(tip) and tip.edge.x < 0 and tip.edge.y == 0

  <g class="dimensions" font-size={text_size}>
    <g transform="translate(0 {-line_offset(outline.width)})">
      <Dimension span={outline.length} label={unit.show(outline.length)}/>
    </g>
    <g transform="translate({-line_offset(outline.length)} 0) rotate(-90)">
      <Dimension
        span={outline.width}
        label={unit.show(outline.width)}
        place={if tips_left { :over_end } else { :at_end }}
      />
    </g>
    for run in leaf_runs(design, outcome.leaves) key run.side {
      <g transform="translate({in_cm(run.left + run.right) / 2.0} {line_offset(outline.width)})">
        <Dimension
          span={run.right - run.left}
          label="{run.count} × {unit.show(design.leaf_width)}"
          place={
            if outcome.leaves is :middle(_) {
              :below
            } else if run.side < 0 {
              :below_left
            } else {
              :below_right
            }
          }
        />
      </g>
    }
  </g>
}

// The width's label is at the end of its line, since the tipping label may cross the middle, and
// farther out if it does. An end's leaves are labeled from the outside in, clear of their grip.
// `along` runs from -1 at one end of the line to 1 at the other.
table LabelPlace | along: F64 | anchor: Literal | dx: Literal | dy: Literal {
  above          | 0.0        | "middle"        | "0"         | "-0.45em"
  at_end         | 1.0        | "end"           | "0"         | "-0.45em"
  over_end       | 1.0        | "middle"        | "1.1em"     | "-0.45em"
  below          | 0.0        | "middle"        | "0"         | "1.15em"
  below_left     | -1.0       | "start"         | "0.9em"     | "1.15em"
  below_right    | 1.0        | "end"           | "-0.9em"    | "1.15em"
}

view Dimension(span: Int, label: Str, place: LabelPlace = :above) {
  half = in_cm(span) / 2.0

  <path d="M{-half} -3 v6 m0 -3 H{half} m0 -3 v6"/>
  <text x={place.along * half} text-anchor={place.anchor} dx={place.dx} dy={place.dy}>{label}</text>
}
