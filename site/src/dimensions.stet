// The dimension lines that lie outside a plan's chairs.
import ./design { Design }
import ./report { Outcome }
import ./sketching { chair_margin, in_cm, leaf_runs }
import ./units { Units }

// How far from the middle of the table the lines lie, beside a top of this length or width.
pub fn line_offset(span: Int) -> F64 { in_cm(span) / 2.0 + chair_margin + 6.0 }

pub view Dimensions(design: Design, outcome: Outcome, units: Units, text_size: F64) {
  unit = units.length
  outline = outcome.seating.layout.outline

  <g class="dimensions" font-size={text_size}>
    <g transform="translate(0 {-line_offset(outline.width)})">
      <Dimension span={outline.length} label={unit.show(outline.length)}/>
    </g>
    <g transform="translate({-line_offset(outline.length)} 0) rotate(-90)">
      <Dimension span={outline.width} label={unit.show(outline.width)} place={:at_end}/>
    </g>
    for run in leaf_runs(design, outcome.leaves) key run.side {
      <g transform="translate({in_cm(run.left + run.right) / 2.0} {line_offset(outline.width)})">
        <Dimension
          span={run.right - run.left}
          label="{run.count} × {unit.show(design.leaf_width)}"
          place={:below}
        />
      </g>
    }
  </g>
}

// The width's label is at the end of its line, since the tipping label may cross the middle.
type LabelPlace = above | below | at_end

view Dimension(span: Int, label: Str, place: LabelPlace = :above) {
  half = in_cm(span) / 2.0

  <path d="M{-half} -3 v6 m0 -3 H{half} m0 -3 v6"/>
  <text
    x={if place == :at_end { half } else { 0.0 }}
    class.at-end={place == :at_end}
    dy={if place == :below { "1.15em" } else { "-0.45em" }}
  >
    {label}
  </text>
}
