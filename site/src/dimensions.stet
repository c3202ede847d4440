// The dimension lines that lie outside a plan's chairs.
import ./design { Design }
import ./label_room { LabelPlace, leaf_place, line_offset, width_place }
import ./report { Outcome }
import ./sketching { in_cm, leaf_runs }
import ./units { Units }

pub view Dimensions(design: Design, outcome: Outcome, units: Units, text_size: F64) {
  unit = units.length
  outline = outcome.seating.layout.outline
  width_label = unit.marked_with_symbol(outline.width)

  <g class="dimensions" font-size={text_size}>
    <g transform="translate(0 {-line_offset(outline.width)})">
      <Dimension span={outline.length} label={unit.marked_with_symbol(outline.length)}/>
    </g>
    <g transform="translate({-line_offset(outline.length)} 0) rotate(-90)">
      <Dimension
        span={outline.width}
        label={width_label}
        place={width_place(width_label, outcome, units, text_size)}
      />
    </g>
    for run in leaf_runs(design, outcome.way) key run.side {
      label = "{run.count} × {unit.marked_with_symbol(design.leaf_width)}"
      <g transform="translate({in_cm(run.left + run.right) / 2.0} {line_offset(outline.width)})">
        <Dimension
          span={run.right - run.left}
          label={label}
          place={leaf_place(label, run, outcome, units, text_size)}
        />
      </g>
    }
  </g>
}

view Dimension(span: Int, label: Str, place: LabelPlace = :above) {
  half = in_cm(span) / 2.0

  <path d="M{-half} -3 v6 m0 -3 H{half} m0 -3 v6"/>
  <text x={place.along * half} text-anchor={place.anchor} dx={place.dx} dy={place.dy}>{label}</text>
}
