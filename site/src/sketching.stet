// Helpers for the drawings, whose coordinates are centimeters.
import ./design { Design, Way }
import ./geometry { Point, Rect }
import ./outline { Outline, Spot }
import ./units { cm }

// The room round the top, for its chairs.
pub const chair_margin = 42.0

pub fn in_cm(length: Int) -> F64 { F64(length) / F64(cm) }

// The part of the floor that a plan shows, which is centered on the table.
pub data Frame { width: F64, height: F64 }

pub fn Frame.around(outline: Outline, margin: F64) -> Frame {
  Frame { width: in_cm(outline.length) + 2.0 * margin, height: in_cm(outline.width) + 2.0 * margin }
}

pub fn Frame.view_box(self) -> Text { "{-@width / 2.0} {-@height / 2.0} {@width} {@height}" }

// Leaves that lie side by side. `side` is -1 if they hang on the left end, and otherwise 1.
pub data LeafRun { count: Int, left: Int, right: Int, side: Int = 1 }

pub fn leaf_runs(design: Design, way: Way) -> List<LeafRun> {
  each_leaf = design.leaf_width
  runs: List<LeafRun> = match way {
    :middle(count) => [
      LeafRun { count, left: -count * each_leaf / 2, right: count * each_leaf / 2 },
    ]
    :ends(left, right) => {
      end = (design.top.length + way.count() * each_leaf) / 2
      [
        LeafRun { count: left, left: -end, right: left * each_leaf - end, side: -1 },
        LeafRun { count: right, left: end - right * each_leaf, right: end },
      ]
    }
  }

  runs.filter(run => run.count > 0)
}

// How far to turn something that's drawn facing down the page, so that it faces as the spot does.
pub fn turn_for(spot: Spot) -> F64 { F64(-spot.facing.x).atan2(F64(spot.facing.y)).to_degrees() }

pub fn points_text(points: [Point]) -> Text {
  points.map(point => "{in_cm(point.x)},{in_cm(point.y)}").join(" ")
}

pub view Block(area: Rect, ...rect) {
  <rect
    x={in_cm(area.left)}
    y={in_cm(area.back)}
    width={in_cm(area.length())}
    height={in_cm(area.width())}
    ...
  />
}
