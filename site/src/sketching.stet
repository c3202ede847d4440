// Helpers for the drawings, whose coordinates are centimeters.
import ./design { Design, Way }
import ./geometry { Point, Rect }
import ./outline { Outline, Spot }
import ./units { Units, cm }

// The room round the top, for its chairs.
pub const chair_margin = 42.0

pub fn in_cm(length: Int) -> F64 { F64(length) / F64(cm) }

// The part of the floor that a plan shows, which is centered on the table.
pub data Frame { width: F64, height: F64 }

pub fn Frame.around(outline: Outline, margin: F64) -> Frame {
  Frame { width: in_cm(outline.length) + 2.0 * margin, height: in_cm(outline.width) + 2.0 * margin }
}

pub fn Frame.view_box(self) -> Text { "{-@width / 2.0} {-@height / 2.0} {@width} {@height}" }

// This leaves room for the dimensions and the tipping label too, which are larger on a long table.
pub fn Frame.with_labels(outline: Outline, units: Units) -> Frame {
  (length, width) = (in_cm(outline.length), in_cm(outline.width))
  frame = Frame {
    width: length + max(140.0, length / 2.5),
    height: width + max(124.0, 96.0 + length / 11.0),
  }

  if units == :metric { return frame }

  // A label with a fraction can reach past the end of a short table, or the side of a narrow one.
  Frame {
    width: max(frame.width, length + 0.6 * frame.height),
    height: max(frame.height, frame.width / 3.0),
  }
}

// Lettering grows with the frame, so that it stays about the same size on the screen.
pub fn Frame.text_size(self) -> F64 { max(@width / 60.0, @height / 36.0) }

// Leaves that lie side by side. `side` is -1 if they hang on the left end, and otherwise 1.
pub data LeafRun { count: Int, left: Int, right: Int, side: Int = 1 }

pub fn leaf_runs(design: Design, way: Way) -> List<LeafRun> {
  each_leaf = design.leaf_width
  runs: List<LeafRun> = match way {
    :middle(count) => [
      LeafRun { count, left: -count * each_leaf / 2, right: count * each_leaf / 2 },
    ]
    :ends(left, right) => {
      end = (design.top.length + way.count() * each_leaf) / 2
      [
        LeafRun { count: left, left: -end, right: left * each_leaf - end, side: -1 },
        LeafRun { count: right, left: end - right * each_leaf, right: end },
      ]
    }
  }

  runs.filter(run => run.count > 0)
}

// How far to turn something that's drawn facing down the page, so that it faces as the spot does.
pub fn turn_for(spot: Spot) -> F64 { F64(-spot.facing.x).atan2(F64(spot.facing.y)).to_degrees() }

pub fn points_text(points: [Point]) -> Text {
  points.map(point => "{in_cm(point.x)},{in_cm(point.y)}").join(" ")
}

pub view Block(area: Rect, ...rect) {
  <rect
    x={in_cm(area.left)}
    y={in_cm(area.back)}
    width={in_cm(area.length())}
    height={in_cm(area.width())}
    ...
  />
}
