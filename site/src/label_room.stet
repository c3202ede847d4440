// How much room a plan leaves for its labels, and where each one goes. Lengths are centimeters on
// the floor, unless they say otherwise.
//
// - For a longer size, raise `end_share` and lower `most_aspect` in its row of `SizeLabels`.
// - For a longer tipping label, raise `least_end_room` and lower `length_per_end_room`. If it's
//   only cut off on the screen, lower the widths in `ScreenRoom`, which leaves the sheets alone.
//
// Then label_room.tests and paper.tests measure whether it fits. A phone's styles enlarge the sizes
// 1.5 times, in dimensions.css, and the tipping label 1.25 times, in drawing.css.
import ./design { Way }
import ./geometry { Point }
import ./outline { Outline }
import ./report { Outcome }
import ./sketching { Frame, LeafRun, chair_margin, in_cm }
import ./units { Units }

// All that differs between a short size and a long one, such as "≈398.6 cm" and "≈156 15/16 in".
// - `end_share` is the least room past the two ends together, as a share of the frame's height.
//   Without it, a label could reach past the frame of a short table.
// - `most_aspect` is how many times as wide as it's high the frame may be. Without it, the width's
//   label could reach past the frame of a narrow table.
// - `dodges` is whether a label moves aside from a line that's too short for it.
// - `clear_of_tip` is where the width's label goes if the tipping label crosses its line.
table SizeLabels | end_share: F64 | most_aspect: F64 | dodges: Bool | clear_of_tip: LabelPlace {
  short          | 0.0            | F64.infinity()   | false        | :over_end
  long           | 0.6            | 3.0              | true         | :past_middle
}

table size_labels(units: Units) -> SizeLabels {
  :metric   => :short
  :imperial => :long
}

// The dimension lines lie this far outside the chairs.
const line_gap = 6.0

// How far from the middle of the table the lines lie, beside a top of this length or width.
pub fn line_offset(span: Int) -> F64 { in_cm(span) / 2.0 + chair_margin + line_gap }

// The room past the two ends together, and past the two sides, for chairs, lines and labels. The
// ends need more, since a tipping label there lies along the table.
const least_end_room = 140.0
const least_side_room = 124.0

// A long table has larger lettering, so it gets a centimeter of room for each so many of its
// length. At the sides, that's counted from the dimension lines.
const length_per_end_room = 2.5
const length_per_side_room = 11.0

pub fn frame_for(outline: Outline, units: Units) -> Frame {
  (length, width) = (in_cm(outline.length), in_cm(outline.width))
  to_lines = 2.0 * (chair_margin + line_gap)
  usual = Frame {
    width: length + max(least_end_room, length / length_per_end_room),
    height: width + max(least_side_room, to_lines + length / length_per_side_room),
  }

  labels = size_labels(units)
  Frame {
    width: max(usual.width, length + labels.end_share * usual.height),
    height: max(usual.height, usual.width / labels.most_aspect),
  }
}

// Lettering grows with the frame, so that it stays about the same size on the screen. No frame is
// more than this many text sizes wide, or high.
const text_sizes_wide = 60.0
const text_sizes_high = 36.0

pub fn text_size_in(frame: Frame) -> F64 {
  max(frame.width / text_sizes_wide, frame.height / text_sizes_high)
}

// The plan's size on the screen. `most_height` is a percentage of the window's height, and the
// widths are percentages of the board's. `phone_margin` is left above and below it, in rems.
//
// End leaves make the tabs taller and add the list of ways, which leaves less height. They also
// nearly always tip at an end, where a long label can reach past the frame.
pub table ScreenRoom | most_height: F64 | width: Int | phone_width: Int | phone_margin: F64 {
  middle_leaves      | 56.0             | 100        | 100              | 0.0
  end_leaves         | 46.0             | 97         | 90               | 0.4
}

pub fn ScreenRoom.of(way: Way) -> ScreenRoom {
  if way.are_at_ends() { :end_leaves } else { :middle_leaves }
}

// `along` runs from -1 at one end of the line to 1 at the other.
pub table LabelPlace | along: F64 | anchor: Literal | dx: Literal | dy: Literal {
  above              | 0.0        | "middle"        | "0"         | "-0.45em"
  at_end             | 1.0        | "end"           | "0"         | "-0.45em"
  over_end           | 1.0        | "middle"        | "1.1em"     | "-0.45em"
  past_middle        | 0.0        | "start"         | "1.1em"     | "-0.45em"
  below              | 0.0        | "middle"        | "0"         | "1.15em"
  below_left         | -1.0       | "start"         | "0.9em"     | "1.15em"
  below_right        | 1.0        | "end"           | "-0.9em"    | "1.15em"
  past_left          | -1.0       | "end"           | "-0.9em"    | "1.15em"
  past_right         | 1.0        | "start"         | "0.9em"     | "1.15em"
}

// What one letter and a grip take of a line, in text sizes. That's on a phone, where it's the most.
const letter_width = 0.75
const grip_width = 1.5

// Whether a label has to move aside, if it has `span` of its line to share with a grip.
fn SizeLabels.must_dodge(self, label: Str, span: F64, text_size: F64) -> Bool {
  @dodges and (letter_width * F64(label.char_count()) + grip_width) * text_size > span
}

// The width's label is at the end of its line, since the tipping label may cross the middle.
pub fn width_place(label: Str, outcome: Outcome, units: Units, text_size: F64) -> LabelPlace {
  labels = size_labels(units)
  width = in_cm(outcome.seating.layout.outline.width)
  if labels.must_dodge(label, width, text_size) { return :past_middle }
  tips_left = outcome.tip is some(tip) and tip.edge.x < 0 and tip.edge.y == 0
  if tips_left { labels.clear_of_tip } else { :at_end }
}

// An end's leaves are labeled from the outside in, clear of their grip. A label dodges the middle
// leaves' grip, or the other end's label.
pub fn leaf_place(
  label: Str,
  run: LeafRun,
  outcome: Outcome,
  units: Units,
  text_size: F64,
) -> LabelPlace {
  labels = size_labels(units)
  :ends(left, right) = outcome.way else {
    is_crowded = labels.must_dodge(label, in_cm(run.right - run.left), text_size)
    return if is_crowded { :below_right } else { :below }
  }

  half_length = in_cm(outcome.seating.layout.outline.length) / 2.0
  if left > 0 and right > 0 and labels.must_dodge(label, half_length, text_size) {
    return if run.side < 0 { :past_left } else { :past_right }
  }

  if run.side < 0 { :below_left } else { :below_right }
}

// The tipping label is on a tag, which is measured in units of its own. This many make a text size.
pub const tag_units = 11.0
pub const tag_height = 17.0
const tag_letter_width = 5.2
const tag_padding = 6.0

// A tag keeps clear of the dot that marks the tipping point. Its near end is this far past an end
// of the top, and its middle this far past a side.
const tag_past_end = 7.0
const tag_past_side = 16.0

// `x` and `y` are its middle, from the tipping point.
pub data Tag { x: F64, y: F64, width: F64 }

// It lies outside the edge, where it can't hide a leg, and grows with its label.
pub fn tip_tag(label: Str, edge: Point) -> Tag {
  width = F64(label.size) * tag_letter_width + 2.0 * tag_padding
  x = if edge.y == 0 { F64(edge.x.sign()) * (width / 2.0 + tag_past_end) } else { 0.0 }
  Tag { x, y: F64(edge.y.sign()) * tag_past_side, width }
}
