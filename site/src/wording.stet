// The words for results, which the screen and the printed sheets share.
import ./design { Design, Support, Way }
import ./geometry { Point, nearest }
import ./layout { Post }
import ./outline { Outline }
import ./report { Outcome, Report, Warning }
import ./tipping { Tip }
import ./units { Units }

pub const caution = "Loads are estimates for a rigid table on a level floor. Test the real one."

pub const assumed_feet = "Loads assume that a pedestal's feet reach all four corners, as drawn. "
  + "A cross or a round base of the same size can tip much sooner."

pub const another_way_tips = "Another way tips"

pub fn leaf_count_name(leaf_count: Int) -> Text {
  if leaf_count == 0 { "No leaves" } else { leaf_count.with_noun("leaf", "leaves") }
}

// There's nothing to name unless leaves hang on the ends.
pub fn way_name(way: Way) -> Text? {
  :ends(left, right) = way else return none
  if left + right == 0 { none } else { "({left} left, {right} right)" }
}

pub fn with_leaves(way: Way) -> Text {
  number = "with {leaf_count_name(way.count()).lower_ascii()}"
  if way_name(way) is some(name) { "{number} {name}" } else { number }
}

// A load is shown rounded down, so one that's just over the lean can read as no more than it.
fn is_only_just_steady(outcome: Outcome, units: Units) -> Bool {
  tip = outcome.tip else return false
  lean = nearest(F64(outcome.seating.diner.lean) / units.weight.size)
  outcome.verdict() == :steady and units.weight.rounded_down(tip.load) <= lean
}

fn load_name(outcome: Outcome, tip: Tip, units: Units) -> Text {
  if is_only_just_steady(outcome, units) { return "just over a hard lean" }
  units.weight.at_most_with_symbol(tip.load)
}

pub fn tip_label(outcome: Outcome, units: Units) -> Text {
  tip = outcome.tip else return "Can't tip"
  if is_only_just_steady(outcome, units) { return "Only just steady" }
  if tip.load == 0 { "Falls over" } else { "Tips at {units.weight.at_most_with_symbol(tip.load)}" }
}

pub fn seats_headline(outcomes: [Outcome]) -> Text {
  counts = outcomes.map(outcome => outcome.seat_count()).sorted()
  (fewest, most) = (counts[0], counts[counts.size - 1])
  if most == 0 { return "Seats nobody" }
  if fewest == most { "Seats {most}" } else { "Seats {fewest} to {most}" }
}

pub fn collision_warning(blocked_leaf_count: Int) -> Text {
  if blocked_leaf_count == 0 { return "Legs collide: it can't be built" }
  "Legs collide: it can't take {leaf_count_name(blocked_leaf_count)}"
}

pub fn warning_headline(warning: Warning?) -> Text {
  worst = warning else return "Steady at every length"
  match worst.verdict {
    :steady => "Steady at every length"
    :tips => "A lean could tip it"
    :falls => "It won't stand up"
  }
}

pub fn warning_detail(report: Report, units: Units) -> Text {
  worst = report.warning else return "Its feet reach past the top all round."
  outcome = report.outcome_for(worst.way) else panic("a warning comes from one of the ways")
  tip = outcome.tip else panic("a warning comes from a way that can tip")
  place = edge_name(tip.edge, outcome.seating.layout.outline)
  start = "It's at its worst {with_leaves(worst.way)}, when"
  if worst.verdict == :falls {
    return "{start} it falls toward {place} under its own weight."
  }

  load = load_name(outcome, tip, units)
  lean = units.weight.marked_with_symbol(outcome.seating.diner.lean)
  "{start} {load} on {place} tips it. A hard lean is {lean}."
}

pub fn edge_name(point: Point, outline: Outline) -> Text {
  end = if point.x < 0 { "left" } else { "right" }
  side = if point.y < 0 { "back" } else { "front" }
  if point.y == 0 { return "the {end} end" }
  if point.x == 0 { return "the {side} edge" }
  match outline.ends {
    :square => "the {side} {end} corner"
    :round => "the {side} {end} curve"
  }
}

pub fn table_name(design: Design) -> Text {
  if design.title.is_blank() { design.wood.label } else { design.title }
}

pub fn table_size(design: Design, units: Units) -> Text {
  "{units.length.marked_text(design.top.length)} × {units.length.marked_with_symbol(design.top.width)}"
}

pub fn support_name(support: Support) -> Text { support.places().size.with_noun(support.kind.name) }

pub fn post_name(post: Post) -> Text {
  side = ["Back", "Middle", "Front"][post.home.y.sign() + 1]
  end = ["left ", "", "right "][post.home.x.sign() + 1]
  "{side} {end}{post.kind.name}"
}

pub fn cost_of_legs(without_legs: Int, seats: Int) -> Text {
  if without_legs == 0 { return "The top is too small for anyone's elbows." }
  start = "The top has room for {without_legs}"
  if seats >= without_legs { return "{start}, and nothing under it is in the way." }
  "{start}, but what it stands on costs {(without_legs - seats).with_noun("seat")}."
}

pub fn tip_detail(outcome: Outcome, units: Units) -> Text {
  tip = outcome.tip else return "Its feet reach past the top all round."
  place = edge_name(tip.edge, outcome.seating.layout.outline)
  if tip.load == 0 {
    return "Its weight isn't over its feet, so it falls toward {place}."
  }

  "It tips most easily at {place}, where that takes {load_name(outcome, tip, units)}."
}
