// The sizes that the planner accepts. The design's types and the page's fields both use these.
import ./units { Unit, cm, kg }

pub data Limits { least: Int, most: Int }

pub fn Limits.clamp(self, amount: Int) -> Int { amount.clamp(@least, @most) }

// A limit is rounded when it's shown in other units, and someone who types that number is given the
// limit itself.
pub fn Limits.read(self, number: F64, unit: Unit) -> Int? {
  (least, most) =
    (try unit.decimal_text(@least).to_float(), try unit.decimal_text(@most).to_float())
  if least <= number <= most { @clamp(unit.amount(number)) } else { none }
}

pub const top_length = Limits { least: 60 * cm, most: 400 * cm }
pub const top_width = Limits { least: 60 * cm, most: 200 * cm }
pub const thickness = Limits { least: 1 * cm, most: 10 * cm }
pub const frame_weight = Limits { least: 0, most: 100 * kg }
pub const leaf_width = Limits { least: 10 * cm, most: 100 * cm }
pub const offset = Limits { least: 0, most: 200 * cm }
pub const post_size = Limits { least: 2 * cm, most: 40 * cm }
pub const base_size = Limits { least: 5 * cm, most: 150 * cm }
pub const elbow_width = Limits { least: 45 * cm, most: 90 * cm }
pub const knee_width = Limits { least: 30 * cm, most: 70 * cm }
pub const knee_depth = Limits { least: 20 * cm, most: 60 * cm }
pub const lean = Limits { least: 5 * kg, most: 150 * kg }
