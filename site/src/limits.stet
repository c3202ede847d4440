// The sizes that the planner accepts. The design's types and the page's fields both use these.
import ./units { cm, kg }

pub data Limits { least: Int, most: Int }

pub fn Limits.clamp(self, amount: Int) -> Int { amount.clamp(@least, @most) }

pub const top_length = Limits { least: 60 * cm, most: 400 * cm }
pub const top_width = Limits { least: 60 * cm, most: 200 * cm }
pub const thickness = Limits { least: 1 * cm, most: 10 * cm }
pub const frame_weight = Limits { least: 0, most: 100 * kg }
pub const leaf_width = Limits { least: 10 * cm, most: 100 * cm }
pub const offset = Limits { least: 0, most: 200 * cm }
pub const post_size = Limits { least: 2 * cm, most: 40 * cm }
pub const base_size = Limits { least: 5 * cm, most: 150 * cm }
pub const elbow_width = Limits { least: 45 * cm, most: 90 * cm }
pub const knee_width = Limits { least: 30 * cm, most: 70 * cm }
pub const knee_depth = Limits { least: 20 * cm, most: 60 * cm }
pub const lean = Limits { least: 5 * kg, most: 150 * kg }
