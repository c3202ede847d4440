// What a table weighs, and where that weight is centered. Leaves that aren't in it don't count.
import ./design { Design }
import ./earlier_loads
import ./geometry { Point, nearest }
import ./layout { Layout }
import ./mirrored_ways
import ./outline { Outline, pi }
import ./units { cm, kg }

pub const table_height = 75 * cm

pub data Weight { grams: Int, center: Point } where grams > 0

// A pedestal's feet aren't weighed, since the plan doesn't say how they're made.
pub fn Weight.of(design: Design, layout: Layout) -> Weight {
  density = F64(design.wood.density * kg)

  // The top and its leaves are centered on the origin, but the frame stays under the closed top.
  var grams = square_meters(layout.outline) * meters(design.thickness) * density
  grams += F64(design.frame_weight)
  var moment_x = F64(design.frame_weight) * F64(layout.middle), moment_y = 0.0

  shared_x = mirrored_ways.shared_weighing_x(layout)
  for index, post in layout.posts {
    // Posts that are drawn on top of each other mustn't make the table seem heavier and safer.
    if layout.posts[..index].any(other => other.column.overlaps(post.column)) { continue }
    side = meters(post.column.length())
    post_grams = side * side * meters(table_height - design.thickness) * density
    grams += post_grams
    moment_x += post_grams * F64(shared_x else post.column.center().x)
    moment_y += post_grams * F64(post.column.center().y)
  }

  // A finer center would change the loads of earlier links.
  center = Point {
    x: earlier_loads.round(moment_x / grams),
    y: earlier_loads.round(moment_y / grams),
  }

  Weight { grams: nearest(grams), center }
}

fn square_meters(outline: Outline) -> F64 {
  width = meters(outline.width)
  ends = if outline.ends == :round { pi * width * width / 4.0 } else { 0.0 }
  meters(outline.straight()) * width + ends
}

fn meters(length: Int) -> F64 { F64(length) / F64(100 * cm) }
