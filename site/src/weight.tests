import random
import ./design { Halves, Support, Way, Wood }
import ./samples { legs, pedestals, table_of }
import ./units { tenth_micrometer }

fn weight_of(design: Design) -> Weight { Weight.of(design, Layout.of(design, design.leaves)) }

test "a table weighs as much as its top, leaves, frame and legs" {
  // The top is 32.4 kg, a leaf 10.125 kg, the frame 8 kg and each leg 3.456 kg.
  design = table_of(160, 90, [legs(70, 35)])
  middle = Point { x: 0, y: 0 }
  expect Weight.of(design, Layout.of(design, :middle(0)))
    == Weight { grams: 54_224, center: middle }
  expect Weight.of(design, Layout.of(design, :middle(2)))
    == Weight { grams: 74_474, center: middle }
}

// The densities that README.md gives, in kilograms per cubic meter.
table published_density(wood: Wood) -> Int {
  :oak    => 750
  :walnut => 610
  :cherry => 560
  :maple  => 700
  :pine   => 420
}

test "each wood weighs what it should" {
  // The top is 0.1 m³ and the column 0.028 m³.
  design = Design { ..table_of(200, 100, [pedestals(0, 60)]), thickness: 5 * cm, frame_weight: 0 }
  for wood in Wood.all {
    expect weight_of(Design { ..design, wood }).grams == 128 * published_density(wood)
  }
}

test "a column pulls the weight toward its own corner" {
  // The top and the frame are 40.4 kg and the column 21.6 kg, so the center moves 21.6 / 62 as far.
  (along, x) = each((Halves.first, -108 * cm / 10), (Halves.second, 108 * cm / 10))
  (across, y) = each((Halves.first, -54 * cm / 10), (Halves.second, 54 * cm / 10))
  column = Support { ..pedestals(31, 60), y: 155 * cm / 10, along, across }
  expect weight_of(table_of(120, 120, [column])) == Weight { grams: 62_000, center: Point { x, y } }
}

test "a leaf is weighed where it hangs, and the frame stays under the closed top" {
  // The leaf is 10.125 kg, and its middle is 105 cm from that of the closed top.
  design = table_of(160, 90, [legs(70, 35)])
  (way, side) = each((Way.ends(1, 0), -1), (Way.ends(0, 1), 1))
  layout = Layout.of(design, way)
  weight = Weight.of(design, layout)
  expect weight.grams == 64_349
  expect weight.center.x - layout.middle
    == side * earlier_loads.round(F64(10_125 * 105 * cm) / 64_349.0)
}

test "a column of an odd size is weighed where it stands, in either half" {
  column = Support { ..pedestals(31, 60), y: 155 * cm / 10, size: 20 * cm + 1 }
  far = weight_of(table_of(120, 120, [Support { ..column, along: :first, across: :first }])).center
  near =
    weight_of(table_of(120, 120, [Support { ..column, along: :second, across: :second }])).center
  expect far == Point { x: -near.x, y: -near.y }
}

test "legs that only touch are all weighed, and ones that overlap are weighed once" {
  expect weight_of(table_of(160, 90, [legs(70, 35), legs(62, 35)])).grams == 54_224 + 4 * 3_456
  expect weight_of(table_of(160, 90, [legs(70, 35), legs(63, 35)])).grams == 54_224
}

const meter = F64(100 * cm)

// A piece of the table, in grams and meters.
data Part { grams: F64, x: F64 = 0.0, y: F64 = 0.0 }

table signs(halves: Halves) -> List<F64> {
  :both   => [-1.0, 1.0]
  :first  => [-1.0]
  :second => [1.0]
}

// A cutting list, which is made from the design alone, and measured from the middle of the closed
// top. No post may be on a center line.
fn parts_of(design: Design) -> List<Part> {
  density = F64(published_density(design.wood)) * 1e3
  (length, width) = (F64(design.top.length) / meter, F64(design.top.width) / meter)
  (thickness, leaf_width) = (F64(design.thickness) / meter, F64(design.leaf_width) / meter)

  // Round ends are sawn from a square top, which loses the corners round a circle.
  offcuts = if design.top.ends == :round { width * width * (1.0 - F64(1).atan()) } else { 0.0 }
  var parts: List<Part> = [
    Part { grams: (length * width - offcuts) * thickness * density },
    Part { grams: F64(design.frame_weight) },
  ]

  leaf = leaf_width * width * thickness * density
  var gap = 0.0
  match design.leaves {
    :middle(count) => {
      parts.push(Part { grams: F64(count) * leaf })
      gap = F64(count) * leaf_width
    }
    :ends(left, right) => for (count, end) in [(left, -1.0), (right, 1.0)] {
      for nearer in 0..count {
        parts.push(Part { grams: leaf, x: end * (length / 2.0 + (F64(nearer) + 0.5) * leaf_width) })
      }
    }
  }

  for support in design.supports {
    side = F64(support.size) / meter
    travel = if support.travels { gap / 2.0 } else { 0.0 }
    for along in signs(support.along) {
      for across in signs(support.across) {
        (x, y) = (along * (F64(support.x) / meter + travel), across * F64(support.y) / meter)
        parts.push(Part { grams: side * side * (0.75 - thickness) * density, x, y })
      }
    }
  }

  parts
}

test "a table balances where the pieces on its cutting list do" (seed: u32, design: Design) {
  var rng = random.new(seed)

  // Each support has a lane of its own along the table, so that none overlaps another.
  var spread = copy design
  for lane, edit support in spread.supports {
    support.size = rng.between(2 * cm, 15 * cm)
    support.x = rng.between(8 * cm, 200 * cm)
    support.y = (8 + 16 * lane) * cm
  }

  var grams = 0.0, moment_x = 0.0, moment_y = 0.0
  for part in parts_of(spread) {
    grams += part.grams
    moment_x += part.grams * part.x
    moment_y += part.grams * part.y
  }

  // The program measures from the middle of the whole top, and rounds to tenths of a micrometer.
  if spread.leaves is :ends(left, right) {
    moment_x -= grams * F64((right - left) * spread.leaf_width / 2) / meter
  }

  weight = weight_of(spread)
  expect (F64(weight.grams) - grams).abs() <= 0.501
  expect (F64(weight.center.x) - moment_x / grams * meter).abs() <= 1.001 * F64(tenth_micrometer)
  expect (F64(weight.center.y) - moment_y / grams * meter).abs() <= 1.001 * F64(tenth_micrometer)
}
