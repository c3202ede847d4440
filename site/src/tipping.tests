import ./design { Design, Halves, Support }
import ./samples { Sketch, legs, pedestals, table_of }
import ./units { cm, kg, micrometer, tenth_micrometer }

fn tip_of(design: Design) -> Tip? {
  layout = Layout.of(design, design.leaves)
  easiest_tip(layout, Weight.of(design, layout))
}

test "a pedestal that's off center pulls the weight toward it" {
  // The top is 25.447 kg and the column 21.6 kg, so the center moves by 20 cm × 21.6 / 55.047.
  design = table_of(120, 120, [Support { ..pedestals(20, 60), along: :second }], ends: :round)
  weight = Weight.of(design, Layout.of(design, :middle(0)))
  expect weight.grams == 55_047 and weight.center.x * 100 / cm == 784
  expect tip_of(design)?.edge == Point { x: -60 * cm, y: 0 }
}

test "a pedestal that's toward one side tips at the other" {
  // It weighs 62 kg, which is centered 5.4 cm toward the column. The feet reach 14.5 cm the other
  // way.
  (across, far_side) = each((Halves.first, 60 * cm), (Halves.second, -60 * cm))
  column = Support { ..pedestals(0, 60), y: 155 * cm / 10, across }
  tip = tip_of(table_of(120, 120, [column])) else panic("it can tip")
  expect tip.edge == Point { x: 0, y: far_side }
  expect tip.load == 62_000 * (145 + 54) / (600 - 145)
}

test "a pedestal that's drawn twice is weighed once" {
  once = table_of(120, 120, [pedestals(0, 60)])
  expect tip_of(Design { ..once, supports: once.supports + once.supports }) == tip_of(once)
}

test "a long top on fixed legs tips at its end" {
  tip = tip_of(Design { ..table_of(160, 90, [legs(70, 35)]), leaves: :middle(2) })
    else panic("it can tip")
  expect (tip.edge.x.abs(), tip.edge.y) == (130 * cm, 0)
  expect tip.load == 74_474 * 72 / 58
}

test "if its legs travel, it tips at its side" {
  design = Design { ..table_of(160, 90, [legs(70, 35, travels: true)]), leaves: :middle(2) }
  tip = tip_of(design) else panic("it can tip")
  expect (tip.edge.x, tip.edge.y.abs()) == (0, 45 * cm)
  expect tip.load == 74_474 * 37 / 8
}

test "a table on three legs tips at a corner that has none" {
  pair = Support { ..legs(70, 35), along: :first }
  lone = Support { ..legs(70, 0), along: :second }
  tip = tip_of(table_of(160, 90, [pair, lone])) else panic("it can tip")
  expect (tip.edge.x, tip.edge.y.abs()) == (80 * cm, 45 * cm)
}

test "a table with legs at only one end falls by itself" {
  expect tip_of(table_of(160, 90, [Support { ..legs(70, 35), along: :first }]))?.load == 0
}

test "nothing tips a table whose feet reach past its top" {
  expect tip_of(table_of(80, 80, [pedestals(0, 80)], ends: each(:square, :round))) is none
}

test "a hair of overhang can tip a table, if the load is huge" {
  var design = table_of(80, 80, [pedestals(0, 80)])
  design.top.length += 2 * micrometer
  expect tip_of(design)?.load == 44_000 * 40 * cm / micrometer
}

test "a table whose weight is just over the line of its feet falls" {
  layout = Layout.of(table_of(120, 120, [pedestals(0, 60)]), :middle(0))
  (x, load) = each((30 * cm, 0), (30 * cm - 5 * micrometer, 1))
  expect easiest_tip(layout, Weight { grams: 60 * kg, center: Point { x, y: 0 } })?.load == load
}

test "the lever that's drawn balances at the load that's given" (sketch: Sketch) {
  design = sketch.design()
  tip = tip_of(design) else panic("these tops all overhang their feet")
  grams = Weight.of(design, Layout.of(design, design.leaves)).grams

  // The arms are rounded to tenths of a micrometer, and so is the point on the edge.
  expect tip.load * (tip.overhang - 2 * tenth_micrometer)
    <= grams * max(tip.margin + tenth_micrometer, 0)
  expect (tip.load + 1) * (tip.overhang + 2 * tenth_micrometer)
    > grams * (tip.margin - tenth_micrometer)
}

// A table stands if its weight and the load together are centered among its feet. That's so when
// the feet surround that center, leaving no half turn empty.
fn stays_up(layout: Layout, weight: Weight, at: Point, load: F64) -> Bool {
  share = load / (load + F64(weight.grams))
  x = F64(weight.center.x) * (1.0 - share) + F64(at.x) * share
  y = F64(weight.center.y) * (1.0 - share) + F64(at.y) * share
  feet = layout.posts.flat_map(post => post.foot.corners())
  var angles = feet.map(foot => (F64(foot.y) - y).atan2(F64(foot.x) - x).to_degrees()).sorted()
  angles.push(angles[0] + 360.0)
  (angles.size - 1).all_below(i => angles[i + 1] - angles[i] < 180.0)
}

test "a little less is safe all round the edge, and a little more tips it" (sketch: Sketch) {
  design = sketch.design()
  layout = Layout.of(design, design.leaves)
  weight = Weight.of(design, layout)
  tip = easiest_tip(layout, weight) else panic("these tops all overhang their feet")
  expect not stays_up(layout, weight, tip.edge, F64(tip.load) * 1.01 + 2.0)
  if tip.load == 0 { return }
  for position in 0..layout.outline.perimeter() by cm {
    expect stays_up(layout, weight, layout.outline.spot(position).point, F64(tip.load) * 0.99)
  }
}
