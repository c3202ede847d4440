import ./layout { Layout }
import ./samples { Sketch, legs, pedestals, table_of }

test "corner legs follow the edge when the top is resized, and inner ones stay" {
  var design = table_of(160, 90, [legs(70, 35), pedestals(20, 40)])
  set_length(edit design, 200 * cm)
  set_width(edit design, 80 * cm)
  expect design.supports == [legs(90, 30), pedestals(20, 40)]
}

test "a round top is never wider than it's long" {
  var design = table_of(120, 120, [pedestals(0, 60)], ends: :round)
  set_length(edit design, 100 * cm)
  expect design.top.width == 100 * cm
  set_width(edit design, 140 * cm)
  expect design.top.length == 140 * cm
}

test "a leg that's moved past the edge stops at it" {
  var design = table_of(160, 90, [legs(70, 35)])
  move_support(edit design, 0, Point { x: -500 * cm, y: 10 * cm })
  expect design.supports == [legs(76, 10)]
}

test "a leg with no mirror image can cross the middle" {
  var design = table_of(160, 90, [Support { ..legs(70, 35), along: :second, across: :second }])
  move_support(edit design, 0, Point { x: -20 * cm, y: 10 * cm })
  expect design.supports[0].places() == [Point { x: -20 * cm, y: 10 * cm }]
}

type Step =
  | length(u8)
  | width(u8)
  | ends(Ends)
  | move(i8, i8)
  | thicken(u8)
  | add(Kind)
  | remove
  | hang_leaves

fn take_step(edit design: Design, step: Step) {
  match step {
    :length(size) => set_length(edit design, Int(size) * 2 * cm)
    :width(size) => set_width(edit design, Int(size) * cm)
    :ends(ends) => set_ends(edit design, ends)
    :move(x, y) => move_support(edit design, 0, Point { x: Int(x) * 2 * cm, y: Int(y) * cm })
    :add(kind) => add_support(edit design, kind)
    :remove => remove_support(edit design, 0)
    :hang_leaves => if design.top.ends == :square { put_leaves_at_ends(edit design) }
    :thicken(size) => {
      design.supports[0].size = limits.post_size.clamp(Int(size) * cm)
      tuck_in(edit design)
    }
  }
}

fn covers(outline: Outline, point: Point) -> Bool {
  past = max(point.x.abs() - outline.straight() / 2, 0)
  radius = outline.width / 2
  (outline.ends == :round or past == 0) and past * past + point.y * point.y <= radius * radius
}

test "every post stays under the top, whatever is done" (sketch: Sketch, steps: List<Step>) {
  var design = sketch.design()
  tuck_in(edit design)
  for step in steps {
    take_step(edit design, step)
    for count in 0..=design.leaves.count() {
      for way in design.leaves.ways(count) {
        layout = Layout.of(design, way)
        expect layout.posts.all(post => post.column.corners().all(at => covers(layout.outline, at)))
      }
    }
  }
}
