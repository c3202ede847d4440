import ./edits
import ./report { Report }

test "every example stands under its top, and seats more when it's opened" {
  for example in Example.all {
    design = example.design()
    expect design.supports.all(it => edits.is_under(design.top, it.size, it.x, it.y))
    outcomes = Report.of(design).outcomes
    expect 4 <= outcomes[0].seat_count() < outcomes[design.leaves.count()].seat_count()
  }
}
