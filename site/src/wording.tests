import ./examples { Example }
import ./limits

test "a point that's off both center lines is named by its corner or its curve" {
  square = Outline { ends: :square, length: 4, width: 2 }
  expect edge_name(Point { x: -2, y: 1 }, square) == "the front left corner"
  expect edge_name(Point { x: 1, y: -1 }, Outline { ..square, ends: :round })
    == "the back right curve"
}

fn weights_in(text: Str, units: Units) -> List<Int> {
  words = text.words().list()
  var weights = List<Int>()
  for i in 1..words.size {
    if words[i].starts_with(units.weight.symbol) {
      weights.push(words[i - 1].to_int() else panic("a symbol follows a number"))
    }
  }

  weights
}

type FewGrams = Int where -1500 <= it <= 1500

test "a load that's given is above the lean that's given just when the verdict is steady" (
  example: Example,
  units: Units,
  length: u8,
  extra: FewGrams,
) {
  var design = example.design()
  near = Report.of(design).best_outcomes[length % (design.leaves.count() + 1)].tip
    else panic("it can tip")
  design.diner.lean = limits.lean.clamp(near.load + extra)
  report = Report.of(design)

  var loads = weights_in(warning_detail(report, units), units)
  lean = loads.pop() else panic("the warning ends with the lean")
  is_steady = report.warning?.verdict == :steady
  expect loads.all(load => load > lean) == is_steady
  for outcome in report.best_outcomes {
    for text in [tip_label(outcome, units), tip_detail(outcome, units)] {
      expect weights_in(text, units).all(load => load > lean) == (outcome.verdict() == :steady)
    }
  }
}
