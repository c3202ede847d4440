type Steps = Int where 0 <= it <= 400_000

test "a length that's typed is shown back unchanged, and can be halved exactly" (
  units: Units,
  steps: Steps,
) {
  unit = units.length
  typed = F64(steps) / if units == :metric { 10.0 } else { 1000.0 }
  expect unit.number(unit.amount(typed)).to_float() == typed
  expect unit.amount(typed) % 2 == 0
}
