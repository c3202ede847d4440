type Steps = Int where 0 <= it <= 400_000

test "a decimal that's typed is held unchanged, and can be halved exactly" (
  units: Units,
  steps: Steps,
) {
  unit = units.length
  typed = F64(steps) / if units == :metric { 10.0 } else { 1000.0 }
  expect unit.decimal_text(unit.amount(typed)).to_float() == typed
  if units == :metric {
    expect unit.marked_text(unit.amount(typed)).to_float() == typed
  }

  expect unit.amount(typed) % 2 == 0
}

test "every sixteenth is one exact size, as a fraction or a decimal, and is shown back" {
  unit = Unit.inches
  for whole in 0..=160 {
    for part in 0..16 {
      decimals = (part * 625).zero_pad(4)
      for entry in ["{whole} {part}/16", "{whole}.{decimals}", "{whole},{decimals}"] {
        amount = unit.amount(unit.read(entry) else panic("it's a number"))
        expect 16 * amount == (16 * whole + part) * inch and amount % 2 == 0
        expect unit.read(unit.marked_text(amount)) == unit.read(entry)
      }
    }
  }
}

test "any other decimal is read to a thousandth of an inch" {
  (typed, thousandths) = each((38.437, 38_437), (38.4374, 38_437), (38.4376, 38_438), (0.03125, 31))
  expect 1000 * Unit.inches.amount(typed) == thousandths * inch
}
