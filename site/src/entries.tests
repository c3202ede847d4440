import ./limits
import ./units { Units, inch }

type Steps = Int where 0 <= it <= 400_000

test "a decimal that's typed is held unchanged, and can be halved exactly" (
  units: Units,
  steps: Steps,
) {
  unit = units.length
  typed = F64(steps) / if units == :metric { 10.0 } else { 1000.0 }
  expect unit.decimal_text(typed_amount(typed, unit)).to_float() == typed
  if units == :metric {
    expect unit.marked_text(typed_amount(typed, unit)).to_float() == typed
  }

  expect typed_amount(typed, unit) % 2 == 0
}

test "every sixteenth is one exact size, as a fraction or a decimal, and is shown back" {
  unit = Unit.inches
  for whole in 0..=160 {
    for part in 0..16 {
      decimals = (part * 625).zero_pad(4)
      for entry in ["{whole} {part}/16", "{whole}.{decimals}", "{whole},{decimals}"] {
        amount = typed_amount(parse_number(entry, unit) else panic("it's a number"), unit)
        expect 16 * amount == (16 * whole + part) * inch and amount % 2 == 0
        expect parse_number(unit.marked_text(amount), unit) == parse_number(entry, unit)
      }
    }
  }
}

test "any other decimal is read to a thousandth of an inch" {
  (typed, thousandths) = each((38.437, 38_437), (38.4374, 38_437), (38.4376, 38_438), (0.03125, 31))
  expect 1000 * typed_amount(typed, :inches) == thousandths * inch
}

test "a limit can be typed as its message gives it, and a hair past that is refused" {
  unit = each(Units.all).length
  range = each(limits.top_length, limits.top_width, limits.thickness, limits.post_size)
  for (limit, hair) in [(range.least, -1e-9), (range.most, 1e-9)] {
    text = unit.decimal_text(limit)
    at_limit = Entry { text }.answer(limit, range, unit)
    expect at_limit is :accepted(amount) and range.least <= amount <= range.most
    expect Entry { text, plus: hair }.answer(limit, range, unit) is :refused(_)
  }
}
