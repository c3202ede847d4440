// The whole rule for what a field makes of a size or a weight that's entered.
import ./geometry { nearest }
import ./limits { Limits }
import ./tape
import ./units { Unit, rounded_mark }

// `plus` is the step that an arrow key adds.
pub data Entry { text: Text, plus: F64 = 0.0 }

// `wanted` ends a sentence such as "Width must be …".
pub type Answer = unchanged | accepted(amount: Int) | refused(wanted: Text)

// `current` is the amount that the field has now.
pub fn Entry.answer(self, current: Int, limits: Limits, unit: Unit) -> Answer {
  text = @text.trim()

  // A rounded size that's entered as it's shown, with its mark, hasn't been changed.
  if text == unit.marked_text(current) and text.starts_with(rounded_mark) and @plus == 0.0 {
    return :unchanged
  }

  if text.is_blank() { return :refused(wanted_range(limits, unit)) }
  typed = parse_number(text.strip_prefix(rounded_mark) else text, unit)
    else return :refused(wanted_form(unit))

  // The limits are judged as the message shows them, which in other units is rounded. Someone who
  // types that number is given the limit itself.
  number = typed + @plus
  if unit.rounded_number(limits.least) <= number <= unit.rounded_number(limits.most) {
    :accepted(limits.clamp(typed_amount(number, unit)))
  } else {
    :refused(wanted_range(limits, unit))
  }
}

// A number has a decimal point or a comma, or in inches a fraction.
fn parse_number(text: Str, unit: Unit) -> F64? {
  if unit == :inches and text.has('/') { return tape.read_fraction(text) }
  text.replace(",", ".").to_float()
}

// A sixteenth of an inch has four decimals, and keeps them all. Any other number is rounded.
fn typed_amount(number: F64, unit: Unit) -> Int {
  is_on_tape = unit == :inches and number * 16.0 == (number * 16.0).floor()
  if is_on_tape { nearest(number * unit.size) } else { unit.rounded_amount(number) }
}

fn wanted_range(limits: Limits, unit: Unit) -> Text {
  "from {unit.decimal_text(limits.least)} to {unit.decimal_with_symbol(limits.most)}"
}

fn wanted_form(unit: Unit) -> Text {
  if unit == :inches {
    return "a number, such as 18.5 or 18 1/2, in sixteenths at the finest"
  }

  "a number, such as 18 or 18.5"
}
