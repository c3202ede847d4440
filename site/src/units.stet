// The page holds *amounts*, which are whole numbers of the tiny units below. People read and type
// *numbers*, in a Unit such as inches. An amount is written in one of three ways:
//
//   marked    "≈3 15/16 in"  for the table's sizes
//   decimal   "3.9 in"       for a field's limits and the lever's arms
//   at most   "39 kg"        for a load, which is rounded down
import json { Json }
import ./geometry { nearest }
import ./tape

// Lengths are whole twentieths of a micrometer. Then any size that can be typed is exact, be it in
// sixteenths or thousandths of an inch, and so is half of it. Rounding either would lose a chair
// that only just fits.
pub const micrometer = 20
pub const cm = 10_000 * micrometer
pub const inch = 25_400 * micrometer

// This used to be the unit. old_design converts from it, and earlier_loads still rounds to it.
pub const tenth_micrometer = micrometer / 10

// Weights are whole grams.
pub const kg = 1_000

// A unit that people read and type, with its size as a length or a weight.
pub table Unit | symbol: Str | size: F64 | decimals: Int {
  centimeters  | "cm"        | F64(cm)   | 1
  inches       | "in"        | F64(inch) | 3
  kilograms    | "kg"        | 1_000.0   | 0
  pounds       | "lb"        | 453.59237 | 0
}

// Whatever is dragged moves by whole steps.
pub table Units | length: Unit | weight: Unit | step: Int {
  metric        | :centimeters | :kilograms   | cm
  imperial      | :inches      | :pounds      | inch / 2
}

Units is Json

// This goes before a length whose number is rounded.
pub const rounded_mark = "≈"

// The amount that a number stands for, once it's rounded to the unit's decimals.
pub fn Unit.rounded_amount(self, number: F64) -> Int { nearest(number.round_to(@decimals) * @size) }

fn Unit.is_exact(self, amount: Int) -> Bool { @rounded_amount(F64(amount) / @size) == amount }

// The number that an amount is shown as in decimals. A size that was typed in this unit keeps them
// all. A converted one doesn't deserve them.
pub fn Unit.rounded_number(self, amount: Int) -> F64 {
  decimals = if @is_exact(amount) { @decimals } else { min(@decimals, 1) }
  (F64(amount) / @size).round_to(decimals)
}

// This is for a figure that isn't one of the table's sizes, such as a field's limit. It has no
// mark, no fraction and no zeros at its end.
pub fn Unit.decimal_text(self, amount: Int) -> Text {
  number = @rounded_number(amount)
  if number == number.floor() { "{nearest(number)}" } else { "{number}" }
}

pub fn Unit.decimal_with_symbol(self, amount: Int) -> Text { "{@decimal_text(amount)} {@symbol}" }

// This is for the table's own sizes and weights. A length has the mark if it's rounded, and in
// inches it has a fraction.
pub fn Unit.marked_text(self, amount: Int) -> Text {
  (number, is_rounded) = match self {
    :centimeters => (@decimal_text(amount), not @is_exact(amount))
    :inches => (tape.reading(amount), amount % tape.sixteenth != 0)
    :kilograms | :pounds => (@decimal_text(amount), false)
  }

  if is_rounded { rounded_mark + number } else { number }
}

pub fn Unit.marked_with_symbol(self, amount: Int) -> Text { "{@marked_text(amount)} {@symbol}" }

// A load is rounded down, so that a table never sounds steadier than it is.
pub fn Unit.rounded_down(self, amount: Int) -> Int { nearest((F64(amount) / @size).floor()) }

pub fn Unit.at_most_with_symbol(self, amount: Int) -> Text {
  "{@rounded_down(amount).with_commas()} {@symbol}"
}

expect Unit.centimeters.marked_with_symbol(160 * cm) == "160 cm"
expect Unit.centimeters.marked_with_symbol(inch) == "≈2.5 cm"
expect Unit.inches.marked_with_symbol(10 * cm) == "≈3 15/16 in"
expect Unit.inches.marked_with_symbol(160 * cm) == "≈63 in"
expect Unit.inches.marked_with_symbol(Unit.inches.rounded_amount(1.125)) == "1 1/8 in"
expect Unit.inches.decimal_with_symbol(Unit.inches.rounded_amount(1.125)) == "1.125 in"
expect Unit.pounds.marked_with_symbol(40 * kg) == "88 lb"
expect Unit.kilograms.at_most_with_symbol(39_999) == "39 kg"
expect Unit.pounds.at_most_with_symbol(40 * kg) == "88 lb"
