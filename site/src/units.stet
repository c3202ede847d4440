import json { Json }
import ./geometry { nearest }
import ./tape

// Lengths are whole twentieths of a micrometer. Then any size that can be typed is exact, be it in
// sixteenths or thousandths of an inch, and so is half of it. Rounding either would lose a chair
// that only just fits.
pub const micrometer = 20
pub const cm = 10_000 * micrometer
pub const inch = 25_400 * micrometer

// A tenth of a micrometer, which used to be the unit. Whatever has to be rounded to find a load is
// still rounded to it, or else earlier links would tip at other loads, and often at other edges.
pub const tenth = micrometer / 10

pub fn nearest_tenth(length: F64) -> Int { nearest(length / F64(tenth)) * tenth }

// Weights are whole grams.
pub const kg = 1_000

// A unit that people read and type, with its size as a length or a weight.
pub table Unit | symbol: Str | size: F64 | decimals: Int {
  centimeters  | "cm"        | F64(cm)   | 1
  inches       | "in"        | F64(inch) | 3
  kilograms    | "kg"        | 1_000.0   | 0
  pounds       | "lb"        | 453.59237 | 0
}

// Whatever is dragged moves by whole steps.
pub table Units | length: Unit | weight: Unit | step: Int {
  metric        | :centimeters | :kilograms   | cm
  imperial      | :inches      | :pounds      | inch / 2
}

Units is Json

// This goes before a length whose number is rounded.
pub const rounded_mark = "≈"

fn Unit.to_decimals(self, number: F64) -> Int { nearest(number.round_to(@decimals) * @size) }

fn Unit.is_exact(self, amount: Int) -> Bool { @to_decimals(F64(amount) / @size) == amount }

// A decimal number without its mark or symbol, or any zeros at its end.
pub fn Unit.digits(self, amount: Int) -> Text {
  // A size that was typed in this unit keeps its decimals. A converted one doesn't deserve them.
  decimals = if @is_exact(amount) { @decimals } else { min(@decimals, 1) }
  rounded = (F64(amount) / @size).round_to(decimals)
  if rounded == rounded.floor() { "{nearest(rounded)}" } else { "{rounded}" }
}

pub fn Unit.number(self, amount: Int) -> Text {
  (number, is_rounded) = match self {
    :centimeters => (@digits(amount), not @is_exact(amount))
    :inches => (tape.reading(amount), amount % tape.sixteenth != 0)
    :kilograms | :pounds => (@digits(amount), false)
  }

  if is_rounded { rounded_mark + number } else { number }
}

pub fn Unit.show(self, amount: Int) -> Text { "{@number(amount)} {@symbol}" }

// This is for a figure that isn't one of the table's sizes, such as a field's limit. It's never a
// fraction.
pub fn Unit.show_unmarked(self, amount: Int) -> Text { "{@digits(amount)} {@symbol}" }

// A load is rounded down, so that a table never sounds steadier than it is.
pub fn Unit.rounded_down(self, amount: Int) -> Int { nearest((F64(amount) / @size).floor()) }

pub fn Unit.show_at_most(self, amount: Int) -> Text {
  "{@rounded_down(amount).with_commas()} {@symbol}"
}

// The number that's been typed, with a decimal point or a comma, or in inches with a fraction.
pub fn Unit.read(self, entry: Str) -> F64? {
  if self == :inches and entry.has('/') { return tape.read_fraction(entry) }
  entry.replace(",", ".").to_float()
}

// A sixteenth of an inch has four decimals, and keeps them all.
pub fn Unit.amount(self, number: F64) -> Int {
  is_on_tape = self == :inches and number * 16.0 == (number * 16.0).floor()
  if is_on_tape { nearest(number * @size) } else { @to_decimals(number) }
}

expect Unit.centimeters.show(160 * cm) == "160 cm"
expect Unit.centimeters.show(inch) == "≈2.5 cm"
expect Unit.inches.show(10 * cm) == "≈3 15/16 in"
expect Unit.inches.show(160 * cm) == "≈63 in"
expect Unit.inches.show(Unit.inches.amount(1.125)) == "1 1/8 in"
expect Unit.inches.show_unmarked(Unit.inches.amount(1.125)) == "1.125 in"
expect Unit.pounds.show(40 * kg) == "88 lb"
expect Unit.kilograms.show_at_most(39_999) == "39 kg"
expect Unit.pounds.show_at_most(40 * kg) == "88 lb"
