// Inches as a tape measure has them: a whole number, and a fraction in sixteenths at the finest.
import ./units { inch }

pub const sixteenth = inch / 16

// A length to the nearest sixteenth, such as "72 1/2", "13/16" or "36".
pub fn reading(length: Int) -> Text {
  require length >= 0

  sixteenths = nearest_sixteenths(length)
  (whole, part) = (sixteenths / 16, sixteenths % 16)
  if part == 0 { return "{whole}" }
  (numerator, denominator) = lowest_terms(part)
  if whole == 0 { "{numerator}/{denominator}" } else { "{whole} {numerator}/{denominator}" }
}

fn nearest_sixteenths(length: Int) -> Int {
  // It's never more than a thirty-second out, and a tie goes up.
  claim (2 * result - 1) * inch <= 32 * length < (2 * result + 1) * inch

  // A size that isn't marked as rounded is given exactly.
  claim if length % sixteenth == 0 { result * inch == 16 * length }

  (length + sixteenth / 2).floor_div(sixteenth)
}

fn lowest_terms(sixteenths: Int) -> (Int, Int) {
  require 0 < sixteenths < 16
  claim result.0 * 16 == sixteenths * result.1
  claim result.0 % 2 == 1 and [2, 4, 8, 16].has(result.1)

  common = [8, 4, 2].first_where(factor => sixteenths % factor == 0) else 1
  (sixteenths / common, 16 / common)
}

// Reads "72 1/2", "72-1/2" or "13/16". An F64 holds sixteenths exactly, so this gives the very
// number that its decimal does.
pub fn read_fraction(entry: Str) -> F64? {
  (whole, fraction) = match entry.cut(if entry.has('-') { '-' } else { ' ' }) {
    (before, some(after)) => (before.trim(), after.trim())
    (_, none) => ("0", entry)
  }

  if not whole.bytes.all(byte => byte.is_digit()) { return none }
  (above, some(below)) = fraction.cut('/') else return none
  sixteenths = try in_sixteenths(try above.bytes.parse_digits(10), try below.bytes.parse_digits(10))
  (try whole.to_float()) + F64(sixteenths) / 16.0
}

fn in_sixteenths(numerator: Int, denominator: Int) -> Int? {
  claim (result is not none) == ([2, 4, 8, 16].has(denominator) and 0 <= numerator < denominator)
  claim if result is some(sixteenths) { sixteenths * denominator == numerator * 16 }

  if denominator is not (2 | 4 | 8 | 16) or not (0 <= numerator < denominator) { return none }
  numerator * (16 / denominator)
}
