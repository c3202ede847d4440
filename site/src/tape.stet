// Inches as a tape measure has them: a whole number, and a fraction in sixteenths at the finest.

// Reads "72 1/2", "72-1/2" or "13/16". An F64 holds sixteenths exactly, so this gives the very
// number that its decimal does.
pub fn read_fraction(entry: Str) -> F64? {
  (whole, fraction) = match entry.cut(if entry.has('-') { '-' } else { ' ' }) {
    (before, some(after)) => (before.trim(), after.trim())
    (_, none) => ("0", entry)
  }

  if not whole.bytes.all(byte => byte.is_digit()) { return none }
  (above, some(below)) = fraction.cut('/') else return none
  sixteenths = try in_sixteenths(try above.bytes.parse_digits(10), try below.bytes.parse_digits(10))
  (try whole.to_float()) + F64(sixteenths) / 16.0
}

fn in_sixteenths(numerator: Int, denominator: Int) -> Int? {
  claim (result is not none) == ([2, 4, 8, 16].has(denominator) and 0 <= numerator < denominator)
  claim if result is some(sixteenths) { sixteenths * denominator == numerator * 16 }

  if denominator is not (2 | 4 | 8 | 16) or not (0 <= numerator < denominator) { return none }
  numerator * (16 / denominator)
}
