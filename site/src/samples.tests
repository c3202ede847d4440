// Tables for the tests, whose sizes are given in centimeters.
import ./design { Design, Ends, Support, Top }
import ./units { cm }

pub fn table_of(length: Int, width: Int, supports: List<Support>, ends: Ends = :square) -> Design {
  Design { top: Top { ends, length: length * cm, width: width * cm }, supports }
}

pub fn legs(x: Int, y: Int, travels: Bool = false) -> Support {
  Support { kind: :leg, x: x * cm, y: y * cm, travels, size: 8 * cm }
}

pub fn pedestals(x: Int, base: Int, travels: Bool = false) -> Support {
  Support {
    kind: :pedestal,
    x: x * cm,
    travels,
    size: 20 * cm,
    base_length: base * cm,
    base_width: base * cm,
  }
}
