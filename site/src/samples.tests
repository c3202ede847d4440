// Tables for the tests, whose sizes are given in centimeters.
import ./design { Design, Diner, Ends, Halves, Support, Top }
import ./units { cm, inch }

pub fn table_of(length: Int, width: Int, supports: List<Support>, ends: Ends = :square) -> Design {
  Design { top: Top { ends, length: length * cm, width: width * cm }, supports }
}

// A table on one thin pole, which is out of everyone's way.
pub fn bare_top(length: Int, width: Int, ends: Ends = :square) -> Design {
  table_of(length, width, [Support { kind: :leg, size: 2 * cm }], ends: ends)
}

pub fn legs(x: Int, y: Int, travels: Bool = false) -> Support {
  Support { kind: :leg, x: x * cm, y: y * cm, travels, size: 8 * cm }
}

pub fn pedestals(x: Int, base: Int, travels: Bool = false) -> Support {
  Support {
    kind: :pedestal,
    x: x * cm,
    travels,
    size: 20 * cm,
    base_length: base * cm,
    base_width: base * cm,
  }
}

// Two sets of 7 cm legs under a top with two leaves. The first set travels, and the second doesn't.
pub fn eight_legs(length: Int, traveling: (Int, Int), fixed: (Int, Int)) -> Design {
  sets = [legs(traveling.0, traveling.1, travels: true), legs(fixed.0, fixed.1)]
  Design {
    ..table_of(length, 90, sets.map(set => Support { ..set, size: 7 * cm })),
    leaves: :middle(2),
  }
}

// The legs that travel don't pass the fixed ones until the second leaf is in.
pub fn crossing_legs() -> Design { eight_legs(160, (40, 36), (65, 36)) }

// It's at its worst with all six leaves in, and then seats 16.
pub fn long_table() -> Design {
  Design { ..table_of(200, 100, [Support { ..legs(92, 42), size: 7 * cm }]), leaves: :middle(6) }
}

// An oak top that's 180 × 90 cm, with leaves for its ends, on 7 cm legs at 80/36.
pub fn end_table(left: Int, right: Int, leaf_width: Int) -> Design {
  design = table_of(180, 90, [Support { ..legs(80, 36), size: 7 * cm }])
  Design { ..design, leaves: :ends(left, right), leaf_width: leaf_width * cm }
}

// Its left legs are set well in, so its one leaf is only safe on the right.
pub fn uneven_table() -> Design {
  design = end_table(1, 1, 50)
  left = Support { ..design.supports[0], x: 55 * cm, along: :first }
  right = Support { ..design.supports[0], x: 82 * cm, along: :second }
  Design { ..design, supports: [left, right] }
}

// It has the most ways that a table can, which is 16.
pub fn sixteen_ways() -> Design { Design { ..long_table(), leaves: :ends(3, 3) } }

pub type Digit = Int where 0 <= it <= 9

// Generated designs would nearly all sit at the ends of their ranges, so tests generate these.
pub data Sketch {
  ends: Ends,
  width: Digit,
  extra_length: Digit,
  first: SupportSketch,
  second: SupportSketch?,
}

pub data SupportSketch {
  is_leg: Bool,
  x: Digit,
  y: Digit,
  along: Halves,
  across: Halves,
  travels: Bool,
}

pub fn Sketch.design(self) -> Design {
  width = 70 + 7 * @width
  length = width + 13 * @extra_length
  var supports: List<Support> = [@first.support(length, width)]
  if @second is some(second) { supports.push(second.support(length, width)) }
  Design { ..table_of(length, width, supports, ends: @ends), leaves: :middle(2) }
}

fn SupportSketch.support(self, length: Int, width: Int) -> Support {
  (x, y) = (length * (9 - @x) / 22, width * (9 - @y) / 22)
  support = if @is_leg { legs(x, y) } else { pedestals(x * 2 / 3, 30 + 4 * @y) }
  Support { ..support, along: @along, across: @across, travels: @travels }
}

// It's shown as in "≈120 15/16".
fn nearly(inches: Int) -> Int { inches * inch - inch / 20 }

// Every size of it is a long fraction, which is a little less than the inches that are given.
pub fn rounded_table(length: Int, width: Int, leaf_width: Int) -> Design {
  support = Support {
    kind: :pedestal,
    x: nearly(length / 2 - 6),
    y: nearly(width / 2 - 6),
    size: nearly(11),
    base_length: nearly(11),
    base_width: nearly(11),
  }

  Design {
    top: Top { length: nearly(length), width: nearly(width) },
    leaves: :ends(3, 3),
    leaf_width: nearly(leaf_width),
    supports: [support],
    diner: Diner { elbow_width: nearly(24), knee_width: nearly(19), knee_depth: nearly(15) },
  }
}
