import ./design { Design, Support, Top }
import ./edits
import ./geometry { nearest }
import ./samples { Sketch, bare_top, legs, pedestals, table_of }
import ./units { cm, inch }

const mm = cm / 10
const eighth = inch / 8
const sixteenth = inch / 16

fn seating_of(design: Design, leaf_count: Int = 0) -> Seating {
  fit_chairs(Layout.of(design, :middle(leaf_count)), design.diner)
}

fn seat_count(design: Design) -> Int { seating_of(design).seats.size }

// Where each seat meets the edge, in centimeters.
fn seat_points(design: Design, leaf_count: Int = 0) -> List<(Int, Int)> {
  seating = seating_of(design, leaf_count: leaf_count)
  points = seating.seats.map(seat => seating.layout.outline.spot(seat).point)
  points.map(point => (nearest(F64(point.x) / F64(cm)), nearest(F64(point.y) / F64(cm)))).sorted()
}

test "a six-seater has two on each side and one in the middle of each end" {
  expect seat_points(table_of(200, 90, [legs(90, 35)]))
    == [(-100, 0), (-35, -45), (-35, 45), (35, -45), (35, 45), (100, 0)]
}

test "a table that's exactly long enough counts, in inches too" {
  top = Top { length: 72 * inch, width: 32 * inch }
  diner = Diner { elbow_width: 24 * inch }
  expect seat_count(Design { ..bare_top(180, 80), top, diner }) == 6
  expect seat_count(bare_top(180, 80)) == 6
  expect seat_count(bare_top(179, 80)) == 5
}

test "the people at the ends move over if that frees two corners" {
  seats = seat_points(bare_top(180, 90))
  expect seats.size == 7
  expect seats.filter(((x, _)) => x.abs() == 90).map(((_, y)) => y.abs()) == [15, 15]
}

test "nobody sits off center unless that gains a seat" {
  seats = seating_of(table_of(260, 90, [legs(60, 36)])).seats
  millimeters = seats.map(seat => nearest(F64(seat) / F64(mm)))
  expect millimeters == [325, 975, 1625, 2275, 3825, 4475, 5125, 5775]
}

test "knees that exactly fit between two legs count" {
  // The 8 cm legs are 53 cm apart, which leaves just the 45 cm that knees need.
  var design = table_of(120, 70, [legs(55, 26)])
  design.supports[0].y = 265 * mm
  expect seat_points(design) == [(-60, 0), (0, -35), (0, 35), (60, 0)]
  design.supports[0].y -= 1
  expect not seat_points(design).has((60, 0))
}

test "legs that are set in from the ends can cost the seats beside them" {
  expect seat_count(table_of(180, 90, [legs(80, 35)])) == 6
  expect seat_count(table_of(180, 90, [legs(50, 35)])) == 4
}

test "chairs are spread evenly round a pedestal" {
  expect seat_points(table_of(120, 120, [pedestals(0, 60)], ends: :round))
    == [(-60, 0), (-30, -52), (-30, 52), (30, -52), (30, 52), (60, 0)]
}

test "chairs that a leg keeps from being even still share out the room, alike on both sides" {
  design = table_of(120, 120, [Support { ..legs(50, 0), along: :second }], ends: :round)
  points = seat_points(design)
  expect points.size == 6 and points.map(((x, y)) => (x, -y)).sorted() == points
}

test "if it costs no seat, opposite sides get as many chairs as each other" {
  points = seat_points(bare_top(120, 120))
  expect points.size == 6 and points.map(((x, y)) => (-x, -y)).sorted() == points
}

test "four legs under a round top leave four gaps to sit in" {
  expect seat_points(table_of(120, 120, [legs(34, 34)], ends: :round))
    == [(-60, 0), (0, -60), (0, 60), (60, 0)]
}

test "nobody fits if a pedestal is too near every edge" {
  expect seat_count(table_of(70, 70, [pedestals(0, 40)], ends: each(:round, :square))) == 0
}

fn round_ended(length: Int, width: Int, support: Support) -> Design {
  Design { top: Top { ends: :round, length, width }, supports: [support] }
}

fn column(size: Int) -> Support { Support { kind: :pedestal, size } }

fn four_legs(x: Int, y: Int) -> Support { Support { kind: :leg, x, y, travels: true } }

// The number of seats with no leaves, with one, and so on.
fn seat_counts(design: Design, leaf_count: Int) -> List<Int> {
  List.filled_by(leaf_count + 1, n => seating_of(design, leaf_count: n).seats.size)
}

test "knees may touch each side of a column, but not if it's a millimeter wider" {
  (size, counts) = each((199, [4, 6, 7]), (200, [4, 6, 7]), (201, [0, 6, 6]))
  design = Design { ..round_ended(90 * cm, 90 * cm, column(size * mm)), leaf_width: 45 * cm }
  expect seat_counts(design, 2) == counts
}

test "a chair that fits at just one spot is put there" {
  expect seat_points(round_ended(90 * cm, 90 * cm, column(20 * cm)))
    == [(-45, 0), (0, -45), (0, 45), (45, 0)]
  expect seat_points(round_ended(100 * cm, 90 * cm, column(30 * cm))) == [(-50, 0), (50, 0)]
}

test "knees may touch a column that's measured in inches" {
  diner = Diner { elbow_width: 24 * inch, knee_width: 18 * inch, knee_depth: 14 * inch }

  // Half of an eighth isn't a whole number of micrometers.
  extra = each(0, eighth, sixteenth)
  width = 36 * inch + extra
  expect seat_count(Design { ..round_ended(width, width, column(8 * inch + extra)), diner }) == 4
}

test "knees may touch the column of a square top that's measured in eighths or sixteenths" {
  extra = each(eighth, sixteenth)
  top = Top { length: 36 * inch + extra, width: 36 * inch + extra }
  diner = Diner { elbow_width: 24 * inch, knee_depth: 14 * inch }
  expect seat_count(Design { top, supports: [column(8 * inch + extra)], diner }) == 4
}

test "two places of 24 1/8 or 24 1/16 in fit along a side that's just twice that" {
  diner = Diner { elbow_width: 24 * inch + each(eighth, sixteenth) }
  top = Top { length: 2 * diner.elbow_width, width: 2 * diner.elbow_width }
  expect seat_count(Design { ..bare_top(180, 80), top, diner }) == 6
}

test "legs that follow the edge by half a sixteenth can still be just a knee width apart" {
  support = Support { kind: :leg, x: 33 * inch, y: 11 * inch, size: 2 * inch }
  var design = Design { top: Top { length: 72 * inch, width: 28 * inch }, supports: [support] }
  edits.set_width(edit design, 28 * inch + sixteenth)
  design.diner.knee_width = 20 * inch + sixteenth
  expect seat_points(design).has((91, 0))
  design.diner.knee_width += sixteenth
  expect not seat_points(design).has((91, 0))
}

test "knees that exactly fit between the legs of a round top count" {
  expect seat_counts(round_ended(110 * cm, 110 * cm, four_legs(26 * cm, 26 * cm)), 1) == [4, 4]
  expect seat_count(round_ended(110 * cm, 110 * cm, four_legs(259 * mm, 259 * mm))) == 0
}

test "someone sits at each round end whose legs are just a knee width apart" {
  design = round_ended(150 * cm, 110 * cm, four_legs(46 * cm, 26 * cm))
  expect seat_counts(design, 1) == [4, 6]
  (leaf_count, end) = each((0, 75), (1, 100))
  points = seat_points(design, leaf_count: leaf_count)
  expect points.has((-end, 0)) and points.has((end, 0))
}

// Tries a chair at every centimeter in turn, going once round from `start`.
fn walk_round(layout: Layout, diner: Diner, start: Int) -> Int {
  proposed = List.filled_by(layout.outline.perimeter() / cm, i => start + i * cm)
  Seating.of(layout, diner, proposed).seats.size
}

test "no walk round the table finds more seats" (sketch: Sketch, start: u8, has_leaf: Bool) {
  design = sketch.design()
  layout = Layout.of(design, :middle(if has_leaf { 1 } else { 0 }))
  found = fit_chairs(layout, design.diner).seats.size
  for offset in [0, 37, 111] {
    expect found >= walk_round(layout, design.diner, (Int(start) + offset) * cm)
  }
}

test "a mirror image of a table seats as many" (sketch: Sketch) {
  var design = sketch.design()
  before = seat_count(design)
  for edit support in design.supports {
    support.along = match support.along {
      :first => :second
      :second => :first
      :both => :both
    }
  }

  expect seat_count(design) == before
}
