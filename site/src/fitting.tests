import ./design { Design, Top }
import ./geometry { nearest }
import ./samples { Sketch, bare_top, legs, pedestals, table_of }
import ./units { cm, inch }

fn seating_of(design: Design) -> Seating { fit_chairs(Layout.of(design, 0), design.diner) }

fn seat_count(design: Design) -> Int { seating_of(design).seats.size }

// Where each seat meets the edge, in centimeters.
fn seat_points(design: Design) -> List<(Int, Int)> {
  seating = seating_of(design)
  points = seating.seats.map(seat => seating.layout.outline.spot(seat).point)
  points.map(point => (nearest(F64(point.x) / 1e4), nearest(F64(point.y) / 1e4))).sorted()
}

test "a six-seater has two on each side and one in the middle of each end" {
  expect seat_points(table_of(200, 90, [legs(90, 35)]))
    == [(-100, 0), (-35, -45), (-35, 45), (35, -45), (35, 45), (100, 0)]
}

test "a table that's exactly long enough counts, in inches too" {
  top = Top { length: 72 * inch, width: 32 * inch }
  diner = Diner { elbow_width: 24 * inch }
  expect seat_count(Design { ..bare_top(180, 80), top, diner }) == 6
  expect seat_count(bare_top(180, 80)) == 6
  expect seat_count(bare_top(179, 80)) == 5
}

test "the people at the ends move over if that frees two corners" {
  seats = seat_points(bare_top(180, 90))
  expect seats.size == 7
  expect seats.filter(((x, _)) => x.abs() == 90).map(((_, y)) => y.abs()) == [15, 15]
}

test "nobody sits off center unless that gains a seat" {
  seats = seating_of(table_of(260, 90, [legs(60, 36)])).seats
  millimeters = seats.map(seat => nearest(F64(seat) / 1e3))
  expect millimeters == [325, 975, 1625, 2275, 3825, 4475, 5125, 5775]
}

test "knees that exactly fit between two legs count" {
  // The 8 cm legs are 53 cm apart, which leaves just the 45 cm that knees need.
  var design = table_of(120, 70, [legs(55, 26)])
  design.supports[0].y = 265_000
  expect seat_points(design) == [(-60, 0), (0, -35), (0, 35), (60, 0)]
  design.supports[0].y -= 1
  expect not seat_points(design).has((60, 0))
}

test "legs that are set in from the ends can cost the seats beside them" {
  expect seat_count(table_of(180, 90, [legs(80, 35)])) == 6
  expect seat_count(table_of(180, 90, [legs(50, 35)])) == 4
}

test "chairs are spread evenly round a pedestal" {
  expect seat_points(table_of(120, 120, [pedestals(0, 60)], ends: :round))
    == [(-60, 0), (-30, -52), (-30, 52), (30, -52), (30, 52), (60, 0)]
}

test "four legs under a round top leave four gaps to sit in" {
  expect seat_points(table_of(120, 120, [legs(34, 34)], ends: :round))
    == [(-60, 0), (0, -60), (0, 60), (60, 0)]
}

test "nobody fits if a pedestal is too near every edge" {
  expect seat_count(table_of(70, 70, [pedestals(0, 40)], ends: each(:round, :square))) == 0
}

// Tries a chair at every centimeter in turn, going once round from `start`.
fn walk_round(layout: Layout, diner: Diner, start: Int) -> Int {
  proposed = List.filled_by(layout.outline.perimeter() / cm, i => start + i * cm)
  Seating.of(layout, diner, proposed).seats.size
}

test "no walk round the table finds more seats" (sketch: Sketch, start: u8, has_leaf: Bool) {
  design = sketch.design()
  layout = Layout.of(design, if has_leaf { 1 } else { 0 })
  found = fit_chairs(layout, design.diner).seats.size
  for offset in [0, 37, 111] {
    expect found >= walk_round(layout, design.diner, (Int(start) + offset) * cm)
  }
}

test "a mirror image of a table seats as many" (sketch: Sketch) {
  var design = sketch.design()
  before = seat_count(design)
  for edit support in design.supports {
    support.along = match support.along {
      :first => :second
      :second => :first
      :both => :both
    }
  }

  expect seat_count(design) == before
}
