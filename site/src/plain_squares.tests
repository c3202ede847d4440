// A slow model of the seats round a square top. It shares no geometry with the program, and rounds
// nothing, since an F64 holds halves exactly.
import ./design { Diner }
import ./rulers { Block }
import ./units { cm }

const place_depth = F64(30 * cm)

pub data PlainSquare { length: Int, width: Int, diner: Diner, blocks: List<Block> }

// A rectangle, by its middle and how far it reaches each way.
data Patch { x: F64, y: F64, reach_x: F64, reach_y: F64 }

fn Patch.overlaps(self, other: Patch) -> Bool {
  (@x - other.x).abs() < @reach_x + other.reach_x
    and (@y - other.y).abs() < @reach_y + other.reach_y
}

fn PlainSquare.lap(self) -> F64 { F64(2 * (@length + @width)) }

// What lies in front of a chair. Each side is found by turning the table until it's at the back.
fn PlainSquare.patch(self, position: F64, across: F64, depth: F64) -> Patch {
  var along = position.floor_mod(@lap()), span = F64(@length), other_span = F64(@width), turns = 0
  while along >= span {
    (along, span, other_span, turns) = (along - span, other_span, span, turns + 1)
  }

  var patch = Patch {
    x: along - span / 2.0,
    y: (depth - other_span) / 2.0,
    reach_x: across / 2.0,
    reach_y: depth / 2.0,
  }

  for _ in 0..turns {
    patch = Patch { x: -patch.y, y: patch.x, reach_x: patch.reach_y, reach_y: patch.reach_x }
  }

  patch
}

fn PlainSquare.place(self, position: F64) -> Patch {
  @patch(position, F64(@diner.elbow_width), place_depth)
}

pub fn PlainSquare.has_room(self, position: F64) -> Bool {
  place = @place(position)
  knees = @patch(position, F64(@diner.knee_width), F64(@diner.knee_depth))
  place.x.abs() + place.reach_x <= F64(@length) / 2.0
    and place.y.abs() + place.reach_y <= F64(@width) / 2.0
    and @blocks.all(block => {
      half = F64(block.size) / 2.0
      not knees.overlaps(Patch { x: F64(block.x), y: F64(block.y), reach_x: half, reach_y: half })
    })
}

pub fn PlainSquare.crowds(self, one: F64, other: F64) -> Bool {
  @place(one).overlaps(@place(other))
}

// How many of the seats there are, once the model has agreed that each has its room.
pub fn PlainSquare.checked(self, seats: [Int]) -> Int {
  for i, seat in seats {
    expect @has_room(F64(seat))
    expect seats[..i].filter(other => @crowds(F64(other), F64(seat))) == []
  }

  seats.size
}

// The most chairs that fit, if each is at a multiple of `step`. Every first chair is tried.
pub fn PlainSquare.most_seats(self, step: F64) -> Int {
  var clear = List<F64>(), position = 0.0
  while position < @lap() {
    if @has_room(position) { clear.push(position) }
    position += step
  }

  // For each chair, the first one after it that it doesn't crowd, counting on into a second lap.
  var next = List<Int>(), later = 0
  for at, seat in clear {
    later = max(later, at + 1)
    while later < at + clear.size and @crowds(seat, clear[later % clear.size]) { later += 1 }
    next.push(later)
  }

  next += next.map(at => at + clear.size)
  var most = 0
  for start in 0..clear.size {
    var count = 0, at = start
    while at < next.size and next[at] <= start + clear.size { (count, at) = (count + 1, next[at]) }

    most = max(most, count)
  }

  most
}
