// A slow model of the seats round a top with round ends. It shares no geometry with the program,
// and rounds nothing.
import ./design { Diner }
import ./rulers { Block }
import ./units { cm }

const half_turn = 3.141592653589793
const mm = F64(cm) / 10.0

pub data PlainRound { length: Int, width: Int, diner: Diner, blocks: List<Block> }

// A point on the edge, and the way that someone who sits there faces.
pub data Chair { x: F64, y: F64, facing_x: F64, facing_y: F64 }

pub fn PlainRound.lap(self) -> F64 { 2.0 * F64(@length - @width) + half_turn * F64(@width) }

// The middle of the back side, the right end, the front side and the left end.
pub fn PlainRound.middles(self) -> List<F64> {
  List.filled_by(4, i => F64(@length - @width) / 2.0 + F64(i) * @lap() / 4.0)
}

pub fn PlainRound.chair(self, position: F64) -> Chair {
  (straight, radius) = (F64(@length - @width), F64(@width) / 2.0)
  side = if position.floor_mod(@lap()) < @lap() / 2.0 { 1.0 } else { -1.0 }
  along = position.floor_mod(@lap() / 2.0)
  turn = max(along - straight, 0.0) / radius
  Chair {
    x: side * (min(along, straight) - straight / 2.0 + radius * turn.sin()),
    y: side * -radius * turn.cos(),
    facing_x: side * -turn.sin(),
    facing_y: side * turn.cos(),
  }
}

// Whether any of the block is more than `depth` inside the chair's knee space. By default that's
// just enough to let a touch through the errors of an F64.
pub fn Chair.is_blocked(self, diner: Diner, block: Block, depth: F64 = 1e-6) -> Bool {
  (half_width, half_depth) = (F64(diner.knee_width) / 2.0, F64(diner.knee_depth) / 2.0)
  x = F64(block.x) - (@x + @facing_x * half_depth)
  y = F64(block.y) - (@y + @facing_y * half_depth)
  half = F64(block.size) / 2.0
  if max(x.abs(), y.abs()) < half { return true }

  // The middle of the space isn't in the block, so one of the block's faces has to enter it.
  (ahead, aside) = (x * @facing_x + y * @facing_y, x * @facing_y - y * @facing_x)
  (c, s) = (half * @facing_x, half * @facing_y)
  [(c, s), (s, -c), (-c, -s), (-s, c)].any(((out_ahead, out_aside)) => {
    (from_a, to_a) = part_within(ahead + out_ahead, out_aside, half_depth - depth)
    (from_b, to_b) = part_within(aside + out_aside, -out_ahead, half_width - depth)
    max(max(from_a, from_b), -1.0) < min(min(to_a, to_b), 1.0)
  })
}

// The range of t for which `middle + t * slope` is less than `limit` from zero.
fn part_within(middle: F64, slope: F64, limit: F64) -> (F64, F64) {
  if slope == 0.0 {
    return if middle.abs() < limit { (-1.0, 1.0) } else { (0.0, 0.0) }
  }

  (one, other) = ((-limit - middle) / slope, (limit - middle) / slope)
  (min(one, other), max(one, other))
}

pub fn PlainRound.is_clear(self, position: F64, depth: F64 = 1e-6) -> Bool {
  chair = @chair(position)
  not @blocks.any(block => chair.is_blocked(@diner, block, depth: depth))
}

// The most chairs that fit, if each is at a whole millimeter or at one of the four middles.
pub fn PlainRound.most_seats(self) -> Int {
  var positions = @middles()
  while F64(positions.size - 4) * mm < @lap() { positions.push(F64(positions.size - 4) * mm) }
  clear = positions.filter(position => @is_clear(position)).sorted_by(it => it.ordered_bits())
  two_laps = clear + clear.map(position => position + @lap())
  elbow = F64(@diner.elbow_width)

  var most = 0
  for start in clear {
    var count = 0, seat = start
    while seat + elbow <= start + @lap() {
      count += 1
      seat = two_laps.get(two_laps.partition_point(next => next < seat + elbow)) else break
    }

    most = max(most, count)
  }

  most
}
