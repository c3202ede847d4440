// On any top with round ends, no seat is missed and no bad one is counted.
import random { Rng }
import ./design { Diner }
import ./fitting { fit_chairs }
import ./geometry { heading_scale, nearest }
import ./layout { Layout }
import ./outline { Outline }
import ./plain_rounds { Chair, PlainRound }
import ./rulers { Block, Ruler, mm, post_of }
import ./units { cm, inch, micrometer }

// A hundredth of a millimeter. The program works in whole numbers, so it's allowed this error.
const rounding = F64(10 * micrometer)

fn bare_table(edit rng: Rng, ruler: Ruler) -> PlainRound {
  width = ruler.size(edit rng, 60, 200)
  length = width + if rng.chance(0.4) { 0 } else { ruler.size(edit rng, 0, 150) }
  diner = ruler.diner(edit rng)
  PlainRound { length, width, diner, blocks: [] }
}

// The seats that the program counts, once the model has agreed that their knees are clear.
fn counted(plain: PlainRound) -> Int {
  posts = plain.blocks.map(post_of)
  outline = Outline { ends: :round, length: plain.length, width: plain.width }
  seats = fit_chairs(Layout { outline, posts }, plain.diner).seats
  expect seats.filter(seat => not plain.is_clear(F64(seat), depth: rounding)) == []
  seats.size
}

// The elbow claim is about positions, so this checks that a position is a true distance.
test "a chair is where the model puts it, and faces the same way" (seed: u32, ruler: Ruler) {
  var rng = random.new(seed)
  plain = bare_table(edit rng, ruler)
  outline = Outline { ends: :round, length: plain.length, width: plain.width }
  for _ in 0..20 {
    position = rng.below(2 * outline.perimeter())
    (spot, chair) = (outline.spot(position), plain.chair(F64(position)))
    expect (F64(spot.point.x) - chair.x).hypot(F64(spot.point.y) - chair.y) <= rounding
    scale = F64(heading_scale)
    turn = (F64(spot.facing.x) / scale - chair.facing_x).hypot(
      F64(spot.facing.y) / scale - chair.facing_y
    )
    expect turn * F64(plain.diner.knee_depth) <= rounding
  }
}

// Slides a block out from the middle of a chair's knee space, until it only touches. The way that
// it goes is an angle from straight ahead.
fn touching(chair: Chair, diner: Diner, size: Int, way: F64) -> Block {
  angle = chair.facing_y.atan2(chair.facing_x) + way
  x = chair.x + chair.facing_x * F64(diner.knee_depth) / 2.0
  y = chair.y + chair.facing_y * F64(diner.knee_depth) / 2.0
  distance = (100 * cm).partition_point(n => chair.is_blocked(diner, moved(x, y, angle, n, size)))
  moved(x, y, angle, distance, size)
}

fn moved(x: F64, y: F64, angle: F64, distance: Int, size: Int) -> Block {
  far = F64(distance)
  Block { x: nearest(x + far * angle.cos()), y: nearest(y + far * angle.sin()), size }
}

test "chairs are still found when legs are pushed up against their knees" (
  seed: u32,
  ruler: Ruler,
) {
  var rng = random.new(seed)
  for _ in 0..10 {
    var plain = bare_table(edit rng, ruler)
    elbow = F64(plain.diner.elbow_width)
    start = if rng.chance(0.5) { plain.middles()[rng.below(4)] } else { rng.float() * plain.lap() }
    var chairs = List<Chair>(), position = start
    while position + elbow <= start + plain.lap() {
      chairs.push(plain.chair(position))
      position += elbow * if rng.chance(0.5) { 1.0 } else { 1.0 + rng.float() }
    }

    for chair in chairs {
      for degrees in [-90.0, 0.0, 90.0] {
        way = (degrees + 80.0 * (rng.float() - 0.5)).to_radians()
        size = ruler.size(edit rng, 2, if rng.chance(0.7) { 8 } else { 40 })
        block = touching(chair, plain.diner, size, way)
        if not chairs.any(it => it.is_blocked(plain.diner, block)) { plain.blocks.push(block) }
      }
    }

    expect counted(plain) >= chairs.size
  }
}

test "a table seats as many as the model can place" (seed: u32, ruler: Ruler) {
  var rng = random.new(seed)
  var plain = bare_table(edit rng, ruler)
  plain.blocks = ruler.blocks(edit rng, plain.length, plain.width)
  expect counted(plain) >= plain.most_seats()
}

test "knees may touch a column on any round top, but not be short of room" (
  seed: u32,
  ruler: Ruler,
) {
  var rng = random.new(seed)
  (size, knee_depth) = (ruler.size(edit rng, 2, 40), ruler.size(edit rng, 30, 60))
  diner = Diner { elbow_width: 45 * cm, knee_width: ruler.size(edit rng, 30, 70), knee_depth }
  width = size + 2 * knee_depth
  plain = PlainRound { length: width, width, diner, blocks: [Block { x: 0, y: 0, size }] }
  expect counted(plain) == 4

  // The least that can be typed is a thousandth of an inch.
  for extra in [mm, inch / 1000] {
    expect counted(PlainRound { ..plain, blocks: [Block { x: 0, y: 0, size: size + extra }] }) == 0
  }
}
