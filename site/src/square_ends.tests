// On any square top, no seat is missed and no bad one is counted.
import random { Rng }
import ./fitting { fit_chairs }
import ./layout { Layout }
import ./outline { Outline }
import ./plain_squares { PlainSquare }
import ./rulers { Block, Ruler, post_of }
import ./seating { Seating }
import ./units { cm }

// Half of the sides are just long enough for some people, with or without the corners.
fn side(edit rng: Rng, ruler: Ruler, elbow_width: Int, most_cm: Int) -> Int {
  exact = rng.between(1, 4) * elbow_width + rng.below(3) * 30 * cm
  if rng.chance(0.5) and 60 * cm <= exact <= most_cm * cm { return exact }
  ruler.size(edit rng, 60, most_cm)
}

fn bare_table(edit rng: Rng, ruler: Ruler) -> PlainSquare {
  diner = ruler.diner(edit rng)
  length = side(edit rng, ruler, diner.elbow_width, 400)
  width = side(edit rng, ruler, diner.elbow_width, 200)
  PlainSquare { length, width, diner, blocks: [] }
}

fn layout_of(plain: PlainSquare) -> Layout {
  outline = Outline { ends: :square, length: plain.length, width: plain.width }
  Layout { outline, posts: plain.blocks.map(post_of) }
}

fn expect_the_most(plain: PlainSquare, ruler: Ruler) {
  seats = fit_chairs(layout_of(plain), plain.diner).seats
  expect plain.checked(seats) >= plain.most_seats(F64(ruler.step) / 2.0)
}

test "a square top seats as many as the model can place" (seed: u32, ruler: Ruler) {
  var rng = random.new(seed)
  var plain = bare_table(edit rng, ruler)
  expect_the_most(plain, ruler)
  plain.blocks = ruler.blocks(edit rng, plain.length, plain.width)
  expect_the_most(plain, ruler)
}

test "knees are fitted between any legs that are just a knee width apart" (
  seed: u32,
  ruler: Ruler,
) {
  var rng = random.new(seed)
  var plain = bare_table(edit rng, ruler)
  for _ in 0..3 {
    size = ruler.size(edit rng, 2, 10)
    inset = ruler.size(edit rng, 0, 20)
    from_corner = ruler.size(edit rng, 0, 100)
    (sign, is_at_end) = (if rng.chance(0.5) { 1 } else { -1 }, rng.chance(0.4))
    for along in [from_corner, from_corner + size + plain.diner.knee_width] {
      (x, y) = if is_at_end { (inset, along) } else { (along, inset) }
      (x_from_middle, y_from_middle) = (x - plain.length / 2, plain.width / 2 - y)
      plain.blocks.push(Block { x: sign * x_from_middle, y: sign * y_from_middle, size })
    }
  }

  expect_the_most(plain, ruler)
}

test "whatever chairs are proposed, those that are counted have their room" (
  seed: u32,
  ruler: Ruler,
) {
  var rng = random.new(seed)
  var plain = bare_table(edit rng, ruler)
  plain.blocks = ruler.blocks(edit rng, plain.length, plain.width)
  lap = 2 * (plain.length + plain.width)
  proposed = List.filled_by(200, _ => rng.below(lap))
  _ = plain.checked(Seating.of(layout_of(plain), plain.diner, proposed).seats)
}
