// Random sizes for the tests that compare the seats with a model.
import random { Rng }
import ./design { Diner }
import ./geometry { Point, Rect }
import ./layout { Post }
import ./units { cm, inch }

pub const mm = cm / 10

// A square leg or column, and where its middle is.
pub data Block { x: Int, y: Int, size: Int }

// What a maker's sizes are multiples of.
pub table Ruler | step: Int {
  centimeters   | cm
  millimeters   | mm
  quarters      | inch / 4
  eighths       | inch / 8
  sixteenths    | inch / 16
}

pub fn Ruler.size(self, edit rng: Rng, least_cm: Int, most_cm: Int) -> Int {
  rng.between((least_cm * cm).ceil_div(@step), most_cm * cm / @step) * @step
}

pub fn Ruler.diner(self, edit rng: Rng) -> Diner {
  Diner {
    elbow_width: @size(edit rng, 45, 90),
    knee_width: @size(edit rng, 30, 70),
    knee_depth: @size(edit rng, 20, 60),
  }
}

// One or two sets of mirrored posts, with a few left out.
pub fn Ruler.blocks(self, edit rng: Rng, length: Int, width: Int) -> List<Block> {
  var blocks = List<Block>()
  for _ in 0..rng.between(1, 2) {
    size = @size(edit rng, 2, if rng.chance(0.7) { 8 } else { 40 })
    x = @size(edit rng, 0, length / 2 / cm)
    y = if rng.chance(0.3) { 0 } else { @size(edit rng, 0, width / 2 / cm) }
    for (along, across) in [(1, 1), (1, -1), (-1, 1), (-1, -1)] {
      if rng.chance(0.8) { blocks.push(Block { x: along * x, y: across * y, size }) }
    }
  }

  blocks
}

pub fn post_of(block: Block) -> Post {
  home = Point { x: block.x, y: block.y }
  column = Rect.around(home, block.size, block.size)
  Post { support: 0, kind: :leg, home, travels: false, column, foot: column }
}
