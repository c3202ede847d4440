// What it means for a table to stand under a load, for the claims about tipping. It says nothing of
// footprints or hinges, and calls none of the code that it judges.
import ./geometry { Heading, Point }
import ./layout { Layout }
import ./outline { Outline }
import ./weight { Weight }

// Whether a point is anywhere on the top, including its very edge.
pub spec fn is_on(top: Outline, at: Point) -> Bool {
  match top.ends {
    :square => at.x.abs() <= top.length / 2 and at.y.abs() <= top.width / 2
    :round => {
      past = max(at.x.abs() - (top.length - top.width) / 2, 0)
      past * past + at.y * at.y <= (top.width / 2) * (top.width / 2)
    }
  }
}

// A table stands if its weight and the load together are centered among its feet. That's so if,
// whichever way you look, some foot reaches at least as far as that center.
pub spec fn stands(layout: Layout, weight: Weight, load: Int, at: Point) -> Bool {
  every way: Heading {
    any post in layout.posts {
      any x in [post.foot.left, post.foot.right] {
        any y in [post.foot.back, post.foot.front] { props_up(x, y, way, weight, load, at) }
      }
    }
  }
}

pub spec fn props_up(x: Int, y: Int, way: Heading, weight: Weight, load: Int, at: Point) -> Bool {
  (weight.grams + load) * (x * way.x + y * way.y)
    >= weight.grams * (weight.center.x * way.x + weight.center.y * way.y)
      + load * (at.x * way.x + at.y * way.y)
}
