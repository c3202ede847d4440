// Shapes as they're seen from above. The origin is the middle of the top, x runs along the table to
// the right, and y runs across it to the front.

pub data Point { x: Int, y: Int }

// A rectangle whose sides run along and across the table.
pub data Rect { left: Int, back: Int, right: Int, front: Int }

pub fn Rect.around(center: Point, length: Int, width: Int) -> Rect {
  (left, back) = (center.x - length / 2, center.y - width / 2)
  Rect { left, back, right: left + length, front: back + width }
}

pub fn Rect.center(self) -> Point { Point { x: (@left + @right) / 2, y: (@back + @front) / 2 } }

pub fn Rect.corners(self) -> List<Point> {
  [
    Point { x: @left, y: @back },
    Point { x: @right, y: @back },
    Point { x: @right, y: @front },
    Point { x: @left, y: @front },
  ]
}
