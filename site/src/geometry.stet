// Shapes as they're seen from above. The origin is the middle of the top, with whatever leaves it
// has. x runs along the table to the right, and y runs across it to the front.

pub data Point { x: Int, y: Int }

// A rectangle whose sides run along and across the table.
pub data Rect { left: Int, back: Int, right: Int, front: Int }

pub fn Rect.around(center: Point, length: Int, width: Int) -> Rect {
  (left, back) = (center.x - length / 2, center.y - width / 2)
  Rect { left, back, right: left + length, front: back + width }
}

pub fn Rect.length(self) -> Int { @right - @left }

pub fn Rect.width(self) -> Int { @front - @back }

// Rounding down gives back the point that `around` was given, even for an odd size.
pub fn Rect.center(self) -> Point {
  Point { x: (@left + @right).floor_div(2), y: (@back + @front).floor_div(2) }
}

pub fn Rect.corners(self) -> List<Point> {
  [
    Point { x: @left, y: @back },
    Point { x: @right, y: @back },
    Point { x: @right, y: @front },
    Point { x: @left, y: @front },
  ]
}

pub spec fn Rect.contains(self, point: Point) -> Bool {
  @left <= point.x <= @right and @back <= point.y <= @front
}

// Rectangles that only touch don't overlap.
pub fn Rect.overlaps(self, other: Rect) -> Bool {
  @left < other.right and other.left < @right and @back < other.front and other.back < @front
}

pub fn Rect.inset(self, by: Int) -> Rect {
  Rect { left: @left + by, back: @back + by, right: @right - by, front: @front - by }
}

// Its image in a mirror that stands across the table at `x`.
pub fn Rect.mirrored(self, x: Int) -> Rect {
  Rect { ..self, left: 2 * x - @right, right: 2 * x - @left }
}

// The same rectangle, measured from `origin`.
pub fn Rect.seen_from(self, origin: Point) -> Rect {
  Rect {
    left: @left - origin.x,
    back: @back - origin.y,
    right: @right - origin.x,
    front: @front - origin.y,
  }
}

// The length of a Heading. It's in whole numbers so that claims about it can be proved, and
// is fine enough that rounding it moves a knee space by much less than a micrometer.
pub const heading_scale = 10_000_000

pub data Heading { x: Int, y: Int }

// The angle is in radians, clockwise from the right.
pub fn Heading.at(angle: F64) -> Heading {
  scale = F64(heading_scale)
  Heading { x: nearest(angle.cos() * scale), y: nearest(angle.sin() * scale) }
}

pub fn nearest(number: F64) -> Int { number.round().to_int() else panic("not a finite number") }
