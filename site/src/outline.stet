// The edge of the top. A place on it is a position: the distance clockwise from the left end of the
// back side.
import ./design { Ends }
import ./geometry { Heading, Point, heading_scale, nearest }

pub const pi = 3.141592653589793

pub data Outline { ends: Ends, length: Int, width: Int } where length > 0 and width > 0

// A point on the edge, and the way that someone who sits there faces.
pub data Spot { point: Point, facing: Heading }

// The length of each long side's straight part.
pub fn Outline.straight(self) -> Int {
  match @ends {
    :square => @length
    :round => @length - @width
  }
}

// The distance along one long side and round one end.
pub fn Outline.half_way(self) -> Int {
  match @ends {
    :square => @length + @width
    :round => @straight() + nearest(F64(@width) * pi / 2.0)
  }
}

pub fn Outline.perimeter(self) -> Int {
  claim if @ends == :square { result == 2 * @length + 2 * @width }

  // Two round ends make a whole circle. The limit is well past the widest top.
  claim if @ends == :round and @width <= 100_000_000 {
    (F64(result - 2 * (@length - @width)) - F64(@width) * 3.141592653589793).abs() <= 1.01
  }

  2 * @half_way()
}

// Positions wrap around, so this takes any number.
pub fn Outline.spot(self, position: Int) -> Spot {
  wrapped = position.floor_mod(@perimeter())
  if wrapped < @half_way() { return @spot_in_first_half(wrapped) }
  Spot { point, facing } = @spot_in_first_half(wrapped - @half_way())
  Spot { point: Point { x: -point.x, y: -point.y }, facing: Heading { x: -facing.x, y: -facing.y } }
}

fn Outline.spot_in_first_half(self, position: Int) -> Spot {
  past_side = position - @straight()
  if past_side < 0 {
    point = Point { x: position - @straight() / 2, y: -(@width / 2) }
    return Spot { point, facing: Heading { x: 0, y: heading_scale } }
  }

  match @ends {
    :square => {
      point = Point { x: @length / 2, y: past_side - @width / 2 }
      Spot { point, facing: Heading { x: -heading_scale, y: 0 } }
    }
    :round => {
      radius = F64(@width) / 2.0
      angle = F64(past_side) / radius - pi / 2.0
      x = @straight() / 2 + nearest(radius * angle.cos())
      Spot { point: Point { x, y: nearest(radius * angle.sin()) }, facing: Heading.at(angle + pi) }
    }
  }
}
