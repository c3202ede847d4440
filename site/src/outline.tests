import ./units { cm, micrometer }

// A spot's point in centimeters, and its heading in tenths.
fn rough_spot(outline: Outline, position: Int) -> (Int, Int, Int, Int) {
  Spot { point, facing } = outline.spot(position)
  tenth = heading_scale / 10
  (
    nearest(F64(point.x) / F64(cm)),
    nearest(F64(point.y) / F64(cm)),
    facing.x / tenth,
    facing.y / tenth,
  )
}

test "positions go clockwise round a square top, and face inward" {
  top = Outline { ends: :square, length: 160 * cm, width: 90 * cm }
  expect rough_spot(top, 30 * cm) == (-50, -45, 0, 10)
  expect rough_spot(top, 170 * cm) == (80, -35, -10, 0)
  expect rough_spot(top, 280 * cm) == (50, 45, 0, -10)
  expect rough_spot(top, -10 * cm) == (-80, -35, 10, 0)
}

test "a round top with a leaf has two straight sides and two half circles" {
  top = Outline { ends: :round, length: 150 * cm, width: 100 * cm }
  expect top.perimeter() / cm == 414
  expect rough_spot(top, 25 * cm) == (0, -50, 0, 10)
  expect rough_spot(top, 50 * cm + 392_699 * micrometer) == (60, -35, -7, 7)
  expect rough_spot(top, 50 * cm + 785_398 * micrometer) == (75, 0, -10, 0)
  expect rough_spot(top, -785_398 * micrometer) == (-75, 0, 10, 0)
}
