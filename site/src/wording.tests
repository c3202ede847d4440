test "a point that's off both center lines is named by its corner or its curve" {
  square = Outline { ends: :square, length: 4, width: 2 }
  expect edge_name(Point { x: -2, y: 1 }, square) == "the front left corner"
  expect edge_name(Point { x: 1, y: -1 }, Outline { ..square, ends: :round })
    == "the back right curve"
}
