fn at(x: i32, y: i32) -> Tile? {
  tile_at(Point(x, y), Rect(0, 20, 1000, 580), DragSettings {})
}

test "the sides give halves, the top maximizes, and the bottom doesn't tile" {
  expect at(7, 300) == :left and at(8, 300) is none
  expect at(992, 300) == :right and at(991, 300) is none
  expect at(500, each(0, 27)) == :maximized and at(500, 28) is none
  expect at(500, 599) is none
}

test "a corner gives a quarter, along either of its edges" {
  expect at(0, 83) == :top_left and at(0, 84) == :left
  expect at(63, 20) == :top_left and at(64, 20) == :maximized
  expect at(936, 20) == :top_right and at(935, 20) == :maximized
  expect at(0, 536) == :bottom_left and at(0, 535) == :left
  expect at(936, 599) == :bottom_right and at(935, 599) is none
  expect at(30, 50) is none
}

test "where the edges overlap, the nearer one wins" {
  settings = DragSettings { edge: 80, corner: 80 }
  expect tile_at(Point(49, 300), Rect(0, 0, 100, 600), settings) == :left
  expect tile_at(Point(50, 300), Rect(0, 0, 100, 600), settings) == :right
}

test "a corner is never smaller than the edge is wide" {
  settings = DragSettings { edge: 40, corner: 10 }
  expect tile_at(Point(39, 300), Rect(0, 0, 1000, 600), settings) == :left
  expect tile_at(Point(39, 39), Rect(0, 0, 1000, 600), settings) == :top_left
}
