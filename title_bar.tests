const bar = TitleBar { height: 20, grip: 50 }
const area = Rect(0, 30, 800, 570)

test "a window may hang off the sides and the bottom, but not the top" {
  extent = Extent(300, 200)
  expect bar.keep_in_reach(area, -100, 500, extent) == Rect(-100, 500, 300, 200)
  expect bar.keep_in_reach(area, -999, -999, extent) == Rect(-250, 30, 300, 200)
  expect bar.keep_in_reach(area, 999, 999, extent) == Rect(750, 580, 300, 200)
}

test "a window that's smaller than the grip stays wholly in the area" {
  expect bar.keep_in_reach(area, 999, 999, Extent(10, 5)) == Rect(790, 595, 10, 5)
  expect bar.within(Rect(790, 595, 10, 5)) == Rect(790, 595, 10, 5)
}

test "an area that's smaller than the grip is covered by the title bar" {
  expect bar.keep_in_reach(Rect(0, 0, 4, 4), 99, 99, Extent(300, 200)) == Rect(0, 0, 300, 200)
}
