const area = Rect(-100, 50, 800, 600)

test "a rectangle has its top left corner, but not the pixels past its far edges" {
  expect area.has(Point(-100, 50)) and area.has(Point(699, 649))
  expect not area.has(each(Point(-101, 50), Point(-100, 49), Point(700, 649), Point(699, 650)))
}

test "fitting moves a rectangle no further than it has to" {
  expect fit_inside(area, 0, 100, Extent(200, 100)) == Rect(0, 100, 200, 100)
  expect fit_inside(area, 650, 0, Extent(200, 100)) == Rect(500, 50, 200, 100)
  expect fit_inside(area, -900, 900, Extent(200, 100)) == Rect(-100, 550, 200, 100)
}

test "fitting shrinks only the side that's too long" {
  expect fit_inside(area, 0, 100, Extent(801, 100)) == Rect(-100, 100, 800, 100)
  expect fit_inside(area, 0, 100, Extent(200, 601)) == Rect(0, 50, 200, 600)
}
