const area = Rect(-100, 50, 800, 600)

test "a rectangle has its top left corner, but not the pixels past its far edges" {
  expect area.has(Point(-100, 50)) and area.has(Point(699, 649))
  expect not area.has(each(Point(-101, 50), Point(-100, 49), Point(700, 649), Point(699, 650)))
}

test "a rectangle fits one of its own size, and no smaller" {
  expect Rect(0, 0, 800, 600).fits(area)
  expect not each(Rect(0, 0, 801, 600), Rect(0, 0, 800, 601)).fits(area)
}

test "an overlap is the pixels that two rectangles share" {
  expect area.overlap(Rect(-110, 30, 20, 50)) == 10 * 30
  expect area.overlap(Rect(690, 630, 20, 50)) == 10 * 20
  expect area.overlap(each(Rect(800, 50, 9, 9), Rect(0, 700, 9, 9), Rect(800, 700, 9, 9))) == 0
}

test "a distance is to the nearest pixel, on whichever side" {
  expect area.distance_to(each(Point(-103, 46), Point(702, 653))) == 7
  expect area.distance_to(Point(699, 649)) == 0
}

test "a coordinate is any number of 32 bits" {
  expect Coordinate.of(each(-(1 << 31), (1 << 31) - 1)) is not none
  expect Coordinate.of(each(-(1 << 31) - 1, 1 << 31)) is none
}

test "fitting moves a rectangle no further than it has to" {
  expect fit_inside(area, 0, 100, Extent(200, 100)) == Rect(0, 100, 200, 100)
  expect fit_inside(area, 650, 0, Extent(200, 100)) == Rect(500, 50, 200, 100)
  expect fit_inside(area, -900, 900, Extent(200, 100)) == Rect(-100, 550, 200, 100)
}

test "fitting shrinks only the side that's too long" {
  expect fit_inside(area, 0, 100, Extent(801, 100)) == Rect(-100, 100, 800, 100)
  expect fit_inside(area, 0, 100, Extent(200, 601)) == Rect(0, 50, 200, 600)
}
