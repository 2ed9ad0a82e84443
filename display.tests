test "a display's work area has to be on it" {
  expect Display(7, Rect(0, 0, 800, 600), Rect(0, 1, 800, 600)) fails :work_area_outside(7)
  expect Display(7, Rect(0, 0, 800, 600)).work_area == Rect(0, 0, 800, 600)
}

test "a display has to leave room for the windows that hang off it" {
  expect Display(7, Rect((1 << 30) - 799, 0, 800, 600)) fails :too_far_out(7)
  expect Display(7, Rect((1 << 30) - 800, 0, 800, 600)).id == 7
}

test "there has to be a display, and each needs its own id" {
  display = Display(7, Rect(0, 0, 800, 600))
  expect Displays([]) fails :none_given
  expect Displays([display, display]) fails :repeated_id(7)
}

test "a point belongs to the display that has it, or else to the nearest" {
  displays = Displays([Display(1, Rect(0, 0, 800, 600)), Display(2, Rect(800, 0, 800, 900))])
  expect displays.nearest(Point(799, 10)).id == 1
  expect displays.nearest(Point(800, 10)).id == 2
  expect displays.nearest(Point(700, 610)).id == 1
  expect displays.nearest(Point(790, 800)).id == 2
}

test "a point on a panel belongs to that panel's display" {
  lower = Display(2, Rect(0, 600, 800, 600), Rect(0, 640, 800, 560))
  expect Displays([Display(1, Rect(0, 0, 800, 600)), lower]).nearest(Point(400, 600)) == lower
}
