import ./fixtures { laptop, monitor }

const bar = TitleBar {}

fn near(rect: Rect) -> Spot { Spot.near(rect, Displays([laptop(), monitor()]), bar) }

test "a window across two displays stays there, and belongs to the one with more of it" {
  expect near(Rect(700, 100, 400, 300))
    == Spot { display: laptop(), rect: Rect(700, 100, 400, 300) }
  expect near(Rect(900, 100, 400, 300)).display == monitor()
}

test "a window only settles on another display if that shows more of it" {
  displays = Displays([laptop(), monitor()])
  display = each(laptop(), monitor())
  expect Spot { display, rect: Rect(801, 100, 400, 300) }.settled(displays, bar).display
    == monitor()
  expect Spot { display, rect: Rect(800, 100, 400, 300) }.settled(displays, bar).display == display
}

test "a title bar in the gap beside a display goes to whichever is nearer" {
  expect near(Rect(100, 700, 400, 300)).rect == Rect(100, 572, 400, 300)
  expect near(Rect(600, 700, 400, 300)).rect == Rect(648, 700, 400, 300)
}

test "a window moves with its display" {
  moved = Display(2, Rect(-2000, -100, 2000, 1200))
  expect near(Rect(2900, 100, 400, 300)).rect_on(moved, bar) == Rect(-100, 0, 400, 300)
}

test "a window moves with a display that wasn't at the origin" {
  spot = Spot { display: Display(2, Rect(300, -700, 900, 700)), rect: Rect(350, -600, 400, 300) }
  expect spot.rect_on(Display(2, Rect(0, 600, 900, 700)), bar) == Rect(50, 700, 400, 300)
}

test "another display of the same size brings all of a window into view" {
  twin = Display(3, monitor().bounds)
  expect near(Rect(2900, 100, 400, 300)).rect_on(twin, bar) == Rect(2600, 100, 400, 300)
}

test "a new panel only moves the windows whose title bars it would cover" {
  paneled = Display(2, monitor().bounds, Rect(1000, 50, 2000, 1150))
  expect near(Rect(1100, 60, 400, 300)).rect_on(paneled, bar) == Rect(1100, 60, 400, 300)
  expect near(Rect(1100, 10, 400, 300)).rect_on(paneled, bar) == Rect(1100, 50, 400, 300)
}

test "on another display a window keeps its relative place, and shrinks only if it must" {
  expect near(Rect(1800, 450, 400, 300)).rect_on(laptop(), bar) == Rect(300, 150, 400, 300)
  expect near(Rect(1100, 0, 1500, 300)).rect_on(laptop(), bar) == Rect(0, 20, 1000, 300)
}

test "a lower resolution brings all of a window into view" {
  lowered = Display(2, Rect(1000, 0, 800, 600))
  expect near(Rect(2600, 900, 400, 300)).rect_on(lowered, bar) == Rect(1400, 300, 400, 300)
}

test "a change of just the width or the height is a new resolution too" {
  (bounds, rect) = each(
    (Rect(1000, 0, 1000, 1200), Rect(1300, 450, 400, 300)),
    (Rect(1000, 0, 2000, 600), Rect(1800, 150, 400, 300)),
  )

  expect near(Rect(1800, 450, 400, 300)).rect_on(Display(2, bounds), bar) == rect
}
