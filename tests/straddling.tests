// Windows that are across several displays, and report one that doesn't show the most of them.
import winstack { Desktop, Display, Extent, Point, Rect, WindowId }
import ../fixtures { drag_between, laptop, medium, monitor, primary, rect_and_display, secondary }

const dialog = Extent(200, 100)

test "a window with just its title bar on the display above is treated as on the lower one" {
  var desktop = Desktop([primary(), Display(2, Rect(0, -1080, 1920, 1080))])
  a = desktop.open(Extent(600, 500), at: Point(100, -28))
  expect rect_and_display(desktop, a) == (Rect(100, -28, 600, 500), 2)
  d = desktop.open(dialog, owner: a, blocks: :family)
  expect rect_and_display(desktop, d) == (Rect(300, 172, 200, 100), 1)
  _ = desktop.close(d)
  n = desktop.open(dialog)
  expect rect_and_display(desktop, n) == (Rect(400, 300, 200, 100), 1)
  desktop.tile(a, :left)
  expect rect_and_display(desktop, a) == (Rect(0, 0, 500, 700), 1)
  desktop.restore(a)
  expect rect_and_display(desktop, a) == (Rect(100, 0, 600, 500), 1)
}

test "a window whose title bar is under a display's panel is still treated as on that display" {
  paneled = Display(2, Rect(1000, 0, 1920, 1080), Rect(1000, 24, 1920, 1056))
  var desktop = Desktop([primary(), paneled])
  a = desktop.open(Extent(1200, 600), at: Point(950, 20))
  expect rect_and_display(desktop, a) == (Rect(950, 20, 1200, 600), 1)
  d = desktop.open(dialog, owner: a, blocks: :family)
  expect rect_and_display(desktop, d) == (Rect(1450, 270, 200, 100), 2)
  desktop.tile(a, :maximized)
  expect rect_and_display(desktop, a) == (paneled.work_area, 2)
  desktop.restore(a)
  expect rect_and_display(desktop, a) == (Rect(950, 24, 1200, 600), 2)
}

test "in a tie, the display that a window reports wins, and then the first listed" {
  (left, right) = (Display(2, Rect(0, 700, 500, 700)), Display(3, Rect(500, 700, 500, 700)))
  (first, second) = each((left, right), (right, left))
  var desktop = Desktop([first, second, primary()])
  (height, winner) = each((300, 1), (301, first.id))
  a = desktop.open(Extent(400, height), at: Point(300, 600))
  expect desktop.window(a).display == 1
  expect desktop.window(desktop.open(dialog, owner: a)).display == winner
  desktop.tile(a, :left)
  expect desktop.window(a).display == winner
}

// These hang off the right of display 1.
const narrower_than_own = Rect(900, 100, 800, 400)
const wider_than_own = Rect(850, 100, 1200, 300)

// Returns a window that opened on its own display, with another plugged in under most of it since.
fn parked_then_docked(own: Display, added: Display, rect: Rect) -> (Desktop, WindowId) {
  var desktop = Desktop([own])
  id = desktop.open(rect.extent(), at: Point(rect.x, rect.y))
  desktop.set_displays([own, added])
  (desktop, id)
}

test "a window that's mostly on a new display is maximized there, and restored exactly" {
  var (desktop, editor) = parked_then_docked(laptop(), monitor(), narrower_than_own)
  desktop.tile(editor, :maximized)
  expect desktop.window(editor).rect == monitor().work_area
  desktop.restore(editor)
  expect desktop.window(editor).rect == Rect(900, 100, 800, 400)
}

test "a window that's mostly on a new display still moves with its own" {
  var (desktop, editor) = parked_then_docked(laptop(), monitor(), narrower_than_own)
  (display, rect) =
    each((laptop(), Rect(900, 100, 800, 400)), (monitor(), Rect(2200, 400, 800, 400)))
  desktop.set_displays([display])
  expect desktop.window(editor).rect == rect
}

test "a window that's mostly on a new display has new windows centered there" {
  var (desktop, editor) = parked_then_docked(laptop(), monitor(), narrower_than_own)
  (owner, rect): (WindowId?, Rect) =
    each((editor, Rect(1100, 150, 400, 300)), (none, Rect(1800, 450, 400, 300)))

  expect desktop.window(desktop.open(medium, owner: owner)).rect == rect
}

test "a window that's mostly on a new display is restored from a drop there to where it was" {
  var (desktop, editor) = parked_then_docked(laptop(), monitor(), narrower_than_own)
  drag_between(edit desktop, Point(1300, 110), Point(2999, 600))
  expect desktop.window(editor).tile == :right
  desktop.restore(editor)
  expect desktop.window(editor).rect == Rect(900, 100, 800, 400)
}

fn drop_at_top_of_primary(edit desktop: Desktop, id: WindowId, start: Point) {
  expect desktop.begin_drag(start) == id
  desktop.end_drag(Point(500, 2))
  expect rect_and_display(desktop, id) == (primary().work_area, 1)
}

test "plugging a display in doesn't change what a restore on the old one gives back" {
  var (desktop, a) = parked_then_docked(primary(), secondary(), wider_than_own)
  drop_at_top_of_primary(edit desktop, a, Point(900, 110))
  desktop.restore(a)
  expect rect_and_display(desktop, a) == (Rect(850, 100, 1200, 300), 1)
  desktop.tile(a, :maximized)
  expect rect_and_display(desktop, a) == (Rect(1000, 0, 1920, 1080), 2)
  desktop.restore(a)
  expect rect_and_display(desktop, a) == (Rect(850, 100, 1200, 300), 2)
}

test "nor does it shrink a window that's pulled out of a tile on the old one" {
  var (desktop, a) = parked_then_docked(primary(), secondary(), wider_than_own)
  drop_at_top_of_primary(edit desktop, a, Point(900, 110))
  expect desktop.begin_drag(Point(500, 10)) == a
  desktop.end_drag(Point(500, 210))
  expect rect_and_display(desktop, a) == (Rect(-100, 200, 1200, 300), 1)
}

test "nor does a spell in a tile on the new one" {
  var (desktop, a) = parked_then_docked(primary(), secondary(), wider_than_own)
  desktop.tile(a, :maximized)
  if each(true, false) {
    desktop.set_displays([primary()])
  } else {
    drop_at_top_of_primary(edit desktop, a, Point(2000, 10))
  }

  desktop.restore(a)
  expect rect_and_display(desktop, a) == (Rect(850, 100, 1200, 300), 1)
}
