// Dragging one window by its title bar, and what ends a drag.
import winstack { Desktop, Display, Extent, Layout, Point, Rect, WindowId }
import ../fixtures {
  corner, docked_laptop, drag_between, grab, laptop, medium, monitor, order, primary,
}

test "a dragged window follows the pointer, and stays where it's dropped" {
  var desktop = docked_laptop()
  editor = desktop.open(medium, at: Point(100, 100))
  _mail = desktop.open(medium, at: Point(300, 50))
  expect desktop.begin_drag(each(Point(5, 5), Point(150, 128), Point(350, 110))) is none
  expect desktop.begin_drag(Point(150, 110)) == editor
  expect desktop.active() == editor
  desktop.drag_to(Point(500, 5))
  expect desktop.window(editor).rect == Rect(450, 20, 400, 300)
  desktop.drag_to(Point(151, 110))
  expect desktop.window(editor).rect == Rect(101, 100, 400, 300)
  desktop.end_drag(Point(1550, 810))
  desktop.drag_to(Point(200, 200))
  expect desktop.window(editor).rect == Rect(1500, 800, 400, 300)
  expect desktop.window(editor).display == monitor().id
}

test "a dragged window follows the pointer over a panel, but not off the displays" {
  var desktop = Desktop([Display(1, Rect(0, 0, 1000, 600), Rect(60, 0, 940, 600))])
  editor = desktop.open(medium, at: Point(100, 100))
  _ = desktop.begin_drag(Point(150, 110))
  desktop.drag_to(Point(10, 310))
  expect desktop.window(editor).rect == Rect(-40, 300, 400, 300)
  desktop.drag_to(Point(-500, 310))
  expect desktop.window(editor).rect == Rect(-50, 300, 400, 300)
}

test "a blocked window that covers its dialog can be dragged off it" {
  var desktop = docked_laptop()
  clock = desktop.open(medium, layer: 1)
  sign_in = desktop.open(Extent(200, 100), blocks: :everything)
  expect desktop.window_at(Point(500, 300))?.id == clock
  drag_between(edit desktop, Point(310, 170), Point(610, 170))
  expect desktop.window_at(Point(500, 300))?.id == sign_in and desktop.active() == sign_in
}

test "a drag is undone if it's canceled, or if the displays really change" {
  var desktop = docked_laptop()
  editor = desktop.open(medium)
  desktop.tile(editor, :left)
  before = desktop.layout()
  _ = desktop.begin_drag(Point(100, 30))
  desktop.drag_to(Point(1500, 300))
  desktop.set_displays([laptop(), monitor()])
  expect desktop.window(editor).tile is none
  if each(true, false) { desktop.cancel_drag() } else { desktop.set_displays([laptop()]) }
  desktop.end_drag(Point(500, 300))
  expect desktop.layout() == before
}

test "a drag ends if its window is closed" {
  var desktop = docked_laptop()
  editor = desktop.open(medium)
  find = desktop.open(medium, at: Point(100, 100), owner: editor)
  expect desktop.begin_drag(Point(150, 110)) == find
  _ = desktop.close(editor)
  desktop.end_drag(Point(500, 300))
  expect desktop.layout() == Layout { windows: [], active: none }
}

type Change = place | tile | restore | close

fn apply(edit desktop: Desktop, change: Change, id: WindowId) {
  match change {
    :place => desktop.place(id, Rect(1200, 700, 200, 200))
    :tile => desktop.tile(id, :right)
    :restore => desktop.restore(id)
    :close => _ = desktop.close(id)
  }
}

test "a drag goes on while other windows open, close or move" {
  var desktop = docked_laptop()
  mail = desktop.open(medium, at: Point(1500, 100))
  desktop.tile(mail, :left)
  editor = desktop.open(medium, at: Point(100, 100))
  _ = desktop.begin_drag(Point(150, 110))
  desktop.drag_to(Point(250, 210))
  (change, rect): (Change, Rect?) = each(
    (:place, Rect(1200, 700, 200, 200)),
    (:tile, Rect(2000, 0, 1000, 1200)),
    (:restore, Rect(1500, 100, 400, 300)),
    (:close, none),
  )

  apply(edit desktop, change, mail)
  expect desktop.layout().windows.first_where(window => window.id == mail)?.rect == rect
  _ = desktop.activate(desktop.open(medium))
  expect desktop.dragged() == editor and desktop.window(editor).rect == Rect(200, 200, 400, 300)
  desktop.end_drag(Point(350, 310))
  expect desktop.dragged() is none and desktop.window(editor).rect == Rect(300, 300, 400, 300)
}

test "placing, tiling, restoring or closing the dragged window cancels its drag" {
  var desktop = docked_laptop()
  editor = desktop.open(medium, at: Point(100, 100))
  _ = desktop.begin_drag(Point(150, 110))
  desktop.drag_to(Point(1550, 210))

  // The tile is on the monitor, since that's where the window shows as it's dragged.
  (change, rect): (Change, Rect?) = each(
    (:place, Rect(1200, 700, 200, 200)),
    (:tile, Rect(2000, 0, 1000, 1200)),
    (:restore, Rect(100, 100, 400, 300)),
    (:close, none),
  )

  apply(edit desktop, change, editor)
  expect desktop.dragged() is none
  desktop.end_drag(Point(350, 310))
  expect desktop.layout().windows.first()?.rect == rect
}

test "a new press cancels the drag under way, even if it misses every title bar" {
  var desktop = docked_laptop()
  mail = desktop.open(medium, at: Point(1500, 100))
  editor = desktop.open(medium, at: Point(100, 100))
  _ = desktop.begin_drag(Point(150, 110))
  desktop.drag_to(Point(650, 210))

  // The third is on the editor's title bar as it's dragged, which goes back before the press lands.
  (point, dragged): (Point, WindowId?) = each(
    (Point(5, 5), none),
    (Point(1600, 300), none),
    (Point(650, 210), none),
    (Point(1600, 110), mail),
  )

  expect desktop.begin_drag(point) == dragged and desktop.dragged() == dragged
  expect desktop.active() == (dragged else editor)
  desktop.end_drag(Point(350, 310))
  expect desktop.window(editor).rect == Rect(100, 100, 400, 300)
}

test "a second press during a drag takes hold of the window that the dragged one covered" {
  var desktop = Desktop([primary()])
  a = desktop.open(medium, at: Point(100, 100))
  b = desktop.open(Extent(300, 200), at: Point(600, 400))
  grab(edit desktop, a)
  desktop.drag_to(Point(650, 410))
  expect desktop.window_at(Point(650, 410))?.id == a
  expect desktop.begin_drag(Point(650, 410)) == b
  expect desktop.active() == b and order(desktop) == [a, b] and corner(desktop, a) == (100, 100)
  desktop.end_drag(Point(660, 420))
  expect corner(desktop, b) == (610, 410)
}
