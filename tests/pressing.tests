// A press, forwarded as README.md says: `begin_drag`, and then `click`.
import winstack { Desktop, Display, Extent, Point, Rect, WindowId }

// This is on P's title bar, with the dialog's content under it.
const over_dialog = Point(350, 280)

// Returns a desktop where a palette P covers part of the dialog D that blocks it, with the ids of
// A, B, P and D.
fn covered_dialog() -> (Desktop, WindowId, WindowId, WindowId, WindowId) {
  var desktop = Desktop([Display(1, Rect(0, 0, 1000, 700))])
  a = desktop.open(Extent(400, 300), at: Point(100, 100))
  d = desktop.open(Extent(200, 100), owner: a, blocks: :family)
  b = desktop.open(Extent(200, 100), at: Point(700, 500))
  e = desktop.open(Extent(100, 50), owner: b, blocks: :everything)
  p = desktop.open(Extent(300, 100), at: Point(150, 260), owner: a)
  _ = desktop.close(e)
  (desktop, a, b, p, d)
}

test "a press on a window that covers its dialog is redirected, and the next is on the dialog" {
  var (desktop, a, b, p, d) = covered_dialog()
  expect desktop.begin_drag(over_dialog) == p
  expect desktop.click(over_dialog) == :redirected(d)
  expect desktop.active() == d and desktop.dragged() == p
  expect desktop.layout().windows.map(window => window.id) == [b, a, p, d]

  desktop.end_drag(over_dialog)
  expect desktop.begin_drag(over_dialog) is none
  expect desktop.click(over_dialog) == :content(d)
}
