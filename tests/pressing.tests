// A click alone, and a press that is forwarded as README.md says: `begin_drag`, and then `click`.
import winstack { Desktop, Extent, Point, Rect, WindowId }
import ../fixtures { corner, docked_laptop, medium, order, primary, small }

test "a click raises the frontmost window at its point, and says which part it hit" {
  var desktop = docked_laptop()
  editor = desktop.open(medium, at: Point(100, 100))
  mail = desktop.open(medium, at: Point(200, 200))
  expect desktop.click(Point(250, 228)) == :content(mail)
  expect desktop.click(Point(100, 127)) == :title_bar(editor)
  expect desktop.click(Point(250, 228)) == :content(editor)
  expect desktop.click(Point(99, 100)) == :background
  expect order(desktop) == [mail, editor] and desktop.layout().active == editor
}

test "a click on a blocked window goes to its dialog, until that closes" {
  var desktop = docked_laptop()
  editor = desktop.open(medium, at: Point(100, 100))
  save = desktop.open(Extent(100, 80), owner: editor, blocks: :family)
  mail = desktop.open(medium, at: Point(200, 200))
  expect desktop.blocker(editor) == save and desktop.blocker(mail) is none
  expect desktop.click(Point(110, 150)) == :redirected(save)
  expect order(desktop) == [mail, editor, save] and desktop.active() == save
  expect desktop.close(save) == [save]
  expect desktop.click(Point(110, 150)) == :content(editor)
}

test "a dialog under a higher layer takes the clicks, but stays covered until that's dragged off" {
  var desktop = Desktop([primary()])
  a = desktop.open(medium, at: Point(100, 100), layer: 1)
  desktop.tile(a, :maximized)
  e = desktop.open(small, blocks: :everything)
  expect corner(desktop, e) == (400, 300) and desktop.active() == e and order(desktop) == [e, a]
  expect desktop.click(Point(500, 350)) == :redirected(e)
  expect order(desktop) == [e, a]
  expect desktop.begin_drag(Point(500, 10)) == a
  desktop.end_drag(Point(200, 400))
  expect desktop.window(a).rect == Rect(0, 390, 400, 300) and desktop.active() == e
  expect desktop.click(Point(500, 350)) == :content(e)
}

// This is on P's title bar, with the dialog's content under it.
const over_dialog = Point(350, 280)

// Returns a desktop where a palette P covers part of the dialog D that blocks it, with the ids of
// A, B, P and D.
fn covered_dialog() -> (Desktop, WindowId, WindowId, WindowId, WindowId) {
  var desktop = Desktop([primary()])
  a = desktop.open(Extent(400, 300), at: Point(100, 100))
  d = desktop.open(Extent(200, 100), owner: a, blocks: :family)
  b = desktop.open(Extent(200, 100), at: Point(700, 500))
  e = desktop.open(Extent(100, 50), owner: b, blocks: :everything)
  p = desktop.open(Extent(300, 100), at: Point(150, 260), owner: a)
  _ = desktop.close(e)
  (desktop, a, b, p, d)
}

test "a press on a window that covers its dialog is redirected, and the next is on the dialog" {
  var (desktop, a, b, p, d) = covered_dialog()
  expect desktop.begin_drag(over_dialog) == p
  expect desktop.click(over_dialog) == :redirected(d)
  expect desktop.active() == d and desktop.dragged() == p
  expect order(desktop) == [b, a, p, d]

  desktop.end_drag(over_dialog)
  expect desktop.begin_drag(over_dialog) is none
  expect desktop.click(over_dialog) == :content(d)
}

test "any other click during the drag goes to the frontmost window" {
  var (desktop, _, _, p, d) = covered_dialog()
  expect desktop.begin_drag(over_dialog) == p
  var again = copy desktop, elsewhere = copy desktop, moved = copy desktop
  _ = again.click(over_dialog)
  expect again.click(over_dialog) == :content(d)
  expect elsewhere.click(Point(351, 280)) == :content(d)
  moved.drag_to(Point(350, 480))
  expect moved.click(over_dialog) == :content(d)
  help = desktop.open(Extent(100, 100), at: over_dialog, owner: d)
  expect desktop.click(over_dialog) == :title_bar(help)
}

test "a pointer that shakes between the two calls doesn't make it a click on the dialog" {
  var (desktop, _, _, p, d) = covered_dialog()
  expect desktop.begin_drag(over_dialog) == p
  desktop.drag_to(Point(351, 281))
  expect desktop.click(over_dialog) == :redirected(d)
}
