// Minimizing and bringing back, as a caller sees them.
import winstack {
  Desktop, DialogInTheWay, Display, Extent, Layout, Point, Rect, UnknownWindow, WindowId,
}
import ../fixtures { medium, order, primary, secondary, small }

// Each family, and whether it's minimized.
fn list(desktop: Desktop) -> List<(WindowId, Bool)> {
  desktop.families().map(family => (family.id, family.is_minimized))
}

test "a family goes and returns" {
  var desktop = Desktop([primary()])
  a = desktop.open(medium, at: Point(0, 0))
  b = desktop.open(medium, at: Point(100, 100))
  p = desktop.open(Extent(100, 100), at: Point(150, 150), owner: b, layer: 1)
  c = desktop.open(Extent(200, 200), at: Point(700, 400))
  _ = desktop.activate(p)
  expect desktop.minimize(b) == [b, p]
  expect order(desktop) == [a, c] and desktop.active() == c
  expect list(desktop) == [(c, false), (a, false), (b, true)]
  expect desktop.window(a).visibility == :showing and desktop.window(b).visibility == :minimized
  expect desktop.window(p).visibility == :hidden_by_owner
  before = copy desktop
  expect desktop.minimize(b).is_empty()
  expect desktop.layout() == before.layout() and list(desktop) == list(before)
  expect desktop.click(Point(160, 160)) == :content(a)
  expect desktop.activate(b) == b
  expect order(desktop) == [c, a, b, p] and desktop.active() == b
  expect list(desktop) == [(b, false), (a, false), (c, false)]
}

test "a palette stays away" {
  var desktop = Desktop([primary()])
  a = desktop.open(medium)
  p = desktop.open(small, owner: a)
  q = desktop.open(small, owner: a)
  expect desktop.minimize(q) == [q]
  expect desktop.active() == a and order(desktop) == [a, p]
  expect desktop.minimize(a) == [a, p]
  expect desktop.layout() == Layout { windows: [], active: none }
  expect desktop.minimize(p).is_empty()
  _ = desktop.activate(a)
  expect order(desktop) == [a]
  _ = desktop.minimize(a)
  _ = desktop.activate(q)
  expect order(desktop) == [a, q] and desktop.active() == q
  expect desktop.window(p).visibility == :minimized
}

test "a family's dialog only goes with the whole family" {
  var desktop = Desktop([primary()])
  b = desktop.open(medium)
  a = desktop.open(medium)
  p = desktop.open(small, owner: a)
  d = desktop.open(small, owner: p, blocks: :family)
  expect desktop.minimize(d) fails DialogInTheWay { id: d, dialog: d }
  expect desktop.minimize(p) fails DialogInTheWay { id: p, dialog: d }
  expect desktop.minimize(a) == [a, p, d]
  expect desktop.active() == b
  expect desktop.minimize(p) fails DialogInTheWay { id: p, dialog: d }
  expect desktop.activate(a) == d
  expect order(desktop) == [b, a, p, d]
}

test "a dialog that blocks everything can't go, but the windows that it blocks can" {
  var desktop = Desktop([primary()])
  a = desktop.open(medium)
  b = desktop.open(medium)
  c = desktop.open(medium)
  x = desktop.open(small, owner: c, blocks: :everything)
  expect desktop.minimize(c) fails DialogInTheWay { id: c, dialog: x }
  expect desktop.minimize(a) == [a]
  expect desktop.active() == x
  expect desktop.activate(a) == x
  expect order(desktop) == [b, a, c, x]
  expect list(desktop) == [(c, false), (a, false), (b, false)]

  // A came back, but it never became active.
  _ = desktop.close(c)
  expect desktop.active() == b
}

test "a hidden window follows the displays, and is restored without coming back" {
  both: List<Display> = [primary(), secondary()]
  var desktop = Desktop(both)
  a = desktop.open(Extent(600, 400), at: Point(1200, 100))
  desktop.tile(a, :left)
  _ = desktop.minimize(a)
  desktop.set_displays([primary()])
  expect desktop.window(a).visibility == :minimized
  expect desktop.window(a).rect == Rect(0, 0, 500, 700)
  desktop.set_displays(both)
  _ = desktop.activate(a)
  expect desktop.window(a).rect == Rect(1000, 0, 960, 1080) and desktop.window(a).tile == :left
  _ = desktop.minimize(a)
  desktop.restore(a)
  expect order(desktop).is_empty()
  _ = desktop.activate(a)
  expect desktop.window(a).rect == Rect(1200, 100, 600, 400)
}

test "minimizing cancels a drag of a window that it hides, and of no other" {
  var desktop = Desktop([primary()])
  other = desktop.open(small, at: Point(0, 500))
  a = desktop.open(medium, at: Point(100, 100))
  p = desktop.open(small, at: Point(600, 100), owner: a)
  expect desktop.begin_drag(Point(650, 110)) == p
  desktop.drag_to(Point(999, 350))
  _ = desktop.minimize(other)
  expect desktop.dragged() == p and desktop.drop_preview() is not none
  _ = desktop.minimize(a)
  expect desktop.dragged() is none and desktop.drop_preview() is none
  desktop.end_drag(Point(999, 350))
  expect desktop.begin_drag(Point(650, 110)) is none
  _ = desktop.activate(a)
  expect desktop.window(p).rect == Rect(600, 100, 200, 100) and desktop.window(p).tile is none
}

test "closing brings nothing back" {
  var desktop = Desktop([primary()])
  a = desktop.open(medium)
  b = desktop.open(medium)
  c = desktop.open(medium)
  _ = desktop.minimize(b)
  _ = desktop.close(c)
  expect desktop.active() == a and desktop.window(b).visibility == :minimized
  _ = desktop.close(a)
  expect desktop.layout() == Layout { windows: [], active: none } and list(desktop) == [(b, true)]
  expect desktop.close(b) == [b]
  expect list(desktop).is_empty()
  expect desktop.minimize(b) fails UnknownWindow { id: b }
}

test "under a minimized owner, only a blocking dialog opens showing" {
  var desktop = Desktop([primary()])
  a = desktop.open(medium)
  b = desktop.open(medium)
  _ = desktop.minimize(a)
  t = desktop.open(small, owner: a)
  expect desktop.window(t).visibility == :hidden_by_owner
  expect order(desktop) == [b] and desktop.active() == b
  expect list(desktop) == [(b, false), (a, true)]
  d = desktop.open(small, owner: a, blocks: each(:family, :everything))
  expect order(desktop) == [b, a, t, d] and desktop.active() == d
}

test "a window that opens hidden is centered over its owner, in front of its older siblings" {
  var desktop = Desktop([primary()])
  a = desktop.open(medium, at: Point(100, 100))
  p = desktop.open(small, owner: a)
  menu = desktop.open(small, owner: a, layer: 1)
  _ = desktop.minimize(a)
  q = desktop.open(small, owner: a)
  expect desktop.layout() == Layout { windows: [], active: none }
  expect desktop.window(q).rect == Rect(200, 200, 200, 100)
  _ = desktop.activate(a)
  expect order(desktop) == [a, p, q, menu]
}

test "the window that stayed active is more recent than one that opened hidden" {
  var desktop = Desktop([primary()])
  a = desktop.open(medium)
  b = desktop.open(medium)
  _ = desktop.minimize(a)
  _t = desktop.open(small, owner: a)
  x = desktop.open(small, blocks: :everything)
  _ = desktop.activate(a)
  _ = desktop.close(x)
  expect desktop.active() == b
}
