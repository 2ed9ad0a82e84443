// Owned windows coming along in a drag, as a caller sees it.
import winstack { Desktop, Display, Extent, Point, Rect, WindowId }
import ../fixtures {
  corner, editor_and_palette, grab, palette, primary, rect_and_display, secondary,
}

test "a family moves" {
  var (desktop, a, p) = editor_and_palette()
  q = desktop.open(Extent(60, 40), at: Point(250, 250), owner: p)
  b = desktop.open(Extent(200, 100), at: Point(700, 500))
  grab(edit desktop, a)
  desktop.drag_to(Point(250, 160))
  expect desktop.layout().windows.map(window => (window.id, window.rect.x, window.rect.y))
    == [(b, 700, 500), (a, 200, 150), (p, 300, 250), (q, 350, 300)]
  expect desktop.window_at(Point(350, 300))?.id == q
  expect desktop.dragged() == a and desktop.active() == a
  desktop.end_drag(Point(200, 210))
  expect [a, p, q, b].map(id => corner(desktop, id))
    == [(150, 200), (250, 300), (300, 350), (700, 500)]
}

test "a branch moves" {
  var (desktop, a, p) = editor_and_palette()
  q = desktop.open(Extent(60, 40), at: Point(250, 250), owner: p)
  r = desktop.open(palette, at: Point(350, 200), owner: a)
  expect desktop.begin_drag(Point(210, 210)) == p
  desktop.end_drag(Point(240, 310))
  expect [p, q, a, r].map(id => corner(desktop, id))
    == [(230, 300), (280, 350), (100, 100), (350, 200)]
}

test "a family goes to another display" {
  var (desktop, a, p) = editor_and_palette()
  desktop.set_displays([primary(), secondary()])
  d = desktop.open(Extent(200, 100), at: Point(200, 290), owner: a, blocks: :family)
  grab(edit desktop, a)
  desktop.end_drag(Point(1450, 310))
  expect [a, p, d].map(id => corner(desktop, id)) == [(1400, 300), (1500, 400), (1500, 490)]
  dropped = desktop.layout()
  expect dropped.windows.all(window => window.display == 2) and dropped.active == d
  desktop.set_displays([primary()])
  expect desktop.layout().windows.all(window => window.display == 1)
  desktop.set_displays([primary(), secondary()])
  expect desktop.layout() == dropped
}

test "second thoughts move nothing" {
  var (desktop, a, p) = editor_and_palette()
  before = desktop.layout().windows
  grab(edit desktop, a)
  desktop.end_drag(Point(153, 112))
  expect desktop.layout().windows == before and desktop.active() == a

  grab(edit desktop, a)
  desktop.drag_to(Point(350, 210))
  expect corner(desktop, p) == (400, 300)
  desktop.cancel_drag()
  expect desktop.layout().windows == before and desktop.active() == a

  grab(edit desktop, a)
  desktop.drag_to(Point(350, 210))
  _ = desktop.minimize(a)
  _ = desktop.activate(a)
  expect desktop.layout().windows == before and desktop.active() == a
}

test "a tiled palette stays, with what it owns" {
  var (desktop, a, p) = editor_and_palette()
  t = desktop.open(Extent(200, 100), at: Point(600, 100), owner: a)
  desktop.tile(t, :right)
  u = desktop.open(palette, at: Point(700, 300), owner: t)
  grab(edit desktop, a)
  desktop.end_drag(Point(100, 160))
  expect [a, p, u].map(id => corner(desktop, id)) == [(50, 150), (150, 250), (700, 300)]
  expect desktop.window(t).tile == :right
  desktop.restore(t)
  expect desktop.window(t).rect == Rect(600, 100, 200, 100)
}

test "a palette follows its owner into a tile and out" {
  var (desktop, a, p) = editor_and_palette()
  grab(edit desktop, a)
  desktop.end_drag(Point(500, 2))
  expect desktop.window(a).tile == :maximized and desktop.window(p).tile is none
  expect desktop.window(p).rect == Rect(100, 100, 100, 80)
  expect desktop.begin_drag(Point(500, 10)) == a
  desktop.end_drag(Point(500, 210))
  expect desktop.window(a).rect == Rect(300, 200, 400, 300)
  expect desktop.window(p).rect == Rect(400, 300, 100, 80)
}

test "a wobble at the top of a tile maximizes it from the threshold on, and its palette follows" {
  var (desktop, a, p) = editor_and_palette()
  desktop.tile(a, :right)
  before = [a, p].map(id => desktop.window(id))
  expect desktop.begin_drag(Point(750, 5)) == a
  desktop.end_drag(Point(753, 5))
  expect [a, p].map(id => desktop.window(id)) == before

  expect desktop.begin_drag(Point(750, 5)) == a
  desktop.end_drag(Point(754, 5))
  expect desktop.window(a).tile == :maximized and corner(desktop, p) == (-52, 200)
  desktop.restore(a)
  expect desktop.window(a).rect == Rect(100, 100, 400, 300) and corner(desktop, p) == (-52, 200)
}

fn open_dialog(edit desktop: Desktop, owner: WindowId) -> WindowId {
  desktop.open(Extent(200, 100), owner: owner, blocks: :family)
}

test "a blocking dialog is centered over a window that's pulled out of a tile" {
  var desktop = Desktop([primary(), secondary()])
  a = desktop.open(Extent(400, 300), at: Point(1400, 300))
  desktop.tile(a, :maximized)
  d = open_dialog(edit desktop, a)
  expect corner(desktop, d) == (1860, 490)
  expect desktop.begin_drag(Point(1960, 10)) == a
  desktop.drag_to(Point(1963, 13))
  expect corner(desktop, d) == (1860, 490)
  desktop.drag_to(Point(500, 300))
  expect desktop.window(a).rect == Rect(300, 290, 400, 300) and corner(desktop, d) == (400, 390)
  desktop.cancel_drag()
  expect desktop.window(a).tile == :maximized and corner(desktop, d) == (1860, 490)

  expect desktop.begin_drag(Point(1960, 10)) == a
  desktop.end_drag(Point(500, 300))
  expect corner(desktop, d) == (400, 390) and desktop.window(d).display == 1
}

test "a blocking dialog is centered over a window that's dropped into a tile" {
  var (desktop, a, p) = editor_and_palette()
  d = open_dialog(edit desktop, a)
  grab(edit desktop, a)
  desktop.end_drag(Point(999, 300))
  expect desktop.window(a).tile == :right
  expect [d, p].map(id => corner(desktop, id)) == [(650, 300), (600, 100)]
  desktop.restore(a)
  expect [a, d, p].map(id => corner(desktop, id)) == [(100, 100), (650, 300), (600, 100)]

  grab(edit desktop, a)
  desktop.end_drag(Point(999, 300))
  desktop.restore(a)
  expect corner(desktop, d) == (650, 300)
  grab(edit desktop, a)
  desktop.end_drag(Point(160, 130))
  expect [a, d].map(id => corner(desktop, id)) == [(110, 120), (660, 320)]
}

test "only drags have followers" {
  var (desktop, a, p) = editor_and_palette()
  desktop.place(a, Rect(300, 50, 400, 300))
  expect corner(desktop, p) == (200, 200)
  desktop.tile(a, :right)
  expect corner(desktop, p) == (200, 200)
  desktop.restore(a)
  expect corner(desktop, p) == (200, 200)
}

test "a window that's placed during a drag, or opened at a point, doesn't follow" {
  var (desktop, a, p) = editor_and_palette()
  r = desktop.open(palette, at: Point(350, 200), owner: a)
  grab(edit desktop, a)
  desktop.drag_to(Point(250, 160))
  desktop.place(p, Rect(700, 500, 100, 80))
  expect desktop.dragged() == a
  n = desktop.open(palette, at: Point(700, 100), owner: a)
  desktop.end_drag(Point(350, 210))
  expect [a, r, p, n].map(id => corner(desktop, id))
    == [(300, 200), (550, 300), (700, 500), (700, 100)]
}

test "a dialog that opens on the way follows, and a cancel takes it back with its owner" {
  var desktop = Desktop([primary(), secondary()])
  a = desktop.open(Extent(400, 300), at: Point(100, 100))
  grab(edit desktop, a)
  desktop.drag_to(Point(1450, 310))
  first = open_dialog(edit desktop, a)
  expect corner(desktop, first) == (1500, 400)
  desktop.cancel_drag()
  expect [a, first].map(id => corner(desktop, id)) == [(100, 100), (200, 200)]
  _ = desktop.close(first)

  grab(edit desktop, a)
  desktop.drag_to(Point(1450, 310))
  d = open_dialog(edit desktop, a)
  desktop.end_drag(Point(1550, 310))
  expect [a, d].map(id => corner(desktop, id)) == [(1500, 300), (1600, 400)]
  expect desktop.window(d).display == 2
}

test "a new window only follows if it's centered over one that the drag moves" {
  var (desktop, a, p) = editor_and_palette()
  grab(edit desktop, a)
  desktop.drag_to(Point(250, 160))
  q = desktop.open(Extent(60, 40), owner: p)
  expect corner(desktop, q) == (320, 270)
  r = desktop.open(palette, at: Point(700, 100), owner: a)
  n = desktop.open(Extent(300, 100))
  desktop.end_drag(Point(350, 210))
  expect [a, p, q, r, n].map(id => corner(desktop, id))
    == [(300, 200), (400, 300), (420, 320), (700, 100), (350, 300)]
}

test "a follower's title bar stays in reach, and the nudge isn't kept or passed on" {
  var (desktop, a, _) = editor_and_palette()
  above = desktop.open(palette, at: Point(600, 20), owner: a)
  q = desktop.open(palette, at: Point(600, 300), owner: above)
  grab(edit desktop, a)
  desktop.drag_to(Point(150, 50))
  expect [a, above, q].map(id => corner(desktop, id)) == [(100, 40), (600, 0), (600, 240)]
  desktop.end_drag(Point(650, 120))
  expect [a, above, q].map(id => corner(desktop, id)) == [(600, 110), (952, 30), (952, 310)]
}

test "a follower can be shifted past the last coordinate" {
  far = 1 << 30
  var desktop = Desktop([
    Display(1, Rect(-far, -far, 500, 500)),
    Display(2, Rect(far - 500, far - 500, 500, 500)),
  ])
  (low, high) = (Point(100 - far, 100 - far), Point(far - 200, far - 200))
  (start, end, nudged) = each((low, high, (far - 48, far - 28)), (high, low, (-far - 52, -far)))
  a = desktop.open(palette, at: start)
  p = desktop.open(palette, at: end, owner: a)
  expect desktop.begin_drag(start) == a
  desktop.end_drag(end)
  expect corner(desktop, p) == nudged
}

test "a canceled drag doesn't strand a window that was centered meanwhile" {
  var (desktop, a, p) = editor_and_palette()
  desktop.set_displays([primary(), secondary()])
  var twin = copy desktop
  owner: WindowId? = each(a, p, none)
  grab(edit desktop, a)
  desktop.drag_to(Point(1450, 310))
  opened = desktop.open(palette, owner: owner)
  desktop.cancel_drag()
  expect twin.open(palette, owner: owner) == opened
  expect desktop.window(opened) == twin.window(opened)
}

test "a hidden window follows, whether it was minimized before the drag or during it" {
  var (desktop, a, p) = editor_and_palette()
  if each(true, false) { _ = desktop.minimize(p) }
  grab(edit desktop, a)
  desktop.drag_to(Point(250, 160))
  _ = desktop.minimize(p)
  expect corner(desktop, p) == (300, 250)
  desktop.end_drag(Point(350, 210))
  expect desktop.window(p).visibility == :minimized
  _ = desktop.activate(p)
  expect corner(desktop, p) == (400, 300)
}

test "a follower is tiled where the drag has moved it, and what it owns still follows" {
  var (desktop, a, p) = editor_and_palette()
  desktop.set_displays([primary(), secondary()])
  q = desktop.open(Extent(60, 40), at: Point(250, 250), owner: p)
  grab(edit desktop, a)
  desktop.drag_to(Point(1450, 310))
  desktop.tile(p, :left)
  expect desktop.dragged() == a and corner(desktop, q) == (1550, 450)
  is_dropped = each(true, false)
  if is_dropped { desktop.end_drag(Point(350, 210)) } else { desktop.cancel_drag() }
  expect desktop.window(p).rect == Rect(1000, 0, 960, 1080)
  expect corner(desktop, q) == if is_dropped { (450, 350) } else { (250, 250) }
}

test "a hidden follower that has shrunk keeps the smaller size, and stays on its new display" {
  var desktop = Desktop([primary(), secondary()])
  a = desktop.open(Extent(400, 300), at: Point(100, 100))
  p = desktop.open(Extent(1600, 900), at: Point(1100, 150), owner: a)
  desktop.set_displays([primary()])
  expect desktop.window(p).rect == Rect(0, 0, 1000, 700)
  _ = desktop.minimize(p)
  grab(edit desktop, a)
  desktop.end_drag(Point(154, 110))
  desktop.set_displays([primary(), secondary()])
  _ = desktop.activate(p)
  expect rect_and_display(desktop, p) == (Rect(4, 0, 1000, 700), 1)
}

test "a rescued follower keeps the size that it shows with, and is only placed by a real drag" {
  var (desktop, a, p) = editor_and_palette()
  desktop.set_displays([primary(), secondary()])
  desktop.place(p, Rect(1100, 490, 1500, 100))
  desktop.set_displays([primary()])
  expect desktop.window(p).rect == Rect(0, 300, 1000, 100)
  (by_way_of, rect) =
    each((Point(153, 110), Rect(1100, 490, 1500, 100)), (Point(154, 110), Rect(0, 300, 1000, 100)))
  grab(edit desktop, a)
  desktop.drag_to(by_way_of)
  desktop.end_drag(Point(150, 110))
  desktop.set_displays([primary(), secondary()])
  expect desktop.window(p).rect == rect
}
