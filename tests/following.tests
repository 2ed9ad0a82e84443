// Owned windows coming along in a drag, as a caller sees it.
import winstack { Blocks, Desktop, DialogInTheWay, Display, Extent, Point, Rect, Tile, WindowId }
import ../fixtures { corner, primary, secondary }

const palette = Extent(100, 80)

// Returns a desktop with a window A, and a palette P that it owns.
fn editor_and_palette() -> (Desktop, WindowId, WindowId) {
  var desktop = Desktop([primary()])
  a = desktop.open(Extent(400, 300), at: Point(100, 100))
  p = desktop.open(palette, at: Point(200, 200), owner: a)
  (desktop, a, p)
}

fn grab(edit desktop: Desktop, a: WindowId) { expect desktop.begin_drag(Point(150, 110)) == a }

test "a family moves" {
  var (desktop, a, p) = editor_and_palette()
  q = desktop.open(Extent(60, 40), at: Point(250, 250), owner: p)
  b = desktop.open(Extent(200, 100), at: Point(700, 500))
  grab(edit desktop, a)
  desktop.drag_to(Point(250, 160))
  expect desktop.layout().windows.map(window => (window.id, window.rect.x, window.rect.y))
    == [(b, 700, 500), (a, 200, 150), (p, 300, 250), (q, 350, 300)]
  expect desktop.window_at(Point(350, 300))?.id == q
  expect desktop.dragged() == a and desktop.active() == a
  desktop.end_drag(Point(200, 210))
  expect [a, p, q, b].map(id => corner(desktop, id))
    == [(150, 200), (250, 300), (300, 350), (700, 500)]
}

test "a branch moves" {
  var (desktop, a, p) = editor_and_palette()
  q = desktop.open(Extent(60, 40), at: Point(250, 250), owner: p)
  r = desktop.open(palette, at: Point(350, 200), owner: a)
  expect desktop.begin_drag(Point(210, 210)) == p
  desktop.end_drag(Point(240, 310))
  expect [p, q, a, r].map(id => corner(desktop, id))
    == [(230, 300), (280, 350), (100, 100), (350, 200)]
}

test "a family goes to another display" {
  var (desktop, a, p) = editor_and_palette()
  desktop.set_displays([primary(), secondary()])
  d = desktop.open(Extent(200, 100), at: Point(200, 290), owner: a, blocks: :family)
  grab(edit desktop, a)
  desktop.end_drag(Point(1450, 310))
  expect [a, p, d].map(id => corner(desktop, id)) == [(1400, 300), (1500, 400), (1500, 490)]
  dropped = desktop.layout()
  expect dropped.windows.all(window => window.display == 2) and dropped.active == d
  desktop.set_displays([primary()])
  expect desktop.layout().windows.all(window => window.display == 1)
  desktop.set_displays([primary(), secondary()])
  expect desktop.layout() == dropped
}

test "second thoughts move nothing" {
  var (desktop, a, p) = editor_and_palette()
  before = desktop.layout().windows
  grab(edit desktop, a)
  desktop.end_drag(Point(153, 112))
  expect desktop.layout().windows == before and desktop.active() == a

  grab(edit desktop, a)
  desktop.drag_to(Point(350, 210))
  expect corner(desktop, p) == (400, 300)
  desktop.cancel_drag()
  expect desktop.layout().windows == before and desktop.active() == a

  grab(edit desktop, a)
  desktop.drag_to(Point(350, 210))
  _ = desktop.minimize(a)
  _ = desktop.activate(a)
  expect desktop.layout().windows == before and desktop.active() == a
}

test "a tiled palette stays, with what it owns" {
  var (desktop, a, p) = editor_and_palette()
  t = desktop.open(Extent(200, 100), at: Point(600, 100), owner: a)
  desktop.tile(t, :right)
  u = desktop.open(palette, at: Point(700, 300), owner: t)
  grab(edit desktop, a)
  desktop.end_drag(Point(100, 160))
  expect [a, p, u].map(id => corner(desktop, id)) == [(50, 150), (150, 250), (700, 300)]
  expect desktop.window(t).tile == :right
  desktop.restore(t)
  expect desktop.window(t).rect == Rect(600, 100, 200, 100)
}

test "a palette follows its owner into a tile and out" {
  var (desktop, a, p) = editor_and_palette()
  grab(edit desktop, a)
  desktop.end_drag(Point(500, 2))
  expect desktop.window(a).tile == :maximized and desktop.window(p).tile is none
  expect desktop.window(p).rect == Rect(100, 100, 100, 80)
  expect desktop.begin_drag(Point(500, 10)) == a
  desktop.end_drag(Point(500, 210))
  expect desktop.window(a).rect == Rect(300, 200, 400, 300)
  expect desktop.window(p).rect == Rect(400, 300, 100, 80)
}

fn open_dialog(edit desktop: Desktop, owner: WindowId) -> WindowId {
  desktop.open(Extent(200, 100), owner: owner, blocks: :family)
}

test "a blocking dialog is centered over a window that's pulled out of a tile" {
  var desktop = Desktop([primary(), secondary()])
  a = desktop.open(Extent(400, 300), at: Point(1400, 300))
  desktop.tile(a, :maximized)
  d = open_dialog(edit desktop, a)
  expect corner(desktop, d) == (1860, 490)
  expect desktop.begin_drag(Point(1960, 10)) == a
  desktop.drag_to(Point(1963, 13))
  expect corner(desktop, d) == (1860, 490)
  desktop.drag_to(Point(500, 300))
  expect desktop.window(a).rect == Rect(300, 290, 400, 300) and corner(desktop, d) == (400, 390)
  desktop.cancel_drag()
  expect desktop.window(a).tile == :maximized and corner(desktop, d) == (1860, 490)

  expect desktop.begin_drag(Point(1960, 10)) == a
  desktop.end_drag(Point(500, 300))
  expect corner(desktop, d) == (400, 390) and desktop.window(d).display == 1
}

test "a blocking dialog is centered over a window that's dropped into a tile" {
  var (desktop, a, p) = editor_and_palette()
  d = open_dialog(edit desktop, a)
  grab(edit desktop, a)
  desktop.end_drag(Point(999, 300))
  expect desktop.window(a).tile == :right
  expect [d, p].map(id => corner(desktop, id)) == [(650, 300), (600, 100)]
  desktop.restore(a)
  expect [a, d, p].map(id => corner(desktop, id)) == [(100, 100), (650, 300), (600, 100)]

  grab(edit desktop, a)
  desktop.end_drag(Point(999, 300))
  desktop.restore(a)
  expect corner(desktop, d) == (650, 300)
  grab(edit desktop, a)
  desktop.end_drag(Point(160, 130))
  expect [a, d].map(id => corner(desktop, id)) == [(110, 120), (660, 320)]
}

test "only drags take windows along" {
  var (desktop, a, p) = editor_and_palette()
  desktop.place(a, Rect(300, 50, 400, 300))
  expect corner(desktop, p) == (200, 200)
  desktop.tile(a, :right)
  expect corner(desktop, p) == (200, 200)
  desktop.restore(a)
  expect corner(desktop, p) == (200, 200)
}

test "a window that's placed during a drag, or opened at a point, doesn't follow" {
  var (desktop, a, p) = editor_and_palette()
  r = desktop.open(palette, at: Point(350, 200), owner: a)
  grab(edit desktop, a)
  desktop.drag_to(Point(250, 160))
  desktop.place(p, Rect(700, 500, 100, 80))
  expect desktop.dragged() == a
  n = desktop.open(palette, at: Point(700, 100), owner: a)
  desktop.end_drag(Point(350, 210))
  expect [a, r, p, n].map(id => corner(desktop, id))
    == [(300, 200), (550, 300), (700, 500), (700, 100)]
}

test "a dialog that opens on the way follows, and a cancel takes it back with its owner" {
  var desktop = Desktop([primary(), secondary()])
  a = desktop.open(Extent(400, 300), at: Point(100, 100))
  grab(edit desktop, a)
  desktop.drag_to(Point(1450, 310))
  first = open_dialog(edit desktop, a)
  expect corner(desktop, first) == (1500, 400)
  desktop.cancel_drag()
  expect [a, first].map(id => corner(desktop, id)) == [(100, 100), (200, 200)]
  _ = desktop.close(first)

  grab(edit desktop, a)
  desktop.drag_to(Point(1450, 310))
  d = open_dialog(edit desktop, a)
  desktop.end_drag(Point(1550, 310))
  expect [a, d].map(id => corner(desktop, id)) == [(1500, 300), (1600, 400)]
  expect desktop.window(d).display == 2
}

test "a new window only follows if it's centered over one that's carried" {
  var (desktop, a, p) = editor_and_palette()
  grab(edit desktop, a)
  desktop.drag_to(Point(250, 160))
  q = desktop.open(Extent(60, 40), owner: p)
  expect corner(desktop, q) == (320, 270)
  r = desktop.open(palette, at: Point(700, 100), owner: a)
  n = desktop.open(Extent(300, 100))
  desktop.end_drag(Point(350, 210))
  expect [a, p, q, r, n].map(id => corner(desktop, id))
    == [(300, 200), (400, 300), (420, 320), (700, 100), (350, 300)]
}

test "a follower's title bar stays in reach, and the nudge isn't kept or passed on" {
  var (desktop, a, _) = editor_and_palette()
  above = desktop.open(palette, at: Point(600, 20), owner: a)
  q = desktop.open(palette, at: Point(600, 300), owner: above)
  grab(edit desktop, a)
  desktop.drag_to(Point(150, 50))
  expect [a, above, q].map(id => corner(desktop, id)) == [(100, 40), (600, 0), (600, 240)]
  desktop.end_drag(Point(650, 120))
  expect [a, above, q].map(id => corner(desktop, id)) == [(600, 110), (952, 30), (952, 310)]
}

test "a follower can be shifted past the last coordinate" {
  far = 1 << 30
  var desktop = Desktop([
    Display(1, Rect(-far, -far, 500, 500)),
    Display(2, Rect(far - 500, far - 500, 500, 500)),
  ])
  (low, high) = (Point(100 - far, 100 - far), Point(far - 200, far - 200))
  (start, end, nudged) = each((low, high, (far - 48, far - 28)), (high, low, (-far - 52, -far)))
  a = desktop.open(palette, at: start)
  p = desktop.open(palette, at: end, owner: a)
  expect desktop.begin_drag(start) == a
  desktop.end_drag(end)
  expect corner(desktop, p) == nudged
}

test "a canceled drag doesn't strand a window that was centered meanwhile" {
  var (desktop, a, p) = editor_and_palette()
  desktop.set_displays([primary(), secondary()])
  var twin = copy desktop
  owner: WindowId? = each(a, p, none)
  grab(edit desktop, a)
  desktop.drag_to(Point(1450, 310))
  opened = desktop.open(palette, owner: owner)
  desktop.cancel_drag()
  expect twin.open(palette, owner: owner) == opened
  expect desktop.window(opened) == twin.window(opened)
}

test "a hidden window follows, whether it was minimized before the drag or during it" {
  var (desktop, a, p) = editor_and_palette()
  if each(true, false) { _ = desktop.minimize(p) }
  grab(edit desktop, a)
  desktop.drag_to(Point(250, 160))
  _ = desktop.minimize(p)
  expect corner(desktop, p) == (300, 250)
  desktop.end_drag(Point(350, 210))
  expect desktop.window(p).visibility == :minimized
  _ = desktop.activate(p)
  expect corner(desktop, p) == (400, 300)
}

test "a follower is tiled where it's been carried, and what it owns still follows" {
  var (desktop, a, p) = editor_and_palette()
  desktop.set_displays([primary(), secondary()])
  q = desktop.open(Extent(60, 40), at: Point(250, 250), owner: p)
  grab(edit desktop, a)
  desktop.drag_to(Point(1450, 310))
  desktop.tile(p, :left)
  expect desktop.dragged() == a and corner(desktop, q) == (1550, 450)
  is_dropped = each(true, false)
  if is_dropped { desktop.end_drag(Point(350, 210)) } else { desktop.cancel_drag() }
  expect desktop.window(p).rect == Rect(1000, 0, 960, 1080)
  expect corner(desktop, q) == if is_dropped { (450, 350) } else { (250, 250) }
}

test "a rescued follower keeps the size that it shows with, and is only placed by a real drag" {
  var (desktop, a, p) = editor_and_palette()
  desktop.set_displays([primary(), secondary()])
  desktop.place(p, Rect(1100, 490, 1500, 100))
  desktop.set_displays([primary()])
  expect desktop.window(p).rect == Rect(0, 300, 1000, 100)
  (by_way_of, rect) =
    each((Point(153, 110), Rect(1100, 490, 1500, 100)), (Point(154, 110), Rect(0, 300, 1000, 100)))
  grab(edit desktop, a)
  desktop.drag_to(by_way_of)
  desktop.end_drag(Point(150, 110))
  desktop.set_displays([primary(), secondary()])
  expect desktop.window(p).rect == rect
}

// The rest compares generated drags with a slow model, which is a twin that's never dragged.

type Column = Int where -3 <= it <= 30
type Row = Int where -3 <= it <= 22

data Cell { column: Column, row: Row }

type Call = open(Cell?, Blocks) | place(Cell) | tile(Tile) | restore | minimize | activate | close
type Ending = drop | cancel | press_elsewhere | unplug | interrupt

fn Cell.point(self) -> Point { Point(@column * 100, @row * 50) }

// Just the blocking dialogs have this size. It's odd, and larger than a palette, to try the
// rounding.
const dialog = Extent(201, 101)

// Dialogs prevent most minimizing, so half of the runs have none.
fn Call.allowing(self, has_dialogs: Bool) -> Call {
  if self is :open(cell, _) and not has_dialogs { :open(cell, :nothing) } else { self }
}

// A window that opens is owned by the one that's named.
fn make(edit desktop: Desktop, call: Call, id: WindowId, edit ids: List<WindowId>) {
  match call {
    :open(cell, blocks) => {
      extent = if blocks is :nothing { palette } else { dialog }
      ids.push_unique(desktop.open(extent, at: cell?.point(), owner: id, blocks: blocks))
    }
    :place(cell) => desktop.place(id, Rect(cell.point().x, cell.point().y, 301, 199))
    :tile(tile) => desktop.tile(id, tile)
    :restore => desktop.restore(id)
    :minimize => _ = desktop.minimize(id) catch DialogInTheWay(_) {}
    :activate => _ = desktop.activate(id)
    :close => {
      closed = desktop.close(id)
      ids.retain(other => not closed.has(other))
    }
  }
}

fn would_follow(desktop: Desktop, id: WindowId, dragged: WindowId) -> Bool {
  window = desktop.window(id)
  owner = window.owner else return false
  window.tile is none and (owner == dragged or would_follow(desktop, owner, dragged))
}

fn tiled_on(take desktop: Desktop, id: WindowId) -> Int {
  desktop.tile(id, :maximized)
  desktop.window(id).display
}

// Each follower is where `place` would put it, and every other window is as the twin has it.
fn expect_followed(
  desktop: Desktop,
  twin: Desktop,
  dragged: WindowId,
  followers: [WindowId],
  ids: [WindowId],
) {
  (was, now) = (twin.window(dragged), desktop.window(dragged))
  (from, to) = (was.rect, now.rect)
  var model = copy twin
  for id in ids.filter(other => other != dragged) {
    rect = twin.window(id).rect
    is_dialog = rect.extent() == dialog

    // Whatever the rule is, a window that's dropped into a tile has its dialogs in plain view.
    if followers.has(id) and is_dialog and now.tile is not none {
      expect to.contains(desktop.window(id).rect) and desktop.window(id).display == now.display
    }

    if followers.has(id) {
      (x, y) = if is_dialog and (was.tile else now.tile) is not none {
        (to.x + (to.width - rect.width) / 2, to.y + (to.height - rect.height) / 2)
      } else {
        (rect.x + to.x - from.x, rect.y + to.y - from.y)
      }

      model.place(id, Rect { ..rect, x, y })
    }

    expect desktop.window(id) == model.window(id)
  }
}

test "followers go where the model puts them, and a cancel leaves no trace" (
  windows: [(u8, Cell, Blocks, Tile?); 6],
  editor_tile: Tile?,
  pick: u8,
  meanwhile: List<(Cell, u8, Call)>,
  last: Cell,
  ending: Ending,
) {
  var (desktop, a, p) = editor_and_palette()
  desktop.set_displays([primary(), secondary()])
  var ids: List<WindowId> = [a, p, desktop.open(palette)]
  if editor_tile is some(tile) { desktop.tile(a, tile) }
  has_dialogs = each(false, true)
  for (owner, cell, blocks, tiled) in windows {
    opening = Call.open(cell, blocks).allowing(has_dialogs)
    make(edit desktop, opening, ids[Int(owner) % ids.size], edit ids)
    if tiled is some(tile) { desktop.tile(ids[ids.size - 1], tile) }
  }

  dragged = ids[each(0, Int(pick) % ids.size)]
  title_bar = desktop.window(dragged).rect
  start = Point(title_bar.x, title_bar.y)
  _ = desktop.activate(dragged)
  while desktop.window_at(start) is some(cover) and cover.id != dragged {
    _ = desktop.minimize(cover.id) catch DialogInTheWay { dialog: in_the_way, .. } {
      make(edit desktop, :close, in_the_way, edit ids)
    }

    _ = desktop.activate(dragged)
  }

  var twin = copy desktop, followers = ids.filter(id => would_follow(desktop, id, dragged))
  expect desktop.begin_drag(start) == dragged
  desktop.drag_to(Point(start.x + 4, start.y))

  for (pointer, which, drawn) in meanwhile {
    desktop.drag_to(pointer.point())
    (id, call) = (ids[Int(which) % ids.size], drawn.allowing(has_dialogs))

    // An older window may be an owner, which would end the drag. A tile on another display is the
    // one call that a twin can't copy, and has its own test above.
    is_tiled_elsewhere = call is :tile(_) and tiled_on(desktop, id) != tiled_on(twin, id)
    if (Int(id) > Int(dragged) or call is :open(_, _)) and not is_tiled_elsewhere {
      make(edit desktop, call, id, edit ids)
      make(edit twin, call, id, edit ids)
      if call is :place(_) | :tile(_) | :restore { followers.retain(other => other != id) }
      if call is :open(none, _) and (id == dragged or followers.has(id)) {
        followers.push(ids[ids.size - 1])
      }
    }

    expect desktop.dragged() == dragged
    expect_followed(desktop, twin, dragged, followers, ids)
  }

  match ending {
    :drop => {
      desktop.end_drag(last.point())
      expect_followed(desktop, twin, dragged, followers, ids)
      return
    }
    :cancel => desktop.cancel_drag()
    :press_elsewhere => expect desktop.begin_drag(Point(-9000, -9000)) is none
    :unplug => {
      desktop.set_displays([primary()])
      twin.set_displays([primary()])
    }
    :interrupt => {
      call: Call = each(:place(last), :restore, :minimize, :close)
      make(edit desktop, call, dragged, edit ids)

      // A `minimize` that a dialog prevents doesn't end the drag.
      if call is :minimize and desktop.window(dragged).visibility is :showing {
        expect has_dialogs and desktop.dragged() == dragged
        desktop.cancel_drag()
      }

      make(edit twin, call, dragged, edit ids)
    }
  }

  expect desktop.dragged() is none and desktop.layout() == twin.layout()
  for id in ids { expect desktop.window(id) == twin.window(id) }
}

// This one needs no model of where a follower goes.
test "windows that open on the way end up as if they'd opened before the drag" (
  editor_tile: Tile?,
  openings: [(Cell, u8, Blocks); 4],
  last: Cell,
) {
  var (desktop, a, p) = editor_and_palette()
  desktop.set_displays([primary(), secondary()])
  if editor_tile is some(tile) { desktop.tile(a, tile) }
  var twin = copy desktop, ids: List<WindowId> = [a, p]
  (x, y) = corner(desktop, a)
  start = Point(x, y)
  expect desktop.begin_drag(start) == a
  for (pointer, owner, blocks) in openings {
    id = ids[Int(owner) % ids.size]
    make(edit desktop, :open(none, blocks), id, edit ids)
    make(edit twin, :open(none, blocks), id, edit ids)
    desktop.drag_to(pointer.point())
  }

  expect twin.begin_drag(start) == a
  for (pointer, _, _) in openings { twin.drag_to(pointer.point()) }
  for id in ids { expect desktop.window(id) == twin.window(id) }
  desktop.end_drag(last.point())
  twin.end_drag(last.point())
  for id in ids { expect desktop.window(id) == twin.window(id) }
}
