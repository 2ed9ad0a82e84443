// Compares generated drags with a slow model, which is a twin that's never dragged.
import winstack { Blocks, Desktop, DialogInTheWay, Extent, Point, Rect, Tile, WindowId }
import ../../fixtures { corner, editor_and_palette, palette, primary, secondary }

type Column = Int where -3 <= it <= 30
type Row = Int where -3 <= it <= 22

data Cell { column: Column, row: Row }

type Call = open(Cell?, Blocks) | place(Cell) | tile(Tile) | restore | minimize | activate | close
type Ending = drop | cancel | press_elsewhere | unplug | interrupt

fn Cell.point(self) -> Point { Point(@column * 100, @row * 50) }

// Just the blocking dialogs have this size. It's odd, and larger than a palette, to try the
// rounding.
const dialog = Extent(201, 101)

// Dialogs prevent most minimizing, so half of the runs have none.
fn Call.allowing(self, has_dialogs: Bool) -> Call {
  if self is :open(cell, _) and not has_dialogs { :open(cell, :nothing) } else { self }
}

// A window that opens is owned by the one that's named.
fn make(edit desktop: Desktop, call: Call, id: WindowId, edit ids: List<WindowId>) {
  match call {
    :open(cell, blocks) => {
      extent = if blocks is :nothing { palette } else { dialog }
      ids.push_unique(desktop.open(extent, at: cell?.point(), owner: id, blocks: blocks))
    }
    :place(cell) => desktop.place(id, Rect(cell.point().x, cell.point().y, 301, 199))
    :tile(tile) => desktop.tile(id, tile)
    :restore => desktop.restore(id)
    :minimize => _ = desktop.minimize(id) catch DialogInTheWay(_) {}
    :activate => _ = desktop.activate(id)
    :close => {
      closed = desktop.close(id)
      ids.retain(other => not closed.has(other))
    }
  }
}

fn would_follow(desktop: Desktop, id: WindowId, dragged: WindowId) -> Bool {
  window = desktop.window(id)
  owner = window.owner else return false
  window.tile is none and (owner == dragged or would_follow(desktop, owner, dragged))
}

fn tiled_on(take desktop: Desktop, id: WindowId) -> Int {
  desktop.tile(id, :maximized)
  desktop.window(id).display
}

// A u8 picks the owner, from the windows that are already open.
type Opening = (u8, Cell, Blocks, Tile?)

// Returns a desktop with an editor, two palettes and these other windows, and all their ids.
fn set_up(editor_tile: Tile?, windows: [Opening], has_dialogs: Bool) -> (Desktop, List<WindowId>) {
  var (desktop, a, p) = editor_and_palette()
  desktop.set_displays([primary(), secondary()])
  var ids: List<WindowId> = [a, p, desktop.open(palette)]
  if editor_tile is some(tile) { desktop.tile(a, tile) }
  for (owner, cell, blocks, tiled) in windows {
    opening = Call.open(cell, blocks).allowing(has_dialogs)
    make(edit desktop, opening, ids[Int(owner) % ids.size], edit ids)
    if tiled is some(tile) { desktop.tile(ids[ids.size - 1], tile) }
  }

  (desktop, ids)
}

// Gets other windows out of the way of this one's top left corner, and returns that point.
fn uncover(edit desktop: Desktop, id: WindowId, edit ids: List<WindowId>) -> Point {
  (x, y) = corner(desktop, id)
  _ = desktop.activate(id)
  while desktop.window_at(Point(x, y)) is some(cover) and cover.id != id {
    _ = desktop.minimize(cover.id) catch DialogInTheWay { dialog: in_the_way, .. } {
      make(edit desktop, :close, in_the_way, edit ids)
    }

    _ = desktop.activate(id)
  }

  Point(x, y)
}

// A desktop with a drag under way, and its twin, which gets every call but those of the drag.
type Trial {
  desktop: Desktop,
  twin: Desktop,
  ids: List<WindowId>,
  dragged: WindowId,
  followers: List<WindowId>,
}

// Drags a window as far as the threshold.
fn Trial.new(take desktop: Desktop, take ids: List<WindowId>, dragged: WindowId) -> Trial {
  start = uncover(edit desktop, dragged, edit ids)
  twin = copy desktop
  followers = ids.filter(id => would_follow(desktop, id, dragged))
  expect desktop.begin_drag(start) == dragged
  desktop.drag_to(Point(start.x + 4, start.y))
  Trial { desktop, twin, ids, dragged, followers }
}

fn Trial.make_in_both(edit self, call: Call, id: WindowId) {
  // An older window may be an owner, which would end the drag. A tile on another display is the
  // one call that a twin can't copy, and has its own test in tests/following.tests.
  if Int(id) <= Int(@dragged) and call is not :open(_, _) { return }
  if call is :tile(_) and tiled_on(@desktop, id) != tiled_on(@twin, id) { return }

  make(edit @desktop, call, id, edit @ids)
  make(edit @twin, call, id, edit @ids)
  if call is :place(_) | :tile(_) | :restore { @followers.retain(other => other != id) }
  if call is :open(none, _) and (id == @dragged or @followers.has(id)) {
    @followers.push(@ids[@ids.size - 1])
  }
}

// Each follower is where `place` would put it, and every other window is as the twin has it.
fn Trial.expect_followed(self) {
  (was, now) = (@twin.window(@dragged), @desktop.window(@dragged))
  (from, to) = (was.rect, now.rect)
  var model = copy @twin
  for id in @ids.filter(other => other != @dragged) {
    rect = @twin.window(id).rect
    is_dialog = rect.extent() == dialog

    // Whatever the rule is, a window that's dropped into a tile has its dialogs in plain view.
    if @followers.has(id) and is_dialog and now.tile is not none {
      expect to.contains(@desktop.window(id).rect) and @desktop.window(id).display == now.display
    }

    if @followers.has(id) {
      (x, y) = if is_dialog and (was.tile else now.tile) is not none {
        (to.x + (to.width - rect.width) / 2, to.y + (to.height - rect.height) / 2)
      } else {
        (rect.x + to.x - from.x, rect.y + to.y - from.y)
      }

      model.place(id, Rect { ..rect, x, y })
    }

    expect @desktop.window(id) == model.window(id)
  }
}

fn Trial.expect_no_trace(self) {
  expect @desktop.dragged() is none and @desktop.layout() == @twin.layout()
  for id in @ids { expect @desktop.window(id) == @twin.window(id) }
}

// Ends the drag by a call on the dragged window.
fn Trial.interrupt(edit self, call: Call, has_dialogs: Bool) {
  make(edit @desktop, call, @dragged, edit @ids)

  // A `minimize` that a dialog prevents doesn't end the drag.
  if call is :minimize and @desktop.window(@dragged).visibility is :showing {
    expect has_dialogs and @desktop.dragged() == @dragged
    @desktop.cancel_drag()
  }

  make(edit @twin, call, @dragged, edit @ids)
}

fn Trial.end(edit self, ending: Ending, last: Cell, has_dialogs: Bool) {
  match ending {
    :drop => @desktop.end_drag(last.point())
    :cancel => @desktop.cancel_drag()
    :press_elsewhere => expect @desktop.begin_drag(Point(-9000, -9000)) is none
    :unplug => {
      @desktop.set_displays([primary()])
      @twin.set_displays([primary()])
    }
    :interrupt => @interrupt(each(:place(last), :restore, :minimize, :close), has_dialogs)
  }
}

test "followers go where the model puts them, and a cancel leaves no trace" (
  windows: [Opening; 6],
  editor_tile: Tile?,
  pick: u8,
  meanwhile: List<(Cell, u8, Call)>,
  last: Cell,
  ending: Ending,
) {
  has_dialogs = each(false, true)
  (desktop, ids) = set_up(editor_tile, windows, has_dialogs)
  var trial = Trial(desktop, ids, ids[each(0, Int(pick) % ids.size)])
  for (pointer, which, call) in meanwhile {
    trial.desktop.drag_to(pointer.point())
    trial.make_in_both(call.allowing(has_dialogs), trial.ids[Int(which) % trial.ids.size])
    expect trial.desktop.dragged() == trial.dragged
    trial.expect_followed()
  }

  trial.end(ending, last, has_dialogs)
  if ending is :drop { trial.expect_followed() } else { trial.expect_no_trace() }
}

// This one needs no model of where a follower goes.
test "windows that open on the way end up as if they'd opened before the drag" (
  editor_tile: Tile?,
  openings: [(Cell, u8, Blocks); 4],
  last: Cell,
) {
  var (desktop, a, p) = editor_and_palette()
  desktop.set_displays([primary(), secondary()])
  if editor_tile is some(tile) { desktop.tile(a, tile) }
  var twin = copy desktop, ids: List<WindowId> = [a, p]
  (x, y) = corner(desktop, a)
  start = Point(x, y)
  expect desktop.begin_drag(start) == a
  for (pointer, owner, blocks) in openings {
    id = ids[Int(owner) % ids.size]
    make(edit desktop, :open(none, blocks), id, edit ids)
    make(edit twin, :open(none, blocks), id, edit ids)
    desktop.drag_to(pointer.point())
  }

  expect twin.begin_drag(start) == a
  for (pointer, _, _) in openings { twin.drag_to(pointer.point()) }
  for id in ids { expect desktop.window(id) == twin.window(id) }
  desktop.end_drag(last.point())
  twin.end_drag(last.point())
  for id in ids { expect desktop.window(id) == twin.window(id) }
}
