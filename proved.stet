// The rules that span several calls. This file is only here for its proofs.
import ./display { are_valid }
import ./winstack {
  Blocks, Desktop, Display, DisplayId, Extent, Point, Rect, Tile, Window, WindowId,
}

pub type WayIntoTile = by_call(Tile) | by_drop(Point, Point)
pub type WhileTiled = retile(Tile) | change_displays(List<Display>)

spec fn WhileTiled.is_valid(self) -> Bool {
  self is not :change_displays(displays) or are_valid(displays)
}

// A window stays in a tile through other tiles and changes of displays, until a restore takes it
// out, and none of those calls is refused. `size_comes_back` says what size it has then.
pub fn tiled_until_restored(
  edit desktop: Desktop,
  id: WindowId,
  tile: Tile,
  events: [WhileTiled],
) -> Bool {
  claim if (old desktop).is_open(id) and events.all(event => event.is_valid()) { succeeds }
  claim if succeeds { result }

  desktop.tile(id, tile)
  for event in events {
    invariant desktop.dragged() != id and desktop.window(id).tile is not none

    match event {
      :retile(next) => desktop.tile(id, next)
      :change_displays(displays) => desktop.set_displays(displays)
    }

    if desktop.window(id).tile is none { return false }
  }

  desktop.restore(id)
  desktop.window(id).tile is none
}

// A floating window that's tiled, by a call or a drop, and then restored on the display that it
// reported, is exactly where it was. That's so whatever other tiles and displays came in between,
// so long as its own display is as it was.
pub fn restore_on_own_display(
  edit desktop: Desktop,
  id: WindowId,
  way_in: WayIntoTile,
  events: [WhileTiled],
) -> Bool {
  claim if (old desktop).is_open(id) and events.all(event => event.is_valid()) { succeeds }
  claim if succeeds { result }

  earlier = desktop.window(id)
  if earlier.tile is not none or desktop.dragged() is not none { return true }
  own = desktop.displays().first_where(each => each.id == earlier.display) else return false
  match way_in {
    :by_call(tile) => desktop.tile(id, tile)
    :by_drop(start, end) => {
      if desktop.begin_drag(start) != id { return true }
      desktop.end_drag(end)
    }
  }

  if desktop.window(id).tile is none { return true }
  for event in events {
    invariant desktop.goes_back_to(id, earlier.rect, own) and desktop.dragged() is none

    match event {
      :retile(next) => desktop.tile(id, next)
      :change_displays(displays) => desktop.set_displays(displays)
    }
  }

  if desktop.window(id).display != own.id or not desktop.displays().has(own) { return true }
  desktop.restore(id)
  now = desktop.window(id)

  // This step makes the search much shorter.
  prove now.display == own.id and now.rect == earlier.rect
  now.rect == earlier.rect and now.display == own.id and now.tile is none
}

// Any call that changes a Desktop.
pub type Call =
  | open(Extent, Point?, WindowId?, Int, Blocks, Bool)
  | close(WindowId)
  | minimize(WindowId)
  | activate(WindowId)
  | click(Point)
  | begin_drag(Point)
  | drag_to(Point)
  | end_drag(Point)
  | cancel_drag
  | place(WindowId, Rect)
  | tile(WindowId, Tile)
  | restore(WindowId)
  | set_displays(List<Display>)

// A window that leaves its tile, by `restore` or by a drag, has the size that it last floated with,
// if that fits its display. That's so however it was tiled, whatever was called in between, and
// while it's still being dragged. Only closing it, or a `place` that names a size, lets it off.
pub fn size_comes_back(edit desktop: Desktop, id: WindowId, calls: [Call]) -> Bool {
  claim if (old desktop).is_open(id) { succeeds and result }

  start = desktop.window(id)
  if start.tile is not none or desktop.dragged() == id { return true }
  var earlier = start.rect, was_tiled = false
  for call in calls {
    invariant if was_tiled {
      desktop.remembers(id, earlier)
    } else {
      desktop.floats_with_size(id, earlier)
    }

    make(edit desktop, call)
    now = desktop.window(id) catch _ { return true }
    is_placed = call is :place(placed, _) and placed == id
    prove if was_tiled and not is_placed and now.tile is none {
      every shown in desktop.displays() {
        if shown.id == now.display and earlier.fits(shown.work_area) {
          now.rect.extent() == earlier.extent()
        }
      }
    } by {
      cases desktop.dragged() == id
    }

    if now.tile is not none {
      was_tiled = true
    } else if was_tiled and not is_placed and has_lost_size(desktop, now, earlier) {
      return false
    } else if desktop.dragged() != id {
      (earlier, was_tiled) = (now.rect, false)
    }
  }

  true
}

fn has_lost_size(desktop: Desktop, window: Window, earlier: Rect) -> Bool {
  (window.rect.width != earlier.width or window.rect.height != earlier.height)
    and desktop.displays().any(each => {
      each.id == window.display
        and earlier.width <= each.work_area.width
        and earlier.height <= each.work_area.height
    })
}

// A call that's refused is ignored.
fn make(edit desktop: Desktop, call: Call) {
  claim every id: WindowId {
    (call is :place(placed, _) and placed == id and (old desktop).is_open(id))
      or desktop.keeps_size_of(id, old desktop)
  }

  {
    match call {
      :open(extent, at, owner, layer, blocks, tiles_at_edges) =>
        _ = desktop.open(extent, at, owner, layer, blocks, tiles_at_edges)
      :close(window) => _ = desktop.close(window)
      :minimize(window) => _ = desktop.minimize(window)
      :activate(window) => _ = desktop.activate(window)
      :click(point) => _ = desktop.click(point)
      :begin_drag(point) => _ = desktop.begin_drag(point)
      :drag_to(point) => desktop.drag_to(point)
      :end_drag(point) => desktop.end_drag(point)
      :cancel_drag => desktop.cancel_drag()
      :place(window, rect) => desktop.place(window, rect)
      :tile(window, tile) => desktop.tile(window, tile)
      :restore(window) => desktop.restore(window)
      :set_displays(displays) => desktop.set_displays(displays)
    }
  } catch _ {}
}

// With no drag under way, a press answers and activates as its click alone would have. So it's only
// reported as on the window that the user saw under the pointer.
pub fn press_is_a_click(edit desktop: Desktop, point: Point) -> Bool {
  claim result

  if desktop.dragged() is not none { return true }
  seen = desktop.window_at(point)
  var twin = copy desktop
  dragged = desktop.begin_drag(point)
  answer = desktop.click(point)
  if answer is :title_bar(id) | :content(id) and id != seen?.id { return false }
  answer == twin.click(point) and desktop.active() == twin.active() and desktop.dragged() == dragged
}

// A drop fills the tile that was previewed. With no preview, the window stays where it showed.
pub fn drag_then_drop(edit desktop: Desktop, point: Point) -> Bool {
  claim succeeds and result

  id = desktop.dragged() else return true
  desktop.drag_to(point)
  (preview, before_drop) = (desktop.drop_preview(), desktop.window(id))
  desktop.end_drag(point)
  now = desktop.window(id)
  prove if preview is some(rect) { now.rect == rect }
  if preview is none { now == before_drop } else { now.rect == preview and now.tile is not none }
}

// Returns a window as it would be without the drag that's under way, and then as it is after the
// pointer moves or drops it.
pub fn without_and_with_drag(
  edit desktop: Desktop,
  id: WindowId,
  point: Point,
  is_drop: Bool,
) -> (Window, Window) {
  claim succeeds == (old desktop).is_open(id)

  // A drag moves only the dragged window and windows that it owns.
  claim if succeeds and (old desktop).dragged() is some(dragged) and id != dragged {
    (old desktop).owns(dragged, id) or result.1 == result.0
  }

  // Following never resizes or tiles a window.
  claim if succeeds and (old desktop).dragged() != id {
    result.1.rect.extent() == result.0.rect.extent() and result.1.tile == result.0.tile
  }

  var canceled = copy desktop
  canceled.cancel_drag()
  if is_drop { desktop.end_drag(point) } else { desktop.drag_to(point) }
  (canceled.window(id), desktop.window(id))
}

// Canceling a drag leaves every window where it was before, wherever the pointer has been.
pub fn drag_then_cancel(edit desktop: Desktop, id: WindowId, start: Point, path: [Point]) -> Bool {
  claim if (old desktop).is_open(id) { succeeds and result }

  desktop.cancel_drag()
  earlier = desktop.window(id)
  _ = desktop.begin_drag(start)
  for point in path { desktop.drag_to(point) }
  desktop.cancel_drag()
  now = desktop.window(id)
  now.rect == earlier.rect and now.display == earlier.display and now.tile == earlier.tile
}

// Changing the displays, and changing them back, leaves the whole layout as it was.
pub fn unplug_then_replug(edit desktop: Desktop, meanwhile: [Display]) -> Bool {
  claim succeeds == are_valid(meanwhile)
  claim if succeeds { result }

  desktop.cancel_drag()
  (displays, layout) = (copy desktop.displays(), desktop.layout())
  desktop.set_displays(meanwhile)
  desktop.set_displays(displays)
  desktop.layout() == layout
}

// A window doesn't move if the display that it was put on is there before and after a change.
pub fn change_other_displays(edit desktop: Desktop, id: WindowId, displays: [Display]) -> Bool {
  claim succeeds == ((old desktop).is_open(id) and are_valid(displays))
  claim every kept in displays {
    if succeeds and (old desktop).displays().has(kept) and (old desktop).was_put_on(id, kept) {
      result
    }
  }

  desktop.cancel_drag()
  earlier = desktop.window(id)
  desktop.set_displays(displays)
  desktop.window(id) == earlier
}

// Unplugging a display doesn't move a window that reports another, even one that's only there
// because its own is missing. It does cancel a drag, which puts back the windows that it moved.
pub fn unplug_another(edit desktop: Desktop, id: WindowId, unplugged: DisplayId) -> Bool {
  claim if (old desktop).is_open(id) { succeeds and (result or (old desktop).is_moved_by_drag(id)) }

  earlier = desktop.window(id)
  if earlier.display == unplugged { return true }
  desktop.set_displays(desktop.displays().filter(each => each.id != unplugged))
  desktop.window(id) == earlier
}
