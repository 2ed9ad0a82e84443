// Decides the stacking, activation and placement of overlapping windows.
//
// This file has the types that a caller sees, and each call on a Desktop with what it claims. The
// lookups come first. The workings behind the calls, and the terms in the claims, are in desktop/.

pub module

must only panic explicitly

import ./display { Displays, are_valid }
import ./drag { Drag }
import ./geometry { fit_inside }
import ./placement { Placement, Tiling }
import ./spot { Spot }
import ./stack { Stack }
import ./tile
import ./title_bar

part desktop/placing, desktop/dragging, desktop/pressing, desktop/specs, desktop/lemmas

pub type Coordinate = geometry.Coordinate
pub type Length = geometry.Length
pub type Point = geometry.Point
pub type Extent = geometry.Extent
pub type Rect = geometry.Rect
pub type Area = geometry.Area
pub type TitleBar = title_bar.TitleBar
pub type DragSettings = drag.DragSettings
pub type Tile = tile.Tile
pub type WindowId = stack.WindowId
pub type Blocks = stack.Blocks
pub type Family = stack.Family
pub type UnknownWindow = stack.UnknownWindow
pub type DialogInTheWay = stack.DialogInTheWay
pub type Visibility = stack.Visibility
pub type DisplayId = display.DisplayId
pub type Display = display.Display
pub type BadDisplays = display.BadDisplays

// An open window, as it should be drawn. Its rectangle includes its title bar, and for a hidden
// window is the one that it would show with.
pub data Window {
  id: WindowId,
  rect: Rect,
  owner: WindowId?,
  layer: Int,
  display: DisplayId,
  tile: Tile?,
  visibility: Visibility = :showing,
}

// The showing windows go from back to front.
pub data Layout { windows: List<Window>, active: WindowId? }

// What a click landed on. `redirected` names the dialog that took a click on a blocked window.
pub type Click = background | title_bar(WindowId) | content(WindowId) | redirected(WindowId)

pub type Desktop {
  pub readonly title_bar: TitleBar,
  drag_settings: DragSettings,
  connected: Displays,
  stack: Stack,
  placements: Map<WindowId, Placement> = Map(),
  // The windows that aren't tiled when they're dropped at an edge.
  ignores_edges: Set<WindowId> = Set(),
  drag: Drag? = none,
}
  // The open windows are the ones that have a placement, and nothing is kept of a closed one.
  claim every entry in @stack.entries { @placements.has(entry.id) }
  claim every id, _ in @placements { @stack.is_open(id) }
  claim every id in @ignores_edges { @stack.is_open(id) }
  // A window that's being dragged shows.
  claim if @drag is some(drag) {
    any entry in @stack.entries { entry.id == drag.window and @stack.shows(entry) }
  }
  // A drag is measured from where its window began, and its followers are floating windows that
  // that one owns.
  claim if @drag is some(drag) {
    @placements.get(drag.window)?.shown(@connected, @title_bar).rect == drag.start_rect
      and drag.was_tiled == (@placements.get(drag.window)?.tiling() is not none)
  }
  claim if @drag is some(drag) {
    every id in drag.followers {
      @stack.owns(drag.window, id) and @placements.get(id)?.tiling() is none
    }
  }
  // The settings stay as the caller gave them.
  claim every method {
    @title_bar == old @title_bar and @drag_settings == old @drag_settings
  }
  // So do the displays, until the caller replaces them.
  claim every method except [set_displays] { @connected == old @connected }
  // Only these raise, activate, hide or bring back a window.
  claim every method except [open, close, minimize, activate, click, begin_drag] {
    @stack == old @stack
  }
  // A click or a press never hides a window or brings one back.
  claim every method except [open, close, minimize, activate] {
    every id: WindowId { @stack.minimized.has(id) == (old @stack).minimized.has(id) }
  }
  // Only `open` and `close` change which windows there are, or how one was declared.
  claim every method except [open, close] { is_permutation(@stack.entries, old @stack.entries) }
  // Each of these exceptions says for itself that it leaves the other windows where they were put.
  claim every pub method except [open, close, end_drag, place, tile, restore] {
    @placements == old @placements
  }
  // No call loses the size that a tiled window goes back to, unless it names a new one.
  claim every pub method except [place] {
    every window: WindowId { @keeps_size_of(window, old self) }
  }
  // Each of these exceptions says for itself what becomes of a drag.
  claim every pub method except [
    open,
    click,
    begin_drag,
    drag_to,
    end_drag,
    cancel_drag,
    place,
    tile,
    restore,
    close,
    minimize,
    set_displays,
  ] { @drag == old @drag }

// The first display is the primary one.
pub fn Desktop.new(
  displays: [Display],
  title_bar: TitleBar = TitleBar {},
  drag_settings: DragSettings = DragSettings {},
) -> Desktop fails BadDisplays {
  claim succeeds == are_valid(displays)
  claim if succeeds {
    result.title_bar == title_bar and result.drag_settings == drag_settings
  }

  claim if succeeds {
    result.displays() == displays and result.stack.entries.is_empty()
  }

  Desktop { title_bar, drag_settings, connected: Displays(displays), stack: Stack() }
}

pub fn Desktop.layout(self) -> Layout {
  spec showing = @stack.entries.filter(entry => @stack.shows(entry))

  // Every title bar is reachable on some display.
  claim every window in result.windows {
    any shown in @connected.all { @title_bar.is_reachable(window.rect, shown.work_area) }
  }

  // An owned window is above its owner, and no window is above one of a higher layer.
  claim every front, window in result.windows {
    (window.owner is none or any back in 0..front { result.windows[back].id == window.owner })
      and every back in 0..front { result.windows[back].layer <= window.layer }
  }

  // The stack's claims about order and activation carry over to what's returned.
  claim result.windows.map(window => window.id) == showing.map(entry => entry.id)
  claim result.active == @stack.active()
  claim result.windows == showing.map(entry => @describe(entry))

  // Each window has the owner and the layer that the stack recorded, and is as `window` gives it.
  claim every at, window in result.windows {
    window.owner == showing[at].owner() and window.layer == showing[at].layer
  }

  claim every window in result.windows { window == @window(window.id) }
  claim every window in result.windows { window.visibility is :showing }

  proof stack.showing_are_in_order(@stack)
  windows = @showing_windows()
  prove windows.size == showing.size
    and every at, entry in showing { windows[at] == @describe(entry) }

  prove every entry in showing { @stack.get(entry.id) == entry }
  Layout { windows, active: @active() }
}

// This is only none if no window shows.
pub fn Desktop.active(self) -> WindowId? {
  claim if result is some(id) {
    @blocker(id) is none and @window(id).visibility is :showing
  } else {
    every entry in @stack.entries { not @stack.shows(entry) }
  }

  @stack.active()
}

// Returns each family once, for a taskbar or a switcher. Showing families come before minimized
// ones, and in each group the most recently raised is first, whatever its layer. So activating the
// second goes back to the previous family.
pub fn Desktop.families(self) -> List<Family> { @stack.families() }

pub fn Desktop.dragged(self) -> WindowId? { @drag?.window }

pub fn Desktop.displays(self) -> [Display] { @connected.all }

pub fn Desktop.window(self, id: WindowId) -> Window fails UnknownWindow {
  claim succeeds == @is_open(id)

  // A window that's being dragged out of a tile already has its earlier size, if that fits.
  claim if succeeds and result.tile is none and @placements[id] is :tiled(_, way_back) {
    every shown in @connected.all {
      if shown.id == result.display and way_back.rect.fits(shown.work_area) {
        result.rect.extent() == way_back.rect.extent()
      }
    }
  }

  // No drag of another window changes this one's size or tile.
  claim if succeeds and @dragged() != id {
    result.tile == @placements[id].tiling()?.tile
      and result.rect.extent() == @resting_spot(id).rect.extent()
  }

  // From the threshold on, a follower goes with the dragged window.
  claim if succeeds
      and @drag is some(drag)
      and drag.pointer is not none
      and drag.followers.has(id) {
    shown = Spot { display: @connected.stand_in_for(result.display), rect: result.rect }
    @has_followed(@stack.get(id), :floating(shown), drag.window, @dragged_placement(drag))
  }

  @describe(@stack.get(id))
}

// Returns the frontmost showing window at a point.
pub fn Desktop.window_at(self, point: Point) -> Window? {
  spec windows = @layout().windows

  claim result == windows.last_where(window => window.rect.has(point))

  // The layout describes the showing entries, in the same order.
  spec showing = @stack.entries.filter(each => @stack.shows(each))
  proof search_finds_the_window(self, showing, windows, point)
  proof search_skips_hidden(self, @stack.entries, point)

  entry =
    try @stack.entries.last_where(each => @spot_now(each).rect.has(point) and @stack.shows(each))
  @describe(entry)
}

// Returns the dialog that a click on this window would go to, if it's blocked.
pub fn Desktop.blocker(self, id: WindowId) -> WindowId? fails UnknownWindow {
  claim succeeds == @is_open(id)
  claim if succeeds {
    (result is none) == stack.is_unblocked(@stack.entries, @stack.get(id))
  }

  // No window shows while the dialog that would take its clicks is hidden.
  claim if succeeds and result is some(dialog) and @window(id).visibility is :showing {
    @window(dialog).visibility is :showing
  }

  @stack.blocker(id)
}

// Opens a window, with its top left corner `at` a point. Without one, it's centered over its owner,
// or else on the active window's display. It becomes active, unless a dialog blocks it. If its
// owner is hidden, a blocking dialog brings its owners back, and any other window opens hidden.
//
// A window that's centered over one that a drag moves becomes a follower.
//
// Higher layers are in front, and a window is lifted to its owner's layer if that's higher.
pub fn Desktop.open(
  edit self,
  extent: Extent,
  at: Point? = none,
  owner: WindowId? = none,
  layer: Int = 0,
  blocks: Blocks = :nothing,
  tiles_at_edges: Bool = true,
) -> WindowId fails UnknownWindow {
  claim fails == (owner is some(owner_id) and not (old self).is_open(owner_id))
  claim if fails { identical(self, old self) }
  claim if succeeds { @stack.has_opened(result, owner, layer, blocks, old @stack) }
  claim if succeeds { @stack.has_presented(@stack.get(result), old @stack) }
  claim every other, placed in old @placements { @placements.get(other) == placed }

  // A drag goes on, and gains just a window that's centered over one that it moves.
  claim if succeeds {
    is_follower = at is none and owner is some(owner_id) and (old self).is_moved_by_drag(owner_id)
    has_joined_drag(@drag, if is_follower { result } else { none }, old @drag)
  }

  spot = if at is some(corner) {
    Spot.near(Rect(corner.x, corner.y, extent.width, extent.height), @connected, @title_bar)
  } else {
    @centered(extent, owner)
  }

  id = @stack.open(owner, layer, blocks)
  prove every entry in old @stack.entries { @stack.entries.has(entry) }
  prove every other in @stack.minimized { (old @stack).minimized.has(other) }
  prove every entry in old @stack.entries {
    if (old @stack).shows(entry) { @stack.shows(entry) }
  }

  @placements[id] = :floating(spot)
  if not tiles_at_edges { @ignores_edges.add(id) }
  if at is none and owner is some(owner_id) and edit @drag is some(drag) and drag.moves(owner_id) {
    drag.followers.add(id)
  }

  id
}

// Closes a window and all that it owns, and returns their ids from back to front.
pub fn Desktop.close(edit self, id: WindowId) -> List<WindowId> fails UnknownWindow {
  claim succeeds == (old self).is_open(id)
  claim if fails { identical(self, old self) }
  claim if (old @stack).get(id) returns top {
    succeeds
      and @stack.has_closed(top, old @stack)
      and @stack.has_passed_activation(top, old @stack)
      and result
        == (old @stack.entries).filter(entry => top.is_or_owns(entry)).map(entry => entry.id)
  }

  claim @stack.hides_the_same(old @stack)
  claim every other, placed in @placements { (old @placements).get(other) == placed }
  claim if succeeds { has_left_drag(@drag, result, old @drag) }

  closed = @stack.close(id)
  leave_drag(edit @drag, closed)

  // Whatever is kept here belongs to a window that's still open, or to one that's forgotten below.
  prove every entry in @stack.entries { not closed.has(entry.id) and @placements.has(entry.id) }
  prove every other, _ in @placements { @stack.is_open(other) or closed.has(other) }
  prove every other in @ignores_edges { @stack.is_open(other) or closed.has(other) }
  proof stack.ownership_lasts(old @stack, @stack, closed)
  prove if @drag is some(drag) {
    every other in drag.followers { not closed.has(other) and @stack.owns(drag.window, other) }
  }

  // A dragged window that's still open still shows. An importer's search doesn't find that unaided.
  prove every entry in @stack.entries { @stack.shows(entry) == (old @stack).shows(entry) }
  prove if @drag is some(drag) {
    any entry in @stack.entries { entry.id == drag.window and @stack.shows(entry) }
  }

  forget(edit @placements, edit @ignores_edges, closed)
  closed
}

// Hides a window and all that it owns, and returns those that showed until now, from back to front.
// It's refused if that would hide a dialog without all that the dialog blocks.
pub fn Desktop.minimize(edit self, id: WindowId) -> List<WindowId>
    fails UnknownWindow | DialogInTheWay {
  claim succeeds == (old @stack).can_minimize(id)
  claim if fails { identical(self, old self) }
  claim if succeeds {
    @stack.has_minimized(id, old @stack) and result == (old @stack).showing_under(id)
  }

  claim if succeeds { @stack.has_passed_to_owner((old @stack).get(id), old @stack) }
  claim @drag
    == if succeeds and result.any(each => each == (old self).dragged()) { none } else { old @drag }

  hid = @stack.minimize(id)
  if @drag is some(drag) and hid.has(drag.window) { @drag = none }
  hid
}

// Activates a window, or the dialog that blocks it, and raises its family. Returns the active one.
// A hidden window is brought back first, along with its owners.
pub fn Desktop.activate(edit self, id: WindowId) -> WindowId fails UnknownWindow {
  claim succeeds == (old self).is_open(id)
  claim if fails { identical(self, old self) }
  claim if (old @stack).get(id) returns wanted {
    succeeds
      and @stack.has_brought_back(wanted, old @stack)
      and if (old @stack).shows(wanted) {
        @stack.has_activated(result, old @stack.entries)
      } else {
        @stack.has_raised_with_blocker(id, old @stack)
      }
  }

  claim if succeeds {
    result == ((old self).blocker(id) else id) and @active() == result
  }

  @stack.activate(id)
}

// Activates the window at a point, as `activate` does. A click on the background changes nothing.
// The click that goes with a `begin_drag` is on the window that it took hold of, even if that
// raised a dialog over the point.
pub fn Desktop.click(edit self, point: Point) -> Click {
  claim match result {
    :background => @stack == old @stack
    :title_bar(id) | :content(id) | :redirected(id) => @stack.has_activated(id, old @stack.entries)
  }

  claim (old self).is_answer_to_click(result, point)
  claim has_had_click(@drag, old @drag)

  window = @receive_click(point) else return :background

  // It shows, so activating it brings nothing back.
  prove @stack.shows(@stack.get(window.id))
  active = @activate(window.id) catch _ { never }
  if active != window.id { return :redirected(active) }
  if @is_on_title_bar(window, point) { :title_bar(active) } else { :content(active) }
}

// Takes hold of the title bar at a point, if there is one, and activates its window as a click
// does. Returns the window that's now being dragged. The floating windows that it owns will follow
// it, apart from those under a tiled one.
pub fn Desktop.begin_drag(edit self, point: Point) -> WindowId? {
  claim if result is some(id) {
    @stack.has_activated((old self).blocker(id) else id, old @stack.entries)
  } else {
    @stack == old @stack
  }

  // Any earlier drag is over, whether or not a new one begins.
  claim @dragged() == result and @drag?.pointer is none

  // A window follows just if it floats, and its owner is dragged or follows.
  claim if @drag is some(drag) {
    every entry in @stack.entries { @follows_by_rule(entry, drag.window, drag.followers) }
  }

  // A press on any title bar that shows takes hold of its window, even a blocked one.
  claim if old @drag is none { result == (old self).title_bar_at(point) }

  // The click that follows finds the window that the user saw, blocked as it was.
  claim if old @drag is none { @clicked_at(point) == (old self).window_at(point) }

  claim if result is some(id) {
    @blocker(id) == (old self).blocker(id)
  } else {
    identical(self, Desktop { ..old self, drag: none })
  }

  @cancel_drag()
  window = try @window_at(point)
  if not @is_on_title_bar(window, point) { return none }

  prove @window(window.id) == window and window.visibility is :showing
  prove @stack.shows(@stack.get(window.id))

  // A blocked window can be dragged too, or one in a higher layer could cover its dialog for good.
  _ = @activate(window.id) catch _ { never }
  prove every id: WindowId { @stack.minimized.has(id) == (old @stack).minimized.has(id) }
  proof stack.raising_keeps_blocker(old @stack, @stack, window.id)
  prove @window(window.id) == window
  @take_hold(window, point)
  window.id
}

// Moves the dragged window and its followers with the pointer. If there's no drag, this does
// nothing.
pub fn Desktop.drag_to(edit self, point: Point) {
  claim @dragged() == (old self).dragged()
  claim @drag?.pointer is none or @drag?.pointer == point
  claim identical(self, Desktop { ..old self, drag: @drag })
  claim if old @drag is some(was) {
    @drag is some(drag)
      and identical(drag, Drag { ..was, pointer: drag.pointer })
      and (drag.pointer is none) == was.is_short_of_threshold(point, @drag_settings)
  }

  // Once the pointer has gone as far as the threshold, the window is out of any tile.
  claim if old @drag is some(drag)
      and max((point.x - drag.start.x).abs(), (point.y - drag.start.y).abs())
        >= @drag_settings.threshold {
    @window(drag.window).tile is none
  }

  if edit @drag is some(drag) { drag.move_to(point, @drag_settings) }
}

// Returns the tile that the dragged window would fill if it were dropped now, to draw as a hint.
pub fn Desktop.drop_preview(self) -> Rect? {
  drag = try @drag
  tiling = try drag.target(@connected, @drag_settings)
  tiling.tile.rect_in(@connected.stand_in_for(tiling.display).work_area)
}

// Drops the dragged window, and tiles it if the pointer is at an edge. Its followers are placed
// where that takes them. If there's no drag, this does nothing.
pub fn Desktop.end_drag(edit self, point: Point) {
  claim @drag is none and (old @drag is not none or identical(self, old self))
  claim every id: WindowId {
    (old self).is_moved_by_drag(id) or @placements.get(id) == (old @placements).get(id)
  }

  claim if old @drag is some(drag) { @has_dropped_window(drag, point, old self) }
  claim if old @drag is some(drag) { @has_dropped_followers(drag, point, old self) }
  claim if old @drag is some(drag) { @keeps_way_back_of(drag.window, old self) }

  @drag_to(point)
  drag = @drag.take() else return
  before = @resting_placement(drag.window)
  dropped = if drag.target(@connected, @drag_settings) is some(tiling) {
    before.in_tile(tiling, @connected, @title_bar)
  } else {
    drag.dragged_placement(before, @connected, @title_bar)
  }

  @placements[drag.window] = dropped
  drag.place_followers(edit @placements, @stack.entries, dropped, @connected, @title_bar)
}

// Puts the dragged window and its followers back as they were, though they stay raised.
pub fn Desktop.cancel_drag(edit self) {
  claim identical(self, Desktop { ..old self, drag: none })

  @drag = none
}

// Moves or resizes a window, which then floats. It's nudged if its title bar would be out of reach.
pub fn Desktop.place(edit self, id: WindowId, rect: Rect) fails UnknownWindow {
  claim succeeds == (old self).is_open(id)
  claim if succeeds { @has_moved_only(id, old self) } else { identical(self, old self) }
  claim if succeeds { @is_put_at(id, rect) }

  _ = @stack.get(id)
  @set_placement(id, :floating(Spot.near(rect, @connected, @title_bar)))
}

// Tiles a window on the display that shows the most of it, as a maximize button or a shortcut
// would.
pub fn Desktop.tile(edit self, id: WindowId, tile: Tile) fails UnknownWindow {
  claim succeeds == (old self).is_open(id)
  claim if succeeds { @has_moved_only(id, old self) } else { identical(self, old self) }
  claim if succeeds {
    now = @window(id)
    was = (old self).window(id)
    now.tile == tile and @shows_most(now.display, was.rect, was.display)
  }

  claim if succeeds { @keeps_way_back_of(id, old self) }

  tiling = Tiling { display: @spot_now(@stack.get(id)).mostly_on(@connected).id, tile }
  @set_placement(id, @resting_placement(id).in_tile(tiling, @connected, @title_bar))

  // No drag moves the window any more, so it keeps the size that it rested with.
  prove not @is_moved_by_drag(id) and @keeps_size_of(id, old self)
}

// Lets a tiled window float again, as it did before. A floating window is left alone.
pub fn Desktop.restore(edit self, id: WindowId) fails UnknownWindow {
  claim succeeds == (old self).is_open(id)
  claim if succeeds { @has_moved_only(id, old self) } else { identical(self, old self) }
  claim if succeeds { @window(id).tile is none }

  claim if succeeds and (old @placements)[id].tiling() is not none {
    (old self).goes_back_to(id, @window(id).rect, (old self).resting_spot(id).display)
  }

  // It stays on the display that it was on, or goes back to the one that a drag took it from.
  claim if succeeds {
    @window(id).display
      == if (old self).is_moved_by_drag(id) {
        (old self).resting_spot(id).display.id
      } else {
        (old self).window(id).display
      }
  }

  _ = @stack.get(id)
  @set_placement(id, @resting_placement(id).restored(@connected, @title_bar))
}

// Replaces the displays. A window whose display is missing shows on the primary one, and goes back
// when that display does, unless it's been placed again by then.
pub fn Desktop.set_displays(edit self, displays: [Display]) fails BadDisplays {
  claim succeeds == are_valid(displays)
  claim if succeeds { @connected.all == displays } else { identical(self, old self) }
  claim @drag == if @connected == old @connected { old @drag } else { none }

  // Window systems often report a change when there was none, and that mustn't interrupt a drag.
  if displays == @connected.all { return }
  @connected = Displays(displays)
  @drag = none
}
