// Dragging a window by its title bar, and dropping it at an edge. The window under the pointer is
// the dragged one, those that come along are its followers, and a drag moves them all.
import ./display { Displays }
import ./geometry { Extent, Length, Point, Rect }
import ./placement { Placement, Tiling }
import ./spot { Spot }
import ./stack { Blocks, Entry, WindowId }
import ./tile { Tile }
import ./title_bar { TitleBar }

// These are in pixels.
pub data DragSettings {
  // How far the pointer has to go before the window follows, so that a shaky click doesn't move it.
  threshold: Length = 4,
  // The width of the strip along each side of a work area where a drop tiles the window.
  edge: Length = 8,
  // How far a corner extends along those strips.
  corner: Length = 64,
}

// No Placement is changed until the drop, so canceling has nothing to undo.
pub data Drag {
  window: WindowId,
  followers: Set<WindowId>,
  tiles_at_edges: Bool,
  // The dragged window's rectangle when the drag began.
  start_rect: Rect,
  was_tiled: Bool,
  start: Point,
  // This is none until the pointer has passed the threshold.
  pointer: Point? = none,
  // The window in front at `start`, until the press has had its click. See desktop/pressing.stet.
  front_at_press: WindowId? = none,
} where start_rect.has(start)

// Whether the window is the dragged one or a follower.
pub inline fn Drag.moves(self, id: WindowId) -> Bool {
  // The second test spares a drag with no followers a lookup for each window in the layout.
  id == @window or (not @followers.is_empty() and @followers.has(id))
}

// Even at this point, the pointer has never been as far as the threshold.
pub spec fn Drag.is_short_of_threshold(self, point: Point, settings: DragSettings) -> Bool {
  @pointer is none
    and (point.x - @start.x).abs() < settings.threshold
    and (point.y - @start.y).abs() < settings.threshold
}

pub fn Drag.move_to(edit self, point: Point, settings: DragSettings) {
  distance = max((point.x - @start.x).abs(), (point.y - @start.y).abs())
  if @pointer is not none or distance >= settings.threshold { @pointer = point }
}

// Returns where the dragged window floats now, given how it was placed before the drag.
pub fn Drag.dragged_placement(
  self,
  before: Placement,
  displays: Displays,
  bar: TitleBar,
) -> Placement {
  claim if @pointer is none {
    result == before
  } else {
    result is :floating(spot) and spot.is_settled(displays, bar)
  }

  // A window that's pulled out of a tile gets its earlier size, on any display where that fits.
  claim if before is :tiled(_, way_back)
      and result is :floating(spot)
      and way_back.rect.fits(spot.display.work_area) {
    spot.rect.extent() == way_back.rect.extent()
  }

  pointer = @pointer else return before
  match before {
    :floating(_) => :floating(@spot_under(pointer, @start_rect.extent(), displays, bar))
    :tiled(_, way_back) => {
      earlier = way_back.rect.extent()
      full_size = @spot_under(pointer, earlier, displays, bar)
      fitted =
        @spot_under(pointer, way_back.rect_on(full_size.display, bar).extent(), displays, bar)

      // Shrinking toward the pointer can leave most of the window on a display with room for it.
      has_room = way_back.rect_on(fitted.display, bar).extent() == earlier
      :floating(if has_room { full_size } else { fitted })
    }
  }
}

// Returns where a follower floats, given how it was placed before the drag, and how the dragged
// window is placed now. A tile changes that window's size, so a shift could leave a blocking dialog
// far from it. The dialog is then centered over it instead.
pub fn Drag.follower_placement(
  self,
  before: Placement,
  blocks: Blocks,
  dragged: Placement,
  displays: Displays,
  bar: TitleBar,
) -> Placement {
  spec from = before.shown(displays, bar).rect
  spec to = dragged.shown(displays, bar).rect

  claim if @pointer is none {
    result == before
  } else {
    result is :floating(spot)
      and result.shown(displays, bar) == spot
      and if blocks is not :nothing and (@was_tiled or dragged is :tiled(_, _)) {
        spot.is_centered(from, to, displays, bar)
      } else {
        spot.is_shifted(from, to.x - @start_rect.x, to.y - @start_rect.y, displays, bar)
      }
  }

  if @pointer is none { return before }
  (began, dragged_rect) = (before.shown(displays, bar).rect, dragged.shown(displays, bar).rect)
  (x, y) = if blocks is not :nothing and (@was_tiled or dragged is :tiled(_, _)) {
    dragged_rect.corner_to_center(began.extent())
  } else {
    (began.x + dragged_rect.x - @start_rect.x, began.y + dragged_rect.y - @start_rect.y)
  }

  :floating(Spot.near_corner(x, y, began.extent(), displays, bar))
}

// Places each follower for good, given how the dragged window was dropped.
pub fn Drag.place_followers(
  self,
  edit placements: Map<WindowId, Placement>,
  entries: [Entry],
  dropped: Placement,
  displays: Displays,
  bar: TitleBar,
) {
  proved require every entry in entries { placements.has(entry.id) }
  proved require entries.all_distinct(entry => entry.id)
  claim every id: WindowId {
    placements.has(id) == (old placements).has(id)
      and (@followers.has(id) or placements.get(id) == (old placements).get(id))
  }

  claim every entry in entries {
    if @followers.has(entry.id) {
      placements[entry.id]
        == @follower_placement((old placements)[entry.id], entry.blocks, dropped, displays, bar)
    }
  }

  if @followers.is_empty() { return }
  for at, entry in entries {
    invariant every index, other in entries {
      placements.get(other.id)
        == if index < at and @followers.has(other.id) {
          @follower_placement((old placements)[other.id], other.blocks, dropped, displays, bar)
        } else {
          (old placements).get(other.id)
        }
    }

    if @followers.has(entry.id) {
      placements[entry.id] =
        @follower_placement(placements[entry.id], entry.blocks, dropped, displays, bar)
    }
  }
}

// Returns the tile that the window would get if it were dropped now.
pub fn Drag.target(self, displays: Displays, settings: DragSettings) -> Tiling? {
  if not @tiles_at_edges { return none }
  pointer = try @pointer
  display = displays.nearest(pointer)
  Tiling { display: display.id, tile: try tile_at(pointer, display.work_area, settings) }
}

// Returns the window of this size that has the pointer the same share of the way along its title
// bar as when the drag began. A pointer that has left the displays counts as being at their edge.
fn Drag.spot_under(
  self,
  pointer: Point,
  extent: Extent,
  displays: Displays,
  bar: TitleBar,
) -> Spot {
  claim result.rect.extent() == extent and result.is_settled(displays, bar)

  hand = displays.nearest(pointer).bounds.nearest_to(pointer)
  across = (@start.x - @start_rect.x) * extent.width / @start_rect.width
  down = min(@start.y - @start_rect.y, extent.height - 1)
  Spot.near(Rect(hand.x - across, hand.y - down, extent.width, extent.height), displays, bar)
}

// Where the pointer is along one axis of a work area.
type Zone = start | middle | end

// A pointer past an end, as it is over a panel, is at that end. If the ends overlap, the nearer
// wins.
fn zone(offset: Int, length: Length, reach: Length) -> Zone {
  if offset < min(reach, length / 2) { return :start }
  if offset >= length - reach { :end } else { :middle }
}

fn tile_at(pointer: Point, area: Rect, settings: DragSettings) -> Tile? {
  (across, down) = (pointer.x - area.x, pointer.y - area.y)
  edge = settings.edge
  if zone(across, area.width, edge) is :middle and zone(down, area.height, edge) is :middle {
    return none
  }

  corner = max(settings.corner, edge)
  tile_for(zone(across, area.width, corner), zone(down, area.height, corner))
}

table tile_for(across: Zone, down: Zone) -> Tile? {
  :start  | :start  => :top_left
  :start  | :middle => :left
  :start  | :end    => :bottom_left
  :middle | :start  => :maximized
  :middle | _       => none
  :end    | :start  => :top_right
  :end    | :middle => :right
  :end    | :end    => :bottom_right
}
