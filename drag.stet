// Dragging a window by its title bar.
import ./display { Displays }
import ./geometry { Extent, Length, Point, Rect }
import ./placement { Placement }
import ./spot { Spot }
import ./stack { WindowId }
import ./title_bar { TitleBar }

// These are in pixels.
pub data DragSettings {
  // How far the pointer has to go before the window follows, so that a shaky click doesn't move it.
  threshold: Length = 4,
}

// The window's Placement isn't changed until it's dropped, so canceling has nothing to undo.
pub data Drag {
  window: WindowId,
  // The window's rectangle when the drag began.
  grabbed: Rect,
  start: Point,
  // This is none until the pointer has passed the threshold.
  pointer: Point? = none,
} where grabbed.has(start)

pub fn Drag.move_to(edit self, point: Point, settings: DragSettings) {
  distance = max((point.x - @start.x).abs(), (point.y - @start.y).abs())
  if @pointer is not none or distance >= settings.threshold { @pointer = point }
}

// Returns where the window floats now, given how it was placed before the drag.
pub fn Drag.carry(self, before: Placement, displays: Displays, bar: TitleBar) -> Placement {
  // A window that's pulled out of a tile gets its earlier size, on any display where that fits.
  claim if before.tiling is not none
      and before.floating.rect.fits(result.floating.display.work_area) {
    result.floating.rect.extent() == before.floating.rect.extent()
  }

  pointer = @pointer else return before
  if before.tiling is none {
    return Placement {
      floating: Spot.near(@held_at(pointer, @grabbed.extent(), displays), displays, bar),
    }
  }

  full_size = @held_at(pointer, before.floating.rect.extent(), displays)
  display = Spot.near(full_size, displays, bar).display
  held = @held_at(pointer, before.floating.rect_on(display, bar).extent(), displays)
  rect = bar.keep_in_reach(display.work_area, held.x, held.y, held.extent())
  Placement { floating: Spot { display, rect } }
}

// Returns the window of this size that has the pointer the same share of the way along its title
// bar as when it was grabbed. A pointer that has left the displays counts as being at their edge.
fn Drag.held_at(self, pointer: Point, extent: Extent, displays: Displays) -> Rect {
  claim result.extent() == extent

  hand = displays.nearest(pointer).bounds.nearest_to(pointer)
  across = (@start.x - @grabbed.x) * extent.width / @grabbed.width
  down = min(@start.y - @grabbed.y, extent.height - 1)
  Rect(hand.x - across, hand.y - down, extent.width, extent.height)
}
