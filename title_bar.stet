// Where a window's title bar is, and how it's kept within reach.
import ./geometry { Area, Extent, Length, Rect }

// A title bar is the top `height` pixels of a window. It's reachable if a piece of it that's `grip`
// pixels wide is in a display's work area.
pub data TitleBar { height: Length = 28, grip: Length = 48 }

// Returns the title bar of the window that has this rectangle.
pub fn TitleBar.within(self, window: Rect) -> Rect {
  Rect { ..window, height: min(@height, window.height) }
}

// If the window or the area is smaller than that piece, as much as they allow has to show.
pub spec fn TitleBar.is_reachable(self, window: Rect, area: Rect) -> Bool {
  shown_width = min(window.x + window.width, area.x + area.width) - max(window.x, area.x)
  shown_width >= min(@grip, min(window.width, area.width))
    and window.y >= area.y
    and window.y + min(@height, min(window.height, area.height)) <= area.y + area.height
}

// Returns the window nearest to the one asked for whose title bar is reachable in the area.
internal fn TitleBar.keep_in_reach(self, area: Area, x: Int, y: Int, extent: Extent) -> Rect {
  claim @is_reachable(result, area) and result.extent() == extent

  // A window that's already reachable doesn't move.
  claim every asked: Rect {
    if asked.x == x and asked.y == y and asked.extent() == extent and @is_reachable(asked, area) {
      result == asked
    }
  }

  grip = min(@grip, min(extent.width, area.width))
  height = min(@height, min(extent.height, area.height))
  Rect {
    x: x.clamp(area.x + grip - extent.width, area.right() - grip),
    y: y.clamp(area.y, area.bottom() - height),
    width: extent.width,
    height: extent.height,
  }
}
