// Where a floating window was put, and where it shows on the displays that there are now.
import ./display { Display, Displays }
import ./geometry { Extent, FarCoordinate, Rect, fit_inside }
import ./title_bar { TitleBar }

// A window's rectangle, and its display as that was at the time. A change of displays never
// rewrites a Spot, which is why a window goes back when its display does.
pub data Spot { display: Display, rect: Rect }

// The title bar is reachable on the spot's display, and no other such display shows more of it.
pub spec fn Spot.is_settled(self, displays: Displays, bar: TitleBar) -> Bool {
  displays.all.has(@display)
    and bar.is_reachable(@rect, @display.work_area)
    and every other in displays.all {
      if bar.is_reachable(@rect, other.work_area) {
        @rect.overlap(other.bounds) <= @rect.overlap(@display.bounds)
      }
    }
}

// The spot has the size of `from`, and is just this far from it if that's in reach.
pub spec fn Spot.is_shifted(
  self,
  from: Rect,
  across: Int,
  down: Int,
  displays: Displays,
  bar: TitleBar,
) -> Bool {
  @is_settled(displays, bar) and @rect.extent() == from.extent() and every asked: Rect {
    if asked.x == from.x + across
        and asked.y == from.y + down
        and asked.extent() == from.extent()
        and any shown in displays.all { bar.is_reachable(asked, shown.work_area) } {
      @rect == asked
    }
  }
}

// The spot has the size of `from`, and is centered over the other if that's in reach.
pub spec fn Spot.is_centered(
  self,
  from: Rect,
  over: Rect,
  displays: Displays,
  bar: TitleBar,
) -> Bool {
  (x, y) = (over.x + (over.width - from.width) / 2, over.y + (over.height - from.height) / 2)
  @is_shifted(from, x - from.x, y - from.y, displays, bar)
}

// Returns the nearest spot where the title bar is reachable. If that's so on several displays, the
// window belongs to the one that shows the most of it.
pub fn Spot.near(asked: Rect, displays: Displays, bar: TitleBar) -> Spot {
  claim result.is_settled(displays, bar)
  claim result.rect.extent() == asked.extent()
  claim if displays.all.any(display => bar.is_reachable(asked, display.work_area)) {
    result.rect == asked
  }

  Spot.near_corner(asked.x, asked.y, asked.extent(), displays, bar)
}

// The same, for a top left corner that may be too far out for a Rect.
pub fn Spot.near_corner(
  x: FarCoordinate,
  y: FarCoordinate,
  extent: Extent,
  displays: Displays,
  bar: TitleBar,
) -> Spot {
  claim result.is_settled(displays, bar)
  claim result.rect.extent() == extent
  claim every asked: Rect {
    if asked.x == x
        and asked.y == y
        and asked.extent() == extent
        and displays.all.any(display => bar.is_reachable(asked, display.work_area)) {
      result.rect == asked
    }
  }

  display = displays.all.min_by(each => {
    rect = bar.keep_in_reach(each.work_area, x, y, extent)
    ((rect.x - x).abs() + (rect.y - y).abs(), -rect.overlap(each.bounds))
  }) else never

  Spot { display, rect: bar.keep_in_reach(display.work_area, x, y, extent) }
}

// Returns the display that shows the most of the window, even if its title bar is out of reach
// there. A tie goes to the spot's own display, and then to the first listed.
pub fn Spot.mostly_on(self, displays: Displays) -> Display {
  best = displays.all.max_by(each => @rect.overlap(each.bounds)) else never
  if @rect.overlap(best.bounds) > @rect.overlap(@display.bounds) { best } else { @display }
}

// Returns the same rectangle, on the display that it would belong to if it were put there now. That
// may be one that's been plugged in or moved since. In a tie, it keeps the one that it has.
pub fn Spot.settled(self, displays: Displays, bar: TitleBar) -> Spot {
  claim result.rect == @rect
  claim if displays.all.has(@display) and bar.is_reachable(@rect, @display.work_area) {
    result.is_settled(displays, bar)
  }

  best = Spot.near(@rect, displays, bar).display
  shows_more = @rect.overlap(best.bounds) > @rect.overlap(@display.bounds)
  Spot { display: if shows_more { best } else { @display }, rect: @rect }
}

// On its own display, a window stays where it was put. On another, or at another resolution, its
// center keeps its share of the way across and down, and all of the window is brought into view.
pub fn Spot.rect_on(self, display: Display, bar: TitleBar) -> Rect {
  claim bar.is_reachable(result, display.work_area)
  claim if @rect.fits(display.work_area) { result.extent() == @rect.extent() }
  claim if display == @display and bar.is_reachable(@rect, display.work_area) { result == @rect }
  claim if display.id != @display.id
      or display.bounds.width != @display.bounds.width
      or display.bounds.height != @display.bounds.height {
    display.work_area.contains(result)
  }

  (was, now) = (@display.bounds, display.bounds)
  (across, down) = (@rect.x - was.x, @rect.y - was.y)
  if display.id == @display.id and now.extent() == was.extent() {
    return bar.keep_in_reach(display.work_area, now.x + across, now.y + down, @rect.extent())
  }

  (half_width, half_height) = (@rect.width / 2, @rect.height / 2)
  x = now.x + (across + half_width) * now.width / was.width - half_width
  y = now.y + (down + half_height) * now.height / was.height - half_height
  fit_inside(display.work_area, x, y, @rect.extent())
}
