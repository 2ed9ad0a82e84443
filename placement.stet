// Whether a window floats or is tiled, and what it goes back to.
import ./display { Display, DisplayId, Displays }
import ./geometry { Rect }
import ./spot { Spot }
import ./tile { Tile }
import ./title_bar { TitleBar }

pub data Tiling { display: DisplayId, tile: Tile }

// A tiled window keeps its floating spot, so its earlier size is never worked out from a tile's.
pub data Placement {
  floating: Spot,
  tiling: Tiling? = none,
  // For a tiled window, the display that it reported as it last floated, and the one that showed
  // the most of it. Either may differ from the spot's, which is for finding a place on any other.
  reported: Display? = none,
  mostly_on: Display? = none,
}

// The display that the window was put on, even if that's now missing.
pub fn Placement.home(self) -> DisplayId { @tiling?.display else @floating.display.id }

// Returns where the window shows on these displays.
pub fn Placement.shown(self, displays: Displays, bar: TitleBar) -> Spot {
  claim displays.all.has(result.display) and bar.is_reachable(result.rect, result.display.work_area)

  display = displays.stand_in_for(@home())
  rect = @tiling?.tile.rect_in(display.work_area) else @floating.rect_on(display, bar)
  Spot { display, rect }
}

// A window that goes from tile to tile still remembers how it last floated.
pub fn Placement.tiled(self, tiling: Tiling, displays: Displays, bar: TitleBar) -> Placement {
  claim result.tiling == tiling
  claim if @tiling is none {
    was = @shown(displays, bar)
    result.floating.rect == was.rect and result.untiled_on(was.display, bar) == was.rect
  } else {
    result == Placement { ..self, tiling }
  }

  if @tiling is not none { return Placement { ..self, tiling } }
  shown = @shown(displays, bar)
  Placement {
    floating: shown.settled(displays, bar),
    tiling,
    reported: shown.display,
    mostly_on: shown.mostly_on(displays),
  }
}

// Returns the rectangle that a tiled window goes back to on a display. On one that it floated on,
// that's the one that it had. On any other, it's the matching place.
pub fn Placement.untiled_on(self, display: Display, bar: TitleBar) -> Rect {
  claim bar.is_reachable(result, display.work_area)
  claim if @floating.rect.fits(display.work_area) { result.extent() == @floating.rect.extent() }

  var earlier = @floating
  if @mostly_on is some(was) and was.id == display.id { earlier.display = was }
  if @reported is some(was) and was.id == display.id { earlier.display = was }
  earlier.rect_on(display, bar)
}

// The window stays on the display where its tile shows.
pub fn Placement.restored(self, displays: Displays, bar: TitleBar) -> Placement {
  if @tiling is none { return self }
  display = displays.stand_in_for(@home())
  Placement { floating: Spot { display, rect: @untiled_on(display, bar) } }
}
