// Whether a window floats or is tiled, and what it goes back to.
import ./display { Display, DisplayId, Displays }
import ./spot { Spot }
import ./tile { Tile }
import ./title_bar { TitleBar }

pub data Tiling { display: DisplayId, tile: Tile }

// A tiled window keeps its floating spot, so its earlier size is never worked out from a tile's.
pub data Placement { floating: Spot, tiling: Tiling? = none }

// The display that the window was put on, even if that's now missing.
pub fn Placement.home(self) -> DisplayId { @tiling?.display else @floating.display.id }

// Returns where the window shows on these displays.
pub fn Placement.shown(self, displays: Displays, bar: TitleBar) -> Spot {
  claim displays.all.has(result.display) and bar.is_reachable(result.rect, result.display.work_area)

  display = displays.stand_in_for(@home())
  rect = @tiling?.tile.rect_in(display.work_area) else @floating.rect_on(display, bar)
  Spot { display, rect }
}

// A window that goes from tile to tile still remembers how it last floated.
pub fn Placement.tiled(self, tiling: Tiling, displays: Displays, bar: TitleBar) -> Placement {
  floating = if @tiling is none { @shown(displays, bar).settled(displays, bar) } else { @floating }
  Placement { floating, tiling }
}

// The window stays on the display where its tile shows.
pub fn Placement.restored(self, displays: Displays, bar: TitleBar) -> Placement {
  if @tiling is none { return self }
  display = displays.stand_in_for(@home())
  Placement { floating: Spot { display, rect: @floating.rect_on(display, bar) } }
}
