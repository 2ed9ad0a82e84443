// Whether a window floats or is tiled, and what a tiled one goes back to.
import ./display { Display, DisplayId, Displays }
import ./geometry { Rect }
import ./spot { Spot }
import ./tile { Tile }
import ./title_bar { TitleBar }

pub type Placement = floating(Spot) | tiled(Tiling, WayBack)

pub data Tiling { display: DisplayId, tile: Tile }

// All that a tiled window remembers of how it last floated. The displays are as they were then.
// They're usually the same one, but can all differ for a window that was across several.
pub data WayBack {
  // This is kept so that the earlier size is never worked out from a tile's.
  rect: Rect,
  // The display that the window reported. It goes back there exactly, even if another had been
  // plugged in under most of it.
  reported: Display,
  // The display that showed the most of it, which is where `tile` puts it. It goes back there to
  // the same rectangle too, but is nudged if its title bar was only in reach on another.
  mostly_on: Display,
  // The display that showed the most of it, of those where its title bar was in reach. Its place on
  // any other display is the one that matches its place on this one.
  settled_on: Display,
}

fn WayBack.new(from: Spot, displays: Displays, bar: TitleBar) -> WayBack {
  WayBack {
    rect: from.rect,
    reported: from.display,
    mostly_on: from.mostly_on(displays),
    settled_on: from.settled(displays, bar).display,
  }
}

// Returns the rectangle that the window goes back to on a display.
pub fn WayBack.rect_on(self, display: Display, bar: TitleBar) -> Rect {
  claim bar.is_reachable(result, display.work_area)
  claim if @rect.fits(display.work_area) { result.extent() == @rect.extent() }

  Spot { display: @measured_from(display.id), rect: @rect }.rect_on(display, bar)
}

// Returns the display as the window knew it, or `settled_on` for one that it didn't float on. The
// order of the tests doesn't matter. All three came from one list, so two with one id are equal.
fn WayBack.measured_from(self, id: DisplayId) -> Display {
  if id == @reported.id { return @reported }
  if id == @mostly_on.id { return @mostly_on }
  @settled_on
}

pub fn Placement.tiling(self) -> Tiling? {
  if self is :tiled(tiling, _) { tiling } else { none }
}

// The display that the window was put on, even if that's now missing.
pub fn Placement.home(self) -> DisplayId {
  match self {
    :floating(spot) => spot.display.id
    :tiled(tiling, _) => tiling.display
  }
}

// Returns where the window shows on these displays.
pub fn Placement.shown(self, displays: Displays, bar: TitleBar) -> Spot {
  claim displays.all.has(result.display) and bar.is_reachable(result.rect, result.display.work_area)

  display = displays.stand_in_for(@home())
  rect = match self {
    :floating(spot) => spot.rect_on(display, bar)
    :tiled(tiling, _) => tiling.tile.rect_in(display.work_area)
  }

  Spot { display, rect }
}

// A window that goes from tile to tile still remembers how it last floated.
pub fn Placement.in_tile(self, tiling: Tiling, displays: Displays, bar: TitleBar) -> Placement {
  claim result is :tiled(now, way_back)
    and now == tiling
    and if self is :tiled(_, earlier) {
      way_back == earlier
    } else {
      was = @shown(displays, bar)
      way_back.rect == was.rect and way_back.rect_on(was.display, bar) == was.rect
    }

  match self {
    :floating(_) => :tiled(tiling, WayBack(@shown(displays, bar), displays, bar))
    :tiled(_, way_back) => :tiled(tiling, way_back)
  }
}

// The window stays on the display where its tile shows.
pub fn Placement.restored(self, displays: Displays, bar: TitleBar) -> Placement {
  :tiled(tiling, way_back) = self else return self
  display = displays.stand_in_for(tiling.display)
  :floating(Spot { display, rect: way_back.rect_on(display, bar) })
}
