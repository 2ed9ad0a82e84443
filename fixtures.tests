// The displays and helpers that several test files share.
import ./winstack { Desktop, Display, Extent, Point, Rect, WindowId }

pub const palette = Extent(100, 80)
pub const small = Extent(200, 100)
pub const medium = Extent(400, 300)

// This one has a panel along its top.
pub fn laptop() -> Display { Display(1, Rect(0, 0, 1000, 600), Rect(0, 20, 1000, 580)) }

// This one is to the right of the laptop.
pub fn monitor() -> Display { Display(2, Rect(1000, 0, 2000, 1200)) }

pub fn docked_laptop() -> Desktop { Desktop([laptop(), monitor()]) }

// This pair has no panel. The secondary display is to the right of the primary one.
pub fn primary() -> Display { Display(1, Rect(0, 0, 1000, 700)) }

pub fn secondary() -> Display { Display(2, Rect(1000, 0, 1920, 1080)) }

// Returns the showing windows from back to front.
pub fn order(desktop: Desktop) -> List<WindowId> {
  desktop.layout().windows.map(window => window.id)
}

pub fn corner(desktop: Desktop, id: WindowId) -> (Int, Int) {
  rect = desktop.window(id).rect
  (rect.x, rect.y)
}

// Returns a window's rectangle, and the display that it reports.
pub fn rect_and_display(desktop: Desktop, id: WindowId) -> (Rect, Int) {
  window = desktop.window(id)
  (window.rect, window.display)
}

pub fn drag_between(edit desktop: Desktop, start: Point, end: Point) {
  expect desktop.begin_drag(start) is not none
  desktop.end_drag(end)
}

// Returns a desktop with a window A, and a palette P that it owns.
pub fn editor_and_palette() -> (Desktop, WindowId, WindowId) {
  var desktop = Desktop([primary()])
  a = desktop.open(Extent(400, 300), at: Point(100, 100))
  p = desktop.open(palette, at: Point(200, 200), owner: a)
  (desktop, a, p)
}

// Begins a drag of a window that's at (100,100).
pub fn grab(edit desktop: Desktop, id: WindowId) {
  expect desktop.begin_drag(Point(150, 110)) == id
}
