// Compares where a window goes with a search of every position, on displays of a few pixels. The
// model only counts pixels, and uses none of the package's geometry.
import winstack { Desktop, Display, DragSettings, Extent, Point, Rect, Tile, TitleBar, Window }

type Offset = Int where -6 <= it <= 6
type Side = Int where 1 <= it <= 5
type Panel = Int where 0 <= it <= 2

data Patch { x: Offset, y: Offset, width: Side, height: Side }

// The patch is the work area, and a panel of this thickness runs around it.
data Screen { free: Patch, panel: Panel }

fn Patch.rect(self) -> Rect { Rect(@x, @y, @width, @height) }

fn Screen.display(self, id: Int) -> Display {
  Patch { x, y, width, height } = @free
  bounds = Rect(x - @panel, y - @panel, width + 2 * @panel, height + 2 * @panel)
  Display(id, bounds, @free.rect())
}

// Counts the pixels that two runs along one axis have in common.
fn shared(start: Int, length: Int, other_start: Int, other_length: Int) -> Int {
  var count = 0
  for pixel in start..start + length {
    if other_start <= pixel < other_start + other_length { count += 1 }
  }

  count
}

fn shown_pixels(window: Rect, display: Display) -> Int {
  Rect { x, y, width, height } = display.bounds
  shared(window.x, window.width, x, width) * shared(window.y, window.height, y, height)
}

fn is_in_reach(window: Rect, display: Display, bar: TitleBar) -> Bool {
  Rect { x, y, width, height } = display.work_area
  columns = min(bar.grip, min(window.width, width))
  rows = min(bar.height, min(window.height, height))
  shared(window.x, window.width, x, width) >= columns and shared(window.y, rows, y, height) == rows
}

fn steps_between(a: Rect, b: Rect) -> Int { (a.x - b.x).abs() + (a.y - b.y).abs() }

fn fewest_steps_into_reach(asked: Rect, displays: [Display], bar: TitleBar) -> Int {
  var steps = List<Int>()
  for x in -12..=12 {
    for y in -12..=12 {
      moved = Rect { ..asked, x, y }
      if displays.any(display => is_in_reach(moved, display, bar)) {
        steps.push(steps_between(asked, moved))
      }
    }
  }

  steps.min() else never
}

test "a window goes to the nearest place in reach, on the display that shows the most of it" (
  first: Screen,
  second: Screen,
  height: Side,
  grip: Side,
  asked: Patch,
) {
  displays: List<Display> = [first.display(0), second.display(1)]
  bar = TitleBar { height, grip }
  var desktop = Desktop(displays, bar)
  opened = desktop.open(Extent(asked.width, asked.height), at: Point(asked.x, asked.y))
  placed = desktop.open(Extent(1, 1))
  desktop.place(placed, asked.rect())

  fewest = fewest_steps_into_reach(asked.rect(), displays, bar)
  for window in [desktop.window(opened), desktop.window(placed)] {
    (rect, home) = (window.rect, displays[window.display])
    expect rect.width == asked.width and rect.height == asked.height
    expect is_in_reach(rect, home, bar) and steps_between(asked.rect(), rect) == fewest
    for other in displays.filter(display => is_in_reach(rect, display, bar)) {
      expect shown_pixels(rect, other) <= shown_pixels(rect, home)
    }
  }
}

// The ids of the displays that show the most of a window, of those where it's in reach.
fn showing_most_in_reach(window: Rect, desktop: Desktop) -> List<Int> {
  in_reach = desktop.displays().filter(display => is_in_reach(window, display, desktop.title_bar))
  most = in_reach.map(display => shown_pixels(window, display)).max()
  in_reach.filter(display => shown_pixels(window, display) == most).map(display => display.id)
}

// The display that shows the most of a window. A tie goes to the one that it reports, and then to
// the first listed.
fn showing_most(window: Window, desktop: Desktop) -> Display {
  most = desktop.displays().map(display => shown_pixels(window.rect, display)).max()
  best = desktop.displays().filter(display => shown_pixels(window.rect, display) == most)
  best.first_where(display => display.id == window.display) else best[0]
}

fn expect_nudged_onto(display: Display, earlier: Rect, now: Window, bar: TitleBar) {
  expect now.display == display.id and now.rect.extent() == earlier.extent()
  expect is_in_reach(now.rect, display, bar)
  expect steps_between(earlier, now.rect) == fewest_steps_into_reach(earlier, [display], bar)
}

test "a window is treated by where it shows now, whatever displays it was put on" (
  earlier: Screen,
  first: Screen,
  second: Screen,
  third: Screen?,
  grip: Side,
  asked: Patch,
  tile: Tile,
) {
  var desktop = Desktop(
    [each(earlier, first).display(0)],
    TitleBar { height: 1, grip },
    DragSettings { threshold: 1 },
  )

  id = desktop.open(Extent(asked.width, asked.height), at: Point(asked.x, asked.y))
  var displays: List<Display> = [first.display(0), second.display(1)]
  if third is some(screen) { displays.insert(0, screen.display(2)) }
  desktop.set_displays(displays)
  rect = desktop.window(id).rect
  best = showing_most(desktop.window(id), desktop)

  for owner in [some(id), none] {
    var trial = copy desktop
    expect trial.window(trial.open(Extent(1, 1), owner: owner)).display == best.id
  }

  var tiled = copy desktop
  tiled.tile(id, tile)
  expect tiled.window(id).display == best.id
  tiled.restore(id)
  expect_nudged_onto(best, rect, tiled.window(id), desktop.title_bar)

  for display in desktop.displays() {
    var dropped = copy desktop
    expect dropped.begin_drag(Point(rect.x, rect.y)) == id
    dropped.end_drag(Point(display.bounds.x, display.bounds.y))
    landed = dropped.window(id)
    dropped.restore(id)
    now = dropped.window(id)
    if showing_most_in_reach(rect, desktop) == [landed.display] { expect now.rect == rect }
    if landed.display == desktop.window(id).display { expect now == desktop.window(id) }
    if landed.display == best.id { expect_nudged_onto(best, rect, now, desktop.title_bar) }
  }
}

fn shifted(rect: Rect, across: Int, down: Int) -> Rect {
  Rect { ..rect, x: rect.x + across, y: rect.y + down }
}

test "where a window ends up on a display doesn't depend on where that display is" (
  earlier: Screen,
  later: Screen,
  asked: Patch,
  across: Offset,
  down: Offset,
) {
  var desktop = Desktop([earlier.display(0)])
  id = desktop.open(Extent(asked.width, asked.height), at: Point(asked.x, asked.y))
  display = each(earlier, later).display(each(0, 1))
  desktop.set_displays([display])
  rect = desktop.window(id).rect

  bounds = shifted(display.bounds, across, down)
  desktop.set_displays([Display(display.id, bounds, shifted(display.work_area, across, down))])
  expect desktop.window(id).rect == shifted(rect, across, down)
}
