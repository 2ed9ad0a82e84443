// Plays generated sessions, and checks the rules about placement as a user would see them.
import winstack {
  Desktop, Display, DragSettings, Extent, Point, Rect, Tile, TitleBar, Window, WindowId,
}
import ../../fixtures { laptop, monitor }

// Most positions are on a grid around the displays, so that windows often meet each other's edges.
type Column = Int where -12 <= it <= 32
type Span = Int where 1 <= it <= 16
type Position = on_grid(Column, Column) | anywhere(Point)
type Shape = on_grid(Span, Span) | any_size(Extent)
type Setup = laptop | docked | monitor_on_the_left | monitor_only | one_pixel | far_apart

// A u8 picks one of the open windows.
type Step =
  | open(Shape, Position?)
  | close(u8)
  | click(Position)
  | place(u8, Position, Shape)
  | tile(u8, Tile)
  | restore(u8)
  | drag(u8, Position, Position)
  | plug(Setup)

fn Position.point(self) -> Point {
  match self {
    :on_grid(column, row) => Point(column * 100, row * 50)
    :anywhere(point) => point
  }
}

fn Shape.extent(self) -> Extent {
  match self {
    :on_grid(across, down) => Extent(across * 101, down * 53)
    :any_size(extent) => extent
  }
}

fn Setup.displays(self) -> List<Display> {
  far = 1 << 30
  match self {
    :laptop => [laptop()]
    :docked => [laptop(), monitor()]
    :monitor_on_the_left => [Display(2, Rect(-1200, -300, 1200, 801)), laptop()]
    :monitor_only => [Display(2, Rect(0, 0, 2000, 1200), Rect(60, 0, 1940, 1200))]
    :one_pixel => [Display(1, Rect(0, 0, 1, 1))]
    :far_apart => [Display(1, Rect(-far, -far, far, far)), Display(3, Rect(far - 9, far - 9, 9, 9))]
  }
}

fn can_be_grabbed(window: Rect, area: Rect, bar: TitleBar) -> Bool {
  width = [bar.grip, window.width, area.width].min() else never
  height = [bar.height, window.height, area.height].min() else never
  piece = Rect(max(window.x, area.x), window.y, width, height)
  area.contains(piece) and window.contains(piece)
}

fn expect_title_bars_in_reach(desktop: Desktop) {
  for window in desktop.layout().windows {
    expect desktop.displays()
      .any(display => can_be_grabbed(window.rect, display.work_area, desktop.title_bar))
  }
}

fn picked(desktop: Desktop, pick: u8) -> Window {
  windows = desktop.layout().windows
  windows[Int(pick) % windows.size]
}

fn drag(edit desktop: Desktop, window: Window, by_way_of: Point, end: Point) {
  _ = desktop.activate(window.id)
  expect desktop.begin_drag(Point(window.rect.x + window.rect.width / 3, window.rect.y))
    == window.id
  for point in [by_way_of, end] {
    desktop.drag_to(point)
    expect_title_bars_in_reach(desktop)
    if window.tile is none {
      expect desktop.window(window.id).rect.extent() == window.rect.extent()
    }
  }

  promised = desktop.drop_preview() else desktop.window(window.id).rect
  desktop.end_drag(end)
  expect desktop.window(window.id).rect == promised
}

fn play(edit desktop: Desktop, step: Step) {
  match step {
    :open(shape, position) => _ = desktop.open(shape.extent(), at: position?.point())
    :close(pick) => _ = desktop.close(picked(desktop, pick).id)
    :click(position) => _ = desktop.click(position.point())
    :place(pick, position, shape) => {
      (corner, extent) = (position.point(), shape.extent())
      desktop.place(picked(desktop, pick).id, Rect(corner.x, corner.y, extent.width, extent.height))
    }
    :tile(pick, tile) => desktop.tile(picked(desktop, pick).id, tile)
    :restore(pick) => desktop.restore(picked(desktop, pick).id)
    :drag(pick, by_way_of, end) =>
      drag(edit desktop, picked(desktop, pick), by_way_of.point(), end.point())
    :plug(setup) => desktop.set_displays(setup.displays())
  }
}

fn expect_restorable(desktop: Desktop, id: WindowId, earlier: Rect) {
  var trial = copy desktop
  trial.restore(id)
  now = trial.window(id)
  display = trial.displays().first_where(display => display.id == now.display) else never
  if earlier.fits(display.work_area) { expect now.rect.extent() == earlier.extent() }
}

fn play_session(take desktop: Desktop, steps: [Step]) {
  var last_floating = Map<WindowId, Rect>()
  for step in steps {
    if desktop.active() is none {
      id = desktop.open(Extent(1201, 701), at: Point(1100, 100))
      last_floating[id] = desktop.window(id).rect
    }

    play(edit desktop, step)
    expect_title_bars_in_reach(desktop)
    for window in desktop.layout().windows {
      if window.tile is none { last_floating[window.id] = window.rect }
      expect_restorable(desktop, window.id, last_floating[window.id])
    }
  }
}

test "title bars stay in reach, and tiled windows can get their size back" (steps: List<Step>) {
  desktop = Desktop(Setup.docked.displays())
  expect desktop.title_bar == TitleBar { height: 28, grip: 48 }
  play_session(desktop, steps)
}

test "the same holds with any settings" (bar: TitleBar, dragging: DragSettings, steps: List<Step>) {
  desktop = Desktop(Setup.docked.displays(), bar, dragging)
  expect desktop.title_bar == bar
  play_session(desktop, steps)
}

// The twin gets the same calls, but never minimizes.
test "a window comes back as if it had stayed showing" (rounds: List<(Bool, Step)>) {
  var desktop = Desktop(Setup.docked.displays())
  id = desktop.open(Extent(1201, 701), at: Point(1100, 100))
  var twin = copy desktop
  for (is_away, step) in rounds {
    if is_away { _ = desktop.minimize(id) } else { _ = desktop.activate(id) }
    reposition(edit desktop, id, step)
    reposition(edit twin, id, step)
    expect desktop.layout().windows.is_empty() == is_away
    expect Window { ..desktop.window(id), visibility: :showing } == twin.window(id)
  }

  _ = desktop.activate(id)
  desktop.restore(id)
  twin.restore(id)
  expect desktop.layout() == twin.layout()
}

// Plays the steps that can move a hidden window.
fn reposition(edit desktop: Desktop, id: WindowId, step: Step) {
  match step {
    :place(_, position, shape) => {
      (corner, extent) = (position.point(), shape.extent())
      desktop.place(id, Rect(corner.x, corner.y, extent.width, extent.height))
    }
    :tile(_, tile) => desktop.tile(id, tile)
    :restore(_) => desktop.restore(id)
    :plug(setup) => desktop.set_displays(setup.displays())
    :open(_, _) | :close(_) | :click(_) | :drag(_, _, _) => {}
  }
}
