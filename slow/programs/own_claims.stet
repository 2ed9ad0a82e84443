// A program whose own claims rely on the package's, so an importer has to prove those too.
import winstack { Desktop, Display, Extent, Layout, Point, Rect, WindowId }

fn windows_to_draw(desktop: Desktop) -> Layout {
  claim every front, window in result.windows {
    window.visibility is :showing
      and every back in 0..front { result.windows[back].layer <= window.layer }
  }

  desktop.layout()
}

// Returns the window whose title bar or content was pressed.
fn press(edit desktop: Desktop, point: Point) -> WindowId? {
  claim result is none or result == (old desktop).window_at(point)?.id

  if desktop.dragged() is not none { return none }
  _ = desktop.begin_drag(point)
  if desktop.click(point) is :title_bar(id) | :content(id) { id } else { none }
}

fn toggle_maximized(edit desktop: Desktop, id: WindowId) {
  claim if succeeds {
    (desktop.window(id).tile is none) != ((old desktop).window(id).tile is none)
  }

  if desktop.window(id).tile is none { desktop.tile(id, :maximized) } else { desktop.restore(id) }
}

fn main() {
  var desktop = Desktop([Display(1, Rect(0, 0, 1000, 700))])
  _ = desktop.open(Extent(400, 300))
  if press(edit desktop, Point(350, 210)) is some(id) { toggle_maximized(edit desktop, id) }
  for window in windows_to_draw(desktop).windows { Console.print("{window.rect}") }
}
