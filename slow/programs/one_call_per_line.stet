// Makes each call on a line of its own, which doesn't need the others. slow/importers.sh leaves
// some lines out, since an importer only proves the claims that its own calls need.
import winstack { Desktop, Display, Extent, Point, Rect, WindowId }

fn main() {
  var desktop = Desktop([Display(1, Rect(0, 0, 1000, 700))])
  _ = desktop.open(Extent(400, 300))
  _ = desktop.minimize(WindowId(1))
  _ = desktop.activate(WindowId(1))
  _ = desktop.begin_drag(Point(350, 210))
  _ = desktop.click(Point(350, 210))
  desktop.drag_to(Point(0, 350))
  _ = desktop.drop_preview()
  _ = desktop.dragged()
  desktop.end_drag(Point(0, 350))
  desktop.cancel_drag()
  desktop.place(WindowId(1), Rect(100, 100, 400, 300))
  desktop.tile(WindowId(1), :right)
  desktop.restore(WindowId(1))
  desktop.set_displays([Display(2, Rect(0, 0, 1920, 1080))])
  _ = desktop.layout()
  _ = desktop.families()
  _ = desktop.window(WindowId(1))
  _ = desktop.window_at(Point(350, 210))
  _ = desktop.blocker(WindowId(1))
  _ = desktop.active()
  _ = desktop.displays()
  _ = desktop.close(WindowId(1))
}
