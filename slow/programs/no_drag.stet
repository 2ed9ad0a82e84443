// A program that only opens a window.
import winstack { Desktop, Display, Extent, Rect }

fn main() {
  var desktop = Desktop([Display(1, Rect(0, 0, 1000, 700))])
  id = desktop.open(Extent(400, 300))
  Console.print("{desktop.window(id).rect}")
}
