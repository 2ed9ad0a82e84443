// A program that presses on a title bar, and drops the window a little further on.
import winstack { Desktop, Display, Extent, Point, Rect }

fn main() {
  var desktop = Desktop([Display(1, Rect(0, 0, 1000, 700))])
  id = desktop.open(Extent(400, 300), at: Point(100, 100))
  _ = desktop.begin_drag(Point(150, 110))
  if desktop.click(Point(150, 110)) == :title_bar(id) { Console.print("on its title bar") }
  desktop.end_drag(Point(250, 210))
  Console.print("{desktop.window(id).rect}")
}
