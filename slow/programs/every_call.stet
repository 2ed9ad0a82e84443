// A program that makes each call in README.md's table, and has no claim of its own.
import winstack { Desktop, Display, Extent, Point, Rect }

fn main() {
  laptop = Display(1, Rect(0, 0, 1000, 700))
  var desktop = Desktop([laptop])
  desktop.set_displays([laptop, Display(2, Rect(1000, 0, 1920, 1080))])
  Console.print("{desktop.displays().size} displays")

  editor = desktop.open(Extent(400, 300), at: Point(100, 100))
  dialog = desktop.open(Extent(200, 100), owner: editor, blocks: :family)
  if desktop.blocker(editor) == dialog { Console.print("the dialog blocks the editor") }
  if desktop.click(Point(110, 200)) == :redirected(dialog) { Console.print("and takes its click") }
  Console.print("{desktop.close(dialog).size} closed")

  _ = desktop.begin_drag(Point(150, 110))
  desktop.drag_to(Point(0, 350))
  if desktop.dragged() == editor and desktop.drop_preview() is some(rect) {
    Console.print("preview: {rect}")
  }

  desktop.cancel_drag()
  desktop.end_drag(Point(0, 350))
  Console.print("canceled: {desktop.window(editor).rect}")

  desktop.place(editor, Rect(1100, 50, 600, 400))
  desktop.tile(editor, :right)
  if desktop.window_at(Point(2000, 500)) is some(window) { Console.print("tiled: {window.rect}") }
  desktop.restore(editor)

  _ = desktop.minimize(editor)
  if desktop.active() is none { Console.print("nothing is active") }
  for family in desktop.families() { _ = desktop.activate(family.id) }
  for window in desktop.layout().windows { Console.print("restored: {window.rect}") }
}
