// A title bar and drag settings of the caller's own.
import winstack { Desktop, DragSettings, Point, Rect, Tile, TitleBar }
import ../fixtures { drag_between, laptop, medium }

test "the caller's title bar decides what can be grabbed, and what has to stay in reach" {
  var desktop = Desktop([laptop()], title_bar: TitleBar { height: 60, grip: 150 })
  editor = desktop.open(medium, at: Point(5000, 5000))
  expect desktop.window(editor).rect == Rect(850, 540, 400, 300)
  expect desktop.click(Point(900, 599)) == :title_bar(editor)
  expect desktop.click(Point(900, 600)) == :content(editor)
  expect desktop.begin_drag(Point(900, 600)) is none
  drag_between(edit desktop, Point(999, 599), Point(0, 300))
  expect desktop.window(editor).tile == :left
  desktop.place(editor, Rect(-5000, 5000, 400, 300))
  expect desktop.window(editor).rect == Rect(-250, 540, 400, 300)
}

test "a small title bar lets a window be restored to the very edge" {
  var desktop = Desktop([laptop()], title_bar: TitleBar { height: 10, grip: 10 })
  editor = desktop.open(medium, at: Point(5000, 5000))
  if each(true, false) {
    desktop.tile(editor, :left)
  } else {
    drag_between(edit desktop, Point(995, 595), Point(0, 300))
  }

  expect desktop.window(editor).tile == :left
  desktop.restore(editor)
  expect desktop.window(editor).rect == Rect(990, 590, 400, 300)
}

test "the caller's threshold decides when a drag starts" {
  var desktop = Desktop([laptop()], drag_settings: DragSettings { threshold: 30 })
  editor = desktop.open(medium, at: Point(100, 100))
  drag_between(edit desktop, Point(150, 110), Point(150 + each(-29, 29), 110 + each(-29, 29)))
  expect desktop.window(editor).rect == Rect(100, 100, 400, 300)
  (across, down) = each((30, 0), (-30, 0), (0, 30), (0, -30))
  drag_between(edit desktop, Point(150, 110), Point(150 + across, 110 + down))
  expect desktop.window(editor).rect == Rect(100 + across, 100 + down, 400, 300)
}

test "the caller's edge and corner decide which tile a drop fills, and its preview" {
  var desktop = Desktop([laptop()], drag_settings: DragSettings { edge: 40, corner: 200 })
  editor = desktop.open(medium, at: Point(100, 100))
  (point, tile): (Point, Tile?) =
    each((Point(40, 300), none), (Point(39, 220), :left), (Point(39, 219), :top_left))

  _ = desktop.begin_drag(Point(150, 110))
  desktop.drag_to(point)
  expect desktop.drop_preview() == tile?.rect_in(laptop().work_area)
  desktop.end_drag(point)
  expect desktop.window(editor).tile == tile
}
