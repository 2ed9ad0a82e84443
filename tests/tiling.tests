// Tiling a window by a call or a drop, and getting it back by a restore or a drag.
import winstack { Desktop, Display, Extent, Point, Rect, Tile }
import ../fixtures { docked_laptop, drag_between, laptop, medium, monitor }

test "a window that's been through several tiles is restored exactly, even across two displays" {
  var desktop = docked_laptop()
  earlier = each(Rect(-77, 333, 401, 299), Rect(10, 100, 2900, 400))
  editor = desktop.open(earlier.extent(), at: Point(earlier.x, earlier.y))
  desktop.tile(editor, each(Tile.all))
  desktop.tile(editor, :maximized)
  expect desktop.window(editor).tile == :maximized
  desktop.restore(editor)
  expect desktop.window(editor).rect == earlier and desktop.window(editor).tile is none
}

test "a tiled window keeps its tile when its display goes, and is restored as far as it fits" {
  var desktop = docked_laptop()
  (earlier, restored) = each((medium, medium), (Extent(1500, 580), Extent(1000, 580)))
  editor = desktop.open(earlier, at: Point(1100, 100))
  desktop.tile(editor, :right)
  expect desktop.window(editor).rect == Rect(2000, 0, 1000, 1200)
  desktop.set_displays([laptop()])
  expect desktop.window(editor).rect == Rect(500, 20, 500, 580)
  desktop.restore(editor)
  expect desktop.window(editor).rect.extent() == restored
}

test "a spell on a small display doesn't cost a tiled window its earlier size" {
  var desktop = docked_laptop()
  editor = desktop.open(Extent(1500, 900), at: Point(1100, 100))
  desktop.tile(editor, :right)
  desktop.set_displays([laptop()])
  desktop.set_displays([laptop(), monitor()])
  desktop.restore(editor)
  expect desktop.window(editor).rect == Rect(1100, 100, 1500, 900)
}

test "a window dropped at an edge fills the preview, and is restored to where the drag began" {
  var desktop = docked_laptop()
  editor = desktop.open(medium, at: Point(100, 100))
  _ = desktop.begin_drag(Point(150, 110))
  desktop.drag_to(Point(50, 300))
  expect desktop.drop_preview() is none
  desktop.drag_to(Point(0, 300))
  expect desktop.drop_preview() == Rect(0, 20, 500, 580)
  desktop.end_drag(Point(0, 300))
  expect desktop.window(editor).rect == Rect(0, 20, 500, 580) and desktop.drop_preview() is none
  desktop.restore(editor)
  expect desktop.window(editor).rect == Rect(100, 100, 400, 300)
}

test "a window dragged from tile to tile, by way of a small display, keeps its earlier size" {
  var desktop = docked_laptop()
  editor = desktop.open(Extent(1500, 900), at: Point(1100, 100))
  drag_between(edit desktop, Point(1200, 110), Point(999, 300))
  expect desktop.window(editor).rect == Rect(500, 20, 500, 580)
  drag_between(edit desktop, Point(600, 30), Point(1000, 300))
  expect desktop.window(editor).rect == Rect(1000, 0, 1000, 1200)
  desktop.restore(editor)
  expect desktop.window(editor).rect == Rect(1100, 100, 1500, 900)
}

test "a window that was dropped at another display's edge is restored on that display" {
  var desktop = docked_laptop()
  editor = desktop.open(medium, at: Point(300, 150))
  drag_between(edit desktop, Point(350, 160), Point(2999, 600))
  desktop.restore(editor)
  expect desktop.window(editor).rect == Rect(1800, 450, 400, 300)
}

test "a click on a title bar at the top edge doesn't maximize its window" {
  var desktop = docked_laptop()
  editor = desktop.open(medium, at: Point(100, 20))
  drag_between(edit desktop, Point(200, 22), Point(201, 21))
  expect desktop.window(editor).rect == Rect(100, 20, 400, 300)
}

test "a window can opt out of being tiled at an edge" {
  var desktop = docked_laptop()
  about = desktop.open(medium, at: Point(100, 100), tiles_at_edges: false)
  drag_between(edit desktop, Point(150, 110), Point(0, 300))
  expect desktop.window(about).rect == Rect(-50, 290, 400, 300)
}

test "whether a window tiles at edges is its own choice, and lasts as long as it's open" {
  var desktop = docked_laptop()
  (tiles_at_edges, tile): (Bool, Tile?) = each((true, :left), (false, none))
  editor = desktop.open(medium, tiles_at_edges: not tiles_at_edges)
  find = desktop.open(medium, owner: editor, tiles_at_edges: tiles_at_edges)
  _ = desktop.close(desktop.open(medium))
  desktop.tile(find, :right)
  desktop.restore(find)
  desktop.place(find, Rect(100, 100, 400, 300))
  drag_between(edit desktop, Point(150, 110), Point(250, 210))
  drag_between(edit desktop, Point(250, 210), Point(0, 300))
  expect desktop.window(find).tile == tile
}

test "a tiled window is only pulled out once the pointer passes the threshold" {
  var desktop = docked_laptop()
  editor = desktop.open(medium)
  desktop.tile(editor, :maximized)
  drag_between(edit desktop, Point(750, 40), Point(753, 43))
  expect desktop.window(editor).tile == :maximized
  drag_between(edit desktop, Point(750, 40), Point(750, 44))
  expect desktop.window(editor).rect == Rect(450, 24, 400, 300)
}

test "a window that's pulled out of a tile and across a small display gets its size back" {
  var desktop = docked_laptop()
  editor = desktop.open(Extent(1500, 900), at: Point(1100, 100))
  desktop.tile(editor, :maximized)
  _ = desktop.begin_drag(Point(2000, 10))
  desktop.drag_to(Point(500, 110))
  expect desktop.window(editor).rect == Rect(0, 100, 1000, 580)
  desktop.end_drag(Point(2000, 110))
  expect desktop.window(editor).rect == Rect(1250, 100, 1500, 900)
}

test "a window that's pulled out of a tile isn't shrunk onto a display where it fits" {
  var desktop = docked_laptop()
  editor = desktop.open(Extent(1900, 300), at: Point(1050, 100))
  desktop.tile(editor, :maximized)

  // At full size the laptop shows most of it, but at the laptop's width the monitor would.
  drag_between(edit desktop, Point(2980, 10), Point(1850, 200))
  expect desktop.window(editor).rect == Rect(-31, 190, 1900, 300)
}

test "a window that has to shrink as it's pulled out belongs to the display with most of it" {
  var desktop = Desktop([laptop(), monitor(), Display(3, Rect(-1200, 0, 1200, 600))])
  editor = desktop.open(Extent(1900, 300), at: Point(1050, 100))
  desktop.tile(editor, :maximized)
  drag_between(edit desktop, Point(1020, 10), Point(-850, 200))
  expect desktop.window(editor).rect == Rect(-860, 190, 1000, 300)
  expect desktop.window(editor).display == 3
}

test "a window that was too wide for its display keeps that size if it's pulled back onto it" {
  var desktop = Desktop([laptop(), Display(2, Rect(1000, 0, 800, 600))])
  editor = desktop.open(Extent(1900, 300), at: Point(-400, 100))
  desktop.tile(editor, :maximized)
  drag_between(edit desktop, Point(0, 30), Point(550, 210))
  expect desktop.window(editor).rect == Rect(550, 200, 1900, 300)
}

test "a short window that's pulled out of a tile stays under the pointer" {
  var desktop = docked_laptop()
  ticker = desktop.open(Extent(400, 10))
  desktop.tile(ticker, :maximized)
  drag_between(edit desktop, Point(500, 45), Point(500, 300))
  expect desktop.window(ticker).rect == Rect(300, 291, 400, 10)
}

test "a window that's dropped at any edge and pulled out again has its exact size" {
  var desktop = docked_laptop()
  earlier = each(Extent(401, 299), Extent(1000, 580), Extent(1, 1))
  editor = desktop.open(earlier, at: Point(100, 100))
  edge = each(Point(0, 300), Point(500, 0), Point(999, 599), Point(1000, 0), Point(2999, 600))
  drag_between(edit desktop, Point(100, 100), edge)
  tiled = desktop.window(editor)
  expect tiled.tile is not none
  drag_between(
    edit desktop,
    Point(tiled.rect.x, tiled.rect.y),
    each(Point(200, 200), Point(1500, 500)),
  )
  expect desktop.window(editor).rect.extent() == earlier and desktop.window(editor).tile is none
}
