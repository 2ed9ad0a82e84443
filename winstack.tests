import ./fixtures { docked_laptop, drag_between, laptop, medium, monitor, order }

test "a new window is centered over its owner, or on the active window's display" {
  var desktop = docked_laptop()
  first = desktop.open(medium)
  expect desktop.window(first).rect == Rect(300, 160, 400, 300)
  editor = desktop.open(medium, at: Point(2900, 100))
  dialog = desktop.open(Extent(200, 100), owner: editor)
  expect desktop.window(dialog).rect == Rect(2800, 200, 200, 100)
  mail = desktop.open(medium)
  expect desktop.window(mail).rect == Rect(1800, 450, 400, 300)
}

test "a centered window is centered in the work area, and kept wholly inside it" {
  var desktop = docked_laptop()
  editor = desktop.open(Extent(200, 100), at: Point(100, 20))
  expect desktop.window(desktop.open(medium)).rect == Rect(300, 160, 400, 300)
  expect desktop.window(desktop.open(medium, owner: editor)).rect == Rect(0, 20, 400, 300)
  expect desktop.window(desktop.open(Extent(5000, 5000))).rect == laptop().work_area
}

test "a window reports its layer, or its owner's if that's higher" {
  var desktop = docked_laptop()
  clock = desktop.open(medium, layer: 5)
  alarm = desktop.open(medium, owner: clock, layer: -1)
  menu = desktop.open(medium, owner: alarm, layer: Int.max_value())
  wallpaper = desktop.open(medium, layer: Int.min_value())
  expect desktop.layout().windows.map(window => (window.id, window.layer))
    == [(wallpaper, Int.min_value()), (clock, 5), (alarm, 5), (menu, Int.max_value())]
}

test "a click raises the frontmost window at its point, and says which part it hit" {
  var desktop = docked_laptop()
  editor = desktop.open(medium, at: Point(100, 100))
  mail = desktop.open(medium, at: Point(200, 200))
  expect desktop.click(Point(250, 228)) == :content(mail)
  expect desktop.click(Point(100, 127)) == :title_bar(editor)
  expect desktop.click(Point(250, 228)) == :content(editor)
  expect desktop.click(Point(99, 100)) == :background
  expect order(desktop) == [mail, editor] and desktop.layout().active == editor
}

test "a click on a blocked window goes to its dialog, until that closes" {
  var desktop = docked_laptop()
  editor = desktop.open(medium, at: Point(100, 100))
  save = desktop.open(Extent(100, 80), owner: editor, blocks: :family)
  mail = desktop.open(medium, at: Point(200, 200))
  expect desktop.blocker(editor) == save and desktop.blocker(mail) is none
  expect desktop.click(Point(110, 150)) == :redirected(save)
  expect order(desktop) == [mail, editor, save] and desktop.active() == save
  expect desktop.close(save) == [save]
  expect desktop.click(Point(110, 150)) == :content(editor)
}

test "windows are rescued from an unplugged display, and go back unless they were placed again" {
  var desktop = docked_laptop()
  mail = desktop.open(medium, at: Point(-300, 500))
  editor = desktop.open(Extent(1500, 900), at: Point(1100, 100))
  music = desktop.open(medium, at: Point(1800, 450))
  desktop.set_displays([laptop()])
  expect desktop.window(mail).rect == Rect(-300, 500, 400, 300)
  expect desktop.window(editor).rect == Rect(0, 20, 1000, 580)

  desktop.place(music, Rect(10, 30, 200, 200))
  desktop.set_displays([laptop(), monitor()])
  expect desktop.window(editor).rect == Rect(1100, 100, 1500, 900)
  expect desktop.window(music).rect == Rect(10, 30, 200, 200)
}

test "a rescued window is kept wholly in view when a dock appears, and others stay put" {
  var desktop = docked_laptop()
  mail = desktop.open(medium, at: Point(100, 300))
  music = desktop.open(medium, at: Point(2500, 900))
  desktop.set_displays([laptop()])
  expect desktop.window(music).rect == Rect(600, 300, 400, 300)
  desktop.set_displays([Display(1, laptop().bounds, Rect(0, 20, 1000, 520))])
  expect desktop.window(music).rect == Rect(600, 240, 400, 300)
  expect desktop.window(mail).rect == Rect(100, 300, 400, 300)
}

test "a rescued window still goes back after a restore or a press that changed nothing" {
  var desktop = docked_laptop()
  editor = desktop.open(Extent(1500, 900), at: Point(1100, 100))
  desktop.set_displays([laptop()])
  desktop.restore(editor)
  drag_between(edit desktop, Point(500, 40), Point(501, 41))
  desktop.set_displays([laptop(), monitor()])
  expect desktop.window(editor).rect == Rect(1100, 100, 1500, 900)
}

test "unplugging a display doesn't move the windows on others, even rescued ones" {
  projector = Display(3, Rect(-800, 0, 800, 600))
  var desktop = Desktop([laptop(), monitor(), projector])
  slides = desktop.open(medium, at: Point(-700, 100))
  mail = desktop.open(medium, at: Point(700, 100))
  editor = desktop.open(medium, at: Point(100, 100))
  desktop.tile(editor, :left)
  desktop.set_displays([laptop(), monitor()])
  before = desktop.layout()
  expect before.windows.map(window => (window.id, window.display))
    == [(slides, 1), (mail, 1), (editor, 1)]
  desktop.set_displays([laptop()])
  expect desktop.layout() == before
}

test "a call that's refused changes nothing" {
  var desktop = docked_laptop()
  _ = desktop.open(medium)
  gone = desktop.open(medium)
  _ = desktop.close(gone)
  before = copy desktop
  expect desktop.open(medium, at: each(none, Point(0, 0)), owner: gone) fails UnknownWindow { .. }
  expect desktop.close(gone) fails UnknownWindow { .. }
  expect desktop.activate(gone) fails UnknownWindow { .. }
  expect desktop.place(gone, Rect(0, 0, 9, 9)) fails UnknownWindow { .. }
  expect desktop.tile(gone, :left) fails UnknownWindow { .. }
  expect desktop.restore(gone) fails UnknownWindow { .. }
  expect desktop.set_displays([]) fails :none_given
  expect desktop == before
}

test "a window that's been through several tiles is restored exactly, even across two displays" {
  var desktop = docked_laptop()
  earlier = each(Rect(-77, 333, 401, 299), Rect(10, 100, 2900, 400))
  editor = desktop.open(earlier.extent(), at: Point(earlier.x, earlier.y))
  desktop.tile(editor, each(Tile.all))
  desktop.tile(editor, :maximized)
  expect desktop.window(editor).tile == :maximized
  desktop.restore(editor)
  expect desktop.window(editor).rect == earlier and desktop.window(editor).tile is none
}

test "a tiled window keeps its tile when its display goes, and is restored as far as it fits" {
  var desktop = docked_laptop()
  (earlier, restored) = each((medium, medium), (Extent(1500, 580), Extent(1000, 580)))
  editor = desktop.open(earlier, at: Point(1100, 100))
  desktop.tile(editor, :right)
  expect desktop.window(editor).rect == Rect(2000, 0, 1000, 1200)
  desktop.set_displays([laptop()])
  expect desktop.window(editor).rect == Rect(500, 20, 500, 580)
  desktop.restore(editor)
  expect desktop.window(editor).rect.extent() == restored
}

test "a spell on a small display doesn't cost a tiled window its earlier size" {
  var desktop = docked_laptop()
  editor = desktop.open(Extent(1500, 900), at: Point(1100, 100))
  desktop.tile(editor, :right)
  desktop.set_displays([laptop()])
  desktop.set_displays([laptop(), monitor()])
  desktop.restore(editor)
  expect desktop.window(editor).rect == Rect(1100, 100, 1500, 900)
}

test "a dragged window follows the pointer, and stays where it's dropped" {
  var desktop = docked_laptop()
  editor = desktop.open(medium, at: Point(100, 100))
  _mail = desktop.open(medium, at: Point(300, 50))
  expect desktop.begin_drag(each(Point(5, 5), Point(150, 128), Point(350, 110))) is none
  expect desktop.begin_drag(Point(150, 110)) == editor
  expect desktop.active() == editor
  desktop.drag_to(Point(500, 5))
  expect desktop.window(editor).rect == Rect(450, 20, 400, 300)
  desktop.drag_to(Point(151, 110))
  expect desktop.window(editor).rect == Rect(101, 100, 400, 300)
  desktop.end_drag(Point(1550, 810))
  desktop.drag_to(Point(200, 200))
  expect desktop.window(editor).rect == Rect(1500, 800, 400, 300)
  expect desktop.window(editor).display == monitor().id
}

test "a tiled window is only pulled out once the pointer passes the threshold" {
  var desktop = docked_laptop()
  editor = desktop.open(medium)
  desktop.tile(editor, :maximized)
  drag_between(edit desktop, Point(750, 40), Point(753, 43))
  expect desktop.window(editor).tile == :maximized
  drag_between(edit desktop, Point(750, 40), Point(750, 44))
  expect desktop.window(editor).rect == Rect(450, 24, 400, 300)
}

test "a window that's pulled out of a tile and across a small display gets its size back" {
  var desktop = docked_laptop()
  editor = desktop.open(Extent(1500, 900), at: Point(1100, 100))
  desktop.tile(editor, :maximized)
  _ = desktop.begin_drag(Point(2000, 10))
  desktop.drag_to(Point(500, 110))
  expect desktop.window(editor).rect == Rect(0, 100, 1000, 580)
  desktop.end_drag(Point(2000, 110))
  expect desktop.window(editor).rect == Rect(1250, 100, 1500, 900)
}

test "a window that's pulled out of a tile isn't shrunk onto a display where it fits" {
  var desktop = docked_laptop()
  editor = desktop.open(Extent(1900, 300), at: Point(1050, 100))
  desktop.tile(editor, :maximized)

  // At full size the laptop shows most of it, but at the laptop's width the monitor would.
  drag_between(edit desktop, Point(2980, 10), Point(1850, 200))
  expect desktop.window(editor).rect == Rect(-31, 190, 1900, 300)
}

test "a window that has to shrink as it's pulled out belongs to the display with most of it" {
  var desktop = Desktop([laptop(), monitor(), Display(3, Rect(-1200, 0, 1200, 600))])
  editor = desktop.open(Extent(1900, 300), at: Point(1050, 100))
  desktop.tile(editor, :maximized)
  drag_between(edit desktop, Point(1020, 10), Point(-850, 200))
  expect desktop.window(editor).rect == Rect(-860, 190, 1000, 300)
  expect desktop.window(editor).display == 3
}

test "a window that was too wide for its display keeps that size if it's pulled back onto it" {
  var desktop = Desktop([laptop(), Display(2, Rect(1000, 0, 800, 600))])
  editor = desktop.open(Extent(1900, 300), at: Point(-400, 100))
  desktop.tile(editor, :maximized)
  drag_between(edit desktop, Point(0, 30), Point(550, 210))
  expect desktop.window(editor).rect == Rect(550, 200, 1900, 300)
}

test "a short window that's pulled out of a tile stays under the pointer" {
  var desktop = docked_laptop()
  ticker = desktop.open(Extent(400, 10))
  desktop.tile(ticker, :maximized)
  drag_between(edit desktop, Point(500, 45), Point(500, 300))
  expect desktop.window(ticker).rect == Rect(300, 291, 400, 10)
}

test "a dragged window follows the pointer over a panel, but not off the displays" {
  var desktop = Desktop([Display(1, Rect(0, 0, 1000, 600), Rect(60, 0, 940, 600))])
  editor = desktop.open(medium, at: Point(100, 100))
  _ = desktop.begin_drag(Point(150, 110))
  desktop.drag_to(Point(10, 310))
  expect desktop.window(editor).rect == Rect(-40, 300, 400, 300)
  desktop.drag_to(Point(-500, 310))
  expect desktop.window(editor).rect == Rect(-50, 300, 400, 300)
}

test "a drag is undone if it's canceled, or if the displays really change" {
  var desktop = docked_laptop()
  editor = desktop.open(medium)
  desktop.tile(editor, :left)
  before = desktop.layout()
  _ = desktop.begin_drag(Point(100, 30))
  desktop.drag_to(Point(1500, 300))
  desktop.set_displays([laptop(), monitor()])
  expect desktop.window(editor).tile is none
  if each(true, false) { desktop.cancel_drag() } else { desktop.set_displays([laptop()]) }
  desktop.end_drag(Point(500, 300))
  expect desktop.layout() == before
}

test "a drag ends if its window is closed" {
  var desktop = docked_laptop()
  editor = desktop.open(medium)
  find = desktop.open(medium, at: Point(100, 100), owner: editor)
  expect desktop.begin_drag(Point(150, 110)) == find
  _ = desktop.close(editor)
  desktop.end_drag(Point(500, 300))
  expect desktop.layout() == Layout { windows: [], active: none }
}

type Change = place | tile | restore | close

fn Desktop.apply(edit self, change: Change, id: WindowId) {
  match change {
    :place => @place(id, Rect(1200, 700, 200, 200))
    :tile => @tile(id, :right)
    :restore => @restore(id)
    :close => _ = @close(id)
  }
}

test "a drag goes on while other windows open, close or move" {
  var desktop = docked_laptop()
  mail = desktop.open(medium, at: Point(1500, 100))
  desktop.tile(mail, :left)
  editor = desktop.open(medium, at: Point(100, 100))
  _ = desktop.begin_drag(Point(150, 110))
  desktop.drag_to(Point(250, 210))
  (change, rect): (Change, Rect?) = each(
    (:place, Rect(1200, 700, 200, 200)),
    (:tile, Rect(2000, 0, 1000, 1200)),
    (:restore, Rect(1500, 100, 400, 300)),
    (:close, none),
  )

  desktop.apply(change, mail)
  expect desktop.layout().windows.first_where(window => window.id == mail)?.rect == rect
  _ = desktop.activate(desktop.open(medium))
  expect desktop.dragged() == editor and desktop.window(editor).rect == Rect(200, 200, 400, 300)
  desktop.end_drag(Point(350, 310))
  expect desktop.dragged() is none and desktop.window(editor).rect == Rect(300, 300, 400, 300)
}

test "placing, tiling, restoring or closing the dragged window cancels its drag" {
  var desktop = docked_laptop()
  editor = desktop.open(medium, at: Point(100, 100))
  _ = desktop.begin_drag(Point(150, 110))
  desktop.drag_to(Point(1550, 210))

  // The tile is on the monitor, since that's where the window shows as it's carried.
  (change, rect): (Change, Rect?) = each(
    (:place, Rect(1200, 700, 200, 200)),
    (:tile, Rect(2000, 0, 1000, 1200)),
    (:restore, Rect(100, 100, 400, 300)),
    (:close, none),
  )

  desktop.apply(change, editor)
  expect desktop.dragged() is none
  desktop.end_drag(Point(350, 310))
  expect desktop.layout().windows.first()?.rect == rect
}

test "a new press cancels the drag under way, even if it misses every title bar" {
  var desktop = docked_laptop()
  mail = desktop.open(medium, at: Point(1500, 100))
  editor = desktop.open(medium, at: Point(100, 100))
  _ = desktop.begin_drag(Point(150, 110))
  desktop.drag_to(Point(650, 210))

  // The third is on the editor's title bar as it's carried, which goes back before the press lands.
  (point, grabbed): (Point, WindowId?) = each(
    (Point(5, 5), none),
    (Point(1600, 300), none),
    (Point(650, 210), none),
    (Point(1600, 110), mail),
  )

  expect desktop.begin_drag(point) == grabbed and desktop.dragged() == grabbed
  expect desktop.active() == (grabbed else editor)
  desktop.end_drag(Point(350, 310))
  expect desktop.window(editor).rect == Rect(100, 100, 400, 300)
}

test "a window dropped at an edge fills the preview, and is restored to where the drag began" {
  var desktop = docked_laptop()
  editor = desktop.open(medium, at: Point(100, 100))
  _ = desktop.begin_drag(Point(150, 110))
  desktop.drag_to(Point(50, 300))
  expect desktop.drop_preview() is none
  desktop.drag_to(Point(0, 300))
  expect desktop.drop_preview() == Rect(0, 20, 500, 580)
  desktop.end_drag(Point(0, 300))
  expect desktop.window(editor).rect == Rect(0, 20, 500, 580) and desktop.drop_preview() is none
  desktop.restore(editor)
  expect desktop.window(editor).rect == Rect(100, 100, 400, 300)
}

test "a window dragged from tile to tile, by way of a small display, keeps its earlier size" {
  var desktop = docked_laptop()
  editor = desktop.open(Extent(1500, 900), at: Point(1100, 100))
  drag_between(edit desktop, Point(1200, 110), Point(999, 300))
  expect desktop.window(editor).rect == Rect(500, 20, 500, 580)
  drag_between(edit desktop, Point(600, 30), Point(1000, 300))
  expect desktop.window(editor).rect == Rect(1000, 0, 1000, 1200)
  desktop.restore(editor)
  expect desktop.window(editor).rect == Rect(1100, 100, 1500, 900)
}

test "a window that was dropped at another display's edge is restored on that display" {
  var desktop = docked_laptop()
  editor = desktop.open(medium, at: Point(300, 150))
  drag_between(edit desktop, Point(350, 160), Point(2999, 600))
  desktop.restore(editor)
  expect desktop.window(editor).rect == Rect(1800, 450, 400, 300)
}

test "a window that's dropped at any edge and pulled out again has its exact size" {
  var desktop = docked_laptop()
  earlier = each(Extent(401, 299), Extent(1000, 580), Extent(1, 1))
  editor = desktop.open(earlier, at: Point(100, 100))
  edge = each(Point(0, 300), Point(500, 0), Point(999, 599), Point(1000, 0), Point(2999, 600))
  drag_between(edit desktop, Point(100, 100), edge)
  tiled = desktop.window(editor)
  expect tiled.tile is not none
  drag_between(
    edit desktop,
    Point(tiled.rect.x, tiled.rect.y),
    each(Point(200, 200), Point(1500, 500)),
  )
  expect desktop.window(editor).rect.extent() == earlier and desktop.window(editor).tile is none
}

test "a click on a title bar at the top edge doesn't maximize its window" {
  var desktop = docked_laptop()
  editor = desktop.open(medium, at: Point(100, 20))
  drag_between(edit desktop, Point(200, 22), Point(201, 21))
  expect desktop.window(editor).rect == Rect(100, 20, 400, 300)
}

test "a window can opt out of being tiled at an edge" {
  var desktop = docked_laptop()
  about = desktop.open(medium, at: Point(100, 100), tiles_at_edges: false)
  drag_between(edit desktop, Point(150, 110), Point(0, 300))
  expect desktop.window(about).rect == Rect(-50, 290, 400, 300)
}

test "whether a window tiles at edges is its own choice, and lasts as long as it's open" {
  var desktop = docked_laptop()
  (tiles_at_edges, tile): (Bool, Tile?) = each((true, :left), (false, none))
  editor = desktop.open(medium, tiles_at_edges: not tiles_at_edges)
  find = desktop.open(medium, owner: editor, tiles_at_edges: tiles_at_edges)
  _ = desktop.close(desktop.open(medium))
  desktop.tile(find, :right)
  desktop.restore(find)
  desktop.place(find, Rect(100, 100, 400, 300))
  drag_between(edit desktop, Point(150, 110), Point(250, 210))
  drag_between(edit desktop, Point(250, 210), Point(0, 300))
  expect desktop.window(find).tile == tile
}

test "a blocked window that hides its dialog can be dragged off it" {
  var desktop = docked_laptop()
  clock = desktop.open(medium, layer: 1)
  sign_in = desktop.open(Extent(200, 100), blocks: :everything)
  expect desktop.window_at(Point(500, 300))?.id == clock
  drag_between(edit desktop, Point(310, 170), Point(610, 170))
  expect desktop.window_at(Point(500, 300))?.id == sign_in and desktop.active() == sign_in
}

test "the caller's title bar decides what can be grabbed, and what has to stay in reach" {
  var desktop = Desktop([laptop()], title_bar: TitleBar { height: 60, grip: 150 })
  editor = desktop.open(medium, at: Point(5000, 5000))
  expect desktop.window(editor).rect == Rect(850, 540, 400, 300)
  expect desktop.click(Point(900, 599)) == :title_bar(editor)
  expect desktop.click(Point(900, 600)) == :content(editor)
  expect desktop.begin_drag(Point(900, 600)) is none
  drag_between(edit desktop, Point(999, 599), Point(0, 300))
  expect desktop.window(editor).tile == :left
  desktop.place(editor, Rect(-5000, 5000, 400, 300))
  expect desktop.window(editor).rect == Rect(-250, 540, 400, 300)
}

test "a small title bar lets a window be restored to the very edge" {
  var desktop = Desktop([laptop()], title_bar: TitleBar { height: 10, grip: 10 })
  editor = desktop.open(medium, at: Point(5000, 5000))
  if each(true, false) {
    desktop.tile(editor, :left)
  } else {
    drag_between(edit desktop, Point(995, 595), Point(0, 300))
  }

  expect desktop.window(editor).tile == :left
  desktop.restore(editor)
  expect desktop.window(editor).rect == Rect(990, 590, 400, 300)
}

test "the caller's threshold decides when a drag starts" {
  var desktop = Desktop([laptop()], drag_settings: DragSettings { threshold: 30 })
  editor = desktop.open(medium, at: Point(100, 100))
  drag_between(edit desktop, Point(150, 110), Point(150 + each(-29, 29), 110 + each(-29, 29)))
  expect desktop.window(editor).rect == Rect(100, 100, 400, 300)
  (across, down) = each((30, 0), (-30, 0), (0, 30), (0, -30))
  drag_between(edit desktop, Point(150, 110), Point(150 + across, 110 + down))
  expect desktop.window(editor).rect == Rect(100 + across, 100 + down, 400, 300)
}

test "the caller's edge and corner decide which tile a drop fills, and its preview" {
  var desktop = Desktop([laptop()], drag_settings: DragSettings { edge: 40, corner: 200 })
  editor = desktop.open(medium, at: Point(100, 100))
  (point, tile): (Point, Tile?) =
    each((Point(40, 300), none), (Point(39, 220), :left), (Point(39, 219), :top_left))

  _ = desktop.begin_drag(Point(150, 110))
  desktop.drag_to(point)
  expect desktop.drop_preview() == tile?.rect_in(laptop().work_area)
  desktop.end_drag(point)
  expect desktop.window(editor).tile == tile
}
