import ./fixtures { docked_laptop, drag_between, laptop, medium, monitor, order }

test "a new window is centered over its owner, or on the active window's display" {
  var desktop = docked_laptop()
  first = desktop.open(medium)
  expect desktop.window(first).rect == Rect(300, 160, 400, 300)
  editor = desktop.open(medium, at: Point(2900, 100))
  dialog = desktop.open(Extent(200, 100), owner: editor)
  expect desktop.window(dialog).rect == Rect(2800, 200, 200, 100)
  mail = desktop.open(medium)
  expect desktop.window(mail).rect == Rect(1800, 450, 400, 300)
}

test "a centered window is centered in the work area, and kept wholly inside it" {
  var desktop = docked_laptop()
  editor = desktop.open(Extent(200, 100), at: Point(100, 20))
  expect desktop.window(desktop.open(medium)).rect == Rect(300, 160, 400, 300)
  expect desktop.window(desktop.open(medium, owner: editor)).rect == Rect(0, 20, 400, 300)
  expect desktop.window(desktop.open(Extent(5000, 5000))).rect == laptop().work_area
}

test "a window reports its layer, or its owner's if that's higher" {
  var desktop = docked_laptop()
  clock = desktop.open(medium, layer: 5)
  alarm = desktop.open(medium, owner: clock, layer: -1)
  menu = desktop.open(medium, owner: alarm, layer: Int.max_value())
  wallpaper = desktop.open(medium, layer: Int.min_value())
  expect desktop.layout().windows.map(window => (window.id, window.layer))
    == [(wallpaper, Int.min_value()), (clock, 5), (alarm, 5), (menu, Int.max_value())]
}

test "a click raises the frontmost window at its point, and says which part it hit" {
  var desktop = docked_laptop()
  editor = desktop.open(medium, at: Point(100, 100))
  mail = desktop.open(medium, at: Point(200, 200))
  expect desktop.click(Point(250, 228)) == :content(mail)
  expect desktop.click(Point(100, 127)) == :title_bar(editor)
  expect desktop.click(Point(250, 228)) == :content(editor)
  expect desktop.click(Point(99, 100)) == :background
  expect order(desktop) == [mail, editor] and desktop.layout().active == editor
}

test "a click on a blocked window goes to its dialog, until that closes" {
  var desktop = docked_laptop()
  editor = desktop.open(medium, at: Point(100, 100))
  save = desktop.open(Extent(100, 80), owner: editor, blocks: :family)
  mail = desktop.open(medium, at: Point(200, 200))
  expect desktop.blocker(editor) == save and desktop.blocker(mail) is none
  expect desktop.click(Point(110, 150)) == :redirected(save)
  expect order(desktop) == [mail, editor, save] and desktop.active() == save
  expect desktop.close(save) == [save]
  expect desktop.click(Point(110, 150)) == :content(editor)
}

test "windows are rescued from an unplugged display, and go back unless they were placed again" {
  var desktop = docked_laptop()
  mail = desktop.open(medium, at: Point(-300, 500))
  editor = desktop.open(Extent(1500, 900), at: Point(1100, 100))
  music = desktop.open(medium, at: Point(1800, 450))
  desktop.set_displays([laptop()])
  expect desktop.window(mail).rect == Rect(-300, 500, 400, 300)
  expect desktop.window(editor).rect == Rect(0, 20, 1000, 580)

  desktop.place(music, Rect(10, 30, 200, 200))
  desktop.set_displays([laptop(), monitor()])
  expect desktop.window(editor).rect == Rect(1100, 100, 1500, 900)
  expect desktop.window(music).rect == Rect(10, 30, 200, 200)
}

test "a rescued window is kept wholly in view when a dock appears, and others stay put" {
  var desktop = docked_laptop()
  mail = desktop.open(medium, at: Point(100, 300))
  music = desktop.open(medium, at: Point(2500, 900))
  desktop.set_displays([laptop()])
  expect desktop.window(music).rect == Rect(600, 300, 400, 300)
  desktop.set_displays([Display(1, laptop().bounds, Rect(0, 20, 1000, 520))])
  expect desktop.window(music).rect == Rect(600, 240, 400, 300)
  expect desktop.window(mail).rect == Rect(100, 300, 400, 300)
}

test "a rescued window still goes back after a restore or a press that changed nothing" {
  var desktop = docked_laptop()
  editor = desktop.open(Extent(1500, 900), at: Point(1100, 100))
  desktop.set_displays([laptop()])
  desktop.restore(editor)
  drag_between(edit desktop, Point(500, 40), Point(501, 41))
  desktop.set_displays([laptop(), monitor()])
  expect desktop.window(editor).rect == Rect(1100, 100, 1500, 900)
}

test "unplugging a display doesn't move the windows on others, even rescued ones" {
  projector = Display(3, Rect(-800, 0, 800, 600))
  var desktop = Desktop([laptop(), monitor(), projector])
  slides = desktop.open(medium, at: Point(-700, 100))
  mail = desktop.open(medium, at: Point(700, 100))
  editor = desktop.open(medium, at: Point(100, 100))
  desktop.tile(editor, :left)
  desktop.set_displays([laptop(), monitor()])
  before = desktop.layout()
  expect before.windows.map(window => (window.id, window.display))
    == [(slides, 1), (mail, 1), (editor, 1)]
  desktop.set_displays([laptop()])
  expect desktop.layout() == before
}

test "a call that's refused changes nothing" {
  var desktop = docked_laptop()
  _ = desktop.open(medium)
  gone = desktop.open(medium)
  _ = desktop.close(gone)
  before = copy desktop
  expect desktop.open(medium, at: each(none, Point(0, 0)), owner: gone) fails UnknownWindow { .. }
  expect desktop.close(gone) fails UnknownWindow { .. }
  expect desktop.activate(gone) fails UnknownWindow { .. }
  expect desktop.place(gone, Rect(0, 0, 9, 9)) fails UnknownWindow { .. }
  expect desktop.tile(gone, :left) fails UnknownWindow { .. }
  expect desktop.restore(gone) fails UnknownWindow { .. }
  expect desktop.set_displays([]) fails :none_given
  expect desktop == before
}

test "the caller's title bar decides what can be grabbed, and what has to stay in reach" {
  var desktop = Desktop([laptop()], title_bar: TitleBar { height: 60, grip: 150 })
  editor = desktop.open(medium, at: Point(5000, 5000))
  expect desktop.window(editor).rect == Rect(850, 540, 400, 300)
  expect desktop.click(Point(900, 599)) == :title_bar(editor)
  expect desktop.click(Point(900, 600)) == :content(editor)
  expect desktop.begin_drag(Point(900, 600)) is none
  drag_between(edit desktop, Point(999, 599), Point(0, 300))
  expect desktop.window(editor).tile == :left
  desktop.place(editor, Rect(-5000, 5000, 400, 300))
  expect desktop.window(editor).rect == Rect(-250, 540, 400, 300)
}

test "a small title bar lets a window be restored to the very edge" {
  var desktop = Desktop([laptop()], title_bar: TitleBar { height: 10, grip: 10 })
  editor = desktop.open(medium, at: Point(5000, 5000))
  if each(true, false) {
    desktop.tile(editor, :left)
  } else {
    drag_between(edit desktop, Point(995, 595), Point(0, 300))
  }

  expect desktop.window(editor).tile == :left
  desktop.restore(editor)
  expect desktop.window(editor).rect == Rect(990, 590, 400, 300)
}

test "the caller's threshold decides when a drag starts" {
  var desktop = Desktop([laptop()], drag_settings: DragSettings { threshold: 30 })
  editor = desktop.open(medium, at: Point(100, 100))
  drag_between(edit desktop, Point(150, 110), Point(150 + each(-29, 29), 110 + each(-29, 29)))
  expect desktop.window(editor).rect == Rect(100, 100, 400, 300)
  (across, down) = each((30, 0), (-30, 0), (0, 30), (0, -30))
  drag_between(edit desktop, Point(150, 110), Point(150 + across, 110 + down))
  expect desktop.window(editor).rect == Rect(100 + across, 100 + down, 400, 300)
}

test "the caller's edge and corner decide which tile a drop fills, and its preview" {
  var desktop = Desktop([laptop()], drag_settings: DragSettings { edge: 40, corner: 200 })
  editor = desktop.open(medium, at: Point(100, 100))
  (point, tile): (Point, Tile?) =
    each((Point(40, 300), none), (Point(39, 220), :left), (Point(39, 219), :top_left))

  _ = desktop.begin_drag(Point(150, 110))
  desktop.drag_to(point)
  expect desktop.drop_preview() == tile?.rect_in(laptop().work_area)
  desktop.end_drag(point)
  expect desktop.window(editor).tile == tile
}
