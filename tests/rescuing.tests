// What becomes of windows as displays are unplugged and come back.
import winstack { Desktop, Display, Extent, Point, Rect }
import ../fixtures {
  corner, docked_laptop, drag_between, laptop, medium, monitor, primary, secondary, small,
}

test "windows are rescued from an unplugged display, and go back unless they were placed again" {
  var desktop = docked_laptop()
  mail = desktop.open(medium, at: Point(-300, 500))
  editor = desktop.open(Extent(1500, 900), at: Point(1100, 100))
  music = desktop.open(medium, at: Point(1800, 450))
  desktop.set_displays([laptop()])
  expect desktop.window(mail).rect == Rect(-300, 500, 400, 300)
  expect desktop.window(editor).rect == Rect(0, 20, 1000, 580)

  desktop.place(music, Rect(10, 30, 200, 200))
  desktop.set_displays([laptop(), monitor()])
  expect desktop.window(editor).rect == Rect(1100, 100, 1500, 900)
  expect desktop.window(music).rect == Rect(10, 30, 200, 200)
}

test "a rescued window is kept wholly in view when a dock appears, and others stay put" {
  var desktop = docked_laptop()
  mail = desktop.open(medium, at: Point(100, 300))
  music = desktop.open(medium, at: Point(2500, 900))
  desktop.set_displays([laptop()])
  expect desktop.window(music).rect == Rect(600, 300, 400, 300)
  desktop.set_displays([Display(1, laptop().bounds, Rect(0, 20, 1000, 520))])
  expect desktop.window(music).rect == Rect(600, 240, 400, 300)
  expect desktop.window(mail).rect == Rect(100, 300, 400, 300)
}

test "a rescued window still goes back after a restore or a press that changed nothing" {
  var desktop = docked_laptop()
  editor = desktop.open(Extent(1500, 900), at: Point(1100, 100))
  desktop.set_displays([laptop()])
  desktop.restore(editor)
  drag_between(edit desktop, Point(500, 40), Point(501, 41))
  desktop.set_displays([laptop(), monitor()])
  expect desktop.window(editor).rect == Rect(1100, 100, 1500, 900)
}

test "unplugging a display doesn't move the windows on others, even rescued ones" {
  projector = Display(3, Rect(-800, 0, 800, 600))
  var desktop = Desktop([laptop(), monitor(), projector])
  slides = desktop.open(medium, at: Point(-700, 100))
  mail = desktop.open(medium, at: Point(700, 100))
  editor = desktop.open(medium, at: Point(100, 100))
  desktop.tile(editor, :left)
  desktop.set_displays([laptop(), monitor()])
  before = desktop.layout()
  expect before.windows.map(window => (window.id, window.display))
    == [(slides, 1), (mail, 1), (editor, 1)]
  desktop.set_displays([laptop()])
  expect desktop.layout() == before
}

test "a dialog that opens over a rescued window stays when that window goes back" {
  var desktop = Desktop([primary(), secondary()])
  a = desktop.open(medium, at: Point(1400, 300))
  desktop.set_displays([primary()])
  expect corner(desktop, a) == (112, 141)
  d = desktop.open(small, owner: a, blocks: :family)
  expect corner(desktop, d) == (212, 241)
  desktop.set_displays([primary(), secondary()])
  expect corner(desktop, a) == (1400, 300)
  expect corner(desktop, d) == (212, 241) and desktop.window(d).display == 1
  expect desktop.click(Point(1450, 500)) == :redirected(d)
}
