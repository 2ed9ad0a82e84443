// Where a new window goes, and its layer.
import winstack { Extent, Point, Rect }
import ../fixtures { docked_laptop, laptop, medium }

test "a new window is centered over its owner, or on the active window's display" {
  var desktop = docked_laptop()
  first = desktop.open(medium)
  expect desktop.window(first).rect == Rect(300, 160, 400, 300)
  editor = desktop.open(medium, at: Point(2900, 100))
  dialog = desktop.open(Extent(200, 100), owner: editor)
  expect desktop.window(dialog).rect == Rect(2800, 200, 200, 100)
  mail = desktop.open(medium)
  expect desktop.window(mail).rect == Rect(1800, 450, 400, 300)
}

test "a centered window is centered in the work area, and kept wholly inside it" {
  var desktop = docked_laptop()
  editor = desktop.open(Extent(200, 100), at: Point(100, 20))
  expect desktop.window(desktop.open(medium)).rect == Rect(300, 160, 400, 300)
  expect desktop.window(desktop.open(medium, owner: editor)).rect == Rect(0, 20, 400, 300)
  expect desktop.window(desktop.open(Extent(5000, 5000))).rect == laptop().work_area
}

test "a window reports its layer, or its owner's if that's higher" {
  var desktop = docked_laptop()
  clock = desktop.open(medium, layer: 5)
  alarm = desktop.open(medium, owner: clock, layer: -1)
  menu = desktop.open(medium, owner: alarm, layer: Int.max_value())
  wallpaper = desktop.open(medium, layer: Int.min_value())
  expect desktop.layout().windows.map(window => (window.id, window.layer))
    == [(wallpaper, Int.min_value()), (clock, 5), (alarm, 5), (menu, Int.max_value())]
}
