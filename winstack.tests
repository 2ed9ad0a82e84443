// This test compares whole desktops, which a caller can't. The rest are in tests/, by subject.
import ./fixtures { docked_laptop, medium }

test "a call that's refused changes nothing" {
  var desktop = docked_laptop()
  _ = desktop.open(medium)
  gone = desktop.open(medium)
  _ = desktop.close(gone)
  before = copy desktop
  expect desktop.open(medium, at: each(none, Point(0, 0)), owner: gone) fails UnknownWindow { .. }
  expect desktop.close(gone) fails UnknownWindow { .. }
  expect desktop.activate(gone) fails UnknownWindow { .. }
  expect desktop.place(gone, Rect(0, 0, 9, 9)) fails UnknownWindow { .. }
  expect desktop.tile(gone, :left) fails UnknownWindow { .. }
  expect desktop.restore(gone) fails UnknownWindow { .. }
  expect desktop.set_displays([]) fails :none_given
  expect desktop == before
}
