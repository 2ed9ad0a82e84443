// Compares generated presses with a twin that only gets the click.
import winstack { Blocks, Desktop, Extent, Point, WindowId }
import ../../fixtures { primary }

type Notch = Int where 0 <= it <= 2
type Layer = Int where 0 <= it <= 1

// A u8 picks the owner, from the windows that are already open.
data Opening { owner: u8?, column: Notch, row: Notch, layer: Layer, blocks: Blocks }

fn notch(column: Notch, row: Notch) -> Point { Point(column * 30, row * 30) }

fn open_next(edit desktop: Desktop, edit ids: List<WindowId>, opening: Opening) {
  Opening { owner, column, row, layer, blocks } = opening
  parent = if ids.is_empty() { none } else { owner.map(pick => ids[Int(pick) % ids.size]) }
  ids.push(desktop.open(Extent(90, 90), notch(column, row), parent, layer, blocks))
}

fn expect_press_is_a_click(take desktop: Desktop, point: Point) {
  seen = desktop.window_at(point)
  var twin = copy desktop
  dragged = desktop.begin_drag(point)
  answer = desktop.click(point)
  if answer is :title_bar(id) | :content(id) { expect id == seen?.id }
  expect answer == twin.click(point)
  expect desktop.layout() == twin.layout() and desktop.families() == twin.families()
  expect dragged == if seen?.rect.y == point.y { seen?.id } else { none }
  expect desktop.dragged() == dragged
}

test "a press answers, activates and raises as its click alone would" (
  before: [Opening; 3],
  meanwhile: [Opening; 2],
  is_alerted: Bool,
) {
  var desktop = Desktop([primary()]), ids = List<WindowId>()
  for opening in before { open_next(edit desktop, edit ids, opening) }

  // While another family's alert has the input, a dialog isn't kept in front of new windows.
  other = desktop.open(Extent(90, 90), at: Point(500, 500))
  alert = desktop.open(
    Extent(9, 9),
    owner: other,
    blocks: if is_alerted { :everything } else { :nothing },
  )
  for opening in meanwhile { open_next(edit desktop, edit ids, opening) }
  _ = desktop.close(alert)

  for column in 0..=2 {
    for row in 0..=2 { expect_press_is_a_click(desktop, notch(column, row)) }
  }
}
