// The parts of a work area that a window can fill.
import ./geometry { Area, Length, Rect }

// The part of one axis that a tile takes.
type Share = first_half | second_half | whole

pub type Tile = maximized | left | right | top_left | top_right | bottom_left | bottom_right

// A tile's share across, and then down.
table shares(tile: Tile) -> (Share, Share) {
  :maximized    => (:whole, :whole)
  :left         => (:first_half, :whole)
  :right        => (:second_half, :whole)
  :top_left     => (:first_half, :first_half)
  :top_right    => (:second_half, :first_half)
  :bottom_left  => (:first_half, :second_half)
  :bottom_right => (:second_half, :second_half)
}

pub fn Tile.rect_in(self, area: Area) -> Rect {
  claim area.contains(result)

  (across, down) = shares(self)
  (left, width) = across.span(area.width)
  (top, height) = down.span(area.height)
  Rect(area.x + left, area.y + top, width, height)
}

// Returns an offset and a length. The second half gets an odd pixel, and both share a lone one.
fn Share.span(self, total: Length) -> (Int, Length) {
  half = total / 2
  match self {
    :first_half => (0, max(half, 1))
    :second_half => (half, total - half)
    :whole => (0, total)
  }
}
