const area = Rect(10, 20, 101, 51)

expect Tile.maximized.rect_in(area) == area
expect Tile.left.rect_in(area) == Rect(10, 20, 50, 51)
expect Tile.right.rect_in(area) == Rect(60, 20, 51, 51)
expect Tile.top_left.rect_in(area) == Rect(10, 20, 50, 25)
expect Tile.top_right.rect_in(area) == Rect(60, 20, 51, 25)
expect Tile.bottom_left.rect_in(area) == Rect(10, 45, 50, 26)
expect Tile.bottom_right.rect_in(area) == Rect(60, 45, 51, 26)

test "every tile of a single pixel is that pixel" {
  expect each(Tile.all).rect_in(Rect(5, 5, 1, 1)) == Rect(5, 5, 1, 1)
}
