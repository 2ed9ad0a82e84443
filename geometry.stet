// Points and rectangles, in pixels. All displays share one plane, where y grows downward.

// Window systems hold a coordinate in 32 bits. Displays and lengths get half of that range each, so
// a window that hangs off a display still has a position that fits.
const half_range = 1 << 30

pub type Coordinate = Int where -2 * half_range <= it < 2 * half_range
pub type Length = Int where 1 <= it <= half_range

// A coordinate that's been shifted by the distance between two others.
pub type FarCoordinate = Int where -6 * half_range <= it < 6 * half_range

pub data Point { x: Coordinate, y: Coordinate }
pub data Extent { width: Length, height: Length }
pub data Rect { x: Coordinate, y: Coordinate, width: Length, height: Length }

// A rectangle that a display can have.
pub type Area = Rect where it.is_area()

pub fn Point.new(x: Coordinate, y: Coordinate) -> Point { Point { x, y } }

pub fn Extent.new(width: Length, height: Length) -> Extent { Extent { width, height } }

pub fn Rect.new(x: Coordinate, y: Coordinate, width: Length, height: Length) -> Rect {
  Rect { x, y, width, height }
}

pub fn Rect.extent(self) -> Extent { Extent(@width, @height) }

// The first column past the rectangle.
pub fn Rect.right(self) -> Int { @x + @width }

// The first row past the rectangle.
pub fn Rect.bottom(self) -> Int { @y + @height }

pub fn Rect.has(self, point: Point) -> Bool {
  claim result == (0 <= point.x - @x < @width and 0 <= point.y - @y < @height)

  @x <= point.x < @right() and @y <= point.y < @bottom()
}

pub fn Rect.contains(self, inner: Rect) -> Bool {
  claim result
    == (0 <= inner.x - @x <= @width - inner.width and 0 <= inner.y - @y <= @height - inner.height)

  @x <= inner.x and inner.right() <= @right() and @y <= inner.y and inner.bottom() <= @bottom()
}

// Whether it's no wider and no taller than the other, wherever the two are.
pub fn Rect.fits(self, other: Rect) -> Bool {
  claim result == other.contains(Rect { ..self, x: other.x, y: other.y })

  @width <= other.width and @height <= other.height
}

// The number of pixels that are in both rectangles.
internal fn Rect.overlap(self, other: Rect) -> Int {
  width = min(@right(), other.right()) - max(@x, other.x)
  height = min(@bottom(), other.bottom()) - max(@y, other.y)
  if width > 0 and height > 0 { width * height } else { 0 }
}

internal fn Rect.nearest_to(self, point: Point) -> Point {
  claim @has(result) and (not @has(point) or result == point)

  Point(point.x.clamp(@x, @right() - 1), point.y.clamp(@y, @bottom() - 1))
}

// The steps across plus the steps down from the point to the rectangle's nearest pixel.
internal fn Rect.distance_to(self, point: Point) -> Int {
  nearest = @nearest_to(point)
  (point.x - nearest.x).abs() + (point.y - nearest.y).abs()
}

// Returns the top left corner of a rectangle of this size that's centered over this one.
internal fn Rect.corner_to_center(self, extent: Extent) -> (FarCoordinate, FarCoordinate) {
  (@x + (@width - extent.width) / 2, @y + (@height - extent.height) / 2)
}

internal fn Rect.is_area(self) -> Bool {
  -half_range <= @x and @right() <= half_range and -half_range <= @y and @bottom() <= half_range
}

// Returns the rectangle in the area that's nearest to the one asked for. It only shrinks along an
// axis on which it wouldn't fit.
pub fn fit_inside(area: Area, x: Int, y: Int, extent: Extent) -> Rect {
  claim area.contains(result)
  claim result.width == min(extent.width, area.width)
  claim result.height == min(extent.height, area.height)

  width = min(extent.width, area.width)
  height = min(extent.height, area.height)
  Rect(
    x.clamp(area.x, area.right() - width),
    y.clamp(area.y, area.bottom() - height),
    width,
    height,
  )
}
