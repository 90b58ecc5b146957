// Pixels and their places. x counts right from a letter's origin, and y counts up from the row that
// sits on the baseline.

// How far anything that the maker places or sets can be from zero.
pub const max_distance = 999

pub type Coordinate = Int where -max_distance <= it <= max_distance
pub type Distance = Int where 0 <= it <= max_distance

// A place that the maker can draw on.
pub data Pixel { x: Coordinate, y: Coordinate }

// A place that was worked out, and so may be beyond `max_distance`.
pub data Point { x: Int, y: Int }

// All four edges are inside the box.
pub data Bounds { left: Int, right: Int, bottom: Int, top: Int }

// A letter as it's printed. `advance` is how far the pen moves on after it.
pub data Shape { ink: List<Point>, advance: Distance }

// Returns none if that would be beyond `max_distance`.
pub fn Pixel.moved(self, by: Pixel) -> Pixel? {
  Pixel { x: try Coordinate.of(@x + by.x), y: try Coordinate.of(@y + by.y) }
}

pub fn Pixel.point(self) -> Point { Point { x: @x, y: @y } }

pub fn Bounds.width(self) -> Int { @right - @left + 1 }
pub fn Bounds.height(self) -> Int { @top - @bottom + 1 }

// Returns the smallest box around both.
pub fn Bounds.joined(self, other: Bounds) -> Bounds {
  Bounds {
    left: min(@left, other.left),
    right: max(@right, other.right),
    bottom: min(@bottom, other.bottom),
    top: max(@top, other.top),
  }
}

// The points are the pixels, each moved by the same amount.
pub spec fn is_moved_copy(ink: [Point], pixels: Set<Pixel>, dx: Int, dy: Int) -> Bool {
  ink.size == pixels.size
    and every at, pixel in pixels.keys() { ink[at].x == pixel.x + dx and ink[at].y == pixel.y + dy }
}

pub fn points(pixels: Set<Pixel>) -> List<Point> {
  claim is_moved_copy(result, pixels, 0, 0)

  pixels.keys().map(pixel => pixel.point())
}

pub spec fn width_of(box: Bounds) -> Int { box.right - box.left + 1 }
pub spec fn height_of(box: Bounds) -> Int { box.top - box.bottom + 1 }

pub spec fn is_box_of(box: Bounds, ink: [Point]) -> Bool {
  (every point in ink {
    box.left <= point.x <= box.right and box.bottom <= point.y <= box.top
  })
    and (any point in ink { point.x == box.left })
    and (any point in ink { point.x == box.right })
    and (any point in ink { point.y == box.bottom })
    and (any point in ink { point.y == box.top })
}

// Returns the smallest box around the ink, or none if there is no ink.
pub fn bounds(ink: [Point]) -> Bounds? {
  claim if result is some(found) { is_box_of(found, ink) } else { ink.is_empty() }

  first = try ink.first()
  var box = Bounds { left: first.x, right: first.x, bottom: first.y, top: first.y }
  for point in ink {
    box = Bounds {
      left: min(box.left, point.x),
      right: max(box.right, point.x),
      bottom: min(box.bottom, point.y),
      top: max(box.top, point.y),
    }
  }

  box
}

expect bounds([]) is none

expect bounds([Point { x: 2, y: -1 }, Point { x: -3, y: 4 }])
  == Bounds { left: -3, right: 2, bottom: -1, top: 4 }

expect Pixel { x: max_distance, y: 0 }.moved(Pixel { x: 1, y: 0 }) is none
