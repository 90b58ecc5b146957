// Suggests an adjustment for a pair of letters by comparing the edges that face each other.
//
// The suggestion is the tightest that does both of these:
// - It leaves the font's gap between the facing edges, counting rows that meet at a corner.
// - It keeps each letter on its own side of the other's middle column. Without that, two Ts could
//   each close in over a full stop between them until they met.
import ./ink { Point, Shape }

spec fn are_touching(a: Point, b: Point, step: Int) -> Bool {
  -1 <= b.x + step - a.x <= 1 and -1 <= b.y - a.y <= 1
}

// No pixel of one letter is on or next to a pixel of the other, when their origins are `step`
// apart.
pub spec fn are_apart(left: Shape, right: Shape, step: Int) -> Bool {
  every a in left.ink {
    every b in right.ink { not are_touching(a, b, step) }
  }
}

// Whether the letters touch when there's no adjustment between them.
pub fn touch_unadjusted(left: Shape, right: Shape) -> Bool {
  claim result == not are_apart(left, right, left.advance)

  taken = Set.of(left.ink)
  for point in right.ink {
    for dx in -1..2 {
      for dy in -1..2 {
        if taken.has(Point { x: left.advance + point.x + dx, y: point.y + dy }) { return true }
      }
    }
  }

  false
}

pub spec fn leaves_gap(left: Shape, right: Shape, step: Int, gap: Int) -> Bool {
  every a in left.ink {
    every b in right.ink {
      if -1 <= b.y - a.y <= 1 { b.x + step - a.x > gap }
    }
  }
}

pub fn middle(shape: Shape) -> Int { max(shape.advance - 1, 0) / 2 }

pub spec fn keeps_sides(left: Shape, right: Shape, step: Int) -> Bool {
  middle(left) <= step + middle(right)
    and (every a in left.ink { a.x < step + middle(right) })
    and (every b in right.ink { step + b.x > middle(left) })
}

// Whether either letter's ink goes as far as the other's middle column, with no adjustment.
pub fn hangs_over(left: Shape, right: Shape) -> Bool {
  left.ink.any(point => point.x >= left.advance + middle(right))
    or right.ink.any(point => left.advance + point.x <= middle(left))
}

// Returns the column of the last pixel in each row that has one.
fn right_edge(ink: [Point]) -> Map<Int, Int> {
  claim every point in ink { result.get(point.y) is some(x) and point.x <= x }

  var edge = Map<Int, Int>()
  for point in ink { edge[point.y] = max(edge.get(point.y) else point.x, point.x) }
  edge
}

// Returns the least step that leaves the gap, or none if no edges face each other.
fn step_for_gap(left: Shape, right: Shape, gap: Int) -> Int? {
  claim every step: Int {
    if step >= (result else step) { leaves_gap(left, right, step, gap) }
  }

  edge = right_edge(left.ink)
  var least: Int? = none
  for point in right.ink {
    for y in point.y - 1..point.y + 2 {
      x = edge.get(y) else continue
      needed = x + 1 + gap - point.x
      least = max(least else needed, needed)
    }
  }

  least
}

fn step_for_sides(left: Shape, right: Shape) -> Int {
  claim every step: Int {
    if step >= result { keeps_sides(left, right, step) }
  }

  var least = middle(left) - middle(right)
  for point in left.ink { least = max(least, point.x + 1 - middle(right)) }
  for point in right.ink { least = max(least, middle(left) + 1 - point.x) }
  least
}

// Letters with no facing edges, such as a space and anything, are never pulled closer.
pub fn suggest(left: Shape, right: Shape, gap: Int) -> Int {
  require gap >= 1

  // This adjustment, and any looser one, meets both conditions and leaves no pixels touching.
  claim every step: Int {
    if step >= left.advance + result {
      leaves_gap(left, right, step, gap)
        and keeps_sides(left, right, step)
        and are_apart(left, right, step)
    }
  }

  least = max(step_for_gap(left, right, gap) else left.advance, step_for_sides(left, right))
  least - left.advance
}
