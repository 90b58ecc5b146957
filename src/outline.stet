// How far the ink on one side of a pair reaches toward the other side.
//
// Columns are given as depths, which grow toward the other side, so that the same code serves both.
import ./ink { Shape }
import ./spacing

pub type Side = left | right

// Depth 0 is the letter's first column on the left side, and its last on the right.
pub fn Side.depth(self, shape: Shape, x: Int) -> Int {
  if self is :left { x } else { shape.advance - 1 - x }
}

// `rows` has the deepest ink of each row. Any other ink is short of `wall`, in whatever row.
pub data Outline { wall: Int = 0, rows: Map<Int, Int> = Map() }

// Ink that's a gap short of depth 0 can't be in the way, and leaving it out keeps outlines small.
fn Outline.add_pixel(edit self, y: Int, depth: Int, gap: Int) {
  if depth > -gap { @rows[y] = max(@rows.get(y) else depth, depth) }
}

// Adds a letter that stands `step` columns further from the other side. Its middle column is a
// wall, since a suggestion may have pulled another letter in as far as that.
pub fn Outline.add_letter(edit self, side: Side, shape: Shape, step: Int, gap: Int) {
  @wall = max(@wall, side.depth(shape, spacing.middle(shape)) - step)
  for point in shape.ink { @add_pixel(point.y, side.depth(shape, point.x) - step, gap) }
}

// Adds the outline of a place that's `step` columns further from the other side.
pub fn Outline.add(edit self, other: Outline, step: Int, gap: Int) {
  @wall = max(@wall, other.wall - step)
  for y, depth in other.rows { @add_pixel(y, depth - step, gap) }
}

// Returns the least width for a pair that leaves the gap between its two outlines, and keeps each
// short of the other's wall.
pub fn least_width(left: Outline, right: Outline, gap: Int) -> Int {
  var least = left.wall + right.wall + 1
  for _, depth in right.rows { least = max(least, left.wall + depth + 2) }
  for y, depth in left.rows {
    least = max(least, depth + right.wall + 2)
    for near in y - 1..y + 2 {
      if right.rows.get(near) is some(facing) { least = max(least, depth + facing + 2 + gap) }
    }
  }

  least
}
