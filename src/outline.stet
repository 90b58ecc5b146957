// How far the ink on one side of a pair reaches toward the other side.
//
// Columns are given as depths, which grow toward the other side, so that the same code serves both.
import ./font { Pair }
import ./ink { Shape }
import ./spacing

pub type Side = left | right

// Depth 0 is the letter's first column on the left side, and its last on the right.
pub fn Side.depth(self, shape: Shape, x: Int) -> Int {
  if self is :left { x } else { shape.advance - 1 - x }
}

// Why ink can be somewhere: it's a letter's own, or a pair that's set by hand carried it there.
pub type Cause = letter(Char) | pair(Pair)

pub data Tip { depth: Int, cause: Cause }

// `rows` has the deepest ink of each row. Any other ink is short of `wall`, in whatever row. The
// wall has a cause once it has moved from 0.
pub data Outline { wall: Int = 0, wall_cause: Cause? = none, rows: Map<Int, Tip> = Map() }
  where wall >= 0

pub spec fn depth_of(side: Side, shape: Shape, x: Int) -> Int {
  if side is :left { x } else { shape.advance - 1 - x }
}

pub spec fn wall_of(side: Side, shape: Shape) -> Int {
  depth_of(side, shape, spacing.middle(shape))
}

// The deepest that ink can be in row `y`.
pub spec fn reach(outline: Outline, y: Int) -> Int {
  if outline.rows.get(y) is some(tip) { max(tip.depth, outline.wall - 1) } else { outline.wall - 1 }
}

// `outer` has room for all of `inner`, when that's `step` columns further from the other side.
pub spec fn covers(outer: Outline, inner: Outline, step: Int) -> Bool {
  inner.wall - step <= outer.wall and every y: Int { reach(inner, y) - step <= reach(outer, y) }
}

pub spec fn covers_letter(outer: Outline, side: Side, shape: Shape, step: Int) -> Bool {
  wall_of(side, shape) - step <= outer.wall and every point in shape.ink {
    depth_of(side, shape, point.x) - step <= reach(outer, point.y)
  }
}

// Ink that's a gap short of depth 0 can't be in the way, and leaving it out keeps outlines small.
// The first cause of a depth keeps it, since a later one adds nothing.
fn Outline.add_pixel(edit self, y: Int, depth: Int, gap: Int, cause: Cause) {
  require gap >= 1

  claim @wall == old @wall and covers(self, old self, 0) and depth <= reach(self, y)

  if depth > -gap and depth > (@rows.get(y)?.depth else -gap) { @rows[y] = Tip { depth, cause } }
}

fn Outline.add_wall(edit self, depth: Int, cause: Cause?) {
  if depth > @wall { (@wall, @wall_cause) = (depth, cause) }
}

// Adds a letter that stands `step` columns further from the other side. Its middle column is a
// wall, since a suggestion may have pulled another letter in as far as that.
pub fn Outline.add_letter(edit self, side: Side, shape: Shape, step: Int, gap: Int, cause: Cause) {
  require gap >= 1

  claim covers(self, old self, 0) and covers_letter(self, side, shape, step)

  @add_wall(side.depth(shape, spacing.middle(shape)) - step, cause)
  @add_ink(side, shape, step, gap, cause)
}

// Adds a letter's pixels, without its wall.
pub fn Outline.add_ink(edit self, side: Side, shape: Shape, step: Int, gap: Int, cause: Cause) {
  require gap >= 1

  claim covers(self, old self, 0)
  claim every point in shape.ink {
    depth_of(side, shape, point.x) - step <= reach(self, point.y)
  }

  for point in shape.ink {
    @add_pixel(point.y, side.depth(shape, point.x) - step, gap, cause)
  }
}

// Adds the outline of a place that's `step` columns further from the other side. If a
// `carrier` brings it here, that replaces its causes.
pub fn Outline.add(edit self, other: Outline, step: Int, gap: Int, carrier: Cause? = none) {
  require gap >= 1

  claim covers(self, old self, 0) and covers(self, other, step)

  @add_wall(other.wall - step, carrier else other.wall_cause)
  for y, tip in other.rows { @add_pixel(y, tip.depth - step, gap, carrier else tip.cause) }
}

// Returns the least width for a pair that leaves the gap between its two outlines, and keeps each
// short of the other's wall.
pub fn least_width(left: Outline, right: Outline, gap: Int) -> Int {
  require gap >= 1

  claim left.wall + right.wall < result
  claim every y: Int { reach(left, y) + right.wall + 2 <= result }
  claim every y: Int { reach(right, y) + left.wall + 2 <= result }
  claim every y: Int {
    every near in y - 1..y + 2 { reach(left, y) + reach(right, near) + 3 <= result }
  }

  var least = width_for_wall(left.wall, right)
  for y, tip in left.rows { least = max(least, width_for_tip(y, tip, right, gap)) }
  least
}

// Returns a row's tip, or else the wall, if it needs the pair to be at least this wide.
pub fn Outline.obstacle(self, width: Int, other: Outline, gap: Int) -> Tip? {
  require gap >= 1

  for y, tip in @rows {
    if width_for_tip(y, tip, other, gap) >= width { return tip }
  }

  if width_for_wall(@wall, other) < width { return none }
  Tip { depth: @wall, cause: try @wall_cause }
}

fn width_for_wall(wall: Int, other: Outline) -> Int {
  var least = wall + other.wall + 1
  for _, tip in other.rows { least = max(least, wall + tip.depth + 2) }
  least
}

fn width_for_tip(y: Int, tip: Tip, other: Outline, gap: Int) -> Int {
  require gap >= 1

  tip.depth + facing(other, y, gap) + 2
}

// Returns the depth that the other side's ink has to stay short of in row `y`.
fn facing(outline: Outline, y: Int, gap: Int) -> Int {
  require gap >= 1

  claim outline.wall <= result and every near in y - 1..y + 2 { reach(outline, near) < result }

  var deepest = outline.wall
  for near in y - 1..y + 2 {
    if outline.rows.get(near) is some(tip) { deepest = max(deepest, tip.depth + gap) }
  }

  deepest
}
