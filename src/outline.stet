// How far the ink on one side of a pair reaches toward the other side.
//
// Columns are given as depths, which grow toward the other side, so that the same code serves both.
import ./font { Pair }
import ./ink { Shape }
import ./spacing

pub type Side = left | right

// Depth 0 is the letter's first column on the left side, and its last on the right.
pub fn Side.depth(self, shape: Shape, x: Int) -> Int {
  if self is :left { x } else { shape.advance - 1 - x }
}

// Why ink can be somewhere.
pub type Cause =
  | letter(Char)      // It's this letter's own.
  | pair(Pair)        // This pair is set by hand, and carries it there.
  | no_advance(Char)  // Whatever follows this letter starts where it does.

pub data Tip { depth: Int, cause: Cause }

// Ink may be anywhere short of a wall, in whatever row. It has a cause once it has moved from 0.
pub data Wall { depth: Int = 0, cause: Cause? = none } where depth >= 0

// `rows` has the deepest ink of each row. With no wall, there's no ink in any other row.
pub data Outline { wall: Wall?, rows: Map<Int, Tip> = Map() }

pub spec fn depth_of(side: Side, shape: Shape, x: Int) -> Int {
  if side is :left { x } else { shape.advance - 1 - x }
}

pub spec fn wall_of(side: Side, shape: Shape) -> Int {
  depth_of(side, shape, spacing.middle(shape))
}

// Ink can be this deep in row `y`.
pub spec fn allows(outline: Outline, y: Int, depth: Int) -> Bool {
  (outline.wall is some(wall) and depth < wall.depth)
    or (outline.rows.get(y) is some(tip) and depth <= tip.depth)
}

// The deepest that ink can be in row `y`, in an outline that has a wall.
pub spec fn reach(outline: Outline, y: Int) -> Int {
  filled = (outline.wall?.depth else 0) - 1
  if outline.rows.get(y) is some(tip) { max(tip.depth, filled) } else { filled }
}

// `outer` has room for all of `inner`, when that's `step` columns further from the other side.
pub spec fn covers(outer: Outline, inner: Outline, step: Int) -> Bool {
  (if inner.wall is some(wall) { outer.wall is some(own) and wall.depth - step <= own.depth })
    and every y, tip in inner.rows { allows(outer, y, tip.depth - step) }
}

pub spec fn covers_letter(outer: Outline, side: Side, shape: Shape, step: Int) -> Bool {
  (if outer.wall is some(wall) { wall_of(side, shape) - step <= wall.depth })
    and every point in shape.ink {
      allows(outer, point.y, depth_of(side, shape, point.x) - step)
    }
}

// The first cause of a depth keeps it, since a later one adds nothing.
fn Outline.add_pixel(edit self, y: Int, depth: Int, gap: Int, cause: Cause) {
  require gap >= 1

  claim @wall == old @wall and covers(self, old self, 0) and allows(self, y, depth)

  // Ink that's a gap short of depth 0 is hidden by any wall, and leaving it out keeps outlines
  // small.
  if @wall is not none and depth <= -gap { return }
  if @rows.get(y) is some(tip) and depth <= tip.depth { return }
  @rows[y] = Tip { depth, cause }
}

// An outline that has no wall never gets one.
fn Outline.move_wall(edit self, depth: Int, cause: Cause?) {
  if @wall is some(wall) and depth > wall.depth { @wall = Wall { depth, cause } }
}

// Adds a letter that stands `step` columns further from the other side. The wall moves up to its
// middle column, since a suggestion may have pulled another letter in as far as that.
pub fn Outline.add_letter(edit self, side: Side, shape: Shape, step: Int, gap: Int, cause: Cause) {
  require gap >= 1

  claim (@wall is none) == (old @wall is none)
  claim covers(self, old self, 0) and covers_letter(self, side, shape, step)

  @move_wall(side.depth(shape, spacing.middle(shape)) - step, cause)
  for point in shape.ink {
    @add_pixel(point.y, side.depth(shape, point.x) - step, gap, cause)
  }
}

// Adds the outline of a place that's `step` columns further from the other side. If a
// `carrier` brings it here, that replaces its causes.
pub fn Outline.add(edit self, other: Outline, step: Int, gap: Int, carrier: Cause? = none) {
  require gap >= 1 and (@wall is none) == (other.wall is none)

  claim (@wall is none) == (old @wall is none)
  claim covers(self, old self, 0) and covers(self, other, step)

  if other.wall is some(wall) { @move_wall(wall.depth - step, carrier else wall.cause) }
  for y, tip in other.rows { @add_pixel(y, tip.depth - step, gap, carrier else tip.cause) }
}

// In a pair this wide, the two sides' ink doesn't touch, and neither's has gone past the other's.
pub spec fn are_clear(left: Outline, right: Outline, width: Int) -> Bool {
  every y, tip in left.rows {
    every near in y - 1..y + 2 {
      if right.rows.get(near) is some(facing) { tip.depth + facing.depth + 3 <= width }
    }
  }
}

// Returns the least width for a pair that leaves the gap between its two outlines, and keeps each
// short of the other's wall. It's 0 if nothing in them is in the way.
pub fn least_width(left: Outline, right: Outline, gap: Int) -> Int {
  require gap >= 1

  claim are_clear(left, right, result)
  claim if left.wall is some(left_wall) and right.wall is some(right_wall) {
    left_wall.depth + right_wall.depth < result
      and (every y: Int { reach(left, y) + right_wall.depth + 2 <= result })
      and (every y: Int { reach(right, y) + left_wall.depth + 2 <= result })
      and every y: Int {
        every near in y - 1..y + 2 { reach(left, y) + reach(right, near) + 3 <= result }
      }
  }

  var least = if left.wall is some(wall) { width_for_wall(wall, right) } else { 0 }
  for y, tip in left.rows { least = max(least, width_for_tip(y, tip, right, gap)) }
  least
}

// Returns a row's tip, or else the wall, if it needs the pair to be at least this wide.
pub fn Outline.obstacle(self, width: Int, other: Outline, gap: Int) -> Tip? {
  require gap >= 1

  for y, tip in @rows {
    if width_for_tip(y, tip, other, gap) >= width { return tip }
  }

  wall = try @wall
  if width_for_wall(wall, other) < width { return none }
  Tip { depth: wall.depth, cause: try wall.cause }
}

fn width_for_wall(wall: Wall, other: Outline) -> Int {
  var least = if other.wall is some(facing) { wall.depth + facing.depth + 1 } else { 0 }
  for _, tip in other.rows { least = max(least, wall.depth + tip.depth + 2) }
  least
}

fn width_for_tip(y: Int, tip: Tip, other: Outline, gap: Int) -> Int {
  require gap >= 1

  claim if other.wall is some(wall) { tip.depth + wall.depth + 2 <= result }
  claim every near in y - 1..y + 2 {
    if other.rows.get(near) is some(facing) { tip.depth + facing.depth + 3 <= result }
  }

  var least = if other.wall is some(wall) { tip.depth + wall.depth + 2 } else { 0 }
  for near in y - 1..y + 2 {
    if other.rows.get(near) is some(facing) {
      least = max(least, tip.depth + facing.depth + gap + 2)
    }
  }

  least
}
