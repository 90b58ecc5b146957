// Why the search allows for any text: once carrying the ink over one more letter adds nothing, nor
// does carrying it over any number of them.
part of neighbors

spec fn far_letter(side: Side, pair: Pair) -> Char {
  if side is :left { pair.left } else { pair.right }
}

spec fn near_letter(side: Side, pair: Pair) -> Char {
  if side is :left { pair.right } else { pair.left }
}

pub spec fn Scope.has(self, face: Font, pair: Pair) -> Bool {
  self is :any_line or not face.is_backward(pair)
}

spec fn Neighbors.is_for(self, side: Side, scope: Scope, measure: Measure) -> Bool {
  @side == side and @scope == scope and @measure == measure
}

// Each drawn letter's ink is allowed for at any letter that follows it unadjusted.
spec fn Neighbors.has_letters(self, face: Font) -> Bool {
  every char, _ in face.letters {
    covers_letter(@anywhere, @side, face.shape(char), face.shape(char).advance)
  }
}

// A search for room also allows for the far letter of each link, at its near one.
spec fn has_adjacent(found: Neighbors, face: Font, links: [Link]) -> Bool {
  found.has_letters(face)
    and if found.measure is :room {
      every link in links {
        found.by_hand.get(link.near) is some(near)
          and covers_letter(near, found.side, face.shape(link.far), link.step)
      }
    }
}

// What a search that has settled says.
pub spec fn Neighbors.is_found(
  self,
  face: Font,
  side: Side,
  scope: Scope,
  measure: Measure,
) -> Bool {
  @is_for(side, scope, measure)
    and @has_letters(face)
    and if measure is :room { @is_complete(face, side) }
}

// A round forgets no ink.
spec fn keeps(next: Neighbors, last: Neighbors) -> Bool {
  next.is_for(last.side, last.scope, last.measure)
    and covers(next.anywhere, last.anywhere, 0)
    and every char, ink in last.by_hand {
      next.by_hand.get(char) is some(now) and covers(now, ink, 0)
    }
}

// Whatever could be beyond the far letter of a link is allowed for at its near one.
spec fn carries_over(next: Neighbors, last: Neighbors, far: Char, near: Char, step: Int) -> Bool {
  outline = next.by_hand.get(near) else return false
  covers(outline, last.anywhere, step)
    and if last.by_hand.get(far) is some(ink) { covers(outline, ink, step) }
}

proof fn same_reach_if_equal(next: Neighbors, last: Neighbors) {
  require next == last

  claim keeps(last, next)
}

// No pair in the scope, whether it's unadjusted or set by hand, brings in ink that isn't allowed
// for already.
pub spec fn Neighbors.is_complete(self, face: Font, side: Side) -> Bool {
  @side == side
    and @measure is :room
    and @has_letters(face)
    and (every char, ink in @by_hand { covers(@anywhere, ink, face.advance(char)) })
    and every pair, kerning in face.kerning {
      if kerning is :by_hand(amount) and @scope.has(face, pair) {
        @has_link(
          face,
          far_letter(side, pair),
          near_letter(side, pair),
          face.advance(far_letter(side, pair)) + amount,
        )
      }
    }
}

spec fn Neighbors.has_link(self, face: Font, far: Char, near: Char, step: Int) -> Bool {
  carries_over(self, self, far, near, step)
    and @by_hand.get(near) is some(outline)
    and covers_letter(outline, @side, face.shape(far), step)
}

// The deepest that the ink of the letters beyond this one can be in row `y`.
pub spec fn Neighbors.reach_at(self, char: Char, shape: Shape, y: Int) -> Int {
  usual = max(reach(@anywhere, y), wall_of(@side, shape) - 1)
  if @by_hand.get(char) is some(ink) { max(usual, reach(ink, y)) } else { usual }
}

// The far letter's ink, and all that can be beyond it, is allowed for at the near one.
pub spec fn Neighbors.passes_on(
  self,
  far: Char,
  far_shape: Shape,
  near: Char,
  near_shape: Shape,
  step: Int,
) -> Bool {
  (every y: Int {
    @reach_at(far, far_shape, y) - step <= @reach_at(near, near_shape, y)
  })
    and every point in far_shape.ink {
      depth_of(@side, far_shape, point.x) - step <= @reach_at(near, near_shape, point.y)
    }
}

// This leaves only the pairs that a suggestion pulls closer, and those stop at the wall.
pub proof fn passes_on_unless_pulled(
  found: Neighbors,
  face: Font,
  side: Side,
  pair: Pair,
  amount: Int,
) {
  spec far = far_letter(side, pair)
  spec near = near_letter(side, pair)

  require found.is_complete(face, side) and found.scope.has(face, pair)
  require amount >= 0 or (face.kerning.get(pair) is some(:by_hand(set)) and amount == set)

  claim found.passes_on(
    far,
    face.shape(far),
    near,
    face.shape(near),
    face.shape(far).advance + amount,
  )
}

// This letter's ink is allowed for beyond the letters on either side of it.
pub spec fn Surroundings.has_room_for(self, shape: Shape) -> Bool {
  covers_letter(@before.anywhere, :left, shape, shape.advance)
    and covers_letter(@after.anywhere, :right, shape, shape.advance)
}

// In a stretch of a line in which no pair is adjusted, earlier ink can't meet later ink, the left
// letter can't meet later ink, and the right letter can't meet earlier ink.
pub spec fn Surroundings.is_clear_at_rest(self, left: Shape, right: Shape) -> Bool {
  (earlier, later) = (@before.anywhere, @after.anywhere)
  width = left.advance + right.advance
  earlier.wall is none
    and later.wall is none
    and outline.are_clear(earlier, later, width)
    and (every a in left.ink {
      every near in a.y - 1..a.y + 2 {
        if later.rows.get(near) is some(tip) { a.x + tip.depth + 3 <= width }
      }
    })
    and every b in right.ink {
      every near in b.y - 1..b.y + 2 {
        if earlier.rows.get(near) is some(tip) { tip.depth + 1 < left.advance + b.x }
      }
    }
}
