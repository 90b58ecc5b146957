// What each pair has to do for a whole line to be safe. `is_safe` keeps letters apart across a pair
// that a suggestion has moved, and `is_settled` across a stretch of pairs that may not have moved.
part of spacer

// The last column, from this letter's origin, in which earlier letters can have ink in row `y`.
pub spec fn Spacer.left_reach(self, char: Char, shape: Shape, y: Int) -> Int {
  @room.before.reach_at(char, shape, y)
}

// The first column in which later letters can.
pub spec fn Spacer.right_reach(self, char: Char, shape: Shape, y: Int) -> Int {
  shape.advance - 1 - @room.after.reach_at(char, shape, y)
}

// If the earlier ink is within the left letter's reach, then it and that letter are within the
// right one's. `passes_left` is the mirror image.
pub spec fn Spacer.passes_right(self, pair: Pair, left: Shape, right: Shape, step: Int) -> Bool {
  (every y: Int {
    @left_reach(pair.left, left, y) <= step + @left_reach(pair.right, right, y)
  }) and every a in left.ink { a.x <= step + @left_reach(pair.right, right, a.y) }
}

pub spec fn Spacer.passes_left(self, pair: Pair, left: Shape, right: Shape, step: Int) -> Bool {
  (every y: Int {
    @right_reach(pair.left, left, y) <= step + @right_reach(pair.right, right, y)
  }) and every b in right.ink { @right_reach(pair.left, left, b.y) <= step + b.x }
}

// Earlier ink can't meet later ink, the left letter can't meet later ink, and the right letter
// can't meet earlier ink.
pub spec fn Spacer.is_clear(self, pair: Pair, left: Shape, right: Shape, step: Int) -> Bool {
  (every y: Int {
    every near: Int {
      if -1 <= near - y <= 1 {
        @left_reach(pair.left, left, y) + 1 < step + @right_reach(pair.right, right, near)
      }
    }
  })
    and (every a in left.ink {
      every near: Int {
        if -1 <= near - a.y <= 1 { a.x + 1 < step + @right_reach(pair.right, right, near) }
      }
    })
    and every b in right.ink {
      every near: Int {
        if -1 <= near - b.y <= 1 { @left_reach(pair.left, left, near) + 1 < step + b.x }
      }
    }
}

// A steady pair allows for this letter's ink, if it's drawn.
pub spec fn Spacer.has_room_for(self, char: Char, shape: Shape) -> Bool {
  if @drawn_ink is some(found) and @face.letters.has(char) { found.has_room_for(shape) }
}

// Like `is_clear`, for the drawn letters in a stretch of a line in which no pair is adjusted.
pub spec fn Spacer.is_clear_at_rest(self, left: Shape, right: Shape) -> Bool {
  @drawn_ink is some(found) and found.is_clear_at_rest(left, right)
}

// Neither letter can touch one beyond the other. Each keeps to its own side, or else the pair is
// steady and nothing is there to touch.
pub spec fn Spacer.shields(self, pair: Pair, left: Shape, right: Shape, step: Int) -> Bool {
  spacing.keeps_sides(left, right, step)
    or (@face.is_steady(pair) and step == left.advance and @is_clear_at_rest(left, right))
}

// Every pair that's allowed for keeps the reaches true, and one that a suggestion has moved is
// clear as well. It's pulled closer only if all pairs are allowed for.
pub spec fn Spacer.is_safe(self, pair: Pair, left: Shape, right: Shape, step: Int) -> Bool {
  opaque

  is_moved = @face.kerning.get(pair) == :suggested and step != left.advance
  if not @allows_for(pair) { return true }
  @passes_right(pair, left, right, step)
    and @passes_left(pair, left, right, step)
    and if is_moved {
      spacing.are_apart(left, right, step)
        and @is_clear(pair, left, right, step)
        and (step > left.advance or @room.before.scope is :any_line)
    }
}

// If every pair between two letters is like this, they don't touch.
pub spec fn Spacer.is_settled(self, pair: Pair, left: Shape, right: Shape, step: Int) -> Bool {
  opaque

  @allows_for(pair)
    and @is_safe(pair, left, right, step)
    and @shields(pair, left, right, step)
    and (step == left.advance or @face.kerning.get(pair) == :suggested)
    and @has_room_for(pair.left, left)
    and @has_room_for(pair.right, right)
}

proof fn has_room_for_any_letter(spacer: Spacer, char: Char, shape: Shape) {
  require spacer.face.shape(char) == shape

  claim spacer.has_room_for(char, shape)
}

proof fn passes_unless_pulled(spacer: Spacer, pair: Pair, left: Shape, right: Shape, amount: Int) {
  require spacer.allows_for(pair)
  require spacer.face.shape(pair.left) == left and spacer.face.shape(pair.right) == right
  require amount >= 0 or (spacer.face.kerning.get(pair) is some(:by_hand(set)) and amount == set)

  claim spacer.passes_right(pair, left, right, left.advance + amount)
  claim spacer.passes_left(pair, left, right, left.advance + amount)

  neighbors.passes_on_unless_pulled(spacer.room.before, spacer.face.value, :left, pair, amount)
  neighbors.passes_on_unless_pulled(spacer.room.after, spacer.face.value, :right, pair, amount)
}
