// Works out a font's suggestions, and the adjustment that each pair ends up with.
part hindrance, steady, proofs/spacer

import ./backward
import ./font { Font, Pair }
import ./ink { Shape }
import ./neighbors { Scope, Surroundings }
import ./outline { Cause }
import ./spacing

pub type Spacer {
  pub readonly face: Frozen<Font>,
  // A backward pair that stops every suggestion in the font from pulling closer.
  pub readonly stopped_by: Pair?,
  // The room to leave for the letters that may stand on each side of a pair.
  room: Surroundings,
  // The ink that those letters really have. Only steady pairs need this.
  drawn_ink: Surroundings?,
}
  claim @room.before.is_complete(@face.value, :left)
  claim @room.after.is_complete(@face.value, :right)
  claim (@stopped_by is not none) == (@room.before.scope is :forward_lines)
  claim if @stopped_by is some(pair) { @face.is_backward(pair) }
  claim (@drawn_ink is not none) == @face.has_steady_digits
  claim if @drawn_ink is some(found) { found.before.measure is :ink }
  claim every char, _ in @face.letters { @has_room_for(char, @face.shape(char)) }

// Lines with this pair are allowed for. That's so of any pair that isn't backward, and of the rest
// too if there's a limit to how far they can carry ink.
pub spec fn Spacer.allows_for(self, pair: Pair) -> Bool {
  @room.before.scope.has(@face.value, pair)
}

// This looks at every letter, so make one Spacer for many pairs.
pub fn Spacer.new(take face: Font) -> Spacer {
  for scope in [Scope.any_line, :forward_lines] {
    room = neighbors.find_both(face, scope, :room) else continue
    stopped_by = if scope is :forward_lines { backward.culprit(face) } else { none }
    drawn_ink: Surroundings? = if face.has_steady_digits {
      neighbors.find_both(face, scope, :ink) else panic("ink has a limit wherever room has")
    } else {
      none
    }

    return Spacer { face: Frozen.of(face), stopped_by, room, drawn_ink }
  }

  panic("there's always a limit to the ink in forward lines")
}

// Returns the least adjustment that keeps all that can come before the pair clear of all that can
// come after it.
fn Spacer.least_among_neighbors(self, pair: Pair) -> Int {
  spec left_shape = @face.shape(pair.left)
  spec right_shape = @face.shape(pair.right)
  claim every amount: Int {
    if amount >= result {
      @is_clear(pair, left_shape, right_shape, left_shape.advance + amount)
        and @passes_right(pair, left_shape, right_shape, left_shape.advance + amount)
        and @passes_left(pair, left_shape, right_shape, left_shape.advance + amount)
    }
  }

  (left, right) = @room.whole_outlines(@face.value, pair)
  width = outline.least_width(left, right, @gap_for(pair))
  width - @face.advance(pair.left) - @face.advance(pair.right)
}

fn Spacer.suggestion_alone(self, pair: Pair) -> Int {
  spacing.suggest(@face.shape(pair.left), @face.shape(pair.right), @gap_for(pair))
}

// An adjustment moves all the letters that follow the pair, so one that isn't 0 has to suit any
// text that the pair may be in.
pub fn Spacer.suggestion(self, pair: Pair) -> Int {
  if @face.is_steady(pair) and @can_stay_put(pair) { return 0 }

  alone = @suggestion_alone(pair)
  if alone == 0 { return 0 }

  // In a line that runs backward the other ink could be anywhere, so nothing is pulled closer.
  if alone < 0 and @room.before.scope is :forward_lines { return 0 }
  least = max(alone, @least_among_neighbors(pair))

  // Other letters can stop a pair from closing up, but they're no reason to open it.
  if alone < 0 { min(least, 0) } else { least }
}

// Returns what's added to the left letter's advance when the right one follows it.
pub fn Spacer.adjustment(self, pair: Pair) -> Int {
  spec left = @face.shape(pair.left)
  spec right = @face.shape(pair.right)
  claim if @face.kerning.get(pair) is some(:by_hand(set)) { result == set }
  claim if not @face.kerning.has(pair) { result == 0 }
  claim if @face.kerning.get(pair) == :suggested { result == @suggestion(pair) }
  claim if @face.kerning.get(pair) == :suggested {
    spacing.are_apart(left, right, left.advance + result)
      and @shields(pair, left, right, left.advance + result)
  }

  claim if @face.shape(pair.left) returns first and @face.shape(pair.right) returns second {
    @is_safe(pair, first, second, first.advance + result)
  }

  claim if @face.shape(pair.left) returns first and @face.shape(pair.right) returns second {
    if @face.kerning.get(pair) == :suggested
        or (not @face.kerning.has(pair) and spacing.keeps_sides(first, second, first.advance)) {
      @is_settled(pair, first, second, first.advance + result)
    }
  }

  amount = match @face.kerning.get(pair) {
    none => 0
    some(:by_hand(set)) => set
    some(:suggested) => @suggestion(pair)
  }

  proof if @face.shape(pair.left) returns first and @face.shape(pair.right) returns second {
    // Either letter may be the first or the last of a stretch that crosses a steady pair.
    has_room_for_any_letter(self, pair.left, first)
    has_room_for_any_letter(self, pair.right, second)
    if @allows_for(pair) and (amount >= 0 or @face.kerning.get(pair) != :suggested) {
      passes_unless_pulled(self, pair, first, second, amount)
    }
  }

  amount
}
