// Works out a font's suggestions, and the adjustment that each pair ends up with.
part proofs/spacer

import ./font { Font, Pair }
import ./ink { Shape }
import ./neighbors { Neighbors }
import ./outline
import ./spacing

// `before` and `after` are the letters that may stand on each side of a pair.
pub type Spacer { pub readonly face: Frozen<Font>, before: Neighbors?, after: Neighbors? }
  claim if @before is some(found) { found.is_complete(@face.value, :left) }
  claim if @after is some(found) { found.is_complete(@face.value, :right) }

// There's a limit to where a line's other letters can have ink.
pub spec fn Spacer.is_bounded(self) -> Bool { @before is not none and @after is not none }

// This looks at every letter, so make one Spacer for many pairs.
pub fn Spacer.new(take face: Font) -> Spacer {
  before = neighbors.find(face, :left)
  after = if before is none { none } else { neighbors.find(face, :right) }
  Spacer { face: Frozen.of(face), before, after }
}

// Returns the least adjustment that keeps all that can come before the pair clear of all that can
// come after it, or none if no adjustment does.
fn Spacer.least_in_any_text(self, pair: Pair) -> Int? {
  spec left_shape = @face.shape(pair.left)
  spec right_shape = @face.shape(pair.right)
  claim (result is not none) == @is_bounded()
  claim every amount: Int {
    if result is some(least) and amount >= least {
      @is_clear(pair, left_shape, right_shape, left_shape.advance + amount)
        and @passes_right(pair, left_shape, right_shape, left_shape.advance + amount)
        and @passes_left(pair, left_shape, right_shape, left_shape.advance + amount)
    }
  }

  left = (try @before).outline_at(@face.value, pair.left)
  right = (try @after).outline_at(@face.value, pair.right)
  width = outline.least_width(left, right, @face.guides.gap)
  width - @face.advance(pair.left) - @face.advance(pair.right)
}

// An adjustment moves all the letters that follow the pair, so one that isn't 0 has to suit any
// text that the pair may be in.
pub fn Spacer.suggestion(self, pair: Pair) -> Int {
  alone = spacing.suggest(@face.shape(pair.left), @face.shape(pair.right), @face.guides.gap)
  if alone == 0 { return 0 }
  least = max(alone, @least_in_any_text(pair) else 0)

  // Other letters can stop a pair from closing up, but they're no reason to open it.
  if alone < 0 { min(least, 0) } else { least }
}

// Returns what's added to the left letter's advance when the right one follows it.
pub fn Spacer.adjustment(self, pair: Pair) -> Int {
  spec left = @face.shape(pair.left)
  spec right = @face.shape(pair.right)
  claim if @face.kerning.get(pair) is some(:by_hand(set)) { result == set }
  claim if not @face.kerning.has(pair) { result == 0 }
  claim if @face.kerning.get(pair) == :suggested {
    spacing.are_apart(left, right, left.advance + result)
      and spacing.keeps_sides(left, right, left.advance + result)
  }

  claim if @face.shape(pair.left) returns first and @face.shape(pair.right) returns second {
    @is_safe(pair, first, second, first.advance + result)
  }

  amount = match @face.kerning.get(pair) {
    none => 0
    some(:by_hand(set)) => set
    some(:suggested) => @suggestion(pair)
  }

  proof if @face.shape(pair.left) returns first and @face.shape(pair.right) returns second {
    if @is_bounded() and (amount >= 0 or @face.kerning.get(pair) != :suggested) {
      passes_unless_pulled(self, pair, first, second, amount)
    }
  }

  amount
}
