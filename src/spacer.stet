// Works out a font's suggestions, and the adjustment that each pair ends up with.
import ./font { Font, Pair }
import ./neighbors { Neighbors }
import ./outline
import ./spacing

// `before` and `after` are the letters that may stand on each side of a pair.
pub type Spacer { pub readonly face: Frozen<Font>, before: Neighbors?, after: Neighbors? }

// This looks at every letter, so make one Spacer for many pairs.
pub fn Spacer.new(take face: Font) -> Spacer {
  before = neighbors.find(face, :left)
  after = if before is none { none } else { neighbors.find(face, :right) }
  Spacer { face: Frozen.of(face), before, after }
}

// Returns the least adjustment that keeps all that can come before the pair clear of all that can
// come after it, or none if no adjustment does.
fn Spacer.least_in_any_text(self, pair: Pair) -> Int? {
  left = (try @before).outline_at(@face.value, pair.left)
  right = (try @after).outline_at(@face.value, pair.right)
  width = outline.least_width(left, right, @face.guides.gap)
  width - @face.advance(pair.left) - @face.advance(pair.right)
}

// An adjustment moves all the letters that follow the pair, so one that isn't 0 has to suit any
// text that the pair may be in.
pub fn Spacer.suggestion(self, pair: Pair) -> Int {
  alone = spacing.suggest(@face.shape(pair.left), @face.shape(pair.right), @face.guides.gap)
  if alone == 0 { return 0 }
  least = max(alone, @least_in_any_text(pair) else 0)

  // Other letters can stop a pair from closing up, but they're no reason to open it.
  if alone < 0 { min(least, 0) } else { least }
}

// Returns what's added to the left letter's advance when the right one follows it.
pub fn Spacer.adjustment(self, pair: Pair) -> Int {
  spec left = @face.shape(pair.left)
  spec right = @face.shape(pair.right)
  claim if @face.kerning.get(pair) is some(:by_hand(amount)) { result == amount }
  claim if not @face.kerning.has(pair) { result == 0 }
  claim if @face.kerning.get(pair) == :suggested {
    spacing.are_apart(left, right, left.advance + result)
      and spacing.keeps_sides(left, right, left.advance + result)
  }

  match @face.kerning.get(pair) {
    none => 0
    some(:by_hand(amount)) => amount
    some(:suggested) => @suggestion(pair)
  }
}
