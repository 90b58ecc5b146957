// While digits are steady, a pair with one suggests 0. That gives way only to the rule that a
// suggestion never makes letters touch.
part of spacer

// A steady pair that has to be opened gets no more room than keeps its letters apart.
const steady_gap = 1

fn Spacer.gap_for(self, pair: Pair) -> Int {
  if @face.is_steady(pair) { steady_gap } else { @face.guides.gap }
}

// Whether the pair can do without an adjustment. Its own letters have to be apart, and one that
// hangs over the other mustn't let a third letter's ink meet the other side.
fn Spacer.can_stay_put(self, pair: Pair) -> Bool {
  spec first = @face.shape(pair.left)
  spec second = @face.shape(pair.right)
  claim if result {
    spacing.are_apart(first, second, first.advance)
      and (spacing.keeps_sides(first, second, first.advance) or @is_clear_at_rest(first, second))
  }

  if @touches_unadjusted(pair) { return false }
  not spacing.hangs_over(@face.shape(pair.left), @face.shape(pair.right))
    or (@drawn_ink is some(found) and found.is_clear(@face.value, pair, steady_gap))
}

fn Spacer.touches_unadjusted(self, pair: Pair) -> Bool {
  spacing.touch_unadjusted(@face.shape(pair.left), @face.shape(pair.right))
}

// While digits are steady, a pair with one suggests 0 whatever the gap, so long as its letters
// don't touch there and neither reaches the other's middle column. None is ever pulled closer.
pub proof fn digits_stay_put(spacer: Spacer, pair: Pair) {
  spec left = spacer.face.shape(pair.left)
  spec right = spacer.face.shape(pair.right)

  require spacer.face.has_steady_digits and (pair.left is '0'..='9' or pair.right is '0'..='9')

  claim spacer.suggestion(pair) >= 0
  claim if spacing.are_apart(left, right, left.advance)
      and spacing.keeps_sides(left, right, left.advance) {
    spacer.suggestion(pair) == 0
  }
}

// A pair with no digit has the same suggestion, whether they're steady or not.
pub proof fn other_pairs_ignore_the_switch(was: Font, now: Font, pair: Pair) {
  require font.is_switched(was, now)
  require pair.left is not '0'..='9' and pair.right is not '0'..='9'

  claim Spacer(was).suggestion(pair) == Spacer(now).suggestion(pair)
}

// Switching twice gives every pair the suggestion and the adjustment that it had.
pub proof fn switching_back_restores_spacing(was: Font, between: Font, now: Font, pair: Pair) {
  require font.is_switched(was, between) and font.is_switched(between, now)

  claim Spacer(was).suggestion(pair) == Spacer(now).suggestion(pair)
  claim Spacer(was).adjustment(pair) == Spacer(now).adjustment(pair)
}
