// While digits are steady, a pair with one suggests 0. That gives way only to the rule that a
// suggestion never makes letters touch.
part of spacer

// A steady pair that has to be opened gets no more room than keeps its letters apart.
fn Spacer.gap_for(self, pair: Pair) -> Int {
  if @face.is_steady(pair) { 1 } else { @face.guides.gap }
}

// Whether the pair can do without an adjustment. Its own letters have to be apart, and one that
// hangs over the other mustn't be able to meet a third.
fn Spacer.can_stay_put(self, pair: Pair) -> Bool {
  if @touches_unadjusted(pair) { return false }
  if @overhanging_letter(pair) is none { return true }

  left = @before.ink_at(@face.value, pair.left)
  right = @after.ink_at(@face.value, pair.right)
  outline.least_width(left, right, 1) <= @face.advance(pair.left) + @face.advance(pair.right)
}

fn Spacer.touches_unadjusted(self, pair: Pair) -> Bool {
  spacing.touch_unadjusted(@face.shape(pair.left), @face.shape(pair.right))
}

// Returns a letter of the pair whose ink goes as far as the other's middle column.
fn Spacer.overhanging_letter(self, pair: Pair) -> Char? {
  (left, right) = (@face.shape(pair.left), @face.shape(pair.right))
  if spacing.hangs_over_right(left, right) { return pair.left }
  if spacing.hangs_over_left(left, right) { pair.right } else { none }
}
