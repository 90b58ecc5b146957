// Says why a suggestion isn't what the pair's two letters would get alone.
part of spacer

// There's no cause if it's just that the right letter has no advance. Whatever follows that starts
// where it does, so room is left for any letter at all.
pub data Hindrance { alone: Int, cause: Cause? }

// Returns none if nothing changes the pair's suggestion.
pub fn Spacer.hindrance(self, pair: Pair) -> Hindrance? {
  spec left = @face.shape(pair.left)
  spec right = @face.shape(pair.right)
  spec plain = if not @face.is_steady(pair) {
    spacing.suggest(left, right, @face.guides.gap)
  } else if spacing.are_apart(left, right, left.advance) {
    0
  } else {
    spacing.suggest(left, right, 1)
  }

  claim (result is none) == (@suggestion(pair) == plain)

  // A negative suggestion is held back, and a positive one is widened. So is a steady pair's 0.
  claim if result is some(found) {
    found.alone == plain
      and plain < @suggestion(pair)
      and (@suggestion(pair) <= 0 or 0 < plain or (plain == 0 and @face.is_steady(pair)))
  }

  is_steady_alone = @face.is_steady(pair) and not @touches_unadjusted(pair)
  alone = if is_steady_alone { 0 } else { @suggestion_alone(pair) }
  amount = @suggestion(pair)
  if amount == alone { return none }
  if alone < 0 and @stopped_by is some(stopper) {
    return Hindrance { alone, cause: :pair(stopper) }
  }

  at_rest = @face.advance(pair.left) + @face.advance(pair.right)
  if is_steady_alone and @drawn_ink is some(found) {
    return Hindrance { alone, cause: found.cause(@face.value, pair, at_rest + 1, steady_gap) }
  }

  Hindrance { alone, cause: @cause_of(pair, at_rest + amount) }
}

// Returns what needs the pair to be this wide.
fn Spacer.cause_of(self, pair: Pair, width: Int) -> Cause? {
  (left, right) = @room.own_outlines(@face.value, pair)
  if outline.least_width(left, right, @gap_for(pair)) >= width { return none }
  @room.cause(@face.value, pair, width, @gap_for(pair))
}
