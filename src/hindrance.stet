// Says why a pair's suggestion isn't the usual one.
part of spacer

pub type Hindrance =
  // Other letters change the suggestion that the pair's two letters would get `alone`.
  | held_back(alone: Int, cause: Cause)
  | widened(alone: Int, cause: Cause)
  // A steady pair is opened for a third letter's ink, or else just because its own letters touch.
  | third_letter(Cause)
  | own_letters

// Whether the suggestion isn't what the pair's two letters would get alone.
pub fn Hindrance.is_from_others(self) -> Bool { self is not :own_letters }

// Returns none if nothing changes the pair's suggestion.
pub fn Spacer.hindrance(self, pair: Pair) -> Hindrance? {
  spec left = @face.shape(pair.left)
  spec right = @face.shape(pair.right)
  spec plain = if not @face.is_steady(pair) {
    spacing.suggest(left, right, @face.guides.gap)
  } else if spacing.are_apart(left, right, left.advance) {
    0
  } else {
    spacing.suggest(left, right, 1)
  }

  claim (result is some(found) and found.is_from_others()) == (@suggestion(pair) != plain)
  claim match result {
    some(:held_back(alone, _)) => alone == plain and plain < @suggestion(pair) <= 0
    some(:widened(alone, _)) => alone == plain and 0 < plain < @suggestion(pair)
    some(:third_letter(_)) => @face.is_steady(pair) and plain == 0 and 0 < @suggestion(pair)
    some(:own_letters) => @face.is_steady(pair) and not spacing.are_apart(left, right, left.advance)
    none => not @face.is_steady(pair) or @suggestion(pair) == 0
  }

  amount = @suggestion(pair)
  if not @face.is_steady(pair) { return @change_by_neighbors(pair, amount) }
  if amount == 0 { return none }
  if @touches_unadjusted(pair) { return @change_by_neighbors(pair, amount) else :own_letters }
  :third_letter(@ink_in_the_way(pair))
}

// Compares the suggestion, `amount`, with the one that the pair's two letters would get alone.
fn Spacer.change_by_neighbors(self, pair: Pair, amount: Int) -> Hindrance? {
  alone = @suggestion_alone(pair)
  if amount == alone { return none }
  if alone > 0 { return :widened(alone, @cause_of(pair, amount)) }
  :held_back(
    alone,
    if @stopped_by is some(stopper) { :pair(stopper) } else { @cause_of(pair, amount) },
  )
}

// Returns what needs the pair to have all of this adjustment.
fn Spacer.cause_of(self, pair: Pair, amount: Int) -> Cause {
  (face, gap) = (@face.value, @gap_for(pair))
  width = face.advance(pair.left) + amount + face.advance(pair.right)

  // The pair's own letters need more than they'd get alone only if the right one has no advance.
  (left, right) = @room.own_outlines(face, pair)
  if outline.least_width(left, right, gap) >= width { return :no_advance(pair.right) }
  @room.cause(face, pair, width, gap)
}

// Returns what needs a steady pair to be any wider than it is with no adjustment.
fn Spacer.ink_in_the_way(self, pair: Pair) -> Cause {
  found = @drawn_ink else panic("the ink is found whenever digits are steady")
  width = @face.advance(pair.left) + @face.advance(pair.right)
  found.cause(@face.value, pair, width + 1, steady_gap)
}
