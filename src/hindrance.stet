// Says why a suggestion isn't what the pair's two letters would get alone.
part of spacer

// There's no cause if it's just that the right letter has no advance. Whatever follows that starts
// where it does, so room is left for any letter at all.
pub data Hindrance { alone: Int, cause: Cause? }

// Returns none if nothing changes the pair's suggestion.
pub fn Spacer.hindrance(self, pair: Pair) -> Hindrance? {
  spec left = @face.shape(pair.left)
  spec right = @face.shape(pair.right)
  spec plain = if not @face.is_steady(pair) {
    spacing.suggest(left, right, @face.guides.gap)
  } else if spacing.are_apart(left, right, left.advance) {
    0
  } else {
    spacing.suggest(left, right, 1)
  }

  claim (result is none) == (@suggestion(pair) == plain)

  // A negative suggestion is held back, and a positive one is widened. So is a steady pair's 0.
  claim if result is some(found) {
    found.alone == plain
      and plain < @suggestion(pair)
      and (@suggestion(pair) <= 0 or 0 < plain or (plain == 0 and @face.is_steady(pair)))
  }

  is_steady_alone = @face.is_steady(pair) and not @touches_unadjusted(pair)
  alone = if is_steady_alone { 0 } else { @suggestion_alone(pair) }
  amount = @suggestion(pair)
  if amount == alone { return none }
  if alone < 0 and @stopped_by is some(stopper) {
    return Hindrance { alone, cause: :pair(stopper) }
  }

  if is_steady_alone and @nearby is some(nearby) {
    return Hindrance { alone, cause: nearby.cause(@face.value, pair) }
  }

  width = @face.advance(pair.left) + amount + @face.advance(pair.right)
  Hindrance { alone, cause: @cause_of(pair, width) }
}

// Returns what needs the pair to be this wide.
fn Spacer.cause_of(self, pair: Pair, width: Int) -> Cause? {
  gap = @gap_for(pair)
  (left, right) = (@own_outline(:left, pair.left), @own_outline(:right, pair.right))
  if outline.least_width(left, right, gap) >= width { return none }
  if @obstacle(pair, width, left, right) is some(tip) { return tip.cause }

  // Nothing is in the way of the pair's own letters, so ink from its two sides has to meet.
  all_left = @before.outline_at(@face.value, pair.left)
  all_right = @after.outline_at(@face.value, pair.right)
  @obstacle(pair, width, all_left, all_right)?.cause else panic("the neighbors need this width")
}

// Returns some ink that's in the way of the outline on the other side from it. If each side has
// some, the deeper is likelier to be what needs mending.
fn Spacer.obstacle(self, pair: Pair, width: Int, left: Outline, right: Outline) -> Tip? {
  found = [
    @before.obstacle_at(pair.left, width, right, @gap_for(pair)),
    @after.obstacle_at(pair.right, width, left, @gap_for(pair)),
  ]

  found.filter_map(tip => tip).max_by(tip => tip.depth)
}

fn Spacer.own_outline(self, side: Side, char: Char) -> Outline {
  var own = Outline {}
  own.add_letter(side, @face.shape(char), 0, @face.guides.gap, :letter(char))
  own
}
