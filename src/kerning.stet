// The adjustments between pairs of letters.
part of font

pub data Pair { left: Char, right: Char }

// An accepted suggestion keeps no number, since that could make the letters touch once one of them
// was redrawn. It's worked out again from their shapes.
pub type Kerning = by_hand(Coordinate) | suggested

pub fn Font.set_by_hand(edit self, pair: Pair, amount: Coordinate) {
  claim @kerning.get(pair) == :by_hand(amount)

  @kerning[pair] = :by_hand(amount)
}

pub fn Font.clear_kerning(edit self, pair: Pair) { @kerning.swap_remove(pair) }

pub fn Font.accept_suggestions(edit self, pairs: [Pair]) {
  // Nothing that was set is replaced, and each of these pairs that wasn't takes its suggestion.
  claim every pair, was in old @kerning { @kerning.get(pair) == was }
  claim every pair in pairs { (old @kerning).has(pair) or @kerning.get(pair) == :suggested }

  for pair in pairs {
    if not @kerning.has(pair) { @kerning[pair] = :suggested }
  }
}

fn moved_right(shape: Shape, by: Int) -> List<Point> {
  shape.ink.map(point => Point { x: point.x + by, y: point.y })
}

// Returns the pair's two shapes, each with the ink of every letter that's kerned by hand to its far
// side.
fn Font.with_hand_neighbors(self, pair: Pair) -> (Shape, Shape) {
  var left = @shape(pair.left), right = @shape(pair.right)
  for other, kerning in @kerning {
    :by_hand(amount) = kerning else continue
    if other.right == pair.left {
      before = @shape(other.left)
      left.ink.append(moved_right(before, -(before.advance + amount)))
    }

    if other.left == pair.right {
      right.ink.append(moved_right(@shape(other.right), right.advance + amount))
    }
  }

  (left, right)
}

pub fn Font.suggestion(self, pair: Pair) -> Int {
  alone = spacing.suggest(@shape(pair.left), @shape(pair.right), @guides.gap)
  if alone >= 0 { return alone }

  // A third letter may have been pulled in by hand, over one of these two. That can stop the pair
  // from closing up, but it's no reason to open it.
  (left, right) = @with_hand_neighbors(pair)
  max(alone, min(spacing.suggest(left, right, @guides.gap), 0))
}

// Returns what's added to the left letter's advance when the right one follows it.
pub fn Font.adjustment(self, pair: Pair) -> Int {
  claim if @kerning.get(pair) is some(:by_hand(amount)) { result == amount }
  claim if not @kerning.has(pair) { result == 0 }
  claim if @kerning.get(pair) == :suggested {
    spacing.are_apart(@shape(pair.left), @shape(pair.right), @shape(pair.left).advance + result)
      and spacing.keeps_sides(
        @shape(pair.left),
        @shape(pair.right),
        @shape(pair.left).advance + result,
      )
  }

  match @kerning.get(pair) {
    none => 0
    some(:by_hand(amount)) => amount
    some(:suggested) => @suggestion(pair)
  }
}
