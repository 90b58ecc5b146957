// The adjustments between pairs of letters.
part of font

pub data Pair { left: Char, right: Char }

// By the left letter's code, and then the right one's. The file and the table list pairs so.
Pair is Ordered

pub fn Pair.words(self) -> Text { "{names.of_letter(@left)} {names.of_letter(@right)}" }

// An accepted suggestion keeps no number, since that could make the letters touch once one of them
// was redrawn. It's worked out again from their shapes.
pub type Kerning = by_hand(Coordinate) | suggested

pub spec fn Font.hand_adjustment(self, pair: Pair) -> Int? {
  if @kerning.get(pair) is some(:by_hand(amount)) { amount } else { none }
}

// The pair is pulled closer by hand, by more than one of its letters' advances.
pub fn Font.is_backward(self, pair: Pair) -> Bool {
  @kerning.get(pair) is some(:by_hand(amount))
    and (@advance(pair.left) + amount < 0 or @advance(pair.right) + amount < 0)
}

// No adjustment by hand is changed, cleared or added, except perhaps for the pair `open`.
pub spec fn keeps_hand_adjustments(was: Font, now: Font, open: Pair?) -> Bool {
  every pair: Pair {
    pair == open or now.hand_adjustment(pair) == was.hand_adjustment(pair)
  }
}

pub fn Font.set_by_hand(edit self, pair: Pair, amount: Coordinate) {
  claim @kerning.get(pair) == :by_hand(amount)

  @kerning[pair] = :by_hand(amount)
}

pub fn Font.clear_kerning(edit self, pair: Pair) {
  @remove_comments(:pair(pair))
  @kerning.swap_remove(pair)
}

pub fn Font.accept_suggestions(edit self, pairs: [Pair]) {
  // Nothing that was set is replaced, and each of these pairs that wasn't takes its suggestion.
  claim every pair, was in old @kerning { @kerning.get(pair) == was }
  claim every pair in pairs { (old @kerning).has(pair) or @kerning.get(pair) == :suggested }

  for pair in pairs {
    if not @kerning.has(pair) { @kerning[pair] = :suggested }
  }
}

// The pair has a digit on either side, and the font's digits are to stay put.
pub fn Font.is_steady(self, pair: Pair) -> Bool {
  @has_steady_digits and (pair.left.is_digit() or pair.right.is_digit())
}

// Steady digits have been turned on or off, and the rest is as it was, apart from any comments.
pub spec fn is_switched(was: Font, now: Font) -> Bool {
  now.has_steady_digits != was.has_steady_digits
    and now.guides == was.guides
    and now.sample == was.sample
    and identical(now.letters, was.letters)
    and identical(now.parts, was.parts)
    and identical(now.kerning, was.kerning)
}

pub fn Font.set_steady_digits(edit self, is_on: Bool) {
  if not is_on { @remove_comments(:steady_digits) }
  @has_steady_digits = is_on
}
