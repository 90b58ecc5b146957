// The actions of the kerning screen.
part of app

// The pairs to list: the sample's drawn letters in its order, then any others that are kerned or
// open.
pub fn App.pairs(self) -> List<Pair> {
  chars = @font.sample.char_list()
  var listed = Set<Pair>()
  for at in 1..chars.size {
    if chars[at - 1..at + 1].all(char => @font.letters.has(char) and not char.is_space()) {
      listed.add(Pair { left: chars[at - 1], right: chars[at] })
    }
  }

  var others = @font.kerning.keys()
  if @pair is some(open) { others.push(open) }
  listed.extend(others.sorted())
  listed.keys()
}

// The first pair is open until the maker picks another.
pub fn App.open_pair(self) -> Pair? { @pair else @pairs().first() }

// Returns the open pair, and keeps it open even if the list changes around it.
fn App.hold_pair(edit self) -> Pair {
  @pair = @open_pair()
  @pair else fail Refusal { message: "Draw two letters of the sample first, or pick a pair with g" }
}

fn App.kern_by_hand(edit self, edit draft: Font, change: Change) {
  pair = @hold_pair()
  amount = Coordinate.of(@spacer.adjustment(pair) + change.amount) else fail past_limit()
  draft.set_by_hand(pair, amount)
}

fn App.accept_one(edit self, edit draft: Font) {
  pair = @hold_pair()
  draft.accept_suggestions([pair])
  if draft.kerning.get(pair) is some(:by_hand(_)) {
    @notice = "This pair was set by hand, so it stays. Press x to clear it"
  }
}

// A pair that needs no adjustment is left out, to keep the font's list short.
fn App.accept_all(edit self, edit draft: Font) {
  before = draft.kerning.size
  draft.accept_suggestions(@pairs().filter(pair => @spacer.suggestion(pair) != 0))
  @notice = "Accepted {(draft.kerning.size - before).with_noun("suggestion", "suggestions")}"
}

// Reads two letters side by side, or two names with a space between them.
fn to_pair(answer: Str) -> Pair? {
  if answer.char_list() is [left, right] { return Pair { left, right } }
  [left, right] = answer.words().list() else return none
  Pair { left: try names.to_letter(left), right: try names.to_letter(right) }
}
