import ./font { Letter }

// An a is 4 wide, a b is 3 and a space is 2.
fn small_font() -> Font {
  var face = Font.new()
  face.set_letter('a', Letter.drawn(Set(), 4))
  face.set_letter('b', Letter.drawn(Set(), 3))
  face.set_letter(' ', Letter.drawn(Set(), 2))
  face.set_by_hand(Pair { left: 'a', right: 'b' }, -1)
  face.set_by_hand(Pair { left: 'b', right: ' ' }, 3)
  face
}

fn Line.text(self) -> Text { @chars.map(char => "{char}").join("") }

fn wrapped(text: Str, max_width: Int) -> List<(Text, Int)> {
  wrap(Spacer(small_font()), text, max_width).map(line => (line.text(), line.width))
}

test "a pair's adjustment moves its right letter, and all that follow" {
  line = set_line(Spacer(small_font()), "abba".char_list())
  expect line.origins == [0, 3, 6, 9] and line.width == 13
}

test "a letter that isn't drawn still takes room" {
  expect set_line(Spacer(small_font()), "a?a".char_list()).origins == [0, 4, 9]
}

test "the space at a break, and its adjustment, are in neither line" {
  expect wrapped("ab ab", 17) == [("ab ab", 17)]
  expect wrapped("ab ab", 16) == [("ab", 6), ("ab", 6)]
  expect wrapped("ab ab", 6) == [("ab", 6), ("ab", 6)]
}

test "a word that's too long is split, and no pair reaches across the split" {
  expect wrapped("aab", 8) == [("aa", 8), ("b", 3)]
  expect wrapped("ab", 0) == [("a", 4), ("b", 3)]
  expect wrapped("", 10).is_empty()
}

test "wrapping loses no letter, and each line fits" (picks: List<u8>, max_width: u8) {
  text = picks.map(pick => ["a", "b", " "][pick % 3]).join("")
  lines = wrap(Spacer(small_font()), text, max_width)
  expect lines.map(line => line.text()).join("").replace(" ", "") == text.replace(" ", "")
  for line in lines {
    shown = line.text()
    advances = 4 * shown.count("a") + 3 * shown.count("b") + 2 * shown.count(" ")
    expect line.width == advances - shown.count("ab") + 3 * shown.count("b ")
    expect line.width <= max_width or line.chars.size == 1
  }
}

test "pixels of two letters touch at a side or a corner, and those of one letter don't" {
  (origin, corner) = (Point { x: 0, y: 0 }, Point { x: 1, y: 1 })
  expect touching([(origin, 0), (corner, 1), (Point { x: 3, y: 1 }, 2)]) == Set.of([origin, corner])
  expect touching([(origin, 0), (origin, 1)]) == Set.of([origin])
  expect touching([(origin, 0), (corner, 0)]).is_empty()
}
