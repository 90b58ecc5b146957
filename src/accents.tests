// These tests build every accented letter that Unicode has, by the recipe that's offered for it.
import ./font { Anchor }

// Returns each letter that Unicode gives marks, with its base and then those marks.
fn accented_letters() -> List<(Char, List<Char>)> {
  var found = List<(Char, List<Char>)>()
  for code in 0..0x20000 {
    char = Char.of(u32(code)) else continue
    pieces = unicode.nfd("{char}").char_list()
    if pieces.size > 1 and pieces[1..].all(piece => is_mark(piece)) { found.push((char, pieces)) }
  }

  found
}

// Unicode sorts a letter's marks by their places, so two that it never swaps share a place.
fn is_swapped(first: Char, second: Char) -> Bool {
  unicode.nfd("{first}{second}") != "{first}{second}"
}

// An overlay sorts before any other mark.
fn is_mark(char: Char) -> Bool { is_swapped(char, '\u{334}') }

// Returns none for a mark that goes beside or inside its letter, or whose place is its own.
fn side_in_unicode(mark: Char) -> Anchor? {
  // These are an acute, a dot below, a cedilla, an iota subscript and a nukta.
  for (known, side) in [
    ('\u{301}', Anchor.above),
    ('\u{323}', Anchor.below),
    ('\u{327}', Anchor.below),
    ('\u{345}', Anchor.below),
    ('\u{93c}', Anchor.below),
  ] {
    if not is_swapped(mark, known) and not is_swapped(known, mark) { return side }
  }

  none
}

// Unicode goes by the mark, but a few letters are written otherwise. A caron on d, l, L and t is
// written at the top right, which still counts as above. The small ģ has no room under its tail.
const written_sides = [
  ('ď', Anchor.above),
  ('ľ', :above),
  ('Ľ', :above),
  ('ť', :above),
  ('ģ', :above),
]

fn side_as_written(char: Char, mark: Char) -> Anchor? {
  written_sides.first_where(written => written.0 == char)?.1 else side_in_unicode(mark)
}

// Draws any part that the recipe names, and then builds the letter.
fn build_as_offered(edit face: Font, char: Char) {
  words = usual_recipe(face, char).words().map(word => Text(word))
  marks = words[1..].map(word => PartName.of(word) else panic("a recipe names parts"))
  for name in marks { face.set_part(name, Set.of([Pixel { x: 0, y: 0 }])) }
  build(edit face, char, names.to_letter(words[0]) else panic("a recipe has a base"), marks)
}

test "each mark is on the side of its letter where it's written" {
  letters = accented_letters()
  var misplaced = ""
  for (char, pieces) in letters {
    var face = Font.new()
    face.set_letter(pieces[0], Letter.drawn(Set(), 4))
    build_as_offered(edit face, char)
    references = face.letters[char].references
    expect references.size == pieces.size - 1
    for at, mark in pieces[1..] {
      if side_as_written(char, mark) is some(side) and side != references[at].anchor {
        misplaced.push_char(char)
      }
    }
  }

  expect letters.size > 900
  expect misplaced == ""
}

// Unicode gives each of these points a place of its own, so their order doesn't show a side.
test "the vowel points of Yiddish letters go below" {
  var face = Font.new()
  for base in ['\u{5d0}', '\u{5d9}', '\u{5f2}'] { face.set_letter(base, Letter.drawn(Set(), 4)) }
  char = each('\u{fb1d}', '\u{fb1f}', '\u{fb2e}', '\u{fb2f}')
  build_as_offered(edit face, char)
  expect face.letters[char].references.map(reference => reference.anchor) == [Anchor.below]
}

// Each of these has a dot, and is given with the letter that's left without it. The last is
// Cyrillic.
const dotted_letters = [('i', 'ı'), ('j', 'ȷ'), ('\u{456}', 'ı')]

test "a letter loses its dot to a mark above, and to no other, however it was made" {
  (dotted, dotless) = each(dotted_letters)
  (stem, dot) = (Pixel { x: 0, y: 0 }, Pixel { x: 0, y: 2 })
  var face = Font.new()
  face.set_letter(dotless, Letter.drawn(Set.of([stem]), 2))
  face.set_letter(dotted, Letter.drawn(Set.of([stem, dot]), 2))
  if each(false, true) { build(edit face, dotted, dotless, ["dot"]) }

  letters = accented_letters().filter(((_, pieces)) => pieces[0] == dotted)
  var wrong = ""
  for (char, pieces) in letters {
    build_as_offered(edit face, char)

    // The stem, the dot and each mark are one pixel.
    dots = if pieces[1..].any(mark => side_in_unicode(mark) == :above) { 0 } else { 1 }
    if Set.of(face.shape(char).ink).size != pieces.size + dots { wrong.push_char(char) }
  }

  expect not letters.is_empty()
  expect wrong == ""
}
