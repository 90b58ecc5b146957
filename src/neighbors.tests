import ./font { Letter, Pair }
import ./ink { Pixel }

// An f is 2 wide, and has one pixel, which hangs over the next letter's fourth column. A full stop
// is 2 wide as well, and an o is 5.
fn font_with_overhang() -> Font {
  var face = Font.new()
  face.set_letter('f', Letter.drawn(Set.of([Pixel { x: 5, y: 6 }]), 2))
  face.set_letter('.', Letter.drawn(Set(), 2))
  face.set_letter('o', Letter.drawn(Set(), 5))
  face
}

fn top_row(face: Font, side: Side, char: Char) -> Int? {
  (try find(face, side)).outline_at(face, char).rows.get(6)?.depth
}

test "an overhang reaches any letter that follows it, and none that comes before" {
  face = font_with_overhang()
  expect top_row(face, :left, each('.', 'o', '?')) == 3
  expect top_row(face, :right, '.') is none
}

test "adjustments by hand carry ink over several letters" {
  var face = font_with_overhang()
  face.set_by_hand(Pair { left: 'f', right: '.' }, -1)
  face.set_by_hand(Pair { left: '.', right: 'o' }, -3)
  expect top_row(face, :left, '.') == 4 and top_row(face, :left, 'o') == 5
  expect top_row(face, :left, '?') == 3
}

test "there's no limit if a line can run backward" {
  var face = font_with_overhang()
  face.set_by_hand(Pair { left: '.', right: 'o' }, -7)
  expect find(face, each(Side.all)) is not none
  face.set_by_hand(Pair { left: '.', right: 'o' }, -8)
  expect find(face, each(Side.all)) is none
}

// Each letter of the chain is pulled back onto the one before, so the f's ink is carried to the
// end.
fn font_with_chain(links: Size, is_reversed: Bool) -> Font {
  var face = font_with_overhang()
  chain = "fabcdeghijklmnpqrstuvwxyz".char_list()
  for char in chain[1..] { face.set_letter(char, Letter.drawn(Set(), 9)) }
  face.set_by_hand(Pair { left: 'f', right: 'a' }, -2)
  for step in 1..links {
    at = if is_reversed { links - step } else { step }
    face.set_by_hand(Pair { left: chain[at], right: chain[at + 1] }, -9)
  }

  face
}

test "a long chain is followed to its end, whatever order it was set in" {
  face = font_with_chain(24, each(false, true))
  expect top_row(face, :left, 'z') == 5
}

// This pair is backward, but no line gains by repeating it.
fn with_backward_pair(take face: Font) -> Font {
  face.set_by_hand(Pair { left: 'W', right: 'o' }, -6)
  face
}

test "with a backward pair the search gives up on a long chain, whatever order it was set in" {
  is_reversed = each(false, true)
  expect find(with_backward_pair(font_with_chain(max_rounds, is_reversed)), :left) is not none
  face = with_backward_pair(font_with_chain(max_rounds + 1, is_reversed))
  expect find(face, :left) is none and find(face, :left, :forward_lines) is not none
}

test "a search for ink has no wall, and keeps each pixel at its true depth" {
  face = font_with_overhang()
  found = find(face, :right, measure: :ink) else panic("no pair is backward")
  expect found.outline_at(face, 'o')
    == Outline { wall: none, rows: Map.of_pairs([(6, Tip { depth: -6, cause: :letter('f') })]) }
}

test "it follows a long chain to its end, even in a font with a backward pair" {
  face = with_backward_pair(font_with_chain(24, each(false, true)))
  found = find(face, :left, measure: :ink) else panic("no line runs backward")
  expect found.outline_at(face, 'z').rows.get(6)?.depth == 5
}
