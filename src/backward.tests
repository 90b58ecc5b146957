import random
import ./font { Letter }
import ./font_file
import ./ink { Pixel }
import ./random_fonts { Palette }
import ./sample_fonts { pocket }
import ./spacer { Spacer }

fn blamed(kerning: Str) -> Text? {
  Spacer(font_file.read(pocket(kerning))).stopped_by.map(pair => pair.words())
}

test "a harmless backward pair isn't blamed, wherever it is in the order" {
  harmless = "kern , A -7\nkern T . -7\nkern z . -3\n"
  expect blamed(harmless) is none
  pair = each("! !", "a a", "é é")
  expect blamed("{harmless}kern {pair} -6") == pair
}

test "of pairs that run backward only together, one is blamed" {
  expect blamed("kern a b -6\nkern z . -3") is none
  expect blamed("kern a b -6\nkern b a -6\nkern z . -3") == "b a"
}

test "a backward pair is blamed when the search gives up on ink in a long chain" {
  var face = Font.new()
  chain = "abcdefghijklmnopqrstuvwxyz".char_list()
  for char in chain { face.set_letter(char, Letter.drawn(Set(), 9)) }
  face.set_letter('a', Letter.drawn(Set.of([Pixel { x: 8, y: 0 }]), 9))
  for at in 1..chain.size {
    face.set_by_hand(Pair { left: chain[at - 1], right: chain[at] }, -9)
  }

  expect Spacer(face).stopped_by is none

  for left in ['V', 'W'] { face.set_by_hand(Pair { left, right: 'z' }, -6) }
  expect has_limit(face.without_ink())
  expect Spacer(face).stopped_by == Pair { left: 'V', right: 'z' }
}

test "the pair that's blamed makes the difference, with some choice of the others" (seed: u64) {
  var dice = random.new(seed)
  face = random_fonts.any_font(edit dice, Palette { chars: ['a', 'b', 'c', 'é'], tightest: 9 })
  stopped_by = Spacer(face).stopped_by
  expect (stopped_by is none) == has_limit(face)
  named = stopped_by else return

  var choices: List<Font> = [face]
  for pair in face.kerning.keys().filter(pair => face.is_backward(pair) and pair != named) {
    choices.append(choices.map(choice => random_fonts.without_pair(choice, pair)))
  }

  expect choices.any(
    choice => not has_limit(choice) and has_limit(random_fonts.without_pair(choice, named))
  )
}
