// Suggestions while digits are steady. The shared helpers are in spacer.tests.
import random
import ./blame_model { brings_ink }
import ./font { Letter }
import ./font_file
import ./ink { Coordinate }
import ./random_fonts { Palette }
import ./sample_fonts { pixels, pocket }
import ./spacing_model { letters_that_touch, needs_room }

fn with_steady_digits(take face: Font) -> Font {
  face.set_steady_digits(true)
  face
}

// The bar of the 7 goes on to this column, and so hangs over a full stop that follows it.
fn font_with_long_seven(last: Coordinate) -> Font {
  var face = with_steady_digits(font_with_t())
  face.set_letter('7', Letter.drawn(pixels([(0, 0), (0, 2), (last, 2)]), 3))
  face.accept_suggestions([Pair { left: '7', right: '.' }])
  face
}

fn suggestions(face: Font, pairs: [Str]) -> List<Int> {
  spacer = Spacer(face)
  pairs.map(pair => spacer.suggestion(Pair {
    left: pair.char_list()[0],
    right: pair.char_list()[1],
  }))
}

test "steady digits take no notice of the gap" {
  face = font_file.read(pocket().replace("gap 1", "gap 2"))
  expect suggestions(face, ["00", "oo"]) == [1, 1]
  expect suggestions(with_steady_digits(face), ["00", "oo"]) == [0, 1]
}

test "a digit on either side is enough, and only 0 to 9 are digits" {
  var face = font_file.read(pocket())
  other = each('¹', '١', '１', '/')
  face.set_letter(other, face.letters['1'].value)
  pairs: List<Text> = ["{other}{other}", "{other}1", "T1", "7,"]
  expect suggestions(face, pairs) == [-1, -1, -1, -2]
  expect suggestions(with_steady_digits(face), pairs) == [-1, 0, 0, 0]
}

test "no pair of the example's with a digit is adjusted, or said to be held back" {
  spacer = Spacer(with_steady_digits(font_file.read(pocket())))
  for digit in "0123456789".chars {
    for other, _ in spacer.face.letters {
      for pair in [Pair { left: digit, right: other }, Pair { left: other, right: digit }] {
        expect spacer.suggestion(pair) == 0 and spacer.hindrance(pair) is none
      }
    }
  }
}

test "a steady pair whose letters would touch is opened by just enough, whatever the gap" {
  narrow = pocket().replace("letter 0 advance 5", "letter 0 advance 4")
  var face = with_steady_digits(font_file.read(narrow.replace("gap 1", "gap {each(1, 3)}")))
  face.accept_suggestions([Pair { left: '0', right: '0' }])
  expect suggestions(face, ["00", "01", "10"]) == [1, 0, 0] and not has_touching(face, "000")
}

test "a digit that hangs over its neighbor stays put, until it could touch a third letter" {
  expect suggestions(font_with_long_seven(3), ["7."]) == [0]
  expect not has_touching(font_with_long_seven(each(3, 4)), "7.T")

  spacer = Spacer(font_with_long_seven(4))
  pair = Pair { left: '7', right: '.' }
  expect spacer.suggestion(pair) == 2
  expect spacer.hindrance(pair) == :third_letter(:letter('T'))
}

test "the box that stands in for a missing letter opens no steady pair" {
  var face = with_steady_digits(Font.new())
  face.set_letter('1', Letter.drawn(pixels([(2, 0), (2, 1)]), 2))
  face.set_letter('.', Letter.drawn(pixels([(0, -2)]), 1))
  expect suggestions(face, ["1."]) == [0] and has_touching(face, "1.C")
  face.set_letter('C', Letter.drawn(pixels([(0, 0)]), 2))
  expect suggestions(face, ["1."]) == [1]
}

test "a steady pair is opened only for ink that's drawn, and names what brings it" (seed: u64) {
  set_time_limit(120s)
  var dice = random.new(seed)
  palette = Palette { ..any_palette(edit dice), chars: ['a', '1', '7', 'é', ' '] }
  face = with_steady_digits(random_fonts.any_font(edit dice, palette))
  spacer = Spacer(face)
  for left in palette.chars {
    for right in palette.chars {
      pair = Pair { left, right }
      if not face.is_steady(pair) { continue }
      expect (spacer.suggestion(pair) != 0) == needs_room(face, palette.chars, pair)
      if spacer.suggestion(pair) != 0 and letters_that_touch(face, [left, right], [0]).is_empty() {
        expect spacer.hindrance(pair) is some(:third_letter(cause))
          and brings_ink(face, palette.chars, pair, cause)
      }
    }
  }
}

test "the switch changes no pair without a digit, and none that's set by hand" (seed: u64) {
  var dice = random.new(seed)
  palette = any_palette(edit dice)
  var face = random_fonts.any_font(edit dice, palette)
  face.set_steady_digits(false)
  (off, on) = (Spacer(face), Spacer(with_steady_digits(face)))
  for left in palette.chars {
    for right in palette.chars {
      pair = Pair { left, right }
      if left != '1' and right != '1' {
        expect on.suggestion(pair) == off.suggestion(pair)
        expect on.hindrance(pair) == off.hindrance(pair)
      }

      if face.kerning.get(pair) != :suggested { expect on.adjustment(pair) == off.adjustment(pair) }
    }
  }
}

test "no drawn letters touch in a line whose pairs have all accepted their suggestions" (
  seed: u64,
) {
  var dice = random.new(seed)
  palette = Palette { ..any_palette(edit dice), chars: ['a', '1', '7', 'é', ' '] }
  var face = with_steady_digits(random_fonts.any_font(edit dice, palette))
  for _ in 0..20 {
    chars = List.filled_by(6, _ => random_fonts.pick(edit dice, palette.chars))
    pairs = List.filled_by(5, at => Pair { left: chars[at], right: chars[at + 1] })
    for pair in pairs { face.clear_kerning(pair) }
    face.accept_suggestions(pairs)
    spacer = Spacer(face)
    in_use = pairs.map(pair => spacer.adjustment(pair))

    // Only a missing letter's box may touch, and only across a steady pair, with nothing adjusted.
    expect letters_that_touch(face, chars, in_use).all(
      ((first, last)) => not (face.letters.has(chars[first]) and face.letters.has(chars[last]))
        and last > first + 1
        and pairs[first..last].any(pair => face.is_steady(pair))
        and in_use[first..last].all(amount => amount == 0)
    )
  }
}
