// Suggestions among other letters. hindrance.tests and steady.tests use these helpers too.
import random { Rng }
import ./accents
import ./font { Letter }
import ./font_file
import ./ink { Coordinate, Pixel }
import ./random_fonts { Palette }
import ./sample_fonts { pixels, pocket }
import ./spacing_model { can_run_backward, is_past_an_advance, letters_that_touch, slid_suggestion }
import ./typeset

const t_stop = Pair { left: 'T', right: '.' }

fn font_with_t() -> Font {
  var face = Font.new()
  face.set_letter('T', Letter.drawn(pixels([(0, 2), (1, 2), (2, 2), (1, 1), (1, 0)]), 4))
  face.set_letter('.', Letter.drawn(pixels([(0, 0)]), 2))
  face
}

// The f hangs over both the full stop and the exclamation mark, whose suggestion opens them.
fn font_with_long_f() -> Font {
  var face = Font.new()
  face.set_letter('f', Letter.drawn(pixels([(4, 5)]), 1))
  face.set_letter('.', Letter.drawn(pixels([(0, 0)]), 1))
  face.set_letter('!', Letter.drawn(pixels([(0, 0), (0, 5)]), 2))
  face.accept_suggestions([Pair { left: '.', right: '!' }])
  face
}

fn any_palette(edit dice: Rng) -> Palette {
  Palette { overhang: dice.below(5), tightest: dice.below(8) }
}

fn has_touching(face: Font, text: Str) -> Bool {
  not typeset.touching(typeset.set_line(Spacer(face), text.char_list()).ink()).is_empty()
}

test "a suggestion applies once it's accepted, and then follows the drawing" {
  var face = font_with_t()
  expect Spacer(face).suggestion(t_stop) == -1 and Spacer(face).adjustment(t_stop) == 0
  face.accept_suggestions([t_stop])
  expect Spacer(face).adjustment(t_stop) == -1
  face.set_letter('T', Letter.drawn(pixels([(0, 0), (3, 0)]), 4))
  expect Spacer(face).adjustment(t_stop) == 1
}

test "an adjustment by hand, even of zero, stays until it's cleared" {
  var face = font_with_t()
  amount: Coordinate = each(0, -5, 3)
  face.set_by_hand(t_stop, amount)
  face.accept_suggestions([t_stop])
  expect Spacer(face).adjustment(t_stop) == amount
  face.clear_kerning(t_stop)
  face.accept_suggestions([t_stop])
  expect Spacer(face).adjustment(t_stop) == -1
}

test "a suggestion gives way to a letter that was pulled in by hand from the other side" {
  stop_t = Pair { left: '.', right: 'T' }
  (by_hand, other) = each((stop_t, t_stop), (t_stop, stop_t))
  var face = font_with_t()
  face.set_by_hand(by_hand, -1)
  expect Spacer(face).suggestion(other) == -1
  face.set_by_hand(by_hand, each(-2, -50))
  expect Spacer(face).suggestion(other) == 0
}

test "a T isn't pulled into a tilde that hangs over the full stop between them" {
  pair = Pair { left: '.', right: 'T' }
  var face = font_file.read(pocket())
  face.accept_suggestions([pair])
  expect Spacer(face).adjustment(pair) == -1
  accents.build(edit face, 'ĩ', 'ı', ["tilde"])
  expect Spacer(face).adjustment(pair) == 0 and not has_touching(face, "ĩ.T")

  // The tilde is in the way of no pair that the example has kerned.
  face.clear_kerning(pair)
  kerning = font_file.write(face).cut_text("\nkern").1
  expect kerning == pocket().cut_text("\nkern").1
}

test "a suggestion gives way to two adjustments by hand in a row" {
  var face = font_file.read(pocket())
  face.set_by_hand(Pair { left: 'T', right: ' ' }, -1)
  face.set_by_hand(Pair { left: ' ', right: '.' }, -4)
  face.accept_suggestions([Pair { left: '.', right: 'T' }])
  expect not has_touching(face, "T .T")
}

test "a pair isn't opened into ink that hangs over both of its letters" {
  expect not has_touching(font_with_long_f(), "f.!")
}

test "nor is it when a pair that isn't in the line is set to run backward" {
  var face = font_with_long_f()
  face.set_letter('a', Letter.drawn(Set(), 4))
  face.set_by_hand(Pair { left: 'a', right: 'a' }, -5)
  expect not has_touching(face, "f.!")
}

test "letters that touch in a line would touch without its suggestions" (seed: u64) {
  var dice = random.new(seed)
  for _ in 0..10 {
    palette = any_palette(edit dice)
    face = random_fonts.any_font(edit dice, palette)
    spacer = Spacer(face)
    runs_backward = can_run_backward(face, palette.chars)
    for _ in 0..20 {
      chars = List.filled_by(6, _ => random_fonts.pick(edit dice, palette.chars))
      pairs = List.filled_by(5, at => Pair { left: chars[at], right: chars[at + 1] })
      in_use = pairs.map(pair => spacer.adjustment(pair))

      // No opening is wide enough for every line that runs backward.
      is_excused = runs_backward and pairs.any(pair => is_past_an_advance(face, pair))
      without = List.filled_by(5, at => {
        if face.kerning.get(pairs[at]) != :suggested { return in_use[at] }
        if is_excused { max(in_use[at], 0) } else { 0 }
      })

      expect letters_that_touch(face, chars, without)
        .has_all(letters_that_touch(face, chars, in_use))
    }
  }
}

test "a suggestion gives way no further than sliding the two sides apart does" (seed: u64) {
  var dice = random.new(seed)
  palette = any_palette(edit dice)
  var face = random_fonts.any_font(edit dice, palette)

  // The box that stands in for a missing letter is kept from touching, but isn't given the gap.
  for char in palette.chars.filter(char => not face.letters.has(char)) {
    face.set_letter(char, Letter.drawn(Set(), 3))
  }

  spacer = Spacer(face)
  for left in palette.chars {
    for right in palette.chars {
      pair = Pair { left, right }
      expect spacer.suggestion(pair) == slid_suggestion(face, palette.chars, pair)
    }
  }
}
