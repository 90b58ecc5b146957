import random { Rng }
import ./accents
import ./blame_model { all_causes, brings_ink, is_needed, with_only }
import ./font { Letter }
import ./font_file
import ./ink { Coordinate, Pixel }
import ./random_fonts { Palette }
import ./sample_fonts { pixels, pocket }
import ./spacing_model {
  can_run_backward, is_past_an_advance, letters_that_touch, needs_room, slid_suggestion,
}
import ./typeset

const t_stop = Pair { left: 'T', right: '.' }

fn font_with_t() -> Font {
  var face = Font.new()
  face.set_letter('T', Letter.drawn(pixels([(0, 2), (1, 2), (2, 2), (1, 1), (1, 0)]), 4))
  face.set_letter('.', Letter.drawn(pixels([(0, 0)]), 2))
  face
}

test "a suggestion applies once it's accepted, and then follows the drawing" {
  var face = font_with_t()
  expect Spacer(face).suggestion(t_stop) == -1 and Spacer(face).adjustment(t_stop) == 0
  face.accept_suggestions([t_stop])
  expect Spacer(face).adjustment(t_stop) == -1
  face.set_letter('T', Letter.drawn(pixels([(0, 0), (3, 0)]), 4))
  expect Spacer(face).adjustment(t_stop) == 1
}

test "an adjustment by hand, even of zero, stays until it's cleared" {
  var face = font_with_t()
  amount: Coordinate = each(0, -5, 3)
  face.set_by_hand(t_stop, amount)
  face.accept_suggestions([t_stop])
  expect Spacer(face).adjustment(t_stop) == amount
  face.clear_kerning(t_stop)
  face.accept_suggestions([t_stop])
  expect Spacer(face).adjustment(t_stop) == -1
}

test "a suggestion gives way to a letter that was pulled in by hand from the other side" {
  stop_t = Pair { left: '.', right: 'T' }
  (by_hand, other) = each((stop_t, t_stop), (t_stop, stop_t))
  var face = font_with_t()
  face.set_by_hand(by_hand, -1)
  expect Spacer(face).suggestion(other) == -1
  face.set_by_hand(by_hand, each(-2, -50))
  expect Spacer(face).suggestion(other) == 0
}

fn has_touching(face: Font, text: Str) -> Bool {
  not typeset.touching(typeset.set_line(Spacer(face), text.char_list()).ink()).is_empty()
}

test "a T isn't pulled into a tilde that hangs over the full stop between them" {
  pair = Pair { left: '.', right: 'T' }
  var face = font_file.read(pocket())
  face.accept_suggestions([pair])
  expect Spacer(face).adjustment(pair) == -1
  accents.build(edit face, 'ĩ', 'ı', ["tilde"])
  expect Spacer(face).adjustment(pair) == 0 and not has_touching(face, "ĩ.T")

  // The tilde is in the way of no pair that the example has kerned.
  face.clear_kerning(pair)
  kerning = font_file.write(face).cut_text("\nkern").1
  expect kerning == pocket().cut_text("\nkern").1
}

test "a suggestion gives way to two adjustments by hand in a row" {
  var face = font_file.read(pocket())
  face.set_by_hand(Pair { left: 'T', right: ' ' }, -1)
  face.set_by_hand(Pair { left: ' ', right: '.' }, -4)
  face.accept_suggestions([Pair { left: '.', right: 'T' }])
  expect not has_touching(face, "T .T")
}

// The f hangs over both the full stop and the exclamation mark, whose suggestion opens them.
fn font_with_long_f() -> Font {
  var face = Font.new()
  face.set_letter('f', Letter.drawn(pixels([(4, 5)]), 1))
  face.set_letter('.', Letter.drawn(pixels([(0, 0)]), 1))
  face.set_letter('!', Letter.drawn(pixels([(0, 0), (0, 5)]), 2))
  face.accept_suggestions([Pair { left: '.', right: '!' }])
  face
}

test "a pair isn't opened into ink that hangs over both of its letters" {
  expect not has_touching(font_with_long_f(), "f.!")
}

test "nor is it when a pair that isn't in the line is set to run backward" {
  var face = font_with_long_f()
  face.set_letter('a', Letter.drawn(Set(), 4))
  face.set_by_hand(Pair { left: 'a', right: 'a' }, -5)
  expect not has_touching(face, "f.!")
}

fn any_palette(edit dice: Rng) -> Palette {
  Palette { overhang: dice.below(5), tightest: dice.below(8) }
}

test "letters that touch in a line would touch without its suggestions" (seed: u64) {
  var dice = random.new(seed)
  for _ in 0..10 {
    palette = any_palette(edit dice)
    face = random_fonts.any_font(edit dice, palette)
    spacer = Spacer(face)
    runs_backward = can_run_backward(face, palette.chars)
    for _ in 0..20 {
      chars = List.filled_by(6, _ => random_fonts.pick(edit dice, palette.chars))
      pairs = List.filled_by(5, at => Pair { left: chars[at], right: chars[at + 1] })
      in_use = pairs.map(pair => spacer.adjustment(pair))

      // No opening is wide enough for every line that runs backward.
      is_excused = runs_backward and pairs.any(pair => is_past_an_advance(face, pair))
      without = List.filled_by(5, at => {
        if face.kerning.get(pairs[at]) != :suggested { return in_use[at] }
        if is_excused { max(in_use[at], 0) } else { 0 }
      })

      expect letters_that_touch(face, chars, without)
        .has_all(letters_that_touch(face, chars, in_use))
    }
  }
}

test "a suggestion gives way no further than sliding the two sides apart does" (seed: u64) {
  var dice = random.new(seed)
  palette = any_palette(edit dice)
  var face = random_fonts.any_font(edit dice, palette)

  // The box that stands in for a missing letter is kept from touching, but isn't given the gap.
  for char in palette.chars.filter(char => not face.letters.has(char)) {
    face.set_letter(char, Letter.drawn(Set(), 3))
  }

  spacer = Spacer(face)
  for left in palette.chars {
    for right in palette.chars {
      pair = Pair { left, right }
      expect spacer.suggestion(pair) == slid_suggestion(face, palette.chars, pair)
    }
  }
}

fn pocket_hindrance(lines: Str, left: Char, right: Char) -> Hindrance? {
  Spacer(font_file.read(pocket(lines))).hindrance(Pair { left, right })
}

test "a pair isn't blamed for ink that was in the way without it" {
  underscore = "letter _ advance 4\npixels 0 -1\n########\n"
  expect pocket_hindrance("{underscore}kern _ r {each(-1, 0, 1)}", 'r', ',')
    == Hindrance { alone: -2, cause: :letter('_') }
  expect pocket_hindrance("kern T . -6\nkern . ' -1", '\'', 's')
    == Hindrance { alone: -1, cause: :pair(t_stop) }
}

test "nor is one that only brings the same ink round again" {
  expect pocket_hindrance("kern T . -4\nkern . a -7", '.', 'V')
    == Hindrance { alone: -1, cause: :pair(t_stop) }
}

test "a right letter with no advance leaves room for whatever follows it" {
  var face = font_with_t()
  face.set_letter('.', Letter.drawn(pixels([(0, 0)]), 0))
  expect Spacer(face).hindrance(t_stop) == Hindrance { alone: -1, cause: none }
}

test "where ink from the two sides meets, the one that sticks out further is blamed" {
  var face = font_with_t()
  (to_right, to_left, blamed) = each((10, -3, 'f'), (9, -4, 'j'))
  face.set_letter('o', Letter.drawn(pixels([(2, 0)]), 7))
  face.set_letter('c', Letter.drawn(pixels([(5, 0)]), 7))
  face.set_letter('f', Letter.drawn(pixels([(to_right, 6)]), 7))
  face.set_letter('j', Letter.drawn(pixels([(to_left, 6)]), 7))
  face.guides = face.guides.changed(:gap, 2) else panic("the gap may be widened")
  expect Spacer(face).hindrance(Pair { left: 'o', right: 'c' })?.cause == :letter(blamed)
}

// A pair, and the side of it whose neighbors are varied. `facing` is what's on its other side.
data Trial { pair: Pair, side: Side, facing: Outline }

fn trials(spacer: Spacer, pair: Pair) -> List<Trial> {
  [
    Trial { pair, side: :left, facing: spacer.own_outline(:right, pair.right) },
    Trial { pair, side: :right, facing: spacer.own_outline(:left, pair.left) },
    Trial { pair, side: :left, facing: spacer.after.outline_at(spacer.face.value, pair.right) },
    Trial { pair, side: :right, facing: spacer.before.outline_at(spacer.face.value, pair.left) },
  ]
}

// Whether the pair still needs all of its suggestion if its neighbors are only what's `kept`.
fn Trial.is_enough(self, spacer: Spacer, kept: [Cause]) -> Bool {
  face = spacer.face.value
  beyond = neighbors.find(with_only(face, kept), @side, spacer.before.scope)
    else panic("less ink has a limit too")
  all = beyond.outline_at(face, if @side is :left { @pair.left } else { @pair.right })
  outline.least_width(all, @facing, spacer.gap_for(@pair))
    >= face.advance(@pair.left) + spacer.suggestion(@pair) + face.advance(@pair.right)
}

test "each suggestion that's changed has a cause, which makes a difference to it" (seed: u64) {
  set_time_limit(120s)
  var dice = random.new(seed)

  // Five letters, since the choices double with each pair that's set by hand.
  palette = Palette { ..any_palette(edit dice), chars: ['a', 'b', '1', 'é', ' '] }
  face = random_fonts.any_font(edit dice, palette)
  spacer = Spacer(face)
  for left in palette.chars {
    for right in palette.chars {
      pair = Pair { left, right }
      found = spacer.hindrance(pair) else continue
      if found.alone < 0 and spacer.stopped_by is some(stopper) {
        expect found.cause == :pair(stopper)
      } else if found.alone == 0 {
        // The next test has its cause.
        expect face.is_steady(pair) and letters_that_touch(face, [left, right], [0]).is_empty()
      } else if found.cause is some(named) {
        others = all_causes(face).filter(cause => cause != named)
        expect trials(spacer, pair)
          .any(trial => is_needed(named, [], others, kept => trial.is_enough(spacer, kept)))
      } else {
        expect face.advance(right) == 0 and trials(spacer, pair)[0].is_enough(spacer, [])
      }
    }
  }
}

test "a steady pair is opened only for ink that's drawn, and names what brings it" (seed: u64) {
  set_time_limit(120s)
  var dice = random.new(seed)
  palette = Palette { ..any_palette(edit dice), chars: ['a', '1', '7', 'é', ' '] }
  face = with_steady_digits(random_fonts.any_font(edit dice, palette))
  spacer = Spacer(face)
  for left in palette.chars {
    for right in palette.chars {
      pair = Pair { left, right }
      if not face.is_steady(pair) { continue }
      expect (spacer.suggestion(pair) != 0) == needs_room(face, palette.chars, pair)
      if spacer.suggestion(pair) != 0 and letters_that_touch(face, [left, right], [0]).is_empty() {
        named = spacer.hindrance(pair)?.cause
        expect named is some(cause) and brings_ink(face, palette.chars, pair, cause)
      }
    }
  }
}

fn suggestions(face: Font, pairs: [Str]) -> List<Int> {
  spacer = Spacer(face)
  pairs.map(pair => spacer.suggestion(Pair {
    left: pair.char_list()[0],
    right: pair.char_list()[1],
  }))
}

fn with_steady_digits(take face: Font) -> Font {
  face.set_steady_digits(true)
  face
}

test "steady digits take no notice of the gap" {
  face = font_file.read(pocket().replace("gap 1", "gap 2"))
  expect suggestions(face, ["00", "oo"]) == [1, 1]
  expect suggestions(with_steady_digits(face), ["00", "oo"]) == [0, 1]
}

test "a digit on either side is enough, and only 0 to 9 are digits" {
  var face = font_file.read(pocket())
  other = each('¹', '١', '１', '/')
  face.set_letter(other, face.letters['1'].value)
  pairs: List<Text> = ["{other}{other}", "{other}1", "T1", "7,"]
  expect suggestions(face, pairs) == [-1, -1, -1, -2]
  expect suggestions(with_steady_digits(face), pairs) == [-1, 0, 0, 0]
}

test "no pair of the example's with a digit is adjusted, or said to be held back" {
  spacer = Spacer(with_steady_digits(font_file.read(pocket())))
  for digit in "0123456789".chars {
    for other, _ in spacer.face.letters {
      for pair in [Pair { left: digit, right: other }, Pair { left: other, right: digit }] {
        expect spacer.suggestion(pair) == 0 and spacer.hindrance(pair) is none
      }
    }
  }
}

test "a steady pair whose letters would touch is opened by just enough, whatever the gap" {
  narrow = pocket().replace("letter 0 advance 5", "letter 0 advance 4")
  var face = with_steady_digits(font_file.read(narrow.replace("gap 1", "gap {each(1, 3)}")))
  face.accept_suggestions([Pair { left: '0', right: '0' }])
  expect suggestions(face, ["00", "01", "10"]) == [1, 0, 0] and not has_touching(face, "000")
}

// The bar of the 7 goes on to this column, and so hangs over a full stop that follows it.
fn font_with_long_seven(last: Coordinate) -> Font {
  var face = with_steady_digits(font_with_t())
  face.set_letter('7', Letter.drawn(pixels([(0, 0), (0, 2), (last, 2)]), 3))
  face.accept_suggestions([Pair { left: '7', right: '.' }])
  face
}

test "a digit that hangs over its neighbor stays put, until it could touch a third letter" {
  expect suggestions(font_with_long_seven(3), ["7."]) == [0]
  expect not has_touching(font_with_long_seven(each(3, 4)), "7.T")

  spacer = Spacer(font_with_long_seven(4))
  pair = Pair { left: '7', right: '.' }
  expect spacer.suggestion(pair) == 2
  expect spacer.hindrance(pair) == Hindrance { alone: 0, cause: :letter('T') }
}

test "the box that stands in for a missing letter opens no steady pair" {
  var face = with_steady_digits(Font.new())
  face.set_letter('1', Letter.drawn(pixels([(2, 0), (2, 1)]), 2))
  face.set_letter('.', Letter.drawn(pixels([(0, -2)]), 1))
  expect suggestions(face, ["1."]) == [0] and has_touching(face, "1.C")
  face.set_letter('C', Letter.drawn(pixels([(0, 0)]), 2))
  expect suggestions(face, ["1."]) == [1]
}

test "the switch changes no pair without a digit, and none that's set by hand" (seed: u64) {
  var dice = random.new(seed)
  palette = any_palette(edit dice)
  var face = random_fonts.any_font(edit dice, palette)
  face.set_steady_digits(false)
  (off, on) = (Spacer(face), Spacer(with_steady_digits(face)))
  for left in palette.chars {
    for right in palette.chars {
      pair = Pair { left, right }
      if left != '1' and right != '1' {
        expect on.suggestion(pair) == off.suggestion(pair)
        expect on.hindrance(pair) == off.hindrance(pair)
      }

      if face.kerning.get(pair) != :suggested { expect on.adjustment(pair) == off.adjustment(pair) }
    }
  }
}

test "no drawn letters touch in a line whose pairs have all accepted their suggestions" (
  seed: u64,
) {
  var dice = random.new(seed)
  palette = Palette { ..any_palette(edit dice), chars: ['a', '1', '7', 'é', ' '] }
  var face = with_steady_digits(random_fonts.any_font(edit dice, palette))
  for _ in 0..20 {
    chars = List.filled_by(6, _ => random_fonts.pick(edit dice, palette.chars))
    pairs = List.filled_by(5, at => Pair { left: chars[at], right: chars[at + 1] })
    for pair in pairs { face.clear_kerning(pair) }
    face.accept_suggestions(pairs)
    spacer = Spacer(face)
    in_use = pairs.map(pair => spacer.adjustment(pair))

    // Only a missing letter's box may touch, and only across a steady pair, with nothing adjusted.
    expect letters_that_touch(face, chars, in_use).all(
      ((first, last)) => not (face.letters.has(chars[first]) and face.letters.has(chars[last]))
        and last > first + 1
        and pairs[first..last].any(pair => face.is_steady(pair))
        and in_use[first..last].all(amount => amount == 0)
    )
  }
}
