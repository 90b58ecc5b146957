// What's blamed when a suggestion is changed. The shared helpers are in spacer.tests.
import random
import ./blame_model { all_causes, is_needed, with_only }
import ./font { Letter }
import ./font_file
import ./outline { Outline, Side }
import ./random_fonts { Palette }
import ./sample_fonts { pixels, pocket }
import ./spacing_model { letters_that_touch }

fn pocket_hindrance(lines: Str, left: Char, right: Char) -> Hindrance? {
  Spacer(font_file.read(pocket(lines))).hindrance(Pair { left, right })
}

// A pair, and the side of it whose neighbors are varied. `facing` is what's on its other side.
data Trial { pair: Pair, side: Side, facing: Outline }

fn trials(spacer: Spacer, pair: Pair) -> List<Trial> {
  (left, right) = spacer.room.own_outlines(spacer.face.value, pair)
  (all_left, all_right) = spacer.room.whole_outlines(spacer.face.value, pair)
  [
    Trial { pair, side: :left, facing: right },
    Trial { pair, side: :right, facing: left },
    Trial { pair, side: :left, facing: all_right },
    Trial { pair, side: :right, facing: all_left },
  ]
}

// Whether the pair still needs all of its suggestion if its neighbors are only what's `kept`.
fn Trial.is_enough(self, spacer: Spacer, kept: [Cause]) -> Bool {
  face = spacer.face.value
  beyond = neighbors.find(with_only(face, kept), @side, spacer.room.before.scope)
    else panic("less ink has a limit too")
  all = beyond.outline_at(face, if @side is :left { @pair.left } else { @pair.right })
  outline.least_width(all, @facing, spacer.gap_for(@pair))
    >= face.advance(@pair.left) + spacer.suggestion(@pair) + face.advance(@pair.right)
}

fn makes_a_difference(spacer: Spacer, pair: Pair, named: Cause) -> Bool {
  face = spacer.face.value
  if named == :no_advance(pair.right) {
    return face.advance(pair.right) == 0 and trials(spacer, pair)[0].is_enough(spacer, [])
  }

  others = all_causes(face).filter(cause => cause != named)
  trials(spacer, pair)
    .any(trial => is_needed(named, [], others, kept => trial.is_enough(spacer, kept)))
}

test "a pair isn't blamed for ink that was in the way without it" {
  underscore = "letter _ advance 4\npixels 0 -1\n########\n"
  expect pocket_hindrance("{underscore}kern _ r {each(-1, 0, 1)}", 'r', ',')
    == :held_back(-2, :letter('_'))
  expect pocket_hindrance("kern T . -6\nkern . ' -1", '\'', 's') == :held_back(-1, :pair(t_stop))
}

test "nor is one that only brings the same ink round again" {
  expect pocket_hindrance("kern T . -4\nkern . a -7", '.', 'V') == :held_back(-1, :pair(t_stop))
}

test "a right letter with no advance leaves room for whatever follows it" {
  var face = font_with_t()
  face.set_letter('.', Letter.drawn(pixels([(0, 0)]), 0))
  expect Spacer(face).hindrance(t_stop) == :held_back(-1, :no_advance('.'))
}

test "where ink from the two sides meets, the one that sticks out further is blamed" {
  var face = font_with_t()
  (to_right, to_left, blamed) = each((10, -3, 'f'), (9, -4, 'j'))
  face.set_letter('o', Letter.drawn(pixels([(2, 0)]), 7))
  face.set_letter('c', Letter.drawn(pixels([(5, 0)]), 7))
  face.set_letter('f', Letter.drawn(pixels([(to_right, 6)]), 7))
  face.set_letter('j', Letter.drawn(pixels([(to_left, 6)]), 7))
  face.guides = face.guides.changed(:gap, 2) else panic("the gap may be widened")
  expect Spacer(face).hindrance(Pair { left: 'o', right: 'c' }) is some(:held_back(_, cause))
    and cause == :letter(blamed)
}

test "each suggestion that's changed has a cause, which makes a difference to it" (seed: u64) {
  set_time_limit(120s)
  var dice = random.new(seed)

  // Five letters, since the choices double with each pair that's set by hand.
  palette = Palette { ..any_palette(edit dice), chars: ['a', 'b', '1', 'é', ' '] }
  face = random_fonts.any_font(edit dice, palette)
  spacer = Spacer(face)
  for left in palette.chars {
    for right in palette.chars {
      pair = Pair { left, right }
      are_apart = letters_that_touch(face, [left, right], [0]).is_empty()
      found = spacer.hindrance(pair) else continue
      match found {
        :held_back(_, named) if spacer.stopped_by is some(stopper) => expect named == :pair(stopper)
        :held_back(_, named) | :widened(_, named) => expect makes_a_difference(spacer, pair, named)
        // A test in steady.tests checks this one's cause.
        :third_letter(_) => expect face.is_steady(pair) and are_apart
        :own_letters => expect face.is_steady(pair) and not are_apart
      }
    }
  }
}
