// What's proved of a line that `set_line` makes: the sums behind its width, and which of its
// letters can't touch. proofs/typeset.stet has the lemmas.
part of typeset

// The advances of the first `count` letters.
spec fn advances(face: Font, chars: [Char], count: Int) -> Int {
  chars[..count].sum(char => face.shape(char).advance)
}

// The adjustments between the first `count` letters.
spec fn adjustments(spacer: Spacer, chars: [Char], count: Int) -> Int {
  range_list(1, count).sum(at => spacer.adjustment(Pair { left: chars[at - 1], right: chars[at] }))
}

spec fn pair_before(chars: [Char], at: Int) -> Pair {
  Pair { left: chars[at - 1], right: chars[at] }
}

spec fn step_before(origins: [Int], at: Int) -> Int { origins[at] - origins[at - 1] }

spec fn are_apart(shapes: [Shape], origins: [Int], first: Int, last: Int) -> Bool {
  spacing.are_apart(shapes[first], shapes[last], origins[last] - origins[first])
}

spec fn keeps_sides_at(shapes: [Shape], origins: [Int], at: Int) -> Bool {
  spacing.keeps_sides(shapes[at - 1], shapes[at], origins[at] - origins[at - 1])
}

spec fn is_within_advance(shape: Shape) -> Bool {
  shape.advance >= 1 and every point in shape.ink { 0 <= point.x < shape.advance }
}

// The pair that ends at `at` takes its suggestion, or else has no adjustment and no overhang.
spec fn is_automatic_at(face: Font, chars: [Char], shapes: [Shape], at: Int) -> Bool {
  if face.kerning.get(pair_before(chars, at)) is some(kerning) { return kerning is :suggested }
  is_within_advance(shapes[at - 1]) and is_within_advance(shapes[at])
}

// A steady pair isn't opened for the box that stands in for a missing letter. So both letters have
// to be drawn, unless no pair between them is steady.
spec fn is_guarded(face: Font, chars: [Char], first: Int, last: Int) -> Bool {
  (face.letters.has(chars[first]) and face.letters.has(chars[last]))
    or every at in first + 1..last + 1 { not face.is_steady(pair_before(chars, at)) }
}

// The two letters of a pair that takes its suggestion don't touch.
pub proof fn suggested_pairs_are_apart(spacer: Spacer, chars: [Char]) {
  claim if set_line(spacer, chars) returns line {
    every at in 1..chars.size {
      if spacer.face.kerning.get(pair_before(chars, at)) == :suggested {
        are_apart(line.shapes, line.origins, at - 1, at)
      }
    }
  }
}

// Nor do two letters touch across others, if every pair between them is automatic. Where one of
// those pairs is steady, both letters have to be drawn, as `is_guarded` says.
pub proof fn automatic_stretches_are_apart(spacer: Spacer, chars: [Char]) {
  spec face = spacer.face.value
  claim if set_line(spacer, chars) returns line {
    every first in 0..chars.size {
      every last in first + 2..chars.size {
        if is_guarded(face, chars, first, last)
            and every at in first + 1..last + 1 { is_automatic_at(face, chars, line.shapes, at) } {
          are_apart(line.shapes, line.origins, first, last)
        }
      }
    }
  }

  if set_line(spacer, chars) returns line {
    prove every at in 1..chars.size {
      if is_automatic_at(face, chars, line.shapes, at) {
        is_settled_at(spacer, chars, line.shapes, line.origins, at)
      }
    } by {
      // This lets the claims of `adjustment` show that a pair with none is settled.
      prove if is_within_advance(line.shapes[at - 1]) and is_within_advance(line.shapes[at]) {
        spacing.keeps_sides(line.shapes[at - 1], line.shapes[at], line.shapes[at - 1].advance)
      }
    }

    prove every first in 0..chars.size {
      every last in first + 2..chars.size {
        if is_guarded(face, chars, first, last) and every at in first + 1..last + 1 {
          is_settled_at(spacer, chars, line.shapes, line.origins, at)
        } {
          are_apart(line.shapes, line.origins, first, last)
        }
      }
    } by {
      apart_if_settled(spacer, chars, line.shapes, line.origins, first, last)
    }
  }
}

spec fn runs_forward(face: Font, chars: [Char]) -> Bool {
  every at in 1..chars.size { not face.is_backward(pair_before(chars, at)) }
}

spec fn is_allowed_for(spacer: Spacer, chars: [Char]) -> Bool {
  every at in 1..chars.size { spacer.allows_for(pair_before(chars, at)) }
}

// A suggestion has pulled the pair closer. Or else it has opened it, either in a line with no
// backward pair, or in a font where there's a limit to how far such pairs can carry ink.
spec fn is_moved_by_suggestion(
  spacer: Spacer,
  chars: [Char],
  shapes: [Shape],
  origins: [Int],
  at: Int,
) -> Bool {
  amount = step_before(origins, at) - shapes[at - 1].advance
  spacer.face.kerning.get(pair_before(chars, at)) == :suggested
    and (amount < 0
      or (amount > 0 and (runs_forward(spacer.face.value, chars) or is_allowed_for(spacer, chars))))
}

spec fn nothing_touches_across(shapes: [Shape], origins: [Int], at: Int) -> Bool {
  every first in 0..at {
    every last in at..shapes.size { are_apart(shapes, origins, first, last) }
  }
}

// No two letters touch across a pair that a suggestion has moved, whatever else is in the line. So
// any that do touch are as far apart as they would be with no suggestions at all.
pub proof fn no_suggestion_makes_letters_touch(spacer: Spacer, chars: [Char]) {
  spec line = set_line(spacer, chars)

  // These only leave out a line that can't be set at all, as when memory runs out.
  require every char in chars { spacer.face.shape(char) returns _ }
  require every at in 1..chars.size { spacer.adjustment(pair_before(chars, at)) returns _ }

  claim every at in 1..chars.size {
    if is_moved_by_suggestion(spacer, chars, line.shapes, line.origins, at) {
      nothing_touches_across(line.shapes, line.origins, at)
    }
  }

  nothing_touches_across_suggestions(spacer, chars, line.shapes, line.origins)
}
