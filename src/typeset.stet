// Sets text in a font: where each letter goes, and where the lines break.
part proofs/typeset

import ./font { Font, Pair }
import ./ink { Point, Shape }
import ./spacer { Spacer }
import ./spacing

// `origins` has the column of each letter's origin. Only `set_line` makes one.
pub type Line {
  pub readonly chars: List<Char>,
  pub readonly shapes: List<Shape>,
  pub readonly origins: List<Int>,
  pub readonly width: Int,
}

// The advances of the first `count` letters.
spec fn advances(face: Font, chars: [Char], count: Int) -> Int {
  chars[..count].sum(char => face.shape(char).advance)
}

// The adjustments between the first `count` letters.
spec fn adjustments(spacer: Spacer, chars: [Char], count: Int) -> Int {
  range_list(1, count).sum(at => spacer.adjustment(Pair { left: chars[at - 1], right: chars[at] }))
}

spec fn pair_before(chars: [Char], at: Int) -> Pair {
  Pair { left: chars[at - 1], right: chars[at] }
}

spec fn step_before(origins: [Int], at: Int) -> Int { origins[at] - origins[at - 1] }

spec fn are_apart(shapes: [Shape], origins: [Int], first: Int, last: Int) -> Bool {
  spacing.are_apart(shapes[first], shapes[last], origins[last] - origins[first])
}

spec fn keeps_sides_at(shapes: [Shape], origins: [Int], at: Int) -> Bool {
  spacing.keeps_sides(shapes[at - 1], shapes[at], origins[at] - origins[at - 1])
}

spec fn is_within_advance(shape: Shape) -> Bool {
  shape.advance >= 1 and every point in shape.ink { 0 <= point.x < shape.advance }
}

// The pair that ends at `at` takes its suggestion, or else has no adjustment and no overhang.
spec fn is_automatic_at(face: Font, chars: [Char], shapes: [Shape], at: Int) -> Bool {
  if face.kerning.get(pair_before(chars, at)) is some(kerning) { return kerning is :suggested }
  is_within_advance(shapes[at - 1]) and is_within_advance(shapes[at])
}

// A steady pair isn't opened for the box that stands in for a missing letter. So both letters have
// to be drawn, unless no pair between them is steady.
spec fn is_guarded(face: Font, chars: [Char], first: Int, last: Int) -> Bool {
  (face.letters.has(chars[first]) and face.letters.has(chars[last]))
    or every at in first + 1..last + 1 { not face.is_steady(pair_before(chars, at)) }
}

pub fn set_line(spacer: Spacer, chars: [Char]) -> Line {
  spec face = spacer.face.value
  claim result.chars == chars
    and result.origins.size == chars.size
    and result.shapes.size == chars.size
  claim every at in 0..chars.size { result.shapes[at] == face.shape(chars[at]) }
  claim result.width == advances(face, chars, chars.size) + adjustments(spacer, chars, chars.size)

  // The letters are drawn where that same sum puts them.
  claim every at in 0..chars.size {
    result.origins[at] == advances(face, chars, at) + adjustments(spacer, chars, at + 1)
  }

  claim every at in 1..chars.size {
    step_before(result.origins, at)
      == result.shapes[at - 1].advance + spacer.adjustment(pair_before(chars, at))
  }

  // The two letters of a pair that takes its suggestion don't touch.
  claim every at in 1..chars.size {
    if face.kerning.get(pair_before(chars, at)) == :suggested {
      are_apart(result.shapes, result.origins, at - 1, at)
    }
  }

  // Nor do two letters touch across others, if every pair between them is automatic.
  claim every first in 0..chars.size {
    every last in first + 2..chars.size {
      if is_guarded(face, chars, first, last)
          and every at in first + 1..last + 1 { is_automatic_at(face, chars, result.shapes, at) } {
        are_apart(result.shapes, result.origins, first, last)
      }
    }
  }

  var shapes = List<Shape>(), origins = List<Int>(), pen = 0
  for at, char in chars {
    // Each new letter makes one more pair, and the claims of `adjustment` say what holds of it.
    invariant if at > 0 { pen == origins[at - 1] + shapes[at - 1].advance }

    // Without these two, the proof of the width needs a much longer search.
    invariant every done in 0..at { shapes[done] == face.shape(chars[done]) }
    invariant every done in 1..at {
      if face.kerning.get(pair_before(chars, done)) == :suggested {
        are_apart(shapes, origins, done - 1, done)
      }
    }

    invariant every done in 1..at {
      if is_automatic_at(face, chars, shapes, done) {
        is_settled_at(spacer, chars, shapes, origins, done)
      }
    }

    if at > 0 {
      pen += spacer.adjustment(Pair { left: chars[at - 1], right: char })
    }

    shape = spacer.face.shape(char)
    origins.push(pen)
    pen += shape.advance
    shapes.push(shape)

    // These let the claims of `adjustment` show that the new pair is settled.
    prove if at > 0 and is_within_advance(shapes[at - 1]) and is_within_advance(shapes[at]) {
      spacing.keeps_sides(shapes[at - 1], shapes[at], shapes[at - 1].advance)
    }

    prove if at > 0 { face.shape(chars[at - 1]) returns _ }
  }

  prove every first in 0..chars.size {
    every last in first + 2..chars.size {
      if is_guarded(face, chars, first, last) and every at in first + 1..last + 1 {
        is_settled_at(spacer, chars, shapes, origins, at)
      } {
        are_apart(shapes, origins, first, last)
      }
    }
  } by {
    apart_if_settled(spacer, chars, shapes, origins, first, last)
  }

  Line { chars, shapes, origins, width: pen }
}

spec fn runs_forward(face: Font, chars: [Char]) -> Bool {
  every at in 1..chars.size { not face.is_backward(pair_before(chars, at)) }
}

spec fn is_allowed_for(spacer: Spacer, chars: [Char]) -> Bool {
  every at in 1..chars.size { spacer.allows_for(pair_before(chars, at)) }
}

// A suggestion has pulled the pair closer. Or else it has opened it, either in a line with no
// backward pair, or in a font where there's a limit to how far such pairs can carry ink.
spec fn is_moved_by_suggestion(
  spacer: Spacer,
  chars: [Char],
  shapes: [Shape],
  origins: [Int],
  at: Int,
) -> Bool {
  amount = step_before(origins, at) - shapes[at - 1].advance
  spacer.face.kerning.get(pair_before(chars, at)) == :suggested
    and (amount < 0
      or (amount > 0 and (runs_forward(spacer.face.value, chars) or is_allowed_for(spacer, chars))))
}

spec fn nothing_touches_across(shapes: [Shape], origins: [Int], at: Int) -> Bool {
  every first in 0..at {
    every last in at..shapes.size { are_apart(shapes, origins, first, last) }
  }
}

// No two letters touch across a pair that a suggestion has moved, whatever else is in the line. So
// any that do touch are as far apart as they would be with no suggestions at all.
pub proof fn no_suggestion_makes_letters_touch(spacer: Spacer, chars: [Char]) {
  spec line = set_line(spacer, chars)

  // These only leave out a line that can't be set at all, as when memory runs out.
  require every char in chars { spacer.face.shape(char) returns _ }
  require every at in 1..chars.size { spacer.adjustment(pair_before(chars, at)) returns _ }

  claim every at in 1..chars.size {
    if is_moved_by_suggestion(spacer, chars, line.shapes, line.origins, at) {
      nothing_touches_across(line.shapes, line.origins, at)
    }
  }

  nothing_touches_across_suggestions(spacer, chars, line.shapes, line.origins)
}

// Returns where the line that begins at `start` ends. That's at a space if it can be, and it's
// after one letter at least, however wide that is.
fn line_end(spacer: Spacer, chars: [Char], start: Size, max_width: Int) -> Size {
  var width = 0, ink_start = 0, ink_end = 0, last_space: Size? = none
  for at in start..chars.size {
    if at > start {
      width += spacer.adjustment(Pair { left: chars[at - 1], right: chars[at] })
    }

    shape = spacer.face.shape(chars[at])
    if ink.bounds(shape.ink) is some(box) {
      (ink_start, ink_end) = (min(ink_start, width + box.left), max(ink_end, width + box.right + 1))
    }

    width += shape.advance
    if at > start and chars[at] == ' ' { last_space = at }
    if at > start and max(width, ink_end) - ink_start > max_width { return last_space else at }
  }

  chars.size
}

// Breaks text into lines of at most `max_width`, counting any ink that hangs over their ends. The
// space at a break belongs to neither line.
pub fn wrap(spacer: Spacer, text: Str, max_width: Int) -> List<Line> {
  chars = text.char_list()
  var lines = List<Line>(), start: Size = 0
  while start < chars.size {
    end = line_end(spacer, chars, start, max_width)
    lines.push(set_line(spacer, chars[start..end]))
    start = if chars.get(end) == ' ' { end + 1 } else { end }
  }

  lines
}

// Returns each of the line's pixels, with the position in `chars` of the letter that it belongs to.
pub fn Line.ink(self) -> List<(Point, Int)> {
  var placed = List<(Point, Int)>()
  for at, shape in @shapes {
    for point in shape.ink {
      placed.push((Point { x: @origins[at] + point.x, y: point.y }, at))
    }
  }

  placed
}

// Returns the pixels that lie on or next to one of another letter, even at a corner.
pub fn touching(placed: [(Point, Int)]) -> Set<Point> {
  owners = Map.of(placed, each => each)
  var found = Set<Point>()
  for (point, letter) in placed {
    for dx in -1..=1 {
      for dy in -1..=1 {
        near = Point { x: point.x + dx, y: point.y + dy }
        if owners.get(near) is some(owner) and owner != letter { found.extend([point, near]) }
      }
    }
  }

  found
}
