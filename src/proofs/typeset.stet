// The lemmas that take a fact about each pair to a fact about a whole line.
part of typeset

spec fn passes_at(spacer: Spacer, chars: [Char], shapes: [Shape], origins: [Int], at: Int) -> Bool {
  spacer.passes_right(pair_before(chars, at), shapes[at - 1], shapes[at], step_before(origins, at))
    and spacer.passes_left(
      pair_before(chars, at),
      shapes[at - 1],
      shapes[at],
      step_before(origins, at),
    )
}

spec fn passes_between(
  spacer: Spacer,
  chars: [Char],
  shapes: [Shape],
  origins: [Int],
  first: Int,
  last: Int,
) -> Bool {
  shapes.size == chars.size
    and origins.size == chars.size
    and 0 <= first
    and last < chars.size
    and every at in first + 1..last + 1 { passes_at(spacer, chars, shapes, origins, at) }
}

// By induction from the first letter rightward, and in the next lemma from the last one leftward.
proof fn earlier_ink_is_within_reach(
  spacer: Spacer,
  chars: [Char],
  shapes: [Shape],
  origins: [Int],
  first: Int,
  at: Int,
) {
  require passes_between(spacer, chars, shapes, origins, first, at) and first < at

  claim every a in shapes[first].ink {
    origins[first] + a.x <= origins[at] + spacer.left_reach(chars[at], shapes[at], a.y)
  }

  if first < at - 1 {
    earlier_ink_is_within_reach(spacer, chars, shapes, origins, first, at - 1)
  }
}

proof fn later_ink_is_within_reach(
  spacer: Spacer,
  chars: [Char],
  shapes: [Shape],
  origins: [Int],
  at: Int,
  last: Int,
) {
  require passes_between(spacer, chars, shapes, origins, at, last) and at < last
  decreases last - at

  claim every b in shapes[last].ink {
    origins[at] + spacer.right_reach(chars[at], shapes[at], b.y) <= origins[last] + b.x
  }

  if at + 1 < last {
    later_ink_is_within_reach(spacer, chars, shapes, origins, at + 1, last)
  }
}

proof fn apart_across_clear_pair(
  spacer: Spacer,
  chars: [Char],
  shapes: [Shape],
  origins: [Int],
  first: Int,
  at: Int,
  last: Int,
) {
  require passes_between(spacer, chars, shapes, origins, first, last) and first < at <= last
  require spacer.is_clear(
    pair_before(chars, at),
    shapes[at - 1],
    shapes[at],
    step_before(origins, at),
  )
  require are_apart(shapes, origins, at - 1, at)

  claim are_apart(shapes, origins, first, last)

  // Each of the two letters is either one of the pair, or else within the reach on its side.
  if first < at - 1 {
    earlier_ink_is_within_reach(spacer, chars, shapes, origins, first, at - 1)
  }

  if at < last {
    later_ink_is_within_reach(spacer, chars, shapes, origins, at, last)
  }
}

proof fn nothing_touches_across_suggestions(
  spacer: Spacer,
  chars: [Char],
  shapes: [Shape],
  origins: [Int],
) {
  require shapes.size == chars.size and origins.size == chars.size
  require every at in 1..chars.size {
    spacer.is_safe(pair_before(chars, at), shapes[at - 1], shapes[at], step_before(origins, at))
  }

  claim every at in 1..chars.size {
    if is_moved_by_suggestion(spacer, chars, shapes, origins, at) {
      nothing_touches_across(shapes, origins, at)
    }
  }

  if is_allowed_for(spacer, chars) {
    prove every at in 1..chars.size {
      every first in 0..at {
        every last in at..chars.size {
          if is_moved_by_suggestion(spacer, chars, shapes, origins, at) {
            are_apart(shapes, origins, first, last)
          }
        }
      }
    } by {
      apart_across_clear_pair(spacer, chars, shapes, origins, first, at, last)
    }
  }
}

// The middle column of the last letter but one lies between the first letter and the last.
proof fn apart_if_sides_are_kept(shapes: [Shape], origins: [Int], first: Int, last: Int) {
  require 0 <= first and first + 2 <= last < shapes.size and origins.size == shapes.size
  require every at in first + 1..last + 1 { keeps_sides_at(shapes, origins, at) }

  claim every point in shapes[first].ink {
    origins[first] + point.x < origins[last - 1] + spacing.middle(shapes[last - 1])
  }

  claim are_apart(shapes, origins, first, last)

  if first + 2 < last { apart_if_sides_are_kept(shapes, origins, first, last - 1) }
}

spec fn is_settled_at(
  spacer: Spacer,
  chars: [Char],
  shapes: [Shape],
  origins: [Int],
  at: Int,
) -> Bool {
  spacer.is_settled(pair_before(chars, at), shapes[at - 1], shapes[at], step_before(origins, at))
}

spec fn is_at_rest(shapes: [Shape], origins: [Int], at: Int) -> Bool {
  step_before(origins, at) == shapes[at - 1].advance
}

proof fn follows_if_at_rest(shapes: [Shape], origins: [Int], first: Int, last: Int) {
  require 0 <= first < last < shapes.size and origins.size == shapes.size
  require every at in first + 1..last + 1 { is_at_rest(shapes, origins, at) }

  claim origins[first] + shapes[first].advance <= origins[last]

  if first + 1 < last { follows_if_at_rest(shapes, origins, first, last - 1) }
}

proof fn apart_across_pair_at_rest(
  spacer: Spacer,
  chars: [Char],
  shapes: [Shape],
  origins: [Int],
  first: Int,
  at: Int,
  last: Int,
) {
  require 0 <= first < at <= last < shapes.size
    and first + 2 <= last
    and origins.size == shapes.size
    and chars.size == shapes.size
  require every each in first + 1..last + 1 { is_at_rest(shapes, origins, each) }
  require spacer.face.letters.has(chars[first]) and spacer.has_room_for(chars[first], shapes[first])
  require spacer.face.letters.has(chars[last]) and spacer.has_room_for(chars[last], shapes[last])
  require spacer.is_clear_at_rest(shapes[at - 1], shapes[at])

  claim are_apart(shapes, origins, first, last)

  // Each of the two letters is either one of the pair, or else a whole advance beyond it.
  if first < at - 1 { follows_if_at_rest(shapes, origins, first, at - 1) }
  if at < last { follows_if_at_rest(shapes, origins, at, last) }
}

// Nothing touches across a pair that's moved. If none is, then either a steady pair is clear as it
// stands, or the middle columns keep the letters apart.
proof fn apart_if_settled(
  spacer: Spacer,
  chars: [Char],
  shapes: [Shape],
  origins: [Int],
  first: Int,
  last: Int,
) {
  require 0 <= first and first + 2 <= last < chars.size
  require shapes.size == chars.size and origins.size == chars.size
  require every at in first + 1..last + 1 { is_settled_at(spacer, chars, shapes, origins, at) }
  require is_guarded(spacer.face.value, chars, first, last)

  claim are_apart(shapes, origins, first, last)

  if every at in first + 1..last + 1 { keeps_sides_at(shapes, origins, at) } {
    // The prover can find this induction itself, but it's the reason for the middle columns.
    apart_if_sides_are_kept(shapes, origins, first, last)
  } else if every at in first + 1..last + 1 { is_at_rest(shapes, origins, at) } {
    prove every at in first + 1..last + 1 {
      if not keeps_sides_at(shapes, origins, at) { are_apart(shapes, origins, first, last) }
    } by {
      apart_across_pair_at_rest(spacer, chars, shapes, origins, first, at, last)
    }
  } else {
    prove every at in first + 1..last + 1 {
      if not is_at_rest(shapes, origins, at) { are_apart(shapes, origins, first, last) }
    } by {
      apart_across_clear_pair(spacer, chars, shapes, origins, first, at, last)
    }
  }
}
