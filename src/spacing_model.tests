// A slow model of the suggestions, which places whole letters around a pair and slides them. It
// shares no code with the search for neighbors, which it checks.
import ./font { Font, Pair }
import ./spacing

// Returns the positions of each two letters whose pixels touch. `adjustments[at]` follows
// `chars[at]`.
pub fn letters_that_touch(face: Font, chars: [Char], adjustments: [Int]) -> Set<(Int, Int)> {
  var placed = List<(Int, Int, Int)>(), found = Set<(Int, Int)>(), pen = 0
  for at, char in chars {
    shape = face.shape(char)
    for point in shape.ink {
      for (owner, x, y) in placed {
        if (pen + point.x - x).abs() <= 1 and (point.y - y).abs() <= 1 { found.add((owner, at)) }
      }
    }

    placed.append(shape.ink.map(point => (at, pen + point.x, point.y)))
    pen += shape.advance + (adjustments.get(at) else 0)
  }

  found
}

// Returns the least distance that any text can put between the origins of each two letters, without
// suggestions. For one letter that's negative if a line can run backward.
fn least_distances(face: Font, chars: [Char]) -> Map<(Char, Char), Int> {
  var least = Map<(Char, Char), Int>()
  for left in chars {
    for right in chars {
      amount = if face.kerning.get(Pair { left, right }) is some(:by_hand(set)) { set } else { 0 }
      least[(left, right)] = face.shape(left).advance + min(amount, 0)
    }
  }

  for via in chars {
    for left in chars {
      for right in chars {
        least[(left, right)] = min(least[(left, right)], least[(left, via)] + least[(via, right)])
      }
    }
  }

  least
}

pub fn can_run_backward(face: Font, chars: [Char]) -> Bool {
  least = least_distances(face, chars)
  chars.any(char => least[(char, char)] < 0)
}

pub fn is_past_an_advance(face: Font, pair: Pair) -> Bool {
  face.kerning.get(pair) is some(:by_hand(set))
    and [pair.left, pair.right].any(char => -set > face.shape(char).advance)
}

// Returns the ink that can be on the pair's left or right, and the column beyond which there may be
// ink in any row. Both are measured from the origin of that side's own letter.
fn all_that_side(face: Font, chars: [Char], char: Char, is_left: Bool) -> (List<(Int, Int)>, Int) {
  least = least_distances(face, chars)
  origins = [(char, 0)] + chars.map(
    other => (other, if is_left { -least[(other, char)] } else { least[(char, other)] })
  )
  walls = origins.map(((other, origin)) => {
    shape = face.shape(other)
    origin
      + if is_left { spacing.middle(shape) } else { min(spacing.middle(shape), shape.advance - 1) }
  })

  ink = origins.flat_map(
    ((other, origin)) => face.shape(other).ink.map(point => (origin + point.x, point.y))
  )
  (ink, (if is_left { walls.max() } else { walls.min() }) else panic("the letter itself has one"))
}

// If a line can run backward, each side leaves out the pairs that step backward on their way to it.
pub fn as_seen_from(face: Font, chars: [Char], is_left: Bool) -> Font {
  var seen = copy face
  if not can_run_backward(face, chars) { return seen }
  for pair, kerning in face.kerning {
    advance = face.shape(if is_left { pair.left } else { pair.right }).advance
    if kerning is :by_hand(set) and -set > advance { seen.clear_kerning(pair) }
  }

  seen
}

// Whether either of the pair's letters reaches the other's middle column with no adjustment.
fn hangs_over(face: Font, pair: Pair) -> Bool {
  (first, second) = (face.shape(pair.left), face.shape(pair.right))
  first.ink.any(a => a.x - first.advance >= spacing.middle(second))
    or second.ink.any(b => first.advance + b.x <= spacing.middle(first))
}

// Returns the pixels of an unadjusted pair's left or right letter, from the right one's origin.
pub fn own_ink(face: Font, pair: Pair, is_left: Bool) -> List<(Int, Int)> {
  (char, origin) = if is_left { (pair.left, -face.advance(pair.left)) } else { (pair.right, 0) }
  face.shape(char).ink.map(point => (origin + point.x, point.y))
}

// The same for each letter that's drawn, as near as any text can bring it on that side.
pub fn third_ink(face: Font, chars: [Char], pair: Pair, is_left: Bool) -> List<(Int, Int)> {
  least = least_distances(face, chars)
  chars.flat_map(char => {
    origin: Int = if is_left {
      -face.advance(pair.left) - least[(char, pair.left)]
    } else {
      least[(pair.right, char)]
    }

    face.drawn_ink(char).map(point => (origin + point.x, point.y))
  })
}

// Whether some of `ink`, from one side, touches the `other` side's or has gone past it.
pub fn meets(ink: [(Int, Int)], is_left: Bool, other: [(Int, Int)]) -> Bool {
  ink.any(
    a => other.any(
      b => (a.1 - b.1).abs() <= 1 and (if is_left { b.0 - a.0 } else { a.0 - b.0 }) <= 1
    )
  )
}

pub fn whole_side(face: Font, chars: [Char], pair: Pair, is_left: Bool) -> List<(Int, Int)> {
  own_ink(face, pair, is_left) + third_ink(as_seen_from(face, chars, is_left), chars, pair, is_left)
}

// Whether the pair's letters touch with no adjustment, or one hangs over the other's middle and a
// third letter's ink can meet the other side.
pub fn needs_room(face: Font, chars: [Char], pair: Pair) -> Bool {
  if not letters_that_touch(face, [pair.left, pair.right], [0]).is_empty() { return true }
  hangs_over(face, pair) and [true, false].any(is_left => {
    ink = third_ink(as_seen_from(face, chars, is_left), chars, pair, is_left)
    meets(ink, is_left, whole_side(face, chars, pair, not is_left))
  })
}

pub fn slid_suggestion(face: Font, chars: [Char], pair: Pair) -> Int {
  is_steady = face.has_steady_digits and [pair.left, pair.right].any(char => char is '0'..='9')
  if is_steady and not needs_room(face, chars, pair) { return 0 }
  gap = if is_steady { 1 } else { face.guides.gap }
  alone = spacing.suggest(face.shape(pair.left), face.shape(pair.right), gap)
  if alone == 0 or (alone < 0 and can_run_backward(face, chars)) { return 0 }
  (left, left_wall) = all_that_side(as_seen_from(face, chars, true), chars, pair.left, true)
  (right, right_wall) = all_that_side(as_seen_from(face, chars, false), chars, pair.right, false)
  var amount = alone
  while amount != 0 {
    step = face.shape(pair.left).advance + amount
    is_close = left.any(a => right.any(b => (a.1 - b.1).abs() <= 1 and step + b.0 - a.0 <= gap))
    is_past = step + right_wall < left_wall
      or left.any(a => a.0 >= step + right_wall)
      or right.any(b => step + b.0 <= left_wall)
    if not (is_close or is_past) { break }
    amount += 1
  }

  amount
}
