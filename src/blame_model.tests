// A slow model of what's to blame for a suggestion. It tries a font with each choice of its
// letters' ink and its pairs set by hand.
import ./font { Font, Letter, Pair }
import ./ink { Pixel }
import ./outline { Cause }
import ./spacing_model { as_seen_from, meets, own_ink, third_ink, whole_side }

pub fn all_causes(face: Font) -> List<Cause> {
  face.letters.keys().map(char => Cause.letter(char))
    + face.kerning.keys()
      .filter(pair => face.kerning[pair] is :by_hand(_))
      .map(pair => Cause.pair(pair))
}

// Returns the font in which only the `kept` letters have ink, and only the `kept` pairs are set.
pub fn with_only(face: Font, kept: [Cause]) -> Font {
  var less = face.without_ink()
  for pair in face.kerning.keys().filter(pair => not kept.has(:pair(pair))) {
    less.clear_kerning(pair)
  }

  for char in face.letters.keys().filter(char => kept.has(:letter(char))) {
    drawn = Set.of(face.shape(char).ink.map(point => Pixel { x: point.x, y: point.y }))
    less.set_letter(char, Letter.drawn(drawn, face.advance(char)))
  }

  less
}

// Whether `kept` and some choice of the others is enough with the named cause, and isn't without
// it.
pub fn is_needed(
  named: Cause,
  kept: [Cause],
  others: [Cause],
  is_enough: fn([Cause]) -> Bool,
) -> Bool {
  if not is_enough(kept + others + [named]) or is_enough(kept) { return false }
  others.is_empty()
    or is_needed(named, kept, others[1..], is_enough)
    or is_needed(named, kept + others[..1], others[1..], is_enough)
}

// Whether the cause makes a difference to whether a third letter's ink meets the pair's other side.
pub fn brings_ink(face: Font, chars: [Char], pair: Pair, named: Cause) -> Bool {
  others = all_causes(face).filter(cause => cause != named)
  [true, false].any(is_left => {
    seen = as_seen_from(face, chars, is_left)
    [own_ink(face, pair, not is_left), whole_side(face, chars, pair, not is_left)].any(
      facing => is_needed(named, [], others, kept => {
        meets(third_ink(with_only(seen, kept), chars, pair, is_left), is_left, facing)
      })
    )
  })
}
