// What a letter's shape has to be, and the proofs that it is.
part of font

// Apart from its offset, a mark is centered on the letter, or half a pixel to the right of that. It
// has one blank row under it if it's above, and none over it if it's below.
spec fn is_anchored(reference: Reference, mark: Bounds, letter: Bounds) -> Bool {
  left_margin = mark.left - reference.offset.x - letter.left
  right_margin = letter.right - (mark.right - reference.offset.x)
  0 <= left_margin - right_margin <= 1
    and if reference.anchor is :above {
      mark.bottom - reference.offset.y == letter.top + 2
    } else {
      mark.top - reference.offset.y == letter.bottom - 1
    }
}

// `added` is the whole part as it's drawn now, in its place by the ink `under` it.
spec fn is_placed(face: Font, reference: Reference, under: [Point], added: [Point]) -> Bool {
  opaque

  pixels = face.parts.get(reference.part) else return false
  if reference.anchor is :origin or under.is_empty() or pixels.is_empty() {
    return ink.is_moved_copy(added, pixels.value, reference.offset.x, reference.offset.y)
  }

  first = pixels.keys()[0]
  added.size > 0
    and ink.is_moved_copy(added, pixels.value, added[0].x - first.x, added[0].y - first.y)
    and every mark: Bounds {
      every letter: Bounds {
        if ink.is_box_of(mark, added) and ink.is_box_of(letter, under) {
          is_anchored(reference, mark, letter)
        }
      }
    }
}

// `all` has `body_size` points, and then each reference's in turn, placed by all that's before it.
spec fn is_stacked(face: Font, body_size: Int, references: [Reference], all: [Point]) -> Bool {
  last = references.last() else return all.size == body_size
  start = all.size - (face.parts.get(last.part)?.size else 0)
  start >= 0
    and is_placed(face, last, all[..start], all[start..])
    and is_stacked(face, body_size, references[..references.size - 1], all[..start])
}

// A drawn letter is its own pixels, and then its parts.
pub proof fn drawn_letter_is_as_drawn(face: Font, char: Char) {
  spec shape = face.shape(char)
  claim if face.letters.get(char) is some(letter) and letter.body is :drawn(pixels, advance) {
    shape.advance == advance
      and pixels.size <= shape.ink.size
      and ink.is_moved_copy(shape.ink[..pixels.size], pixels, 0, 0)
      and is_stacked(face, pixels.size, letter.references, shape.ink)
  }
}

// In any font, whatever was changed to make it, an accented form is its base as that is now, and
// then its marks.
pub proof fn accented_form_follows_base(face: Font, char: Char, base: Char) {
  require face.letters.get(char) is some(letter) and letter.body == :based_on(base)

  claim face.shape(char).advance == face.shape(base).advance
  claim if face.shape(char) returns shape and face.shape(base) returns under {
    shape.ink == face.with_references(under.ink, face.letters[char].references)
  }
}

// Each mark takes its place from the base as that is now, and from the marks before it.
pub proof fn marks_follow_base(face: Font, char: Char, base: Char) {
  spec under = face.shape(base).ink

  require face.letters.get(char) is some(letter) and letter.body == :based_on(base)

  claim under.is_prefix_of(face.shape(char).ink)
  claim is_stacked(face, under.size, face.letters[char].references, face.shape(char).ink)
}
