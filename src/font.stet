// A font: its guides, its letters, the parts that they share and the adjustments between pairs of
// them. This file has its types, and the edits to its letters and parts.
part comments, kerning, shapes, proofs/shapes

import ./guides { Guide, Guides }
import ./ink { Bounds, Coordinate, Distance, Pixel, Point, Shape }
import ./names { Glyph, PartName }

// Where a part goes. `above` and `below` center it on the ink that's already there, so that a mark
// keeps its place when the letter under it is redrawn.
pub type Anchor = origin | above | below

pub data Reference { part: PartName, anchor: Anchor, offset: Pixel = Pixel { x: 0, y: 0 } }

// An accented form keeps no pixels or advance of its own, so it can't fall behind its base.
pub type Body = drawn(pixels: Set<Pixel>, advance: Distance) | based_on(Char)

pub data Letter { body: Body, references: List<Reference> = [] }

pub fn Letter.drawn(take pixels: Set<Pixel>, advance: Distance) -> Letter {
  Letter { body: :drawn(pixels, advance) }
}

pub fn Letter.base(self) -> Char? {
  if @body is :based_on(base) { base } else { none }
}

pub fn Letter.uses_part(self, name: Str) -> Bool {
  @references.any(reference => reference.part == name)
}

// Why a change would leave a letter without something that it's built from.
pub type Conflict = no_such_part(PartName) | no_such_base(Char) | is_used(by: Char)

pub fn Conflict.message(self) -> Text {
  match self {
    :no_such_part(name) => "There's no part called {name}"
    :no_such_base(char) =>
      "A base has to be another letter that's drawn, and {names.of_letter(char)} isn't"
    :is_used(char) => "The letter {names.of_letter(char)} is built from this"
  }
}

// The proof paragraph. It has to fit on one line of the file.
pub type Sample = Text where it.char_list().all(char => not char.is_unsafe_to_print())

const first_sample = "AVA To a lazy fox, Ty: pack my café box with five dozen quirky jugs."

pub type Font {
  pub guides: Guides = Guides {},
  pub sample: Sample = first_sample,
  pub readonly has_steady_digits: Bool = false,
  // Frozen, so that the versions kept for undo share the letters that didn't change.
  pub readonly letters: Map<Char, Frozen<Letter>> = Map(),
  pub readonly parts: Map<PartName, Frozen<Set<Pixel>>> = Map(),
  pub readonly kerning: Map<Pair, Kerning> = Map(),
  pub readonly comments: Frozen<Map<Place, List<Text>>> = Frozen.of(Map()),
}
  // A letter never loses a part that it's built from.
  claim every _, letter in @letters {
    every reference in letter.references { @parts.has(reference.part) }
  }
  // Nor does it lose its base. A base is never an accented form itself, so there are no cycles.
  claim every _, letter in @letters {
    if letter.body is :based_on(base) { is_drawn(@letters, base) }
  }
  // A comment belongs to something that's in the font, so a save has a place for it.
  claim every place, _ in @comments.value {
    match place {
      :above(:glyph(:letter(char))) => @letters.has(char)
      :above(:glyph(:part(name))) => @parts.has(name)
      :above(:pair(pair)) => @kerning.has(pair)
      :above(:steady_digits) => @has_steady_digits
      else => true
    }
  }

fn is_drawn(letters: Map<Char, Frozen<Letter>>, char: Char) -> Bool {
  letters.get(char) is some(letter) and letter.body is :drawn(_, _)
}

pub fn Font.new() -> Font { Font {} }

// Returns the letter, or the blank one that the maker starts from if the font doesn't have it.
pub fn Font.letter_or_blank(self, char: Char) -> Letter {
  if @letters.get(char) is some(letter) { return letter.value }
  Letter.drawn(Set(), @guides.x_height)
}

pub fn Font.set_letter(edit self, char: Char, take letter: Letter) {
  // A drawn letter is always accepted, as long as its parts exist.
  claim if (old letter).body is :drawn(_, _) {
    succeeds == every reference in (old letter).references { (old @parts).has(reference.part) }
  }

  claim if succeeds {
    @letters.get(char) is some(stored) and identical(stored.value, old letter)
  }

  claim every other: Char {
    other == char or identical(@letters.get(other), (old @letters).get(other))
  }

  claim if fails { identical(self, old self) }

  if letter.body is :based_on(base) {
    if base == char or not is_drawn(@letters, base) { fail Conflict.no_such_base(base) }
    @refuse_if_base(char)
  }

  if letter.references.first_where(reference => not @parts.has(reference.part)) is some(broken) {
    fail Conflict.no_such_part(broken.part)
  }

  @letters[char] = Frozen.of(letter)
}

// Its pairs stay, since the maker may be about to draw it again.
pub fn Font.remove_letter(edit self, char: Char) {
  @refuse_if_base(char)
  @remove_comments(:glyph(:letter(char)))
  @letters.swap_remove(char)
}

fn Font.refuse_if_base(self, char: Char) {
  for user, letter in @letters {
    if letter.base() == char { fail Conflict.is_used(user) }
  }
}

pub fn Font.set_part(edit self, take name: PartName, take pixels: Set<Pixel>) {
  @parts[name] = Frozen.of(pixels)
}

pub fn Font.has(self, glyph: Glyph) -> Bool {
  match glyph {
    :letter(char) => @letters.has(char)
    :part(name) => @parts.has(name)
  }
}

// Returns the pixels that were drawn on the glyph itself.
pub fn Font.own_pixels(self, glyph: Glyph) -> Set<Pixel> {
  match glyph {
    :letter(char) => if @letter_or_blank(char).body is :drawn(pixels, _) { pixels } else { Set() }
    :part(name) => if @parts.get(name) is some(pixels) { pixels.value } else { Set() }
  }
}

// Returns the letters that change when this glyph does, in order, apart from itself.
pub fn Font.dependents(self, glyph: Glyph) -> List<Char> {
  @letters.keys().filter(char => @depends_on(@letters[char].value, glyph)).sorted()
}

fn Font.depends_on(self, letter: Letter, glyph: Glyph) -> Bool {
  match glyph {
    :letter(char) => letter.base() == char
    :part(name) =>
      letter.uses_part(name) or (letter.base() is some(base) and @letters[base].uses_part(name))
  }
}

pub fn Font.remove_part(edit self, name: PartName) {
  for char, letter in @letters {
    if letter.uses_part(name) { fail Conflict.is_used(char) }
  }

  @remove_comments(:glyph(:part(name)))
  @parts.swap_remove(name)
}
