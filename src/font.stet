// A font: its guides, its letters, the parts that they share and the adjustments between pairs of
// them.
part comments, kerning

import ./guides { Guide, Guides }
import ./ink { Bounds, Coordinate, Distance, Pixel, Point, Shape }
import ./names { Glyph, PartName }

// Where a part goes. `above` and `below` center it on the ink that's already there, so that a mark
// keeps its place when the letter under it is redrawn.
pub type Anchor = origin | above | below

pub data Reference { part: PartName, anchor: Anchor, offset: Pixel = Pixel { x: 0, y: 0 } }

// An accented form keeps no pixels or advance of its own, so it can't fall behind its base.
pub type Body = drawn(pixels: Set<Pixel>, advance: Distance) | based_on(Char)

pub data Letter { body: Body, references: List<Reference> = [] }

pub fn Letter.drawn(take pixels: Set<Pixel>, advance: Distance) -> Letter {
  Letter { body: :drawn(pixels, advance) }
}

pub fn Letter.base(self) -> Char? {
  if @body is :based_on(base) { base } else { none }
}

pub fn Letter.uses_part(self, name: Str) -> Bool {
  @references.any(reference => reference.part == name)
}

// Why a change would leave a letter without something that it's built from.
pub type Conflict = no_such_part(PartName) | no_such_base(Char) | is_used(by: Char)

pub fn Conflict.message(self) -> Text {
  match self {
    :no_such_part(name) => "There's no part called {name}"
    :no_such_base(char) =>
      "A base has to be another letter that's drawn, and {names.of_letter(char)} isn't"
    :is_used(char) => "The letter {names.of_letter(char)} is built from this"
  }
}

// The proof paragraph. It has to fit on one line of the file.
pub type Sample = Text where it.char_list().all(char => not char.is_unsafe_to_print())

const first_sample = "AVA To a lazy fox, Ty: pack my café box with five dozen quirky jugs."

pub type Font {
  pub guides: Guides = Guides {},
  pub sample: Sample = first_sample,
  pub readonly has_steady_digits: Bool = false,
  // Frozen, so that the versions kept for undo share the letters that didn't change.
  pub readonly letters: Map<Char, Frozen<Letter>> = Map(),
  pub readonly parts: Map<PartName, Frozen<Set<Pixel>>> = Map(),
  pub readonly kerning: Map<Pair, Kerning> = Map(),
  pub readonly comments: Frozen<Map<Place, List<Text>>> = Frozen.of(Map()),
}
  // A letter never loses a part that it's built from.
  claim every _, letter in @letters {
    every reference in letter.references { @parts.has(reference.part) }
  }
  // Nor does it lose its base. A base is never an accented form itself, so there are no cycles.
  claim every _, letter in @letters {
    if letter.body is :based_on(base) { is_drawn(@letters, base) }
  }
  // A comment belongs to something that's in the font, so a save has a place for it.
  claim every place, _ in @comments.value {
    match place {
      :above(:glyph(:letter(char))) => @letters.has(char)
      :above(:glyph(:part(name))) => @parts.has(name)
      :above(:pair(pair)) => @kerning.has(pair)
      :above(:steady_digits) => @has_steady_digits
      else => true
    }
  }

fn is_drawn(letters: Map<Char, Frozen<Letter>>, char: Char) -> Bool {
  letters.get(char) is some(letter) and letter.body is :drawn(_, _)
}

pub fn Font.new() -> Font { Font {} }

// Returns the letter, or the blank one that the maker starts from if the font doesn't have it.
pub fn Font.letter_or_blank(self, char: Char) -> Letter {
  if @letters.get(char) is some(letter) { return letter.value }
  Letter.drawn(Set(), @guides.x_height)
}

pub fn Font.set_letter(edit self, char: Char, take letter: Letter) {
  // A drawn letter is always accepted, as long as its parts exist.
  claim if (old letter).body is :drawn(_, _) {
    succeeds == every reference in (old letter).references { (old @parts).has(reference.part) }
  }

  claim if succeeds {
    @letters.get(char) is some(stored) and identical(stored.value, old letter)
  }

  claim every other: Char {
    other == char or identical(@letters.get(other), (old @letters).get(other))
  }

  claim if fails { identical(self, old self) }

  if letter.body is :based_on(base) {
    if base == char or not is_drawn(@letters, base) { fail Conflict.no_such_base(base) }
    @refuse_if_base(char)
  }

  if letter.references.first_where(reference => not @parts.has(reference.part)) is some(broken) {
    fail Conflict.no_such_part(broken.part)
  }

  @letters[char] = Frozen.of(letter)
}

// Its pairs stay, since the maker may be about to draw it again.
pub fn Font.remove_letter(edit self, char: Char) {
  @refuse_if_base(char)
  @remove_comments(:glyph(:letter(char)))
  @letters.swap_remove(char)
}

fn Font.refuse_if_base(self, char: Char) {
  for user, letter in @letters {
    if letter.base() == char { fail Conflict.is_used(user) }
  }
}

pub fn Font.set_part(edit self, take name: PartName, take pixels: Set<Pixel>) {
  @parts[name] = Frozen.of(pixels)
}

pub fn Font.has(self, glyph: Glyph) -> Bool {
  match glyph {
    :letter(char) => @letters.has(char)
    :part(name) => @parts.has(name)
  }
}

// Returns the pixels that were drawn on the glyph itself.
pub fn Font.own_pixels(self, glyph: Glyph) -> Set<Pixel> {
  match glyph {
    :letter(char) => if @letter_or_blank(char).body is :drawn(pixels, _) { pixels } else { Set() }
    :part(name) => if @parts.get(name) is some(pixels) { pixels.value } else { Set() }
  }
}

// Returns the letters that change when this glyph does, in order, apart from itself.
pub fn Font.dependents(self, glyph: Glyph) -> List<Char> {
  @letters.keys().filter(char => @depends_on(@letters[char].value, glyph)).sorted()
}

fn Font.depends_on(self, letter: Letter, glyph: Glyph) -> Bool {
  match glyph {
    :letter(char) => letter.base() == char
    :part(name) =>
      letter.uses_part(name) or (letter.base() is some(base) and @letters[base].uses_part(name))
  }
}

pub fn Font.remove_part(edit self, name: PartName) {
  for char, letter in @letters {
    if letter.uses_part(name) { fail Conflict.is_used(char) }
  }

  @remove_comments(:glyph(:part(name)))
  @parts.swap_remove(name)
}

// Apart from its offset, a mark is centered on the letter, or half a pixel to the right of that. It
// has one blank row under it if it's above, and none over it if it's below.
spec fn is_anchored(reference: Reference, mark: Bounds, letter: Bounds) -> Bool {
  left_margin = mark.left - reference.offset.x - letter.left
  right_margin = letter.right - (mark.right - reference.offset.x)
  0 <= left_margin - right_margin <= 1
    and if reference.anchor is :above {
      mark.bottom - reference.offset.y == letter.top + 2
    } else {
      mark.top - reference.offset.y == letter.bottom - 1
    }
}

// `added` is the whole part as it's drawn now, in its place by the ink `under` it.
spec fn is_placed(face: Font, reference: Reference, under: [Point], added: [Point]) -> Bool {
  opaque

  pixels = face.parts.get(reference.part) else return false
  if reference.anchor is :origin or under.is_empty() or pixels.is_empty() {
    return ink.is_moved_copy(added, pixels.value, reference.offset.x, reference.offset.y)
  }

  first = pixels.keys()[0]
  added.size > 0
    and ink.is_moved_copy(added, pixels.value, added[0].x - first.x, added[0].y - first.y)
    and every mark: Bounds {
      every letter: Bounds {
        if ink.is_box_of(mark, added) and ink.is_box_of(letter, under) {
          is_anchored(reference, mark, letter)
        }
      }
    }
}

// `all` has `body_size` points, and then each reference's in turn, placed by all that's before it.
spec fn is_stacked(face: Font, body_size: Int, references: [Reference], all: [Point]) -> Bool {
  last = references.last() else return all.size == body_size
  start = all.size - (face.parts.get(last.part)?.size else 0)
  start >= 0
    and is_placed(face, last, all[..start], all[start..])
    and is_stacked(face, body_size, references[..references.size - 1], all[..start])
}

// Returns the ink that a reference adds to a letter which has `under` so far.
fn Font.placed(self, reference: Reference, under: [Point]) -> List<Point> {
  claim is_placed(self, reference, under, result)
  claim result.size == @parts.get(reference.part)?.size

  pixels = @parts.get(reference.part) else panic("a font has every part that its letters use")
  mark = ink.points(pixels.value)
  start = anchor_point(reference.anchor, mark, under)
  (dx, dy) = (start.x + reference.offset.x, start.y + reference.offset.y)
  mark.map(point => Point { x: point.x + dx, y: point.y + dy })
}

// Returns where the mark's origin goes. A blank row is left under a mark that's above, and none
// over one that's below, since a cedilla hangs from its letter.
fn anchor_point(anchor: Anchor, mark: [Point], under: [Point]) -> Point {
  origin = Point { x: 0, y: 0 }
  (some(own), some(other)) = (ink.bounds(mark), ink.bounds(under)) else return origin
  centered = (other.left + other.right - own.left - own.right).ceil_div(2)
  match anchor {
    :origin => origin
    :above => Point { x: centered, y: other.top + 2 - own.bottom }
    :below => Point { x: centered, y: other.bottom - 1 - own.top }
  }
}

// Returns `body`, followed by the ink of each reference in turn.
fn Font.with_references(self, body: [Point], references: [Reference]) -> List<Point> {
  claim body.is_prefix_of(result) and is_stacked(self, body.size, references, result)

  var all = copy body
  for reference in references { all.append(@placed(reference, all)) }

  all
}

// A letter that isn't drawn yet is printed as an empty box, unless it's a space.
fn Font.stand_in(self, char: Char) -> Shape {
  claim every point in result.ink { 0 <= point.x < result.advance }

  advance = @guides.x_height
  var outline = List<Point>()
  if char.is_space() { return Shape { ink: outline, advance } }
  (right, top) = (advance - 2, @guides.x_height - 1)
  for x in 0..=right { outline.extend([Point { x, y: 0 }, Point { x, y: top }]) }
  for y in 1..top { outline.extend([Point { x: 0, y }, Point { x: right, y }]) }
  Shape { ink: outline, advance }
}

// Returns a letter's shape before its own references are added.
fn Font.body_shape(self, body: Body) -> Shape {
  match body {
    :drawn(pixels, advance) => Shape { ink: ink.points(pixels), advance }
    :based_on(char) => {
      base = @letters[char]
      :drawn(pixels, advance) = base.body else panic("a base is always drawn")
      Shape { ink: @with_references(ink.points(pixels), base.references), advance }
    }
  }
}

// A shape is worked out whenever it's asked for, and never stored.
pub fn Font.shape(self, char: Char) -> Shape {
  letter = @letters.get(char) else return @stand_in(char)
  body = @body_shape(letter.body)
  Shape { ink: @with_references(body.ink, letter.references), advance: body.advance }
}

// Returns a shape's advance, without the work of finding its ink.
pub fn Font.advance(self, char: Char) -> Distance {
  claim result == @shape(char).advance

  letter = @letters.get(char) else return @guides.x_height
  drawn = if letter.base() is some(base) { @letters[base] } else { letter }
  :drawn(_, advance) = drawn.body else panic("a base is always drawn")
  advance
}

// Returns a font with the same advances and pairs, whose letters are blank.
pub fn Font.without_ink(self) -> Font {
  var letters = Map<Char, Frozen<Letter>>()
  for char, _ in @letters {
    invariant every _, letter in letters { letter.references.is_empty() and letter.base() is none }

    letters[char] = Frozen.of(Letter.drawn(Set(), @advance(char)))
  }

  Font { guides: @guides, letters, kerning: @kerning }
}

// In any font, whatever was changed to make it, an accented form is its base as that is now, and
// then its marks.
pub proof fn accented_form_follows_base(face: Font, char: Char, base: Char) {
  require face.letters.get(char) is some(letter) and letter.body == :based_on(base)

  claim face.shape(char).advance == face.shape(base).advance
  claim if face.shape(char) returns shape and face.shape(base) returns under {
    shape.ink == face.with_references(under.ink, face.letters[char].references)
  }

  claim every point in face.shape(base).ink { face.shape(char).ink.has(point) }
}

// Each mark takes its place from the base as that is now, and from the marks before it.
pub proof fn marks_follow_base(face: Font, char: Char, base: Char) {
  spec under = face.shape(base).ink

  require face.letters.get(char) is some(letter) and letter.body == :based_on(base)

  claim under.is_prefix_of(face.shape(char).ink)
  claim is_stacked(face, under.size, face.letters[char].references, face.shape(char).ink)
}

// A drawn letter is its own pixels, and then its parts.
pub proof fn drawn_letter_is_as_drawn(face: Font, char: Char) {
  spec shape = face.shape(char)
  claim if face.letters.get(char) is some(letter) and letter.body is :drawn(pixels, advance) {
    shape.advance == advance
      and pixels.size <= shape.ink.size
      and ink.is_moved_copy(shape.ink[..pixels.size], pixels, 0, 0)
      and is_stacked(face, pixels.size, letter.references, shape.ink)
  }
}

// Like a shape's ink, but with no stand-in for a letter that isn't drawn.
pub fn Font.drawn_ink(self, char: Char) -> List<Point> {
  if @letters.has(char) { @shape(char).ink } else { [] }
}

// Returns the ink that one of a letter's references adds to it.
pub fn Font.reference_ink(self, char: Char, at: Size) -> List<Point> {
  letter = @letter_or_blank(char)
  @placed(
    letter.references[at],
    @with_references(@body_shape(letter.body).ink, letter.references[..at]),
  )
}
