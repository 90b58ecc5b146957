// A font: its guides, its letters, the parts that they share and the adjustments between pairs of
// them.
import ./ink { Coordinate, Distance, Pixel, Point, Shape }
import ./names { Glyph, PartName }

// Heights are rows above the baseline, and `descent` is rows below it. `gap` is the number of blank
// columns that the maker likes between letters.
pub data Guides {
  ascent: Distance = 10,
  cap_height: Distance = 7,
  x_height: Distance = 5,
  descent: Distance = 2,
  gap: Distance = 1,
} where 1 <= x_height <= cap_height <= ascent and gap >= 1

// Where a part goes. `above` and `below` center it on the ink that's already there, so that a mark
// keeps its place when the letter under it is redrawn.
pub type Anchor = origin | above | below

pub data Reference { part: PartName, anchor: Anchor, offset: Pixel = Pixel { x: 0, y: 0 } }

pub data Letter { pixels: Set<Pixel> = Set(), advance: Distance, references: List<Reference> = [] }

pub fn Letter.uses_part(self, name: Str) -> Bool {
  @references.any(reference => reference.part == name)
}

// Why a change would leave a letter without something that it's built from.
pub type Conflict = no_such_part(PartName) | part_is_used(by: Char)

pub fn Conflict.message(self) -> Text {
  match self {
    :no_such_part(name) => "There's no part called {name}"
    :part_is_used(char) => "The letter {names.of_letter(char)} is built from this part"
  }
}

// The proof paragraph. It has to fit on one line of the file.
pub type Sample = Text where it.char_list().all(char => not char.is_unsafe_to_print())

const first_sample = "AVA To a lazy fox, Ty: pack my café box with five dozen quirky jugs."

pub data Pair { left: Char, right: Char }

pub type Kerning = by_hand(Coordinate)

pub type Font {
  pub guides: Guides = Guides {},
  pub sample: Sample = first_sample,
  // Frozen, so that the versions kept for undo share the letters that didn't change.
  pub readonly letters: Map<Char, Frozen<Letter>> = Map(),
  pub readonly parts: Map<PartName, Frozen<Set<Pixel>>> = Map(),
  pub readonly kerning: Map<Pair, Kerning> = Map(),
}
  // A letter never loses a part that it's built from.
  claim every _, letter in @letters {
    every reference in letter.references { @parts.has(reference.part) }
  }

pub fn Font.new() -> Font { Font {} }

// Returns the letter, or the blank one that the maker starts from if the font doesn't have it.
pub fn Font.letter_or_blank(self, char: Char) -> Letter {
  if @letters.get(char) is some(letter) { return letter.value }
  Letter { advance: @guides.x_height }
}

pub fn Font.set_letter(edit self, char: Char, take letter: Letter) {
  if letter.references.first_where(reference => not @parts.has(reference.part)) is some(broken) {
    fail Conflict.no_such_part(broken.part)
  }

  @letters[char] = Frozen.of(letter)
}

// Its pairs stay, since the maker may be about to draw it again.
pub fn Font.remove_letter(edit self, char: Char) { @letters.swap_remove(char) }

pub fn Font.set_part(edit self, take name: PartName, take pixels: Set<Pixel>) {
  @parts[name] = Frozen.of(pixels)
}

pub fn Font.has(self, glyph: Glyph) -> Bool {
  match glyph {
    :letter(char) => @letters.has(char)
    :part(name) => @parts.has(name)
  }
}

// Returns the pixels that were drawn on the glyph itself.
pub fn Font.own_pixels(self, glyph: Glyph) -> Set<Pixel> {
  match glyph {
    :letter(char) => @letter_or_blank(char).pixels
    :part(name) => if @parts.get(name) is some(pixels) { pixels.value } else { Set() }
  }
}

// Returns the letters that change when this glyph does, in order, apart from itself.
pub fn Font.dependents(self, glyph: Glyph) -> List<Char> {
  :part(name) = glyph else return []
  @letters.keys().filter(char => @letters[char].uses_part(name)).sorted()
}

pub fn Font.remove_part(edit self, name: PartName) {
  for char, letter in @letters {
    if letter.uses_part(name) { fail Conflict.part_is_used(char) }
  }

  @parts.swap_remove(name)
}

// Returns the ink that a reference adds to a letter which has `under` so far.
fn Font.placed(self, reference: Reference, under: [Point]) -> List<Point> {
  pixels = @parts.get(reference.part) else panic("a font has every part that its letters use")
  mark = ink.points(pixels.value)
  start = anchor_point(reference.anchor, mark, under)
  (dx, dy) = (start.x + reference.offset.x, start.y + reference.offset.y)
  mark.map(point => Point { x: point.x + dx, y: point.y + dy })
}

// Returns where the mark's origin goes. A blank row is left under a mark that's above, and none
// over one that's below, since a cedilla hangs from its letter.
fn anchor_point(anchor: Anchor, mark: [Point], under: [Point]) -> Point {
  origin = Point { x: 0, y: 0 }
  (some(own), some(other)) = (ink.bounds(mark), ink.bounds(under)) else return origin
  centered = (other.left + other.right - own.left - own.right).ceil_div(2)
  match anchor {
    :origin => origin
    :above => Point { x: centered, y: other.top + 2 - own.bottom }
    :below => Point { x: centered, y: other.bottom - 1 - own.top }
  }
}

// Returns `body`, followed by the ink of each reference in turn.
fn Font.with_references(self, body: [Point], references: [Reference]) -> List<Point> {
  var all = copy body
  for reference in references { all.append(@placed(reference, all)) }
  all
}

// A letter that isn't drawn yet is printed as an empty box, unless it's a space.
fn Font.stand_in(self, char: Char) -> Shape {
  advance = @guides.x_height
  var outline = List<Point>()
  if char.is_space() { return Shape { ink: outline, advance } }
  (right, top) = (advance - 2, @guides.x_height - 1)
  for x in 0..=right { outline.extend([Point { x, y: 0 }, Point { x, y: top }]) }
  for y in 1..top { outline.extend([Point { x: 0, y }, Point { x: right, y }]) }
  Shape { ink: outline, advance }
}

pub fn Font.shape(self, char: Char) -> Shape {
  letter = @letters.get(char) else return @stand_in(char)
  Shape {
    ink: @with_references(ink.points(letter.pixels), letter.references),
    advance: letter.advance,
  }
}

// Like a shape's ink, but with no stand-in for a letter that isn't drawn.
pub fn Font.drawn_ink(self, char: Char) -> List<Point> {
  if @letters.has(char) { @shape(char).ink } else { [] }
}

// Returns the ink that one of a letter's references adds to it.
pub fn Font.reference_ink(self, char: Char, at: Size) -> List<Point> {
  letter = @letter_or_blank(char)
  @placed(
    letter.references[at],
    @with_references(ink.points(letter.pixels), letter.references[..at]),
  )
}

pub fn Font.set_by_hand(edit self, pair: Pair, amount: Coordinate) {
  @kerning[pair] = :by_hand(amount)
}

// Returns what's added to the left letter's advance when the right one follows it.
pub fn Font.adjustment(self, pair: Pair) -> Int {
  match @kerning.get(pair) {
    none => 0
    some(:by_hand(amount)) => amount
  }
}
