// A font: its guides, its letters and the adjustments between pairs of them.
import ./ink { Coordinate, Distance, Pixel, Point, Shape }

// Heights are rows above the baseline, and `descent` is rows below it. `gap` is the number of blank
// columns that the maker likes between letters.
pub data Guides {
  ascent: Distance = 10,
  cap_height: Distance = 7,
  x_height: Distance = 5,
  descent: Distance = 2,
  gap: Distance = 1,
} where 1 <= x_height <= cap_height <= ascent and gap >= 1

pub data Letter { pixels: Set<Pixel> = Set(), advance: Distance }

// The proof paragraph. It has to fit on one line of the file.
pub type Sample = Text where it.char_list().all(char => not char.is_unsafe_to_print())

const first_sample = "AVA To a lazy fox, Ty: pack my café box with five dozen quirky jugs."

pub data Pair { left: Char, right: Char }

pub type Kerning = by_hand(Coordinate)

pub type Font {
  pub guides: Guides = Guides {},
  pub sample: Sample = first_sample,
  // Frozen, so that the versions kept for undo share the letters that didn't change.
  pub readonly letters: Map<Char, Frozen<Letter>> = Map(),
  pub readonly kerning: Map<Pair, Kerning> = Map(),
}

pub fn Font.new() -> Font { Font {} }

// Returns the letter, or the blank one that the maker starts from if the font doesn't have it.
pub fn Font.letter_or_blank(self, char: Char) -> Letter {
  if @letters.get(char) is some(letter) { return letter.value }
  Letter { advance: @guides.x_height }
}

pub fn Font.set_letter(edit self, char: Char, take letter: Letter) {
  @letters[char] = Frozen.of(letter)
}

// Its pairs stay, since the maker may be about to draw it again.
pub fn Font.remove_letter(edit self, char: Char) { @letters.swap_remove(char) }

// A letter that isn't drawn yet is printed as an empty box, unless it's a space.
fn Font.stand_in(self, char: Char) -> Shape {
  advance = @guides.x_height
  var outline = List<Point>()
  if char.is_space() { return Shape { ink: outline, advance } }
  (right, top) = (advance - 2, @guides.x_height - 1)
  for x in 0..=right { outline.extend([Point { x, y: 0 }, Point { x, y: top }]) }
  for y in 1..top { outline.extend([Point { x: 0, y }, Point { x: right, y }]) }
  Shape { ink: outline, advance }
}

pub fn Font.shape(self, char: Char) -> Shape {
  letter = @letters.get(char) else return @stand_in(char)
  Shape { ink: ink.points(letter.pixels), advance: letter.advance }
}

pub fn Font.set_by_hand(edit self, pair: Pair, amount: Coordinate) {
  @kerning[pair] = :by_hand(amount)
}

// Returns what's added to the left letter's advance when the right one follows it.
pub fn Font.adjustment(self, pair: Pair) -> Int {
  match @kerning.get(pair) {
    none => 0
    some(:by_hand(amount)) => amount
  }
}
