// A font: its guides and its letters.
import ./ink { Distance, Pixel, Shape }

// Heights are rows above the baseline, and `descent` is rows below it. `gap` is the number of blank
// columns that the maker likes between letters.
pub data Guides {
  ascent: Distance = 10,
  cap_height: Distance = 7,
  x_height: Distance = 5,
  descent: Distance = 2,
  gap: Distance = 1,
} where 1 <= x_height <= cap_height <= ascent and gap >= 1

pub data Letter { pixels: Set<Pixel> = Set(), advance: Distance }

pub type Font {
  pub guides: Guides = Guides {},
  // Frozen, so that the versions kept for undo share the letters that didn't change.
  pub readonly letters: Map<Char, Frozen<Letter>> = Map(),
}

pub fn Font.new() -> Font { Font {} }

// Returns the letter, or the blank one that the maker starts from if the font doesn't have it.
pub fn Font.letter_or_blank(self, char: Char) -> Letter {
  if @letters.get(char) is some(letter) { return letter.value }
  Letter { advance: @guides.x_height }
}

pub fn Font.set_letter(edit self, char: Char, take letter: Letter) {
  @letters[char] = Frozen.of(letter)
}

pub fn Font.shape(self, char: Char) -> Shape {
  letter = @letter_or_blank(char)
  Shape { ink: ink.points(letter.pixels), advance: letter.advance }
}
