// Fonts that the tests of several modules share, and ways to make more.
import random { Rng }
import ./export { Export }
import ./font_file
import ./ink { Coordinate, Pixel }
import ./random_fonts { Palette }
import ./spacer { Spacer }

const pocket_bytes: [u8] = embed "../examples/pocket.font"

// The example's file, with any more lines at its end.
pub fn pocket(lines: Str = "") -> Text { "{pocket_bytes.utf8_lossy()}{lines}" }

// The example with steady digits, and a point that has no advance and sits below the digits.
pub fn clock(lines: Str = "") -> Text {
  pocket("digits steady\n{lines}")
    .replace("letter . advance 2\n  pixels 0 0\n", "letter . advance 0\n  pixels -1 -2\n")
}

// The font that README.md shows.
pub const tiny = """
  fontbench 1
  x-height 3
  sample Tȯ

  part dot
    pixels 0 0
    #

  letter T advance 4
    pixels 0 4
    ###
    .#.
    .#.
    .#.
    .#.

  letter o advance 4
    pixels 0 2
    ###
    #.#
    ###

  letter ȯ base o
    use dot above 0 0

  kern T o suggested // now -1
  kern o T -1

  """

// Its one letter hangs below the descent, and over both ends of its advance.
pub const low_line =
  "fontbench 1\nletter _ advance 8\npixels -1 -3\n#########\nkern _ _ suggested\n"

pub fn pixels(places: [(Coordinate, Coordinate)]) -> Set<Pixel> {
  Set.of(places.map(((x, y)) => Pixel { x, y }))
}

pub fn exported(file: Str, only: Str? = none) -> Export {
  Export(Spacer(font_file.read(file)), only)
}

// An export of a font that's drawn by chance, with all of its letters or just some. A letter may be
// several bytes wide, and a pair may be backward.
pub fn any_export(edit dice: Rng) -> Export {
  palette = Palette {
    chars: ['a', 'b', 'c', '1', 'é', '字', '😀', ' '],
    overhang: random_fonts.pick(edit dice, [1, 12]),
    tightest: random_fonts.pick(edit dice, [2, 9]),
  }

  face = random_fonts.any_font(edit dice, palette)
  if dice.chance(0.5) { return Export(Spacer(face)) }
  var only = ""
  for char in face.letters.keys() {
    if dice.chance(0.6) { only.push_char(char) }
  }

  Export(Spacer(face), only)
}
