// Fonts' files, for the tests of exporting.
import ./export { Export }
import ./font_file
import ./spacer { Spacer }

const pocket_bytes: [u8] = embed "../examples/pocket.font"

pub fn pocket() -> Text { pocket_bytes.utf8_lossy() }

// The font that README.md shows.
pub const tiny = """
  fontbench 1
  x-height 3
  sample Tȯ

  part dot
    pixels 0 0
    #

  letter T advance 4
    pixels 0 4
    ###
    .#.
    .#.
    .#.
    .#.

  letter o advance 4
    pixels 0 2
    ###
    #.#
    ###

  letter ȯ base o
    use dot above 0 0

  kern T o suggested // now -1
  kern o T -1

  """

// Its one letter hangs below the descent, and over both ends of its advance.
pub const low_line =
  "fontbench 1\nletter _ advance 8\npixels -1 -3\n#########\nkern _ _ suggested\n"

pub fn exported(file: Str, only: Str? = none) -> Export {
  Export(Spacer(font_file.read(file)), only)
}
