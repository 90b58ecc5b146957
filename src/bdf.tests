import random
import ./font_file
import ./ink { Point }
import ./sample_fonts { exported, low_line, tiny }
import ./spacer { Spacer }
import ./typeset

fn bdf_of(file: Str, only: Str? = none) -> Text { write(exported(file, only), "tiny.font") }

test "BDF has the licence, the guides and each letter" {
  licensed = tiny.replace("fontbench 1\n", "fontbench 1\n// Licence: OFL\n")
  expect bdf_of(licensed).contains("\nCHARS 4\n")
  expect bdf_of(licensed, only: "ȯ") == """
    STARTFONT 2.1
    COMMENT Licence: OFL
    FONT tiny
    SIZE 12 72 72
    FONTBOUNDINGBOX 3 5 0 0
    STARTPROPERTIES 4
    FONT_ASCENT 10
    FONT_DESCENT 2
    CHARSET_REGISTRY "ISO10646"
    CHARSET_ENCODING "1"
    ENDPROPERTIES
    CHARS 2
    STARTCHAR U+0020
    ENCODING 32
    SWIDTH 250 0
    DWIDTH 3 0
    BBX 0 0 0 0
    BITMAP
    ENDCHAR
    STARTCHAR U+022F
    ENCODING 559
    SWIDTH 333 0
    DWIDTH 4 0
    BBX 3 5 0 0
    BITMAP
    40
    00
    E0
    A0
    E0
    ENDCHAR
    ENDFONT

    """
}

test "ink past the guides and the advance is exported whole" {
  expect bdf_of(low_line)
    .contains("\nSWIDTH 666 0\nDWIDTH 8 0\nBBX 9 1 -1 -3\nBITMAP\nFF80\nENDCHAR\n")
}

test "the font's box is around the exported ink, and a blank letter adds nothing to it" {
  file = "{low_line}letter 😀 advance 999\npixels 300 200\n#\n"
  expect bdf_of(file).contains("\nFONTBOUNDINGBOX 302 204 -1 -3\n")
  expect bdf_of(file, only: "😀").contains("\nFONTBOUNDINGBOX 1 1 300 200\n")
  expect bdf_of(file, only: "").contains("\nFONTBOUNDINGBOX 0 0 0 0\n")
  expect bdf_of(file).contains("\nSTARTCHAR U+1F600\nENCODING 128512\n")
}

test "the comments are those that a save puts above the ascent" {
  file = "fontbench 1\n//  top \n//\n\ngap 1 // no\n// own\nascent 9 //\u{a0}too\n// end\n"
  expected = "STARTFONT 2.1\nCOMMENT top\nCOMMENT\nCOMMENT own\nCOMMENT too\nFONT tiny\n"
  expect bdf_of(file).starts_with(expected)
  expect bdf_of(font_file.write(font_file.read(file))) == bdf_of(file)
}

test "a comment or a name can't begin a line of its own" {
  expect write(exported("fontbench 1\n// a\tb\rENDFONT\n"), "c\nCHARS 9.font")
    .starts_with("STARTFONT 2.1\nCOMMENT a\tb ENDFONT\nFONT c CHARS 9\nSIZE ")
}

test font_name {
  "tiny.font"           => "tiny"
  "../my.fonts/tiny"    => "tiny"
  "/fonts/tiny.v2.font" => "tiny.v2"
  "fonts/.font"         => ".font"
}

test "the pairs that are left out are counted, and named if their letters then touch" {
  expect warnings(exported(tiny)) == ["2 pairs are left out, since BDF holds none"]
  expect warnings(exported(tiny, only: "ȯ")).is_empty()

  // Only the first of these touches without its adjustment. The last isn't left out.
  file = "{tiny}letter _ advance 2\npixels 0 0\n##\nkern _ o 1\nkern o _ -2\nkern _ _ 0"
  expect warnings(exported(file, only: "_o"))
    == ["2 pairs are left out, since BDF holds none", "The letters of _ o then touch"]
}

// Reads each letter's pixels and advance by its code, as another tool would.
fn read_letters(text: Str) -> Map<Int, (Set<Point>, Int)> {
  var letters = Map<Int, (Set<Point>, Int)>()
  for entry in text.split_text("\nSTARTCHAR ").list()[1..] {
    lines = entry.lines()
    [width, height, left, bottom] = numbers(lines[4], "BBX") else panic("a box has four numbers")
    expect lines[5] == "BITMAP" and lines[6 + height] == "ENDCHAR"

    var pixels = Set<Point>()
    for row, digits in lines[6..6 + height] {
      expect digits.size == (width + 7) / 8 * 2
      for column in 0..digits.size * 4 {
        digit = digits[column / 4].to_digit(16) else panic("a row is in hex")
        if ((digit >> (3 - column % 4)) & 1) == 1 {
          pixels.add(Point { x: left + column, y: bottom + height - 1 - row })
        }
      }
    }

    letters[numbers(lines[1], "ENCODING")[0]] = (pixels, numbers(lines[3], "DWIDTH")[0])
  }

  letters
}

fn numbers(line: Str, keyword: Str) -> List<Int> {
  words = line.words().list()
  expect words[0] == keyword
  words[1..].map(word => word.to_int() else panic("a number"))
}

test "each letter reads back with the proof's pixels and advance" (seed: u64) {
  var dice = random.new(seed)
  chosen = sample_fonts.any_export(edit dice)
  expect read_letters(write(chosen, "any")) == Map.of(chosen.chars, char => {
    line = typeset.set_line(chosen.spacer, [char])
    (Int(char), (Set.of(line.ink().map(placed => placed.0)), line.width))
  })
}

test "a pair is named just when the proof would be red without its adjustment" (seed: u64) {
  var dice = random.new(seed)
  chosen = sample_fonts.any_export(edit dice)
  var face = chosen.spacer.face.value
  for kerned in chosen.pairs { face.clear_kerning(kerned.pair) }

  (unkerned, given) = (Spacer(face), warnings(chosen))
  for kerned in chosen.pairs {
    line = typeset.set_line(unkerned, [kerned.pair.left, kerned.pair.right])
    expect given.has("The letters of {kerned.pair.words()} then touch")
      == not typeset.touching(line.ink()).is_empty()
  }
}
