import random
import ./font { Font, Letter }
import ./font_file
import ./ink { Pixel, Point }
import ./sample_fonts { clock, exported, low_line, pocket, tiny }
import ./spacer { Spacer }
import ./typeset

fn table_of(file: Str, only: Str? = none) -> Text { write(exported(file, only)) }

// Returns why the table is refused, or none if it isn't.
fn refusal(chosen: Export) -> Text? {
  _ = lines(chosen) catch misfit { return misfit.message() }
  none
}

test "the table has the guides and counts, the letters, the pairs and the pictures" {
  expect table_of(tiny) == """
    0x0A, 0x02, 0x00, 0x04, 0x00, 0x02,
    0x00, 0x00, 0x20, 0x03, 0x00, 0x00, 0x00, 0x00, 0x00, 0x00, 0x00,
    0x00, 0x00, 0x54, 0x04, 0x03, 0x05, 0x00, 0x00, 0x00, 0x00, 0x00,
    0x00, 0x00, 0x6F, 0x04, 0x03, 0x03, 0x00, 0x00, 0x00, 0x00, 0x05,
    0x00, 0x02, 0x2F, 0x04, 0x03, 0x05, 0x00, 0x00, 0x00, 0x00, 0x08,
    0x00, 0x00, 0x54, 0x00, 0x00, 0x6F, 0xFF,
    0x00, 0x00, 0x6F, 0x00, 0x00, 0x54, 0xFF,
    0xE0, 0x40, 0x40, 0x40, 0x40,
    0xE0, 0xA0, 0xE0,
    0x40, 0x00, 0xE0, 0xA0, 0xE0,

    """
}

test "ink past the guides and the advance is exported whole" {
  expect table_of(low_line) == """
    0x0A, 0x02, 0x00, 0x02, 0x00, 0x01,
    0x00, 0x00, 0x20, 0x05, 0x00, 0x00, 0x00, 0x00, 0x00, 0x00, 0x00,
    0x00, 0x00, 0x5F, 0x08, 0x09, 0x01, 0xFF, 0xFD, 0x00, 0x00, 0x00,
    0x00, 0x00, 0x5F, 0x00, 0x00, 0x5F, 0x02,
    0xFF, 0x80,

    """
}

test "a blank letter counts the picture bytes before it, and has no picture" {
  found = table_of("{tiny}letter U+10FFFF advance 1", only: "T\u{10ffff}").lines()
  expect found[3..] == [
    "0x10, 0xFF, 0xFF, 0x01, 0x00, 0x00, 0x00, 0x00, 0x00, 0x00, 0x05,",
    "0xE0, 0x40, 0x40, 0x40, 0x40,",
  ]
}

test "the example's table has only the pairs that are in use" {
  whole = table_of(pocket())
  expect whole.count("0x") == 1420 and whole.starts_with("0x0A, 0x02, 0x00, 0x4E, 0x00, 0x0A,\n")
  expect not whole.contains("\n0x00, 0x00, 0x54, 0x00, 0x00, 0x61,")
  expect table_of(pocket(), only: "r,").lines()[4] == "0x00, 0x00, 0x72, 0x00, 0x00, 0x2C, 0xFE,"

  var face = font_file.read(pocket("kern l a 0"))
  face.remove_letter('V')
  expect write(Export(Spacer(face))).starts_with("0x0A, 0x02, 0x00, 0x4D, 0x00, 0x08,\n")
}

test "a number fits as far as its limit, and one past that is refused by name" {
  (pattern, limit, named) = each(
    ("ascent N", 255, "the font doesn't fit the table: the ascent"),
    ("descent N", 255, "the font doesn't fit the table: the descent"),
    ("letter a advance N", 255, "the letter a doesn't fit the table: the advance"),
    ("letter a advance 1\npixels N 0\n#", 127, "letter a doesn't fit the table: the left column"),
    ("letter a advance 1\npixels N 0\n#", -128, "letter a doesn't fit the table: the left column"),
    ("letter a advance 1\npixels 0 N\n#", 127, "letter a doesn't fit the table: the bottom row"),
    ("letter a advance 1\npixels 0 N\n#", -128, "letter a doesn't fit the table: the bottom row"),
    ("kern U+0020 U+0020 N", 127, "the pair U+0020 U+0020 doesn't fit the table: the adjustment"),
    ("kern U+0020 U+0020 N", -128, "the pair U+0020 U+0020 doesn't fit the table: the adjustment"),
  )

  past = limit + limit.sign()
  expect refusal(exported("fontbench 1\n{pattern.replace("N", "{limit}")}")) is none
  expect refusal(exported("fontbench 1\n{pattern.replace("N", "{past}")}")) is some(message)
    and message.contains("{named} is {past}, ")
}

// A font whose letters, from U+10000 on, each have the two far corners of a box.
fn boxes(count: Int, width: Int, height: Int) -> Font {
  corners = Set.of([Pixel { x: 0, y: 0 }, Pixel { x: width - 1, y: height - 1 }])
  var face = Font.new()
  for at in 0..count {
    face.set_letter(Char.of(u32(0x10000 + at)) else panic("a letter"), Letter.drawn(corners, 1))
  }

  face
}

test "a picture can be 255 pixels each way, and no more" {
  expect refusal(Export(Spacer(boxes(1, 255, 255)))) is none
  expect refusal(Export(Spacer(boxes(1, 256, 1))))
    == "the letter 𐀀 doesn't fit the table: the width is 256, and has to be from 0 to 255"
  expect refusal(Export(Spacer(boxes(1, 1, 256))))
    == "the letter 𐀀 doesn't fit the table: the height is 256, and has to be from 0 to 255"
}

test "what isn't exported needn't fit" {
  file = "{tiny.replace("o T -1", "o T -129")}letter W advance 999\n"
  expect refusal(exported(file, only: "To")) is some(message) and message.contains("pair o T ")
  expect refusal(exported(file, only: "T")) is none
}

// What follows is a display's firmware, as README.md describes it. It has only the table's bytes.

fn bytes_of(text: Str) -> List<Int> {
  text.words()
    .map(word => word.trim_prefix("0x").trim_suffix(",").parse_digits(16) else panic("hex"))
    .map(byte => Int(byte))
}

fn number_at(bytes: [Int], at: Int, size: Int) -> Int {
  var number = 0
  for byte in bytes[at..at + size] { number = number * 256 + byte }
  number
}

fn signed_at(bytes: [Int], at: Int) -> Int {
  if bytes[at] < 128 { bytes[at] } else { bytes[at] - 256 }
}

// Returns a line's pixels and its width.
fn drawn_from(bytes: [Int], chars: [Char]) -> (Set<Point>, Int) {
  letters = List.filled_by(number_at(bytes, 2, 2), index => 6 + 11 * index)
  pairs = List.filled_by(number_at(bytes, 4, 2), index => 6 + 11 * letters.size + 7 * index)
  pictures = 6 + 11 * letters.size + 7 * pairs.size
  var pixels = Set<Point>(), pen = 0
  for index, char in chars {
    for at in pairs {
      if index > 0
          and number_at(bytes, at, 3) == Int(chars[index - 1])
          and number_at(bytes, at + 3, 3) == Int(char) {
        pen += signed_at(bytes, at + 6)
      }
    }

    at = letters.first_where(at => number_at(bytes, at, 3) == Int(char))
      else panic("no such letter")
    (width, height) = (bytes[at + 4], bytes[at + 5])
    (left, bottom) = (signed_at(bytes, at + 6), signed_at(bytes, at + 7))
    picture = pictures + number_at(bytes, at + 8, 3)
    for row in 0..height {
      for column in 0..width {
        byte = bytes[picture + row * ((width + 7) / 8) + column / 8]
        if ((byte >> (7 - column % 8)) & 1) == 1 {
          pixels.add(Point { x: pen + left + column, y: bottom + height - 1 - row })
        }
      }
    }

    pen += bytes[at + 3]
  }

  (pixels, pen)
}

fn proof_of(face: Font, chars: [Char]) -> (Set<Point>, Int) {
  line = typeset.set_line(Spacer(face), chars)
  (Set.of(line.ink().map(placed => placed.0)), line.width)
}

test "the example's lines are drawn from the table as the proof has them" {
  bytes = bytes_of(table_of(pocket()))
  expect drawn_from(bytes, "AVA To a lazy".char_list()).1 == 57

  face = font_file.read(pocket())
  for chars in [face.sample.char_list(), face.letters.keys()] {
    expect drawn_from(bytes, chars) == proof_of(face, chars)
  }
}

test "a clock's readings are each as wide from the table, with every suggestion accepted" {
  pairs = "kern 1 . suggested\nkern . {each(0..10)} suggested"
  bytes = bytes_of(table_of(clock(pairs)))
  for digit in 0..10 { expect drawn_from(bytes, "21.{digit}".char_list()).1 == 15 }
}

test "any line that's drawn from the table has the proof's pixels and width" (seed: u64) {
  var dice = random.new(seed)
  chosen = sample_fonts.any_export(edit dice)

  // Every pair of the letters is in this line.
  chars = chosen.chars.flat_map(left => chosen.chars.flat_map(right => [left, right]))
  expect drawn_from(bytes_of(write(chosen)), chars) == proof_of(chosen.spacer.face.value, chars)
}
