// An export as bytes for a display's firmware. README.md describes the layout.
import ./bitmap { Extent }
import ./export { Export, Kerned }
import ./font { Pair }
import ./names

// Each number in the table, with its size in bytes and the values that fit.
table Field    | words: Str                         | size: Int | lowest: Int | highest: Int {
  ascent       | "ascent"                           | 1         | 0           | 255
  descent      | "descent"                          | 1         | 0           | 255
  letter_count | "count of letters"                 | 2         | 0           | 65_535
  pair_count   | "count of pairs"                   | 2         | 0           | 65_535
  code         | "code"                             | 3         | 0           | 16_777_215
  advance      | "advance"                          | 1         | 0           | 255
  width        | "width"                            | 1         | 0           | 255
  height       | "height"                           | 1         | 0           | 255
  left         | "left column"                      | 1         | -128        | 127
  bottom       | "bottom row"                       | 1         | -128        | 127
  offset       | "count of picture bytes before it" | 3         | 0           | 16_777_215
  adjustment   | "adjustment"                       | 1         | -128        | 127
}

// What a line of the table describes.
type Owner = font | letter(Char) | pair(Pair)

// A number that doesn't fit its field.
pub type Misfit { owner: Owner, field: Field, number: Int }

pub fn Misfit.message(self) -> Text {
  owner = match @owner {
    :font => "the font"
    :letter(char) => "the letter {names.of_letter(char)}"
    :pair(pair) => "the pair {pair.words()}"
  }

  "{owner} doesn't fit the table: the {@field.words} is {@number}, "
    + "and has to be from {@field.lowest} to {@field.highest}"
}

// Adds a number with its high byte first. A negative one is in two's complement.
fn put(edit line: List<u8>, owner: Owner, field: Field, number: Int) {
  if not (field.lowest <= number <= field.highest) { fail Misfit { owner, field, number } }

  unsigned = if number < 0 { number + 256 } else { number }
  if field.size >= 3 { line.push(u8(unsigned / 65_536)) }
  if field.size >= 2 { line.push(u8(unsigned / 256 % 256)) }
  line.push(u8(unsigned % 256))
}

fn head_line(chosen: Export) -> List<u8> {
  var line = List<u8>()
  put(edit line, :font, :ascent, chosen.spacer.face.guides.ascent)
  put(edit line, :font, :descent, chosen.spacer.face.guides.descent)
  put(edit line, :font, :letter_count, chosen.chars.size)
  put(edit line, :font, :pair_count, chosen.pairs.size)
  line
}

fn letter_line(char: Char, advance: Int, box: Extent, offset: Int) -> List<u8> {
  owner = Owner.letter(char)
  var line = List<u8>()
  put(edit line, owner, :code, Int(char))
  put(edit line, owner, :advance, advance)
  put(edit line, owner, :width, box.width)
  put(edit line, owner, :height, box.height)
  put(edit line, owner, :left, box.left)
  put(edit line, owner, :bottom, box.bottom)
  put(edit line, owner, :offset, offset)
  line
}

fn pair_line(kerned: Kerned) -> List<u8> {
  owner = Owner.pair(kerned.pair)
  var line = List<u8>()
  put(edit line, owner, :code, Int(kerned.pair.left))
  put(edit line, owner, :code, Int(kerned.pair.right))
  put(edit line, owner, :adjustment, kerned.amount)
  line
}

// Returns each item's bytes, or fails with the first number that doesn't fit.
fn lines(chosen: Export) -> List<List<u8>> {
  var all: List<List<u8>> = [head_line(chosen)]
  var pictures = List<List<u8>>(), offset = 0
  for char in chosen.chars {
    shape = chosen.spacer.face.shape(char)
    all.push(letter_line(char, shape.advance, bitmap.extent(shape.ink), offset))
    picture = bitmap.rows(shape.ink).flat_map(row => row)
    offset += picture.size
    if not picture.is_empty() { pictures.push(picture) }
  }

  for kerned in chosen.pairs { all.push(pair_line(kerned)) }
  all + pictures
}

pub fn write(chosen: Export) -> Text {
  var out = ""
  for line in lines(chosen) {
    out.add(line.map(byte => "0x{byte.hex(2).upper_ascii()},").join(" "))
    out.add("\n")
  }

  out
}
