// An export as bytes for a display's firmware. README.md describes the layout.
import ./bitmap
import ./export { Export, Kerned }
import ./font { Pair }
import ./ink { Bounds, Shape, height_of, width_of }
import ./names

// Each number in the table, with its size in bytes and the values that fit.
table Field    | words: Str                         | size: Int | lowest: Int | highest: Int {
  ascent       | "ascent"                           | 1         | 0           | 255
  descent      | "descent"                          | 1         | 0           | 255
  letter_count | "count of letters"                 | 2         | 0           | 65_535
  pair_count   | "count of pairs"                   | 2         | 0           | 65_535
  code         | "code"                             | 3         | 0           | 16_777_215
  advance      | "advance"                          | 1         | 0           | 255
  width        | "width"                            | 1         | 0           | 255
  height       | "height"                           | 1         | 0           | 255
  left         | "left column"                      | 1         | -128        | 127
  bottom       | "bottom row"                       | 1         | -128        | 127
  offset       | "count of picture bytes before it" | 3         | 0           | 16_777_215
  adjustment   | "adjustment"                       | 1         | -128        | 127
}

// What a line of the table describes.
type Owner = font | letter(Char) | pair(Pair)

// A number that doesn't fit its field.
pub type Misfit { owner: Owner, field: Field, number: Int }

pub fn Misfit.message(self) -> Text {
  owner = match @owner {
    :font => "the font"
    :letter(char) => "the letter {names.of_letter(char)}"
    :pair(pair) => "the pair {pair.words()}"
  }

  "{owner} doesn't fit the table: the {@field.words} is {@number}, "
    + "and has to be from {@field.lowest} to {@field.highest}"
}

// How firmware reads the number that begins at `at`.
spec fn two_bytes(line: [u8], at: Int) -> Int {
  (line.get(at) else 0) * 256 + (line.get(at + 1) else 0)
}

spec fn three_bytes(line: [u8], at: Int) -> Int {
  two_bytes(line, at) * 256 + (line.get(at + 2) else 0)
}

spec fn signed(byte: Int) -> Int {
  if byte < 128 { byte } else { byte - 256 }
}

spec fn is_head_line(line: [u8], chosen: Export) -> Bool {
  line.size == 6
    and line[0] == chosen.spacer.face.guides.ascent
    and line[1] == chosen.spacer.face.guides.descent
    and two_bytes(line, 2) == chosen.chars.size
    and two_bytes(line, 4) == chosen.pairs.size
}

spec fn is_letter_line(line: [u8], char: Char, advance: Int, box: Bounds, offset: Int) -> Bool {
  line.size == 11
    and three_bytes(line, 0) == Int(char)
    and line[3] == advance
    and line[4] == width_of(box)
    and line[5] == height_of(box)
    and signed(line[6]) == box.left
    and signed(line[7]) == box.bottom
    and three_bytes(line, 8) == offset
}

spec fn is_pair_line(line: [u8], kerned: Kerned) -> Bool {
  line.size == 7
    and three_bytes(line, 0) == Int(kerned.pair.left)
    and three_bytes(line, 3) == Int(kerned.pair.right)
    and signed(line[6]) == kerned.amount
}

// The pictures are read as one run of bytes, which has `picture` from `offset` on.
spec fn has_picture(pictures: [List<u8>], offset: Int, picture: [u8]) -> Bool {
  all = pictures.flat_map(each => each)
  0 <= offset <= all.size - picture.size and all[offset..offset + picture.size] == picture
}

// Adds a number with its high byte first. A negative one is in two's complement.
fn put(edit line: List<u8>, owner: Owner, field: Field, number: Int) {
  if not (field.lowest <= number <= field.highest) { fail Misfit { owner, field, number } }

  unsigned = if number < 0 { number + 256 } else { number }
  if field.size >= 3 { line.push(u8(unsigned / 65_536)) }
  if field.size >= 2 { line.push(u8(unsigned / 256 % 256)) }
  line.push(u8(unsigned % 256))
}

fn head_line(chosen: Export) -> List<u8> {
  spec guides = chosen.spacer.face.guides
  claim if succeeds { is_head_line(result, chosen) }
  claim succeeds
    == (max(guides.ascent, guides.descent) <= 255
      and max(chosen.chars.size, chosen.pairs.size) <= 0xFFFF)

  var line = List<u8>()
  put(edit line, :font, :ascent, chosen.spacer.face.guides.ascent)
  put(edit line, :font, :descent, chosen.spacer.face.guides.descent)
  put(edit line, :font, :letter_count, chosen.chars.size)
  put(edit line, :font, :pair_count, chosen.pairs.size)
  line
}

fn letter_line(char: Char, advance: Int, box: Bounds, offset: Int) -> List<u8> {
  claim if succeeds { is_letter_line(result, char, advance, box, offset) }
  claim succeeds
    == (0 <= advance <= 255
      and 0 <= width_of(box) <= 255
      and 0 <= height_of(box) <= 255
      and -128 <= box.left <= 127
      and -128 <= box.bottom <= 127
      and 0 <= offset <= 0xFF_FFFF)

  owner = Owner.letter(char)
  var line = List<u8>()
  put(edit line, owner, :code, Int(char))
  put(edit line, owner, :advance, advance)
  put(edit line, owner, :width, box.width())
  put(edit line, owner, :height, box.height())
  put(edit line, owner, :left, box.left)
  put(edit line, owner, :bottom, box.bottom)
  put(edit line, owner, :offset, offset)
  line
}

fn pair_line(kerned: Kerned) -> List<u8> {
  claim if succeeds { is_pair_line(result, kerned) }
  claim succeeds == (-128 <= kerned.amount <= 127)

  owner = Owner.pair(kerned.pair)
  var line = List<u8>()
  put(edit line, owner, :code, Int(kerned.pair.left))
  put(edit line, owner, :code, Int(kerned.pair.right))
  put(edit line, owner, :adjustment, kerned.amount)
  line
}

fn picture_of(shape: Shape) -> List<u8> { bitmap.rows(shape.ink).flat_map(row => row) }

// Returns each item's bytes, or fails with the first number that doesn't fit.
fn lines(chosen: Export) -> List<List<u8>> {
  spec face = chosen.spacer.face.value

  // Every number reads back as it is in the font, and each letter's offset leads to its picture.
  claim if succeeds {
    result.size > chosen.chars.size + chosen.pairs.size and is_head_line(result[0], chosen)
  }

  claim if succeeds {
    every at, char in chosen.chars {
      is_letter_line(
        result[1 + at],
        char,
        face.shape(char).advance,
        bitmap.box_of(face.shape(char).ink),
        three_bytes(result[1 + at], 8),
      )
    }
  }

  claim if succeeds {
    every at, kerned in chosen.pairs { is_pair_line(result[1 + chosen.chars.size + at], kerned) }
  }

  claim if succeeds {
    every at, char in chosen.chars {
      has_picture(
        result[1 + chosen.chars.size + chosen.pairs.size..],
        three_bytes(result[1 + at], 8),
        picture_of(face.shape(char)),
      )
    }
  }

  var all: List<List<u8>> = [head_line(chosen)]
  var pictures = List<List<u8>>(), offset = 0
  for at, char in chosen.chars {
    invariant all.size == 1 + at and offset == pictures.flat_map(each => each).size
    invariant every done, earlier in chosen.chars[..at] {
      has_picture(pictures, three_bytes(all[1 + done], 8), picture_of(face.shape(earlier)))
    }

    shape = chosen.spacer.face.shape(char)
    all.push(letter_line(char, shape.advance, bitmap.box_of(shape.ink), offset))
    picture = picture_of(shape)
    offset += picture.size
    if not picture.is_empty() { pictures.push(picture) }
  }

  for kerned in chosen.pairs { all.push(pair_line(kerned)) }
  prove (all + pictures)[1 + chosen.chars.size + chosen.pairs.size..] == pictures
  all + pictures
}

pub fn write(chosen: Export) -> Text {
  var out = ""
  for line in lines(chosen) {
    out.add(line.map(byte => "0x{byte.hex(2).upper_ascii()},").join(" "))
    out.add("\n")
  }

  out
}
