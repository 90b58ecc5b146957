// How a letter or a part is written as one word, in a font file, at a prompt and on the screen.
import unicode

// Two characters at least, so that a part is never mistaken for a letter.
pub type PartName = Text where it.size >= 2 and it.bytes.all(byte => is_name_byte(byte))

pub const part_name_rule = "a part's name is two or more of a-z, A-Z, 0-9, - and _"

fn is_name_byte(byte: u8) -> Bool { byte.is_letter() or byte.is_digit() or byte is '-' | '_' }

// Whether a character can be seen when it stands alone.
fn is_visible(char: Char) -> Bool {
  if unicode.is_default_ignorable(char) or unicode.char_width(char) == 0 { return false }
  unicode.is_printable(char) and not char.is_space()
}

// Returns the letter itself, or a code such as U+0020 if it couldn't be seen.
pub fn of_letter(char: Char) -> Text {
  if is_visible(char) { "{char}" } else { "U+{Int(char).hex(4).upper_ascii()}" }
}

pub fn to_letter(word: Str) -> Char? {
  if word.char_list() is [char] { return char }
  code = try (try word.strip_prefix("U+")).parse_digits(16)
  Char.of(try u32.of(code))
}

pub fn signed(number: Int) -> Text {
  if number < 0 { "{number}" } else { "+{number}" }
}

// Anything that can be drawn.
pub type Glyph = letter(Char) | part(PartName)

pub fn Glyph.word(self) -> Text {
  match self {
    :letter(char) => of_letter(char)
    :part(name) => name
  }
}

pub fn to_glyph(word: Str) -> Glyph? {
  if to_letter(word) is some(char) { :letter(char) } else { :part(try PartName.of(word)) }
}

expect to_glyph("a") == :letter('a') and to_glyph("a2") == :part("a2") and to_glyph("a b") is none
expect of_letter('é') == "é" and of_letter(' ') == "U+0020" and of_letter('\u{301}') == "U+0301"
expect to_letter("U") == 'U' and to_letter("U+1f600") == '😀'
expect to_letter(each("", "ab", "U+", "U+D800", "U+110000", "U+100000041")) is none

test "a letter's name reads back" (char: Char) { expect to_letter(of_letter(char)) == char }
