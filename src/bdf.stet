// An export as BDF 2.1, for other font tools. The format has no place for pairs.
import codec
import unicode
import ./bitmap
import ./export { Export }
import ./font { Font, Place }
import ./ink { Bounds }
import ./spacing

// `path` is that of the font's file, which gives the font its name.
pub fn write(chosen: Export, path: Str) -> Text {
  face = chosen.spacer.face.value
  var out = "STARTFONT 2.1\n"
  for comment in heading_comments(face) {
    words = unicode.trim(on_one_line(comment))
    out.add(if words.is_empty() { "COMMENT\n" } else { "COMMENT {words}\n" })
  }

  out.add("""
    FONT {on_one_line(font_name(path))}
    SIZE {size(face)} 72 72
    FONTBOUNDINGBOX {box_words(whole_box(face, chosen.chars))}
    STARTPROPERTIES 4
    FONT_ASCENT {face.guides.ascent}
    FONT_DESCENT {face.guides.descent}
    CHARSET_REGISTRY "ISO10646"
    CHARSET_ENCODING "1"
    ENDPROPERTIES
    CHARS {chosen.chars.size}

    """)

  for char in chosen.chars { out.add(letter_text(face, char)) }
  out + "ENDFONT\n"
}

// Says how many pairs are left out, and which of them then touch.
pub fn warnings(chosen: Export) -> List<Text> {
  if chosen.pairs.is_empty() { return [] }

  face = chosen.spacer.face.value
  count = chosen.pairs.size.with_noun("pair is", "pairs are")
  var found: List<Text> = ["{count} left out, since BDF holds none"]
  for kerned in chosen.pairs {
    if spacing.touch_unadjusted(face.shape(kerned.pair.left), face.shape(kerned.pair.right)) {
      found.push("The letters of {kerned.pair.words()} then touch")
    }
  }

  found
}

fn letter_text(face: Font, char: Char) -> Text {
  shape = face.shape(char)
  var out = """
    STARTCHAR U+{Int(char).hex(4).upper_ascii()}
    ENCODING {Int(char)}
    SWIDTH {1000 * shape.advance / size(face)} 0
    DWIDTH {shape.advance} 0
    BBX {box_words(bitmap.box_of(shape.ink))}
    BITMAP

    """

  for row in bitmap.rows(shape.ink) { out.add("{codec.hex(row).upper_ascii()}\n") }
  out + "ENDCHAR\n"
}

fn size(face: Font) -> Int { face.guides.ascent + face.guides.descent }

fn box_words(box: Bounds) -> Text { "{box.width()} {box.height()} {box.left} {box.bottom}" }

// The box around all of these letters' ink, when they share an origin.
fn whole_box(face: Font, chars: [Char]) -> Bounds {
  var whole: Bounds? = none
  for char in chars {
    box = ink.bounds(face.shape(char).ink) else continue
    whole = box.joined(whole else box)
  }

  whole else bitmap.blank_box
}

// The comments that a save puts above `ascent`: those at the top, and then that guide's own.
fn heading_comments(face: Font) -> List<Text> {
  [Place.top, :above(:guide(:ascent))].flat_map(place => face.comments.get(place) else [])
}

// Returns a file's name without its folders or its last ending.
fn font_name(path: Str) -> Str {
  name = path.cut_last('/').1 else path
  stem = name.cut_last('.').0
  if stem.is_empty() { name } else { stem }
}

// A comment or a file's name may hold a character that other tools take for the end of a line.
fn on_one_line(text: Str) -> Text {
  var line = ""
  for char in text.chars {
    is_control = char is '\0'..='\u{1f}' | '\u{7f}'..='\u{9f}' | '\u{2028}' | '\u{2029}'
    line.push_char(if is_control and char != '\t' { ' ' } else { char })
  }

  line
}
