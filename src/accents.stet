// What an accented letter is usually made of, and a first drawing of each common mark.
import unicode
import ./font { Font, Letter, Reference }
import ./ink { Pixel }
import ./names { PartName }

// `picture` has the mark's rows from the top, with a slash between them.
table Mark   | combining: Char | picture: Str {
  grave      | '\u{300}'       | "#./.#"
  acute      | '\u{301}'       | ".#/#."
  circumflex | '\u{302}'       | ".#./#.#"
  tilde      | '\u{303}'       | ".##.#/#..#."
  macron     | '\u{304}'       | "###"
  breve      | '\u{306}'       | "#..#/.##."
  dot        | '\u{307}'       | "#"
  diaeresis  | '\u{308}'       | "#.#"
  ring       | '\u{30a}'       | ".#./#.#/.#."
  caron      | '\u{30c}'       | "#.#/.#."
  cedilla    | '\u{327}'       | ".#/##"
  ogonek     | '\u{328}'       | "#./##"
}

// Of the marks in Unicode's accented letters, these go under the letter.
const marks_below: List<Char> = [
  '\u{323}', '\u{324}', '\u{325}', '\u{326}', '\u{327}', '\u{328}', '\u{32d}', '\u{32e}', '\u{330}',
  '\u{331}', '\u{345}', '\u{5b4}', '\u{5b7}', '\u{5b8}', '\u{655}', '\u{93c}', '\u{9bc}', '\u{a3c}',
  '\u{b3c}', '\u{110ba}',
]

// Returns the name of the part that stands for a mark, such as acute or mark-0326.
fn mark_name(combining: Char) -> Text {
  known = Mark.all.first_where(mark => mark.combining == combining)
  if known is some(mark) { mark.name } else { "mark-{Int(combining).hex(4)}" }
}

fn usual_anchor(name: Str) -> font.Anchor {
  if marks_below.any(combining => mark_name(combining) == name) { :below } else { :above }
}

// The small Latvian ģ has its cedilla written above, clear of the tail.
fn anchor_on(char: Char, name: Str) -> font.Anchor {
  if char == 'ģ' and name == "cedilla" { :above } else { usual_anchor(name) }
}

fn Mark.pixels(self) -> Set<Pixel> {
  var pixels = Set<Pixel>()
  for y, row in @picture.split('/').list().reversed() {
    for x, cell in row.bytes {
      if cell == '#' { pixels.add(Pixel { x, y }) }
    }
  }

  pixels
}

// Returns a base and its marks, such as "e acute" for é, or nothing if Unicode gives it no marks.
pub fn usual_recipe(face: Font, char: Char) -> Text {
  chars = unicode.nfd("{char}").char_list()
  if chars.size < 2 { return "" }
  marks = chars[1..].map(combining => mark_name(combining))
  "{recipe_of(face, usual_base(face, chars[0], marks))} {marks.join(" ")}"
}

// A mark above takes the place of the dot on an i or a j, if the font has one without it.
fn usual_base(face: Font, char: Char, marks: [Text]) -> Char {
  dotless = match char {
    'i' | '\u{456}' => 'ı'  // The second is the Cyrillic i.
    'j' => 'ȷ'
    else => char
  }

  has_mark_above = marks.any(name => usual_anchor(name) is :above)
  if has_mark_above and face.letters.has(dotless) { dotless } else { char }
}

// An accented form can't be a base, so it's given by what it's built from, as "ı dot" is for i.
fn recipe_of(face: Font, char: Char) -> Text {
  letter = face.letter_or_blank(char)
  base = letter.base() else return names.of_letter(char)
  var recipe = names.of_letter(base)
  for reference in letter.references { recipe.add(" {reference.part}") }
  recipe
}

// Makes `char` an accented form. A common mark that the font lacks is added to it first.
pub fn build(edit face: Font, char: Char, base: Char, marks: [PartName]) {
  var references = List<Reference>()
  for name in marks {
    known = Mark.from_name(name)
    if known is some(mark) and not face.parts.has(name) { face.set_part(name, mark.pixels()) }
    references.push(Reference { part: name, anchor: anchor_on(char, name) })
  }

  face.set_letter(char, Letter { body: :based_on(base), references })
}

expect usual_recipe(Font.new(), 'ế') == "e circumflex acute"
expect usual_recipe(Font.new(), 'ạ') == "a mark-0323"
expect usual_recipe(Font.new(), 'e') == ""

test "an accented i is built on a dotless one, if there is one" {
  var face = Font.new()
  expect usual_recipe(face, 'í') == "i acute"
  face.set_letter('ı', Letter.drawn(Set(), 2))
  expect usual_recipe(face, 'í') == "ı acute"
}

test "a cedilla and an ogonek go below, and another common mark or the maker's own goes above" {
  var face = Font.new()
  face.set_letter('a', Letter.drawn(Set(), 2))
  face.set_part("hook", Set())
  name =
    PartName.of(each(Mark.all.map(mark => Text(mark.name)) + ["hook"])) else panic("it's a name")
  build(edit face, 'b', 'a', [name])
  expect face.letters['b'].references == [
    Reference { part: name, anchor: if name is "cedilla" | "ogonek" { :below } else { :above } },
  ]
}
