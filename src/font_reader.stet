// Reads a font's text. Anything that isn't understood is refused, since the next save would drop
// it.
part of font_file

pub data Invalid { line_number: Int, reason: Text }

// What's wrong with the line that's being read.
data Problem { reason: Text }

// A part or a letter, with the lines under it so far. `next_row` is where a picture's next row
// starts.
data Entry { line_number: Int, glyph: Glyph, letter: Letter, next_row: Point? = none }

// What a file may give only once. Each kind is a case of its own, since a part may have any name,
// even that of a guide.
type Subject = sample | guide(Guide) | glyph(Glyph) | pair(Pair)

fn Subject.words(self) -> Text {
  match self {
    :sample => "the sample"
    :guide(guide) => guide.word
    :glyph(glyph) => glyph.word()
    :pair(pair) => "the pair {names.of_letter(pair.left)} {names.of_letter(pair.right)}"
  }
}

// Entries join the font only at the end, since one may use another that comes later.
type Reader {
  face: Font = Font.new(),
  entries: List<Entry> = [],
  guide_values: Map<Guide, Int> = Map(),
  last_guide_line: Int = 1,
  defined: Set<Subject> = Set(),
}

pub fn read(text: Str) -> Font {
  lines = text.trim_prefix("\u{feff}").lines()
  if (lines.first() else "").trim() != signature {
    fail Invalid { line_number: 1, reason: "a font begins with `{signature}`" }
  }

  var reader = Reader {}
  for at in 1..lines.size {
    reader.read_line(lines[at], at + 1) catch problem {
      fail Invalid { line_number: at + 1, reason: problem.reason }
    }
  }

  reader.finish()
}

fn problem(reason: Str) -> Problem { Problem { reason } }

fn coordinate(word: Str) -> Coordinate {
  if word.to_int() is some(number) and Coordinate.of(number) is some(checked) { return checked }
  fail problem("expected a number from -{ink.reach} to {ink.reach}")
}

fn letter_named(word: Str) -> Char {
  names.to_letter(word) else fail problem("expected one letter, or a code such as U+0020")
}

fn part_named(word: Str) -> PartName { PartName.of(word) else fail problem(names.part_name_rule) }

fn Reader.define(edit self, subject: Subject) {
  if not @defined.add(subject) { fail problem("{subject.words()} is given twice") }
}

fn Reader.read_line(edit self, line: Str, line_number: Int) {
  // The sample is the rest of its line, even if that looks like a comment.
  if line.trim_start().cut(' ') is ("sample", rest) {
    @define(:sample)
    @face.sample = Sample.of(rest else "") else fail problem("the sample has a control character")
    return
  }

  match line.cut_text("//").0.words().list() {
    [] => {}
    ["part", name] => @begin(line_number, :part(part_named(name)), Letter.drawn(Set(), 0))
    ["letter", name, "advance", amount] => {
      advance = Distance.of(coordinate(amount)) else fail problem("an advance can't be negative")
      @begin(line_number, :letter(letter_named(name)), Letter.drawn(Set(), advance))
    }
    ["letter", name, "base", base] => {
      @begin(line_number, :letter(letter_named(name)), Letter {
        body: :based_on(letter_named(base)),
      })
    }
    ["pixels", left, top] => @open_entry().next_row = Point {
      x: coordinate(left),
      y: coordinate(top),
    }
    [row] if row.bytes.all(cell => cell is '.' | '#') => @open_entry().add_row(row)
    ["use", name, anchor, x, y] => @open_entry().add_reference(Reference {
      part: part_named(name),
      anchor: font.Anchor.from_name(anchor) else fail problem("expected origin, above or below"),
      offset: Pixel { x: coordinate(x), y: coordinate(y) },
    })
    ["kern", left, right, amount] => @read_kerning(letter_named(left), letter_named(right), amount)
    [word, amount] if Guide.all.first_where(each => each.word == word) is some(guide) => {
      @define(:guide(guide))
      @guide_values[guide] = coordinate(amount)
      @last_guide_line = line_number
    }
    else => fail problem("this isn't a line that a font can have")
  }
}

fn Reader.begin(edit self, line_number: Int, take glyph: Glyph, take letter: Letter) {
  @define(:glyph(glyph))
  @entries.push(Entry { line_number, glyph, letter })
}

fn Reader.open_entry(self) -> edit Entry fails Problem {
  @entries.last() else fail problem("this belongs under a letter or a part")
}

fn Entry.add_row(edit self, row: Str) {
  start = @next_row else fail problem("a picture begins with `pixels LEFT TOP`")
  :drawn(pixels, _) =
    edit @letter.body else fail problem("a letter with a base has no pixels of its own")
  for at, cell in row.bytes {
    if cell == '.' { continue }
    (some(x), some(y)) = (Coordinate.of(start.x + at), Coordinate.of(start.y))
      else fail problem("a pixel is more than {ink.reach} from the origin")

    pixels.add(Pixel { x, y })
  }

  @next_row = Point { x: start.x, y: start.y - 1 }
}

fn Entry.add_reference(edit self, take reference: Reference) {
  if @glyph is :part(_) { fail problem("a part can't use another") }
  @letter.references.push(reference)
}

fn Reader.read_kerning(edit self, left: Char, right: Char, amount: Str) {
  pair = Pair { left, right }
  @define(:pair(pair))
  if amount == "suggested" {
    @face.accept_suggestions([pair])
  } else {
    @face.set_by_hand(pair, coordinate(amount))
  }
}

fn Reader.finish(take self) -> Font {
  var face = take @face
  usual = guides.Guides {}
  face.guides = guides.from_values(guide => @guide_values.get(guide) else usual.get(guide))
    else fail Invalid { line_number: @last_guide_line, reason: "the {guides.rule}" }

  // Parts go first and accented forms last, so that each finds what it's built from.
  for entry in @entries.sorted_by(
    each => (each.glyph is :letter(_), each.letter.base() is not none)
  ) {
    match entry.glyph {
      :part(name) => if entry.letter.body is :drawn(pixels, _) { face.set_part(name, pixels) }
      :letter(char) => face.set_letter(char, entry.letter) catch conflict {
        fail Invalid { line_number: entry.line_number, reason: conflict.message() }
      }
    }
  }

  face
}
