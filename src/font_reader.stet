// Reads a font's text. Anything that isn't understood is refused, since the next save would drop
// it.
part of font_file

pub data Invalid { line_number: Int, reason: Text }

// What's wrong with the line that's being read.
data Problem { reason: Text }

// A part or a letter, with the lines under it so far. `next_row` is where a picture's next row
// starts.
data Entry { line_number: Int, glyph: Glyph, letter: Letter, next_row: Point? = none }

// `subject` is what the rest of its line is about, unless it has the line to itself.
data Comment { line_number: Int, text: Text, subject: Subject? }

fn words_for(subject: Subject) -> Text {
  match subject {
    :sample => "the sample"
    :guide(guide) => guide.word
    :steady_digits => "digits steady"
    :glyph(glyph) => glyph.word()
    :pair(pair) => "the pair {pair.words()}"
  }
}

// Entries join the font only at the end, since one may use another that comes later.
type Reader {
  face: Font = Font.new(),
  entries: List<Entry> = [],
  guide_values: Map<Guide, Int> = Map(),
  last_guide_line: Int = 1,
  // The last line of each subject so far, in the order that they begin.
  last_lines: Map<Subject, Int> = Map(),
  comments: List<Comment> = [],
  // The comments before this line are the ones at the top.
  top_end: Int = 1,
}

pub fn read(text: Str) -> Font {
  lines = text.trim_prefix("\u{feff}").lines()
  if (lines.first() else "").trim() != signature {
    fail Invalid { line_number: 1, reason: "a font begins with `{signature}`" }
  }

  var reader = Reader {}
  for at in 1..lines.size {
    reader.read_line(lines[at], at + 1) catch problem {
      fail Invalid { line_number: at + 1, reason: problem.reason }
    }
  }

  reader.finish()
}

fn problem(reason: Str) -> Problem { Problem { reason } }

fn coordinate(word: Str) -> Coordinate {
  if word.to_int() is some(number) and Coordinate.of(number) is some(checked) { return checked }
  fail problem("expected a number from -{ink.max_distance} to {ink.max_distance}")
}

fn letter_named(word: Str) -> Char {
  names.to_letter(word) else fail problem("expected one letter, or a code such as U+0020")
}

fn part_named(word: Str) -> PartName { PartName.of(word) else fail problem(names.part_name_rule) }

fn Reader.define(edit self, subject: Subject, line_number: Int) {
  if @last_lines.has(subject) { fail problem("{words_for(subject)} is given twice") }

  // The ascent is saved first, so a comment just above it is at the top already, and can stay put.
  if @last_lines.is_empty() and subject != :guide(:ascent) { @top_end = line_number }
  @last_lines[subject] = line_number
}

fn Reader.read_line(edit self, line: Str, line_number: Int) {
  // The sample is the rest of its line, even if that looks like a comment.
  if line.trim_start().cut(' ') is ("sample", rest) {
    @define(:sample, line_number)
    @face.sample = Sample.of(rest else "") else fail problem("the sample has a control character")
    return
  }

  if line.is_blank() and @last_lines.is_empty() { @top_end = line_number }
  (content, comment) = line.cut_text("//")
  subject = @read_words(content.words().list(), line_number)
  whole = comment else return
  text = (if subject is some(:pair(_)) { without_now(whole) } else { whole }) else return
  @comments.push(Comment { line_number, text: text.trim_end(), subject })
}

// A pair's comment may begin with `now N`, which the program wrote. Returns the maker's part, if
// there is one.
fn without_now(comment: Str) -> Str? {
  ["now", amount, ..] = comment.words().list() else return comment
  if amount.to_int() is none { return comment }
  rest = try comment.cut_text(amount).1
  if rest.is_blank() { none } else { rest.trim_start().strip_prefix("//") else rest }
}

// Returns what the line is about, or none if it has no words.
fn Reader.read_words(edit self, words: [Str], line_number: Int) -> Subject? {
  match words {
    [] => none
    ["kern", left, right, amount] => {
      pair = Pair { left: letter_named(left), right: letter_named(right) }
      @define(:pair(pair), line_number)
      @read_kerning(pair, amount)
      :pair(pair)
    }
    ["digits", "steady"] => {
      @define(:steady_digits, line_number)
      @face.set_steady_digits(true)
      :steady_digits
    }
    [word, amount] if Guide.all.first_where(each => each.word == word) is some(guide) => {
      @define(:guide(guide), line_number)
      @guide_values[guide] = coordinate(amount)
      @last_guide_line = line_number
      :guide(guide)
    }
    else => {
      @read_entry_words(words, line_number)
      subject = Subject.glyph(@open_entry().glyph)
      @last_lines[subject] = line_number
      subject
    }
  }
}

// Reads a line that begins a part or a letter, or else adds to the last one.
fn Reader.read_entry_words(edit self, words: [Str], line_number: Int) {
  match words {
    ["part", name] => @begin(line_number, :part(part_named(name)), Letter.drawn(Set(), 0))
    ["letter", name, "advance", amount] => {
      advance = Distance.of(coordinate(amount)) else fail problem("an advance can't be negative")
      @begin(line_number, :letter(letter_named(name)), Letter.drawn(Set(), advance))
    }
    ["letter", name, "base", base] => {
      @begin(line_number, :letter(letter_named(name)), Letter {
        body: :based_on(letter_named(base)),
      })
    }
    ["pixels", left, top] => @open_entry().next_row = Point {
      x: coordinate(left),
      y: coordinate(top),
    }
    [row] if row.bytes.all(cell => cell is '.' | '#') => @open_entry().add_row(row)
    ["use", name, anchor, x, y] => @open_entry().add_reference(Reference {
      part: part_named(name),
      anchor: font.Anchor.from_name(anchor) else fail problem("expected origin, above or below"),
      offset: Pixel { x: coordinate(x), y: coordinate(y) },
    })
    else => fail problem("this isn't a line that a font can have")
  }
}

fn Reader.begin(edit self, line_number: Int, take glyph: Glyph, take letter: Letter) {
  @define(:glyph(glyph), line_number)
  @entries.push(Entry { line_number, glyph, letter })
}

fn Reader.open_entry(self) -> edit Entry fails Problem {
  @entries.last() else fail problem("this belongs under a letter or a part")
}

fn Entry.add_row(edit self, row: Str) {
  start = @next_row else fail problem("a picture begins with `pixels LEFT TOP`")
  :drawn(pixels, _) =
    edit @letter.body else fail problem("a letter with a base has no pixels of its own")
  for at, cell in row.bytes {
    if cell == '.' { continue }
    (some(x), some(y)) = (Coordinate.of(start.x + at), Coordinate.of(start.y))
      else fail problem("a pixel is more than {ink.max_distance} from the origin")

    pixels.add(Pixel { x, y })
  }

  @next_row = Point { x: start.x, y: start.y - 1 }
}

fn Entry.add_reference(edit self, take reference: Reference) {
  if @glyph is :part(_) { fail problem("a part can't use another") }
  @letter.references.push(reference)
}

fn Reader.read_kerning(edit self, pair: Pair, amount: Str) {
  if amount == "suggested" {
    @face.accept_suggestions([pair])
  } else {
    @face.set_by_hand(pair, coordinate(amount))
  }
}

// Returns each comment's place. One that has a line to itself belongs to the first subject that
// ends below it, which is the one whose lines it's among, or else the next.
fn Reader.comment_places(self) -> List<Place> {
  subjects = @last_lines.keys()
  var next = 0
  @comments.map(comment => {
    if comment.subject is some(subject) { return Place.above(subject) }
    if subjects.is_empty() or comment.line_number < @top_end { return Place.top }
    while next < subjects.size and @last_lines[subjects[next]] < comment.line_number { next += 1 }
    if subjects.get(next) is some(subject) { Place.above(subject) } else { Place.end }
  })
}

fn Reader.finish(take self) -> Font {
  places = @comment_places()
  var face = take @face
  usual = guides.Guides {}
  face.guides = guides.from_values(guide => @guide_values.get(guide) else usual.get(guide))
    else fail Invalid { line_number: @last_guide_line, reason: "the {guides.rule}" }

  // Parts go first and accented forms last, so that each finds what it's built from.
  for entry in @entries.sorted_by(
    each => (each.glyph is :letter(_), each.letter.base() is not none)
  ) {
    match entry.glyph {
      :part(name) => if entry.letter.body is :drawn(pixels, _) { face.set_part(name, copy pixels) }
      :letter(char) => face.set_letter(char, entry.letter) catch conflict {
        fail Invalid { line_number: entry.line_number, reason: conflict.message() }
      }
    }
  }

  for at, comment in @comments { face.add_comment(places[at], comment.text) }
  face
}
