import random { Rng }
import ./random_fonts { Palette }
import ./sample_fonts { pocket }
import ./typeset

const small = """
  fontbench 1

  ascent 6
  cap-height 4
  x-height 3
  descent 1
  gap 1
  sample Tȷ // j

  part dot
    pixels 0 0
    #

  letter U+0020 advance 2

  letter T advance 4
    pixels 0 3
    ###
    .#.
    .#.
    .#.

  letter j base ȷ
    use dot above 1 0

  letter ȷ advance 2
    pixels -1 1
    .#
    .#
    #.

  kern T j 0
  kern T ȷ suggested // now 0

  """

test "a font is read as it's pictured, and written back the same" {
  face = read(small)
  expect face.shape('j').ink.map(point => (point.x, point.y)).sorted()
    == [(-1, -1), (0, 0), (0, 1), (1, 3)]
  expect face.guides.cap_height == 4 and face.sample == "Tȷ // j"
  expect write(face) == small
}

test "comments, CR LF and a byte-order mark are allowed" {
  expect read("\u{feff}{small}// The end\n".replace("\n", "\r\n")) == read("{small}// The end\n")
}

test "a comment is saved in its place" {
  (lines, saved) = each(
    ("// mine", "fontbench 1\n// mine\n\nascent"),
    ("// mine\nletter a advance 1", "fontbench 1\n// mine\n\nascent"),
    ("// first\n\nascent 9 // mine \r\r", "fontbench 1\n// first\n\n// mine\nascent 9\n"),
    ("sample a // mine", "gap 1\nsample a // mine\n"),
    ("part dot\npixels 0 0\n#\n  // mine", "\n  #\n// mine\n"),
    ("part dot\n// mine\ngap 2\npixels 0 0", "\n// mine\npart dot\n"),
    ("part dot\ngap 2 // mine\npixels 0 0", "\n// mine\ngap 2\n"),
    ("gap 2\ndigits steady // mine", "gap 2\n// mine\ndigits steady\nsample"),
    ("gap 2 // now 1 mine", "\n// now 1 mine\ngap 2\n"),
    ("kern a b 1 // now mine", "\n\n// now mine\nkern a b 1\n"),
    ("kern a b 1 //now  0 // mine", "\n\n// mine\nkern a b 1\n"),
    ("kern a b 1 // now 1 now 1 mine", "\n\n// now 1 mine\nkern a b 1\n"),
  )

  text = write(read("{signature}\n{lines}\n"))
  expect text.contains(saved) and text.count("mine") == 1 and write(read(text)) == text
}

test "steady digits have a line after the gap, just when they're on" {
  var face = read("{small}digits steady // for the clock\n")
  expect face.has_steady_digits and not read(small).has_steady_digits
  expect write(face) == small.replace("gap 1\n", "gap 1\n// for the clock\ndigits steady\n")
  face.set_steady_digits(false)
  expect face == read(small) and write(face) == small
}

test "a suggestion follows a picture that was edited in the file" {
  face = read(small.replace("  .#.\n\n", "  ###\n\n"))
  expect Spacer(face).adjustment(Pair { left: 'T', right: 'ȷ' }) == 1
}

test "a mistake is refused, with its line" {
  (lines, line_number, reason) = each(
    ("color red", 2, "isn't a line"),
    ("gap 0", 2, "the guides need"),
    ("x-height 8", 2, "the guides need"),
    ("gap 1\ngap 1", 3, "gap is given twice"),
    ("sample a\tb", 2, "control character"),
    ("letter a advance 1000", 2, "from -999 to 999"),
    ("letter a advance -1", 2, "negative"),
    ("letter ab advance 1", 2, "one letter"),
    ("letter a advance 1\nletter U+61 advance 1", 3, "a is given twice"),
    ("letter a base a", 2, "A base has to be"),
    ("letter a base b\nletter b base a", 2, "A base has to be"),
    ("letter a advance 1\nuse dot above 0 0", 2, "no part called dot"),
    ("letter a advance 1\nuse dot beside 0 0", 3, "origin, above or below"),
    ("letter a base b\npixels 0 0\n#", 4, "no pixels of its own"),
    ("part gap\ngap 1\npart gap", 4, "gap is given twice"),
    ("sample a\nsample b", 3, "the sample is given twice"),
    ("digits wobbly", 2, "isn't a line"),
    ("digits", 2, "isn't a line"),
    ("digits steady now", 2, "isn't a line"),
    ("digits steady\ndigits steady", 3, "digits steady is given twice"),
    ("part x", 2, "two or more"),
    ("part dot\nuse dot above 0 0", 3, "can't use another"),
    ("part dot\n#", 3, "a picture begins"),
    ("part dot\npixels 999 0\n##", 4, "more than 999"),
    ("part dot\npixels 0 -999\n#\n#", 5, "more than 999"),
    ("pixels 0 0", 2, "belongs under"),
    ("kern a b 1\nkern a b suggested", 3, "the pair a b is given twice"),
  )

  expect read("{signature}\n{lines}") fails Invalid(e)
    and e.line_number == line_number
    and e.reason.contains(reason)
}

expect read(each("", "shopping list", "fontbench 2")) fails Invalid { line_number: 1, .. }

test "any letter and any sample are read back" (char: Char, sample: Sample, pixel: Pixel) {
  var face = Font.new()
  face.sample = sample
  face.set_letter(char, Letter.drawn(Set.of([pixel]), 1))
  face.set_by_hand(Pair { left: char, right: char }, pixel.x)
  expect read(write(face)) == face
}

fn font_with_part(name: PartName) -> Font {
  var face = Font.new()
  face.set_part(name, Set.of([Pixel { x: 0, y: 0 }]))
  face.set_letter('a', Letter {
    body: :drawn(Set(), 1),
    references: [Reference { part: name, anchor: :origin }],
  })

  face
}

test "a part may be named by any word that the format uses" {
  words = Set.of("{small}digits steady".words().filter_map(word => PartName.of(word)))
  expect Guide.all.all(guide => words.has(guide.word))
  for name in words {
    expect read(write(font_with_part(name))) == font_with_part(name)
  }
}

// Characters that mean something in the format, or that an editor or a reader might change.
const awkward_chars = "#./-+0U \t\n\r\u{0}\u{85}\u{a0}\u{301}\u{2028}\u{212b}\u{feff}é😀"
const name_chars = "abzAZU019-_"

test "a whole font is read back, whatever its letters and parts are called" (
  seed: u64,
  any_char: Char,
) {
  var dice = random.new(seed)
  words = small.words().filter_map(word => PartName.of(word))
  for _ in 0..10 {
    spelled = dice.sample(name_chars.char_list(), dice.between(2, 4)).map(char => "{char}").join("")
    face = random_fonts.any_font(edit dice, Palette {
      chars: dice.sample(awkward_chars.char_list(), 6) + [any_char],
      part_names: dice.sample(words, 4) + [PartName.of(spelled) else panic("it's a name")],
      overhang: random_fonts.pick(edit dice, [0, 3, 40]),
      tightest: random_fonts.pick(edit dice, [2, ink.max_distance]),
    })

    // The second text shows that each suggestion is as it was too, though the order has changed.
    reopened = read(write(face))
    expect reopened == face and write(reopened) == write(face)
  }
}

test "a font with every number at its limit is read back" {
  limit: Coordinate = each(-ink.max_distance, ink.max_distance)
  corner = Pixel { x: limit, y: each(-ink.max_distance, ink.max_distance) }
  var face = Font.new()
  face.guides = guides.from_values(_ => ink.max_distance) else panic("equal heights are allowed")
  face.set_part("dot", Set.of([corner]))
  face.set_letter('a', Letter {
    body: :drawn(Set.of([corner]), ink.max_distance),
    references: [Reference { part: "dot", anchor: :below, offset: corner }],
  })

  face.set_by_hand(Pair { left: 'a', right: 'a' }, limit)
  expect read(write(face)) == face
}

test "a damaged font is refused, or else survives another save" (moves: List<(u8, u8)>) {
  var lines = small.lines()
  for (from, to) in moves.first_items(3) { lines[to % lines.size] = lines[from % lines.size] }
  face = read(lines.join("\n")) catch _ { return }
  expect read(write(face)) == face
}

test "the example is as the program would save it, and no letters touch in its sample" {
  face = read(pocket())
  expect write(face) == pocket()
  expect face.sample.char_list().all(char => face.letters.has(char))
  expect typeset.touching(typeset.set_line(Spacer(face), face.sample.char_list()).ink()).is_empty()
}

// Each of these could be mistaken for something else in a file.
const awkward_comments: List<Text> = [
  "//",
  "///",
  "//tight",
  "//   indented",
  "// a // b",
  "// ##.",
  "// sample a",
  "// kern a b 1",
  "// now",
  "// now 2nd try",
  "// nowhere 1",
  "// é😀\t\u{0}\r\u{2028}.",
]

fn any_comment(edit dice: Rng) -> Text {
  if dice.chance(0.5) {
    "// note {dice.below(1000)}"
  } else {
    random_fonts.pick(edit dice, awkward_comments)
  }
}

// Returns some comments, each on a line of its own.
fn comment_lines(edit dice: Rng) -> Text {
  var text = ""
  while dice.chance(0.3) {
    text.add(if dice.chance(0.1) { "// now -1\n" } else { "{any_comment(edit dice)}\n" })
  }

  text
}

// A guide, the sample, a part, a letter or a pair. `saved` has its lines as the program writes
// them, and `typed` has them with the comments `within` on and among them.
data Block {
  is_after_blank: Bool,
  above: Text,
  within: Text = "",
  saved: Text = "",
  typed: Text = "",
}

fn commented_blocks(edit dice: Rng, face: Font) -> List<Block> {
  text = write(face)
  lines = text.lines()
  var blocks = List<Block>()
  for at, line in lines {
    if at == 0 or line.is_empty() { continue }
    is_first = not line.starts_with(" ")
    if is_first {
      blocks.push(Block {
        is_after_blank: lines[at - 1].is_empty(),
        above: comment_lines(edit dice),
      })
    }

    edit block = blocks[blocks.size - 1]
    among = if is_first { "" } else { comment_lines(edit dice) }
    block.within.add(among)
    block.saved.add("{line}\n")
    block.typed.add("{among}{line}")
    if dice.chance(0.2) and not line.starts_with("sample") {
      comment = if line.contains("// now") { "// note {at}" } else { any_comment(edit dice) }
      block.typed.add(if line.contains("// now") { " note {at}" } else { " {comment}" })
      block.within.add("{comment}\n")
    }

    block.typed.add(if dice.chance(0.2) { "\n\n" } else { "\n" })
  }

  blocks
}

test "a save has each comment once, above its owner, wherever it was typed" (seed: u64) {
  var dice = random.new(seed)
  var blocks = commented_blocks(edit dice, random_fonts.any_font(edit dice, Palette {
    chars: ['a', '/', '#', ' '],
    part_names: ["gap", "sample"],
  }))

  var order = List.filled_by(blocks.size, at => at)
  if dice.chance(0.7) { dice.shuffle(edit order) }
  top = replace(edit blocks[order[0]].above, "")
  end = comment_lines(edit dice)
  typed = order.map(at => blocks[at].above + blocks[at].typed).join("")
  face = read("{signature}\n{top}\n{typed}{end}")

  saved = blocks.map(
    block => "{if block.is_after_blank { "\n" } else { "" }}{block.above}{block.within}{block.saved}"
  )
  expect write(face) == "{signature}\n{top}{saved.join("")}{end}"
  expect read(write(face)) == face
}
