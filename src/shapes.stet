// Builds a letter's shape from its own pixels, its base and its parts. proofs/shapes.stet says what
// the result has to be.
part of font

// A shape is worked out whenever it's asked for, and never stored.
pub fn Font.shape(self, char: Char) -> Shape {
  letter = @letters.get(char) else return @stand_in(char)
  body = @body_shape(letter.body)
  Shape { ink: @with_references(body.ink, letter.references), advance: body.advance }
}

// Returns a shape's advance, without the work of finding its ink.
pub fn Font.advance(self, char: Char) -> Distance {
  claim result == @shape(char).advance

  letter = @letters.get(char) else return @guides.x_height
  drawn = if letter.base() is some(base) { @letters[base] } else { letter }
  :drawn(_, advance) = drawn.body else panic("a base is always drawn")
  advance
}

// Like a shape's ink, but with no stand-in for a letter that isn't drawn.
pub fn Font.drawn_ink(self, char: Char) -> List<Point> {
  if @letters.has(char) { @shape(char).ink } else { [] }
}

// Returns the ink that one of a letter's references adds to it.
pub fn Font.reference_ink(self, char: Char, at: Size) -> List<Point> {
  letter = @letter_or_blank(char)
  @placed(
    letter.references[at],
    @with_references(@body_shape(letter.body).ink, letter.references[..at]),
  )
}

// Returns a font with the same advances and pairs, whose letters are blank.
pub fn Font.without_ink(self) -> Font {
  var letters = Map<Char, Frozen<Letter>>()
  for char, _ in @letters {
    invariant every _, letter in letters { letter.references.is_empty() and letter.base() is none }

    letters[char] = Frozen.of(Letter.drawn(Set(), @advance(char)))
  }

  Font { guides: @guides, letters, kerning: @kerning }
}

// A letter that isn't drawn yet is printed as an empty box, unless it's a space.
fn Font.stand_in(self, char: Char) -> Shape {
  claim every point in result.ink { 0 <= point.x < result.advance }

  advance = @guides.x_height
  var outline = List<Point>()
  if char.is_space() { return Shape { ink: outline, advance } }
  (right, top) = (advance - 2, @guides.x_height - 1)
  for x in 0..=right { outline.extend([Point { x, y: 0 }, Point { x, y: top }]) }
  for y in 1..top { outline.extend([Point { x: 0, y }, Point { x: right, y }]) }
  Shape { ink: outline, advance }
}

// Returns a letter's shape before its own references are added.
fn Font.body_shape(self, body: Body) -> Shape {
  match body {
    :drawn(pixels, advance) => Shape { ink: ink.points(pixels), advance }
    :based_on(char) => {
      base = @letters[char]
      :drawn(pixels, advance) = base.body else panic("a base is always drawn")
      Shape { ink: @with_references(ink.points(pixels), base.references), advance }
    }
  }
}

// Returns `body`, followed by the ink of each reference in turn.
fn Font.with_references(self, body: [Point], references: [Reference]) -> List<Point> {
  claim body.is_prefix_of(result) and is_stacked(self, body.size, references, result)

  var all = copy body
  for reference in references { all.append(@placed(reference, all)) }

  all
}

// Returns the ink that a reference adds to a letter which has `under` so far.
fn Font.placed(self, reference: Reference, under: [Point]) -> List<Point> {
  claim is_placed(self, reference, under, result)
  claim result.size == @parts.get(reference.part)?.size

  pixels = @parts.get(reference.part) else panic("a font has every part that its letters use")
  mark = ink.points(pixels.value)
  start = anchor_point(reference.anchor, mark, under)
  (dx, dy) = (start.x + reference.offset.x, start.y + reference.offset.y)
  mark.map(point => Point { x: point.x + dx, y: point.y + dy })
}

// Returns where the mark's origin goes. A blank row is left under a mark that's above, and none
// over one that's below, since a cedilla hangs from its letter.
fn anchor_point(anchor: Anchor, mark: [Point], under: [Point]) -> Point {
  origin = Point { x: 0, y: 0 }
  (some(own), some(other)) = (ink.bounds(mark), ink.bounds(under)) else return origin
  centered = (other.left + other.right - own.left - own.right).ceil_div(2)
  match anchor {
    :origin => origin
    :above => Point { x: centered, y: other.top + 2 - own.bottom }
    :below => Point { x: centered, y: other.bottom - 1 - own.top }
  }
}
