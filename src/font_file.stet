// A font as text that a person can read and edit. README.md describes the format.
part font_reader

import ./font { Conflict, Font, Letter, Pair, Place, Reference, Sample, Subject }
import ./guides { Guide }
import ./ink { Coordinate, Distance, Pixel, Point }
import ./names { Glyph, PartName }
import ./spacer { Spacer }

const signature = "fontbench 1"

// Everything is in sorted order, so that two versions of a font make a short diff.
pub fn write(face: Font) -> Text {
  var out = "{signature}\n{comments_at(face, :top)}\n"
  for guide in Guide.all {
    out.add(comments_at(face, :above(:guide(guide))))
    out.add("{guide.word} {face.guides.get(guide)}\n")
  }

  if face.has_steady_digits {
    out.add(comments_at(face, :above(:steady_digits)))
    out.add("digits steady\n")
  }

  out.add(comments_at(face, :above(:sample)))
  out.add("sample {face.sample}\n")

  for name in face.parts.keys().sorted() {
    out.add("\n{comments_at(face, :above(:glyph(:part(name))))}")
    out.add("part {name}\n{picture(face.parts[name].value)}")
  }

  for char in face.letters.keys().sorted() {
    out.add("\n{comments_at(face, :above(:glyph(:letter(char))))}")
    out.add(letter_text(char, face.letters[char].value))
  }

  if not face.kerning.is_empty() { out.add("\n") }
  spacer = Spacer(face)
  for pair in face.kerning.keys().sorted() {
    amount = match face.kerning[pair] {
      :by_hand(columns) => "{columns}"
      :suggested => "suggested // now {spacer.adjustment(pair)}"
    }

    out.add(comments_at(face, :above(:pair(pair))))
    out.add("kern {pair.words()} {amount}\n")
  }

  out + comments_at(face, :end)
}

fn comments_at(face: Font, place: Place) -> Text {
  comments = face.comments.get(place) else return ""
  comments.map(comment => "//{comment}\n").join("")
}

fn letter_text(char: Char, letter: Letter) -> Text {
  var out = "letter {names.of_letter(char)} "
  match letter.body {
    :drawn(pixels, advance) => out.add("advance {advance}\n{picture(pixels)}")
    :based_on(base) => out.add("base {names.of_letter(base)}\n")
  }

  for used in letter.references {
    out.add("  use {used.part} {used.anchor.name} {used.offset.x} {used.offset.y}\n")
  }

  out
}

// A picture starts at the origin's column, unless there's ink to the left of that.
fn picture(pixels: Set<Pixel>) -> Text {
  box = ink.bounds(ink.points(pixels)) else return ""
  left = min(box.left, 0)
  var out = "  pixels {left} {box.top}\n"
  for y in reverse box.bottom..=box.top {
    out.add("  ")
    for x in left..=box.right {
      out.push(if pixels.has(Pixel { x, y }) { '#' } else { '.' })
    }

    out.add("\n")
  }

  out
}
