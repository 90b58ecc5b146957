import random
import ./random_fonts { Palette }
import ./sample_fonts { pixels }

// An o is three pixels in a row, and then these references to a part that's one pixel.
fn font_with(references: [Reference]) -> Font {
  var face = Font.new()
  face.set_part("dot", pixels([(5, 5)]))
  face.set_letter('o', Letter { body: :drawn(pixels([(0, 0), (1, 0), (2, 0)]), 4), references })
  face
}

fn font_with_accent() -> Font {
  var face = font_with([])
  face.set_letter('ȯ', Letter {
    body: :based_on('o'),
    references: [Reference { part: "dot", anchor: :above }],
  })

  face
}

test "a part has to exist to be used, and can't be removed while it is" {
  expect font_with([Reference { part: "bar", anchor: :origin }]) fails Conflict.no_such_part("bar")
  var face = font_with([Reference { part: "dot", anchor: :origin }])
  expect face.remove_part("dot") fails Conflict.is_used('o')
  face.remove_letter('o')
  face.remove_part("dot")
  expect face.parts.is_empty()
}

test "a base is another drawn letter, and stays one while it's used" {
  var face = font_with_accent()
  face.set_letter('a', Letter.drawn(Set(), 1))
  base = each('a', 'z', 'ȯ')
  expect face.set_letter('a', Letter { body: :based_on(base) }) fails Conflict.no_such_base(_)
  expect face.set_letter('o', Letter { body: :based_on('a') }) fails Conflict.is_used('ȯ')
  expect face.remove_letter('o') fails Conflict.is_used('ȯ')
}

test "a glyph's dependents include every letter that changes when it's redrawn" (seed: u64) {
  var dice = random.new(seed)
  was = random_fonts.any_font(edit dice)
  for glyph in was.letters.keys().map(char => Glyph.letter(char))
      + was.parts.keys().map(name => Glyph.part(name)) {
    var now = copy was
    match glyph {
      :letter(char) => now.set_letter(char, random_fonts.drawn_letter(edit dice, was, Palette {}))
      :part(name) => now.set_part(name, random_fonts.any_part(edit dice))
    }

    for char in was.letters.keys() {
      expect now.shape(char) == was.shape(char)
        or glyph == :letter(char)
        or was.dependents(glyph).has(char)
    }
  }
}
