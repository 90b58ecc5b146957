// Where a letter's ink goes. The fonts are in font.tests.
import ./sample_fonts { pixels }

fn ink_of(face: Font, char: Char) -> List<(Int, Int)> {
  face.shape(char).ink.map(point => (point.x, point.y)).sorted()
}

test "a part goes at its offset, and a change to it reaches the letter" {
  var face = font_with([Reference { part: "dot", anchor: :origin, offset: Pixel { x: 1, y: -2 } }])
  expect ink_of(face, 'o') == [(0, 0), (1, 0), (2, 0), (6, 3)]
  face.set_part("dot", pixels([(2, 2), (2, 3)]))
  expect ink_of(face, 'o') == [(0, 0), (1, 0), (2, 0), (3, 0), (3, 1)]
}

test "marks are centered, and stack" {
  above = Reference { part: "dot", anchor: :above }
  face = font_with([above, above, Reference { part: "dot", anchor: :below }])
  expect ink_of(face, 'o') == [(0, 0), (1, -1), (1, 0), (1, 2), (1, 4), (2, 0)]
}

test "an accented form follows its base, and its mark keeps its place" {
  var face = font_with_accent()
  expect ink_of(face, 'ȯ') == [(0, 0), (1, 0), (1, 2), (2, 0)] and face.shape('ȯ').advance == 4
  face.set_letter('o', Letter.drawn(pixels([(0, 0), (4, 3)]), 6))
  expect ink_of(face, 'ȯ') == [(0, 0), (2, 5), (4, 3)] and face.shape('ȯ').advance == 6
}

test "a part of a base reaches the accented form" {
  var face = font_with_accent()
  face.set_part("stem", pixels([(0, 0)]))
  face.set_letter('o', Letter {
    body: :drawn(Set(), 2),
    references: [Reference { part: "stem", anchor: :origin }],
  })

  face.set_part("stem", pixels([(0, 0), (0, 1)]))
  expect ink_of(face, 'ȯ') == [(0, 0), (0, 1), (0, 3)]
  expect face.dependents(:part("stem")) == ['o', 'ȯ']
}
