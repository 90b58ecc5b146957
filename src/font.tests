fn pixels(places: [(Coordinate, Coordinate)]) -> Set<Pixel> {
  Set.of(places.map(((x, y)) => Pixel { x, y }))
}

fn ink_of(face: Font, char: Char) -> List<(Int, Int)> {
  face.shape(char).ink.map(point => (point.x, point.y)).sorted()
}

// An o is three pixels in a row, and then these references to a part that's one pixel.
fn font_with(references: [Reference]) -> Font {
  var face = Font.new()
  face.set_part("dot", pixels([(5, 5)]))
  face.set_letter('o', Letter { pixels: pixels([(0, 0), (1, 0), (2, 0)]), advance: 4, references })
  face
}

test "a part goes at its offset, and a change to it reaches the letter" {
  var face = font_with([Reference { part: "dot", anchor: :origin, offset: Pixel { x: 1, y: -2 } }])
  expect ink_of(face, 'o') == [(0, 0), (1, 0), (2, 0), (6, 3)]
  face.set_part("dot", pixels([(2, 2), (2, 3)]))
  expect ink_of(face, 'o') == [(0, 0), (1, 0), (2, 0), (3, 0), (3, 1)]
}

test "marks are centered, and stack" {
  above = Reference { part: "dot", anchor: :above }
  face = font_with([above, above, Reference { part: "dot", anchor: :below }])
  expect ink_of(face, 'o') == [(0, 0), (1, -1), (1, 0), (1, 2), (1, 4), (2, 0)]
}

test "a part has to exist to be used, and can't be removed while it is" {
  expect font_with([Reference { part: "bar", anchor: :origin }]) fails Conflict.no_such_part("bar")
  var face = font_with([Reference { part: "dot", anchor: :origin }])
  expect face.remove_part("dot") fails Conflict.part_is_used('o')
  face.remove_letter('o')
  face.remove_part("dot")
  expect face.parts.is_empty()
}
