import ./font { Letter }
import ./ink { Coordinate, Pixel }

fn pixels(places: [(Coordinate, Coordinate)]) -> Set<Pixel> {
  Set.of(places.map(((x, y)) => Pixel { x, y }))
}

const t_stop = Pair { left: 'T', right: '.' }

fn font_with_t() -> Font {
  var face = Font.new()
  face.set_letter('T', Letter.drawn(pixels([(0, 2), (1, 2), (2, 2), (1, 1), (1, 0)]), 4))
  face.set_letter('.', Letter.drawn(pixels([(0, 0)]), 2))
  face
}

test "a suggestion applies once it's accepted, and then follows the drawing" {
  var face = font_with_t()
  expect Spacer(face).suggestion(t_stop) == -1 and Spacer(face).adjustment(t_stop) == 0
  face.accept_suggestions([t_stop])
  expect Spacer(face).adjustment(t_stop) == -1
  face.set_letter('T', Letter.drawn(pixels([(0, 0), (3, 0)]), 4))
  expect Spacer(face).adjustment(t_stop) == 1
}

test "an adjustment by hand, even of zero, stays until it's cleared" {
  var face = font_with_t()
  amount: Coordinate = each(0, -5, 3)
  face.set_by_hand(t_stop, amount)
  face.accept_suggestions([t_stop])
  expect Spacer(face).adjustment(t_stop) == amount
  face.clear_kerning(t_stop)
  face.accept_suggestions([t_stop])
  expect Spacer(face).adjustment(t_stop) == -1
}

test "a suggestion gives way to a letter that was pulled in by hand from the other side" {
  stop_t = Pair { left: '.', right: 'T' }
  (by_hand, other) = each((stop_t, t_stop), (t_stop, stop_t))
  var face = font_with_t()
  face.set_by_hand(by_hand, -1)
  expect Spacer(face).suggestion(other) == -1
  face.set_by_hand(by_hand, each(-2, -50))
  expect Spacer(face).suggestion(other) == 0
}
