// A slow model of a letter's pixels. It shares no code with `Font.shape`, which it checks.
import ./font { Font, Reference }

pub fn built_by_hand(face: Font, char: Char) -> List<(Int, Int)> {
  letter = face.letters[char]
  var all = match letter.body {
    :drawn(pixels, _) => pixels.keys().map(pixel => (Int(pixel.x), Int(pixel.y)))
    :based_on(base) => built_by_hand(face, base)
  }

  for reference in letter.references { all = with_part(face, all, reference) }
  all
}

fn with_part(face: Font, under: [(Int, Int)], reference: Reference) -> List<(Int, Int)> {
  mark = face.parts[reference.part].keys().map(pixel => (Int(pixel.x), Int(pixel.y)))
  var dx = 0, dy = 0
  if reference.anchor is not :origin and not under.is_empty() and not mark.is_empty() {
    // Slide it in from far away, until its left margin is no less than its right one.
    (columns, own) = (under.map(point => point.0).sorted(), mark.map(point => point.0).sorted())
    dx = -50
    while own[0] + dx - columns[0] < columns[columns.size - 1] - own[own.size - 1] - dx { dx += 1 }
    if reference.anchor is :above {
      dy = -50
      while mark.any(a => under.any(b => a.1 + dy < b.1 + 2)) { dy += 1 }
    } else {
      dy = 50
      while mark.any(a => under.any(b => a.1 + dy >= b.1)) { dy -= 1 }
    }
  }

  under + mark.map(((x, y)) => (x + dx + reference.offset.x, y + dy + reference.offset.y))
}
