// Sets text in a font: where each letter goes, and where the lines break.
part proofs/lines, proofs/typeset

import ./font { Font, Pair }
import ./ink { Point, Shape }
import ./spacer { Spacer }
import ./spacing

// `origins` has the column of each letter's origin. Only `set_line` makes one.
pub type Line {
  pub readonly chars: List<Char>,
  pub readonly shapes: List<Shape>,
  pub readonly origins: List<Int>,
  pub readonly width: Int,
}

// proofs/lines.stet goes on from these claims to say which of the line's letters can't touch.
pub fn set_line(spacer: Spacer, chars: [Char]) -> Line {
  spec face = spacer.face.value
  claim result.chars == chars
    and result.origins.size == chars.size
    and result.shapes.size == chars.size
  claim every at in 0..chars.size {
    face.shape(chars[at]) returns _ and result.shapes[at] == face.shape(chars[at])
  }

  claim result.width == advances(face, chars, chars.size) + adjustments(spacer, chars, chars.size)

  // The letters are drawn where that same sum puts them.
  claim every at in 0..chars.size {
    result.origins[at] == advances(face, chars, at) + adjustments(spacer, chars, at + 1)
  }

  claim every at in 1..chars.size {
    spacer.adjustment(pair_before(chars, at)) returns _
      and step_before(result.origins, at)
        == result.shapes[at - 1].advance + spacer.adjustment(pair_before(chars, at))
  }

  var shapes = List<Shape>(), origins = List<Int>(), pen = 0
  for at, char in chars {
    invariant if at > 0 { pen == origins[at - 1] + shapes[at - 1].advance }

    if at > 0 {
      pen += spacer.adjustment(Pair { left: chars[at - 1], right: char })
    }

    shape = spacer.face.shape(char)
    origins.push(pen)
    pen += shape.advance
    shapes.push(shape)
  }

  Line { chars, shapes, origins, width: pen }
}

// Returns where the line that begins at `start` ends. That's at a space if it can be, and it's
// after one letter at least, however wide that is.
fn line_end(spacer: Spacer, chars: [Char], start: Size, max_width: Int) -> Size {
  var width = 0, ink_start = 0, ink_end = 0, last_space: Size? = none
  for at in start..chars.size {
    if at > start {
      width += spacer.adjustment(Pair { left: chars[at - 1], right: chars[at] })
    }

    shape = spacer.face.shape(chars[at])
    if ink.bounds(shape.ink) is some(box) {
      (ink_start, ink_end) = (min(ink_start, width + box.left), max(ink_end, width + box.right + 1))
    }

    width += shape.advance
    if at > start and chars[at] == ' ' { last_space = at }
    if at > start and max(width, ink_end) - ink_start > max_width { return last_space else at }
  }

  chars.size
}

// Breaks text into lines of at most `max_width`, counting any ink that hangs over their ends. The
// space at a break belongs to neither line.
pub fn wrap(spacer: Spacer, text: Str, max_width: Int) -> List<Line> {
  chars = text.char_list()
  var lines = List<Line>(), start: Size = 0
  while start < chars.size {
    end = line_end(spacer, chars, start, max_width)
    lines.push(set_line(spacer, chars[start..end]))
    start = if chars.get(end) == ' ' { end + 1 } else { end }
  }

  lines
}

// Returns each of the line's pixels, with the position in `chars` of the letter that it belongs to.
pub fn Line.ink(self) -> List<(Point, Int)> {
  var placed = List<(Point, Int)>()
  for at, shape in @shapes {
    for point in shape.ink {
      placed.push((Point { x: @origins[at] + point.x, y: point.y }, at))
    }
  }

  placed
}

// Returns the pixels that lie on or next to one of another letter, even at a corner.
pub fn touching(placed: [(Point, Int)]) -> Set<Point> {
  owners = Map.of(placed, each => each)
  var found = Set<Point>()
  for (point, letter) in placed {
    for dx in -1..=1 {
      for dy in -1..=1 {
        near = Point { x: point.x + dx, y: point.y + dy }
        if owners.get(near) is some(owner) and owner != letter { found.extend([point, near]) }
      }
    }
  }

  found
}
