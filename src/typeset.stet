// Sets text in a font: where each letter goes, and where the lines break.
import ./font { Font, Pair }
import ./ink { Point }

// `origins` has the column of each letter's origin. Only `set_line` makes one.
pub type Line {
  pub readonly chars: List<Char>,
  pub readonly origins: List<Int>,
  pub readonly width: Int,
}

// The advances of the first `count` letters.
spec fn advances(face: Font, chars: [Char], count: Int) -> Int {
  chars[..count].sum(char => face.shape(char).advance)
}

// The adjustments between the first `count` letters.
spec fn adjustments(face: Font, chars: [Char], count: Int) -> Int {
  range_list(1, count).sum(at => face.adjustment(Pair { left: chars[at - 1], right: chars[at] }))
}

pub fn set_line(face: Font, chars: [Char]) -> Line {
  claim result.chars == chars and result.origins.size == chars.size
  claim result.width == advances(face, chars, chars.size) + adjustments(face, chars, chars.size)

  // The letters are drawn where that same sum puts them.
  claim every at in 0..chars.size {
    result.origins[at] == advances(face, chars, at) + adjustments(face, chars, at + 1)
  }

  var origins = List<Int>(), pen = 0
  for at, char in chars {
    if at > 0 {
      pen += face.adjustment(Pair { left: chars[at - 1], right: char })
    }

    origins.push(pen)
    pen += face.shape(char).advance
  }

  Line { chars, origins, width: pen }
}

// Returns where the line that begins at `start` ends. That's at a space if it can be, and it's
// after one letter at least, however wide that is.
fn line_end(face: Font, chars: [Char], start: Size, max_width: Int) -> Size {
  var width = 0, last_space: Size? = none
  for at in start..chars.size {
    if at > start {
      width += face.adjustment(Pair { left: chars[at - 1], right: chars[at] })
    }

    width += face.shape(chars[at]).advance
    if at > start and chars[at] == ' ' { last_space = at }
    if at > start and width > max_width { return last_space else at }
  }

  chars.size
}

// Breaks text into lines of at most `max_width`. The space at a break belongs to neither line.
pub fn wrap(face: Font, text: Str, max_width: Int) -> List<Line> {
  chars = text.char_list()
  var lines = List<Line>(), start: Size = 0
  while start < chars.size {
    end = line_end(face, chars, start, max_width)
    lines.push(set_line(face, chars[start..end]))
    start = if chars.get(end) == ' ' { end + 1 } else { end }
  }

  lines
}

// Returns each of the line's pixels, with the position in `chars` of the letter that it belongs to.
pub fn Line.ink(self, face: Font) -> List<(Point, Int)> {
  var placed = List<(Point, Int)>()
  for at, char in @chars {
    for point in face.shape(char).ink {
      placed.push((Point { x: @origins[at] + point.x, y: point.y }, at))
    }
  }

  placed
}

// Returns the pixels that lie on or next to one of another letter, even at a corner.
pub fn touching(placed: [(Point, Int)]) -> Set<Point> {
  owners = Map.of(placed, each => each)
  var found = Set<Point>()
  for (point, letter) in placed {
    for dx in -1..=1 {
      for dy in -1..=1 {
        near = Point { x: point.x + dx, y: point.y + dy }
        if owners.get(near) is some(owner) and owner != letter { found.extend([point, near]) }
      }
    }
  }

  found
}
