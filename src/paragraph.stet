// Draws lines of text in the font, each with its width beside it.
import extra/tui { Frame, Style }
import ./font { Font }
import ./ink { Point }
import ./raster { Tone, Zoom }
import ./typeset { Line }

const width_columns = 8  // Room at the right for a line's width.
const indent_pixels = 2  // Room at the left for ink that hangs back from the first origin.

// `chosen` has the letters or pairs to pick out, wherever they occur.
pub data Look { zoom: Zoom, chosen: Set<List<Char>> }

// Breaks the font's sample into lines that fit in this many columns.
pub fn sample_lines(face: Font, columns: Int, zoom: Zoom) -> List<Line> {
  typeset.wrap(face, face.sample, (columns - width_columns) * zoom.across - indent_pixels)
}

// Returns whether each of these letters is picked out.
fn Look.picks(self, chars: [Char]) -> List<Bool> {
  var picks = chars.map(char => @chosen.has([char]))
  for at in 1..chars.size {
    if @chosen.has(chars[at - 1..at + 1]) { (picks[at - 1], picks[at]) = (true, true) }
  }

  picks
}

// Returns the line to start from, so that the first use of what's chosen is within `rows`.
pub fn first_line(face: Font, lines: [Line], rows: Int, look: Look) -> Int {
  wanted = lines.find_where(line => look.picks(line.chars).has(true)) else return 0
  rows_each = (face.guides.ascent + face.guides.descent).ceil_div(look.zoom.down)
  if (wanted + 1) * rows_each <= rows { 0 } else { wanted }
}

fn toned_pixels(face: Font, line: Line, look: Look) -> List<(Point, Tone)> {
  var tones =
    line.chars.map(char => if face.letters.has(char) { Tone.plain } else { Tone.stand_in })
  for at, is_picked in look.picks(line.chars) {
    if is_picked { tones[at] = :chosen }
  }

  placed = line.ink()
  touching = typeset.touching(placed)
  placed.map(((point, at)) => (point, if touching.has(point) { Tone.touching } else { tones[at] }))
}

// Draws as many of the lines as fit. A line is as tall as the guides, or as its ink if that's more.
pub fn draw(edit frame: Frame, face: Font, lines: [Line], look: Look) {
  var row = 0
  for line in lines {
    if row >= frame.rows { return }
    pixels = toned_pixels(face, line, look)
    box = ink.bounds(pixels.map(pixel => pixel.0))
    top = max(face.guides.ascent - 1, box?.top else 0)
    bottom = min(-face.guides.descent, box?.bottom else 0)
    raster.draw(edit frame, row, Point { x: -indent_pixels, y: top }, pixels, look.zoom)

    width = "{line.width} px"
    frame.put(frame.columns - width.size, row + top / look.zoom.down, width, Style { dim: true })
    row += (top - bottom + 1).ceil_div(look.zoom.down)
  }
}
