// Draws lines of text in the font, each with its width beside it.
import extra/tui { Frame, Style }
import ./font { Font }
import ./ink { Point }
import ./raster { Tone, Zoom }
import ./typeset { Line }

const width_columns = 8  // Room at the right for a line's width.
const indent_pixels = 2  // Room at the left for ink that hangs back from the first origin.

// `chosen` is the letter or the pair to pick out, wherever it occurs.
pub data Look { zoom: Zoom, chosen: List<Char> }

// Breaks the font's sample into lines that fit in this many columns.
pub fn sample_lines(face: Font, columns: Int, zoom: Zoom) -> List<Line> {
  typeset.wrap(face, face.sample, (columns - width_columns) * zoom.across - indent_pixels)
}

// Returns where each occurrence of `chosen` starts.
fn occurrences(chars: [Char], chosen: [Char]) -> List<Int> {
  var starts = List<Int>()
  if chosen.is_empty() { return starts }
  for at in 0..=chars.size - chosen.size {
    if chars[at..at + chosen.size] == chosen { starts.push(at) }
  }

  starts
}

// Returns the line to start from, so that the first use of what's chosen is within `rows`.
pub fn first_line(face: Font, lines: [Line], rows: Int, look: Look) -> Int {
  wanted =
    lines.find_where(line => not occurrences(line.chars, look.chosen).is_empty()) else return 0
  rows_each = (face.guides.ascent + face.guides.descent).ceil_div(look.zoom.down)
  if (wanted + 1) * rows_each <= rows { 0 } else { wanted }
}

fn toned_pixels(face: Font, line: Line, chosen: [Char]) -> List<(Point, Tone)> {
  var tones =
    line.chars.map(char => if face.letters.has(char) { Tone.plain } else { Tone.stand_in })
  for start in occurrences(line.chars, chosen) {
    for at in start..start + chosen.size { tones[at] = :chosen }
  }

  placed = line.ink(face)
  touching = typeset.touching(placed)
  placed.map(((point, at)) => (point, if touching.has(point) { Tone.touching } else { tones[at] }))
}

// Draws as many of the lines as fit. A line is as tall as the guides, or as its ink if that's more.
pub fn draw(edit frame: Frame, face: Font, lines: [Line], look: Look) {
  var row = 0
  for line in lines {
    if row >= frame.rows { return }
    pixels = toned_pixels(face, line, look.chosen)
    box = ink.bounds(pixels.map(pixel => pixel.0))
    top = max(face.guides.ascent - 1, box?.top else 0)
    bottom = min(-face.guides.descent, box?.bottom else 0)
    raster.draw(edit frame, row, Point { x: -indent_pixels, y: top }, pixels, look.zoom)

    width = "{line.width} px"
    frame.put(frame.columns - width.size, row + top / look.zoom.down, width, Style { dim: true })
    row += (top - bottom + 1).ceil_div(look.zoom.down)
  }
}
