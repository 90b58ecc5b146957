// Draws lines of text in the font, each with its width beside it.
import extra/tui { Frame, Style }
import ./font { Font }
import ./ink { Bounds, Point }
import ./raster { Tone, Zoom }
import ./spacer { Spacer }
import ./typeset { Line }

const width_columns = 8  // Room at the right for a line's width.
const indent_pixels = 2  // A line is indented further if its ink hangs back beyond this.

// `chosen` has the letters or pairs to pick out, wherever they occur.
pub data Look { zoom: Zoom, chosen: Set<List<Char>> }

// Breaks the font's sample into lines that fit in this many columns.
pub fn sample_lines(spacer: Spacer, columns: Int, zoom: Zoom) -> List<Line> {
  typeset.wrap(spacer, spacer.face.sample, (columns - width_columns) * zoom.across - indent_pixels)
}

// Returns whether each of these letters is picked out.
fn Look.picks(self, chars: [Char]) -> List<Bool> {
  var picks = chars.map(char => @chosen.has([char]))
  for at in 1..chars.size {
    if @chosen.has(chars[at - 1..at + 1]) { (picks[at - 1], picks[at]) = (true, true) }
  }

  picks
}

// Returns the line to start from, so that the first use of what's chosen is within `rows`.
pub fn first_line(face: Font, lines: [Line], rows: Int, look: Look) -> Int {
  wanted = lines.find_where(line => look.picks(line.chars).has(true)) else return 0
  if lines[..wanted + 1].sum(line => height(face, line, look.zoom)) <= rows { 0 } else { wanted }
}

fn toned_pixels(face: Font, line: Line, look: Look) -> List<(Point, Tone)> {
  var tones =
    line.chars.map(char => if face.letters.has(char) { Tone.plain } else { Tone.stand_in })
  for at, is_picked in look.picks(line.chars) {
    if is_picked { tones[at] = :chosen }
  }

  placed = line.ink()
  touching = typeset.touching(placed)
  placed.map(((point, at)) => (point, if touching.has(point) { Tone.touching } else { tones[at] }))
}

fn bounds(line: Line) -> Bounds? { ink.bounds(line.ink().map(placed => placed.0)) }

// Returns how many rows of the screen a line takes.
pub fn height(face: Font, line: Line, zoom: Zoom) -> Size {
  (bottom, top) = face.guides.row_span(bounds(line))
  (top - bottom + 1).ceil_div(zoom.down)
}

// Draws as many of the lines as fit.
pub fn draw(edit frame: Frame, face: Font, lines: [Line], look: Look) {
  var row = 0
  for line in lines {
    if row >= frame.rows { return }

    // Only the first line can lose its top, since a later one would run into the line above.
    box = bounds(line)
    top = if row == 0 {
      face.guides.top_shown(box, frame.rows * look.zoom.down)
    } else {
      face.guides.row_span(box).1
    }

    pixels = toned_pixels(face, line, look)
    left = min(pixels.map(pixel => pixel.0.x).min() else 0, -indent_pixels)
    raster.draw(edit frame, row, Point { x: left, y: top }, pixels, look.zoom)

    width = "{line.width} px"
    frame.put(frame.columns - width.size, row + top / look.zoom.down, width, Style { dim: true })
    row += height(face, line, look.zoom)
  }
}
