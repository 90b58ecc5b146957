// Draws pixels at a small size, several to a cell.
import extra/tui { Frame, Style }
import ./ink { Point }

// How many pixels a cell holds. Both keep a pixel roughly square.
pub table Zoom | across: Int | down: Int {
  blocks       | 1           | 2
  dots         | 2           | 4
}

// A cell has one color, so it takes the last of these that any of its pixels has.
pub table Tone | style: Style {
  plain        | Style {}
  stand_in     | Style { dim: true }
  chosen       | Style { color: :cyan }
  touching     | Style { color: :red, bold: true }
}

// `mask` has a bit for each of the cell's pixels, row by row from the top left.
type Cell { mask: u8 = 0, tone: Tone = :plain }

// The bit that Unicode's braille patterns use for each of those pixels.
const braille_bits: [u32; 8] = [0x01, 0x08, 0x02, 0x10, 0x04, 0x20, 0x40, 0x80]

fn symbol(zoom: Zoom, mask: u8) -> Text {
  if zoom is :blocks { return [" ", "▀", "▄", "█"][mask] }
  var code: u32 = 0x2800
  for at, bit in braille_bits {
    if ((mask >> at) & 1) == 1 { code |= bit }
  }

  "{Char.of(code) else panic("every braille pattern is a character")}"
}

// Draws the pixels so that `corner` is at the top left of the frame's row `row`.
pub fn draw(edit frame: Frame, row: Int, corner: Point, pixels: [(Point, Tone)], zoom: Zoom) {
  var cells = Map<(Int, Int), Cell>()
  for (point, tone) in pixels {
    (across, down) = (point.x - corner.x, corner.y - point.y)
    edit cell =
      cells.get_or_insert((across.floor_div(zoom.across), down.floor_div(zoom.down)), Cell {})
    cell.mask |= u8(1) << (down.floor_mod(zoom.down) * zoom.across + across.floor_mod(zoom.across))
    if Int(tone) > Int(cell.tone) { cell.tone = tone }
  }

  for (across, down), cell in cells {
    frame.put(across, row + down, symbol(zoom, cell.mask), cell.tone.style)
  }
}

test "a diagonal is drawn at each zoom" {
  pixels = List.filled_by(4, i => (Point { x: i, y: -i }, Tone.plain))
  for (zoom, expected) in [(Zoom.blocks, "▀▄\n  ▀▄"), (Zoom.dots, "⠑⢄")] {
    var frame = Frame.new((4, 2))
    draw(edit frame, 0, Point { x: 0, y: 0 }, pixels, zoom)
    expect frame.text().trim_end() == expected
  }
}
