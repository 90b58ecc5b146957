// The drawing grid: big pixels, two columns each, against the guides.
import extra/tui { Frame, Style }
import ./guides { Guides }
import ./ink { Bounds, Pixel, Point }

const label_columns = 11
const margin_pixels = 2  // How much is shown to the left of the origin.
const guide_style = Style { color: :blue }

// Where a pixel's ink came from. Each has its own texture, for terminals without color.
pub table Source | texture: Str | style: Style {
  own            | "██"         | Style {}
  borrowed       | "▒▒"         | Style { color: :cyan }
  selected       | "▓▓"         | Style { color: :magenta }
  touching       | "╳╳"         | Style { color: :red, reverse: true }
}

// If the scene is too wide for the screen, it scrolls toward the column `center`.
pub data Scene {
  guides: Guides,
  ink: Map<Point, Source>,
  advance: Int?,
  cursor: Pixel?,
  center: Int = 0,
}

pub fn Scene.bounds(self) -> Bounds? { ink.bounds(@ink.keys()) }

// A guide runs along the top or the bottom edge of a row of pixels. Returns its name and its line.
fn guide_at(guides: Guides, y: Int) -> (Str, Str)? {
  if y == 0 { return ("baseline", "▁▁") }
  if y == guides.cap_height - 1 { return ("cap-height", "▔▔") }
  if y == guides.x_height - 1 { return ("x-height", "▔▔") }
  if y == guides.ascent - 1 { return ("ascent", "▔▔") }
  if y == -guides.descent { return ("descent", "▁▁") }
  none
}

fn Scene.cell(self, point: Point) -> (Str, Style) {
  source = @ink.get(point)
  if @cursor is some(cursor) and cursor.point() == point {
    return ("[]", Style { color: :yellow, bold: true, reverse: source is not none })
  }

  if source is some(inked) { return (inked.texture, inked.style) }
  if point.x == @advance { return ("▏ ", Style { color: :green }) }
  if point.x == -1 { return (" ▕", Style { color: :green }) }
  if guide_at(@guides, point.y) is some((_, line)) { return (line, guide_style) }
  is_inside = point.x >= 0 and (@advance.map(advance => point.x < advance) else true)
  (if is_inside { "· " } else { "  " }, Style { dim: true })
}

// The view scrolls only as far as it must to show the cursor.
pub fn draw(edit frame: Frame, scene: Scene) {
  columns = (frame.columns - label_columns) / 2
  var left = -margin_pixels, top = scene.guides.top_shown(scene.bounds(), frame.rows)
  if scene.advance is some(end) {
    left = max(left, min(scene.center - columns / 2, end + 1 - columns))
  }

  if scene.cursor is some(cursor) {
    left = min(max(left, cursor.x - columns + 1), cursor.x)
    top = max(min(top, cursor.y + frame.rows - 1), cursor.y)
  }

  for row in 0..frame.rows {
    y = top - row
    if guide_at(scene.guides, y) is some((name, _)) {
      frame.put(0, row, name.pad_start(label_columns - 1), guide_style)
    }

    for column in 0..columns {
      (text, style) = scene.cell(Point { x: left + column, y })
      frame.put(label_columns + 2 * column, row, text, style)
    }
  }
}
