// These tests read the proof back from the whole screen, cell by cell.
import random
import ./app { App }
import ./font { Letter, Pair }
import ./ink { Pixel }
import ./random_fonts { Palette }
import ./screens { frame_after }

// What's under the tabs or the grid. Pixels count right and down from its top left corner, and
// cells are a column and a row. `widths` has each printed width, with its row.
data Picture {
  pixels: Set<(Int, Int)> = Set(),
  red_cells: Set<(Int, Int)> = Set(),
  widths: List<(Int, Int)> = [],
}

// The column and row of each braille dot, in the order of their numbers, from 1 to 8.
const braille_dots = [(0, 0), (0, 1), (0, 2), (1, 0), (1, 1), (1, 2), (0, 3), (1, 3)]

fn dots_of(cell: Char, zoom: Zoom) -> List<(Int, Int)> {
  match (zoom, cell) {
    (:blocks, '▀') => [(0, 0)]
    (:blocks, '▄') => [(0, 1)]
    (:blocks, '█') => [(0, 0), (0, 1)]
    (:dots, '\u{2800}'..='\u{28ff}') => List
      .filled_by(8, bit => bit)
      .filter(bit => ((Int(cell) >> bit) & 1) == 1)
      .map(bit => braille_dots[bit])
    else => []
  }
}

fn pixels_in_cell(zoom: Zoom) -> (Int, Int) {
  if zoom is :blocks { (1, 2) } else { (2, 4) }
}

// By default the screen is tall enough for the whole sample.
fn shown(edit state: App, typed: Str, columns: Int, screen_rows: Int = 400) -> Picture {
  frame = frame_after(edit state, typed, (columns, screen_rows))
  rows = frame.text().lines()
  first = (rows.find_where(row => row.starts_with("──")) else 0) + 1
  (across, down) = pixels_in_cell(state.zoom)

  var picture = Picture {}
  for row, runs in frame.runs()[first..] {
    cells = runs.flat_map(run => run.text.char_list().map(cell => (cell, run.style.color)))
    for column, (cell, color) in cells {
      picture.pixels.extend(
        dots_of(cell, state.zoom).map(((x, y)) => (column * across + x, row * down + y))
      )
      if color is :red { picture.red_cells.add((column, row)) }
    }

    if rows[first + row].cut_text(" px") is (before, some(_)) {
      picture.widths.push((row, before.cut_last(' ').1?.to_int() else panic("a width is a number")))
    }
  }

  picture
}

// Sets the lines again from the rule: each letter follows the advances and adjustments before it.
fn expected(face: Font, lines: [Line], zoom: Zoom) -> Picture {
  spacer = Spacer(face)
  (across, down) = pixels_in_cell(zoom)
  var picture = Picture {}, row = 0
  for line in lines {
    var placed = List<(Int, Int, Int)>(), width = 0
    for at, char in line.chars {
      if at > 0 {
        width += spacer.adjustment(Pair { left: line.chars[at - 1], right: char })
      }

      placed.append(face.shape(char).ink.map(point => (width + point.x, point.y, at)))
      width += face.shape(char).advance
    }

    var left = -2, top = face.guides.ascent - 1, bottom = -face.guides.descent
    for (x, y, _) in placed {
      (left, top, bottom) = (min(left, x), max(top, y), min(bottom, y))
    }

    for (x, y, at) in placed {
      picture.pixels.add((x - left, row * down + top - y))
      if placed.any(
        other => other.2 != at and (other.0 - x).abs() <= 1 and (other.1 - y).abs() <= 1
      ) {
        picture.red_cells.add(((x - left) / across, row + (top - y) / down))
      }
    }

    picture.widths.push((row + top / down, width))
    row += (top - bottom) / down + 1
  }

  picture
}

test "the screen has each line's pixels and width, on each screen and at each zoom" (seed: u64) {
  var dice = random.new(seed)
  face =
    random_fonts.any_font(edit dice, Palette { overhang: dice.below(6), tightest: dice.below(8) })
  columns = dice.between(36, 60)
  for screen in ["1", "2", "3", "4"] {
    for zoom_key in ["", "z"] {
      var state = App.new(face)
      picture = shown(edit state, "{screen}{zoom_key}", columns)

      // The last screen has a scrollbar.
      lines =
        sample_lines(Spacer(face), if screen == "4" { columns - 1 } else { columns }, state.zoom)
      expect picture == expected(face, lines, state.zoom)
      expect lines.flat_map(line => line.chars).filter(char => char != ' ')
        == face.sample.char_list().filter(char => char != ' ')
    }
  }
}

test "ink that hangs far over either end of a line is still shown" {
  var face = Font.new()
  face.set_letter('f', Letter.drawn(Set.of([Pixel { x: each(-5, 12), y: 0 }]), 3))
  face.sample = "ffffffffffffffffffffffff"
  var state = App.new(face)
  expect shown(edit state, each("4", "4z"), 40).pixels.size == 24
}

test "a short screen shows the baseline, and all the ink that there's room for with it" (
  seed: u64,
) {
  var dice = random.new(seed)
  var face = random_fonts.any_font(edit dice)
  face.guides = face.guides.changed(:ascent, dice.below(30)) else panic("the ascent may be raised")
  face.sample = "ab"
  face.set_by_hand(Pair { left: 'a', right: 'b' }, 0)
  points = Set.of(typeset.set_line(Spacer(face), ['a', 'b']).ink().map(placed => placed.0))
  var top = 0, bottom = 0
  for point in points { (top, bottom) = (max(top, point.y), min(bottom, point.y)) }

  screen_rows = dice.between(10, 30)
  for typed in ["1", "2gab\r", "3", "1z", "2gab\rz", "3z"] {
    var state = App.new(face)
    picture = shown(edit state, typed, 100, screen_rows)
    rows = frame_after(edit state, "", (100, screen_rows)).text().lines()
    divider = rows.find_where(row => row.starts_with("──")) else panic("a line ends the grid")

    notices = rows.count(row => row.starts_with("* ") or row.contains("stops suggestions"))
    proof_height = (screen_rows - divider - 2 - notices) * pixels_in_cell(state.zoom).1
    expect picture.widths.size == 1
    if top - bottom < proof_height { expect picture.pixels.size == points.size }

    grid = rows[1..divider]
    expect grid.any(row => row.contains("baseline"))
    if state.screen is :kerning and top - bottom < grid.size {
      inked_cells = grid.join("").char_list().count(cell => cell is '█' | '▒' | '╳')
      expect inked_cells == 2 * points.count(point => point.x >= -2)
    }
  }
}
