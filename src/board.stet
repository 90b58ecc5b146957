// The drawing screen: the open glyph on the grid, and beside it what it's made of.
import extra/term_ui as ui
import extra/tui { Run, Style }
import ./app { App }
import ./font { Reference }
import ./grid { Scene, Source }
import ./guides { Guide }
import ./ink { Point }
import ./names

pub const side_columns = 30
const side_rows = 10
const listed_neighbors = 14  // How many glyphs are listed on each side of the open one.
const muted = Style { dim: true }

pub fn show(state: App, max_rows: Size) {
  beside_grid(scene_of(state), max_rows, () => {
    details(state)
    ui.spacer()
    glyph_list(state)
  })
}

// The guides screen shows the open glyph too, to set the guides against.
pub fn show_guides(state: App, max_rows: Size) {
  beside_grid(Scene { ..scene_of(state), cursor: none }, max_rows, () => {
    for guide in Guide.all {
      ui.label("{guide.word.pad_end(12)}{state.font.guides.get(guide)}", style: Style {
        reverse: guide == state.guide,
      })
    }

    ui.text("\nThe gap is the number of blank columns that a suggestion leaves.", style: muted)
  })
}

// Returns how many rows the grid and the column beside it take.
pub fn height(scene: Scene, max_rows: Size) -> Size {
  (bottom, top) = scene.guides.row_span(scene.bounds())
  min(max(top - bottom + 1, side_rows), max_rows)
}

// Shows a scene on the grid, with a column at its right.
pub fn beside_grid(
  scene: Scene,
  max_rows: Size,
  side_width: ui.Length = :fixed(side_columns),
  side: fn(),
) {
  ui.row(height: :fixed(height(scene, max_rows)), gap: 2, () => {
    ui.canvas((edit frame) => grid.draw(edit frame, scene))
    ui.column(width: side_width, children: side)
  })
}

// Returns the letters that drawing here will change, for the proof to pick out.
pub fn affected(state: App) -> Set<List<Char>> {
  var chars = state.font.dependents(state.glyph)
  if state.glyph is :letter(char) { chars.push(char) }
  Set.of(chars.map(char => List.filled(1, char)))
}

fn scene_of(state: App) -> Scene {
  var sources = Map<Point, Source>(), advance: Int? = none
  if state.glyph is :letter(char) {
    advance = state.font.shape(char).advance
    for point in state.font.drawn_ink(char) { sources[point] = :borrowed }
    if state.selected is some(at) {
      for point in state.font.reference_ink(char, at) { sources[point] = :selected }
    }
  }

  for pixel in state.font.own_pixels(state.glyph) { sources[pixel.point()] = :own }
  Scene { guides: state.font.guides, ink: sources, advance, cursor: state.cursor }
}

fn details(state: App) {
  title = match state.glyph {
    :letter(char) => "Letter {state.glyph.word()}  advance {state.font.shape(char).advance}"
    :part(name) => "Part {name}"
  }

  ui.label(title, style: Style { bold: true })
  pen_style = if state.pen is :lifted { muted } else { Style { color: :yellow } }
  ui.label("x {state.cursor.x}, y {state.cursor.y}, pen {state.pen.name}", style: pen_style)
  if state.glyph is :letter(char) and state.font.letter_or_blank(char).base() is some(base) {
    ui.label("{Source.borrowed.texture} base {names.of_letter(base)}", style: Source.borrowed.style)
  }

  for at, reference in state.references() {
    source = if at == state.selected { Source.selected } else { Source.borrowed }
    ui.label("{source.texture} {describe(reference)}", style: source.style)
  }

  users = state.font.dependents(state.glyph).map(char => names.of_letter(char))
  if not users.is_empty() { ui.text("used by {users.join(" ")}") }
}

fn describe(reference: Reference) -> Text {
  place = if reference.anchor is :origin { "at origin" } else { reference.anchor.name }
  "{reference.part} {place} {names.signed(reference.offset.x)} {names.signed(reference.offset.y)}"
}

// The glyphs around the open one. Those that aren't drawn yet are dim.
fn glyph_list(state: App) {
  glyphs = state.glyphs()
  at = glyphs.find(state.glyph) else panic("the open glyph is always listed")
  var runs = List<Run>()
  for glyph in glyphs[max(at - listed_neighbors, 0)..].first_items(2 * listed_neighbors + 1) {
    style = Style { reverse: glyph == state.glyph, dim: not state.font.has(glyph) }
    runs.extend([Run { text: glyph.word(), style }, Run { text: " " }])
  }

  ui.styled_text(runs)
}
