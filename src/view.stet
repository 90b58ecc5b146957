// What the screen shows.
import bytes { encode_to, try_decode }
import extra/term_ui as ui
import extra/tui { Run, Style }
import ./app { App, Question, Screen }
import ./backward
import ./board
import ./frames
import ./keys { Shortcut }
import ./pair_board
import ./paragraph { Look }

const scrollbar_columns = 1
const notice_style = Style { color: :yellow }

// This runs again after every key or timer, so it changes the state only inside a handler.
pub fn show(edit state: App, title: Str) {
  ui.row(gap: 1, () => {
    tabs(state)
    ui.label(title, style: Style { dim: true }, align: :right, width: :fill)
  })

  ui.with_size((_, rows) => workspace(state, max_rows: rows * 2 / 3))
  if state.spacer.stopped_by is some(pair) { ui.text(backward.notice(pair), style: notice_style) }

  shortcuts = keys.of_screen(state.screen) + keys.everywhere
  if state.question is some(question) { return prompt(edit state, question) }
  foot(state, shortcuts)
  listen(edit state, shortcuts)
  if ui.is_pressed(:char('q')) { ui.quit() }
  if state.shows_help { help(edit state) }
}

fn tabs(state: App) {
  ui.styled_text(
    runs: Screen.all.map(screen => Run {
      text: " {Int(screen) + 1} {screen.title} ",
      style: Style { reverse: screen == state.screen },
    }),
    wraps: false,
  )
}

// `max_rows` is the most that the grid may take from the proof.
fn workspace(state: App, max_rows: Size) {
  match state.screen {
    :drawing => {
      board.show(state, max_rows)
      live_proof(state, board.affected(state))
    }
    :kerning => {
      pair_board.show(state, max_rows)
      live_proof(state, pair_board.affected(state))
      if pair_board.footnote(state) is some(note) { ui.text(note, style: notice_style) }
    }
    :guides => {
      board.show_guides(state, max_rows)
      live_proof(state, Set())
    }
    :proof => full_proof(state)
  }
}

fn listen(edit state: App, shortcuts: [Shortcut]) {
  for shortcut in shortcuts {
    for (key, action) in shortcut.keys {
      if ui.is_pressed(key) { state.perform(action) }
    }
  }
}

// The sample, from a line that shows what the maker is working on.
fn live_proof(state: App, chosen: Set<List<Char>>) {
  ui.separator()
  look = Look { zoom: state.zoom, chosen }
  ui.canvas((edit frame) => {
    lines = paragraph.sample_lines(state.spacer.value, frame.columns, look.zoom)
    first = paragraph.first_line(state.font.value, lines, frame.rows, look)
    paragraph.draw(edit frame, state.font.value, lines[first..], look)
  })
}

fn full_proof(state: App) {
  ui.with_size((columns, _) => {
    face = state.font.value
    look = Look { zoom: state.zoom, chosen: Set() }
    lines = paragraph.sample_lines(state.spacer.value, columns - scrollbar_columns, look.zoom)
    ui.scroll_list("proof", lines.size, at => {
      rows = paragraph.height(face, lines[at], look.zoom)
      ui.canvas(
        height: :fixed(rows),
        (edit frame) => paragraph.draw(edit frame, face, lines[at..at + 1], look),
      )
    })
  })
}

fn help(edit state: App) {
  ui.dialog("help", "Keys", width: :fixed(48), () => {
    for shortcut in keys.of_screen(state.screen) + keys.everywhere {
      ui.styled_text([
        Run { text: shortcut.label.pad_end(9), style: Style { bold: true } },
        Run { text: shortcut.help },
      ])
    }

    if [tui.Key.escape, :enter, :char('?'), :char('q')].any(key => ui.is_pressed(key)) {
      state.perform(:switch_help)
    }
  })
}

fn prompt(edit state: App, question: Question) {
  if not state.notice.is_empty() { ui.label(state.notice, style: notice_style) }
  ui.row(gap: 1, () => {
    ui.label(question.prompt, style: Style { bold: true }, width: :fit)
    if ui.text_input("answer", edit state.typed) { state.perform(:answer) }
  })

  ui.autofocus("answer")
  if is_escape_alone() { state.perform(:cancel) }
}

// Alt with a key arrives as Esc and that key together. This drops both, and is true just after an
// Esc that came by itself.
fn is_escape_alone() -> Bool {
  var is_alone = false
  ui.with_state("escape", "", false, try_decode<Bool>, encode_to<Bool>, (edit is_waiting) => {
    ui.intercept_keys(event => {
      has_alt = replace(edit is_waiting, event is :key(:escape, :plain))
      has_alt or is_waiting
    })

    if is_waiting and frames.has_drawn("alone") { (is_waiting, is_alone) = (false, true) }
  })

  is_alone
}

// Shows what the last action had to say, or else the main keys.
fn foot(state: App, shortcuts: [Shortcut]) {
  if not state.notice.is_empty() { return ui.label(state.notice, style: notice_style) }

  var runs = List<Run>()
  for shortcut in shortcuts.filter(each => not each.hint.is_empty()) {
    runs.push(Run { text: shortcut.label, style: Style { bold: true } })
    runs.push(Run { text: " {shortcut.hint}  ", style: Style { dim: true } })
  }

  ui.styled_text(runs, wraps: false)
}
