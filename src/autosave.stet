// Saving while the screen is up: on a timer, before Ctrl-Z, and by Ctrl-S when that has failed.
import extra/term_ui as ui
import extra/tui { Style }
import ./document { Document, Trouble }
import ./frames

const save_interval = 1s

// This is part of the view, and goes below the rest of it.
pub fn show(edit file: Document) {
  if not file.is_saved() and ui.every("save", save_interval) { file.save() }
  save_before_suspending(edit file)

  warning = file.warning else return
  show_warning(warning.trouble)
  if not warning.is_on_screen and frames.has_drawn("warning") { file.mark_warning_drawn() }
  if warning.trouble is :changed_elsewhere { offer_either_version(edit file) }
}

// Ctrl-Z suspends the program unless it's taken here.
fn save_before_suspending(edit file: Document) {
  ui.intercept_keys(event => {
    if event is not :key(:char('z'), :ctrl) { return false }
    if not file.is_saved() { file.save() }
    not file.may_suspend()
  })
}

fn show_warning(trouble: Trouble) {
  reason = match trouble {
    :changed_elsewhere => "the file was changed. Ctrl-S overwrites it, Ctrl-R loads it"
    :other(message) => message
  }

  // The warning has a row kept for it, but floats, so that the list of keys can't cover it.
  ui.label("")
  ui.overlay(:bottom_left, () => {
    ui.label("Not saved: {reason}", style: Style { color: :red, bold: true })
  })
}

fn offer_either_version(edit file: Document) {
  if ui.is_pressed(:char('s'), mods: :ctrl) { file.save(overwrites: true) }
  if ui.is_pressed(:char('r'), mods: :ctrl) { file.reload() }
}
