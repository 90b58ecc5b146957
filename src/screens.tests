// Helpers that type at the workbench and read its screen, with no terminal.
import extra/term_ui as ui
import extra/tui { Frame }
import ./app { App }
import ./font { Font }
import ./font_file
import ./view

pub fn opened(file: Str) -> App { App.new(font_file.read(file)) }

pub fn with_sample(sample: Str) -> App {
  var face = Font.new()
  face.sample = sample
  App.new(face)
}

// Draws a small T and a full stop, and goes to the kerning screen.
pub fn kerning_t(sample: Str) -> App {
  var state = with_sample(sample)
  _ = press(edit state, "gT\rl k k h ll fg.\rhhjj f\t")
  state
}

fn render(edit session: ui.Session, edit state: App) -> Frame {
  session.render((edit provider) => with ui.View = edit provider {
    view.show(edit state, "tiny.font")
  })
}

// Types the keys together, and then pauses. Returns the screen as it is after that.
pub fn type_and_pause(edit session: ui.Session, edit state: App, typed: Str) -> Frame {
  session.send_keys(typed, uses_alt: false)
  at_once = render(edit session, edit state)
  has_timer = session.next_timeout() is not none
  session.advance(10ms)
  if has_timer { render(edit session, edit state) } else { at_once }
}

pub fn frame_after(edit state: App, typed: Str, size: (Int, Int)) -> Frame {
  var session = ui.Session.new(size)
  type_and_pause(edit session, edit state, typed)
}

// Returns the text on an 80 by 24 screen after these keys are typed.
pub fn press(edit state: App, typed: Str) -> Text {
  frame_after(edit state, typed, (80, 24)).text()
}

pub fn screen_after(typed: Str) -> Text {
  var state = App.new(Font.new())
  press(edit state, typed)
}
