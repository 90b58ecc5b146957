// Runs the workbench on the terminal, and saves the font a last time, however that ends.
import cli
import screen_io { ScreenIo }
import terminal
import extra/term_ui as ui
import ./autosave
import ./document { LastSave }
import ./failure { Failure }
import ./font { Font }
import ./font_file
import ./signals
import ./view

// How long the program has to finish after a signal such as SIGTERM.
const time_to_stop = 5s

pub fn run(file: cli.File) -> ui.Ending {
  name = Text(file.text())
  var state = document.open(file.path()), last_save = LastSave.saved
  options = ui.Options { uses_mouse: false, uses_alt: false }
  (ending, received) = terminal.full_screen(time_to_stop, screen => signals.until_fatal(() => {
    ended = with ScreenIo = screen.io() {
      ui.run(edit state, options, (edit draft, edit provider) => with ui.View = edit provider {
        view.show(edit draft.app, title: if draft.is_saved() { name } else { "* {name}" })
        autosave.show(edit draft)
      })
    }

    // Signals are still caught here, so one that comes now doesn't cut the save short.
    last_save = as_cleanup(() => state.save_at_exit())
    ended
  })) catch e {
    // The terminal may have failed after the maker had drawn something.
    report(last_save, state.app.font.value)
    fail Failure { message: "can't use the terminal: {e}" }
  }

  // If a signal stopped the program, it exits by that signal once main has returned.
  if received is some(signal) { Signals.exit_with_signal(signal) }
  report(last_save, state.app.font.value)
  ending
}

// Fails unless the font is in its own file.
fn report(last_save: LastSave, face: Font) {
  match last_save {
    :saved => {}
    :beside(spare, problem) => fail Failure {
      message: "can't save the font ({problem}), so it's in {spare}",
    }
    :nowhere(problem) => {
      Console.print(font_file.write(face))
      fail Failure { message: "can't save the font, so it's printed above: {problem}" }
    }
  }
}
