// fontbench FILE [--export FORMAT [--only TEXT]]
//
// A workbench for drawing a pixel font. The font is saved in FILE as it changes.
import cli
import io
import screen_io { ScreenIo }
import sockets
import tasks
import terminal
import unix { SignalKind }
import extra/term_ui as ui
import ./autosave
import ./document { LastSave }
import ./export_command { Format }
import ./failure { Failure }
import ./font { Font }
import ./font_file
import ./view

// Draws a pixel font, and saves it in FILE as it changes. Press ? in the program for its keys.
// To export the font instead: fontbench my.font --export table --only "0123456789:" > font.inc
data Options {
  file: cli.File,
  format: Format?,     // print the font, as bytes for firmware or as BDF 2.1
  only: cli.AnyText?,  // export just these letters and the space
} where only is none or format is not none, "--only needs --export"

Options is cli.Cli {
  file as "FILE", format as "--export FORMAT", only as "--only TEXT"
}

// How long the program has to finish after a signal such as SIGTERM.
const time_to_stop = 5s

fn run(file: cli.File) -> ui.Ending {
  name = Text(file.text())
  var state = document.open(file.path()), last_save = LastSave.saved
  options = ui.Options { uses_mouse: false, uses_alt: false }
  (ending, received) = terminal.full_screen(time_to_stop, screen => until_other_signal(() => {
    ended = with ScreenIo = screen.io() {
      ui.run(edit state, options, (edit draft, edit provider) => with ui.View = edit provider {
        view.show(edit draft.app, title: if draft.is_saved() { name } else { "* {name}" })
        autosave.show(edit draft)
      })
    }

    // Signals are still caught here, so one that comes now doesn't cut the save short.
    last_save = as_cleanup(() => state.save_at_exit())
    ended
  })) catch e {
    // The terminal may have failed after the maker had drawn something.
    report(last_save, state.app.font.value)
    fail Failure { message: "can't use the terminal: {e}" }
  }

  // If a signal stopped the program, it exits by that signal once main has returned.
  if received is some(signal) { Signals.exit_with_signal(signal) }
  report(last_save, state.app.font.value)
  ending
}

// The screen stops at SIGTERM, SIGINT, SIGHUP and SIGQUIT. This does the same for the other signals
// that would end the program.
fn until_other_signal(f: fn() -> ui.Ending) -> ui.Ending {
  others = SignalKind.all.filter(
    kind => kind.can_be_received
      and kind is not :term | :int | :hup | :quit | :tstp | :cont | :winch | :chld | :urg
  )
  sockets.receive_signals(others, signals => tasks.cancel_when(f, () => {
    if signals.next() is some(signal) { Signals.exit_with_signal(signal) }
  }))
}

// Fails unless the font is in its own file.
fn report(last_save: LastSave, face: Font) {
  match last_save {
    :saved => {}
    :beside(spare, problem) => fail Failure {
      message: "can't save the font ({problem}), so it's in {spare}",
    }
    :nowhere(problem) => {
      Console.print(font_file.write(face))
      fail Failure { message: "can't save the font, so it's printed above: {problem}" }
    }
  }
}

fn main() -> u8 {
  options = cli.read<Options>("fontbench") catch e { return cli.report(e) }
  if options.format is some(format) {
    export_command.run(options.file, format, options.only?.text()) catch e {
      return io.report(1, "fontbench: {e.message}")
    }

    return 0
  }

  ending = run(options.file) catch e { return io.report(1, "fontbench: {e.message}") }
  match ending {
    :quit => 0
    :interrupted => 130  // as a shell reports Ctrl-C
  }
}
