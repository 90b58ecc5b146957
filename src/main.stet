// fontbench FILE [--export FORMAT [--only TEXT]]
//
// A workbench for drawing a pixel font. The font is saved in FILE as it changes.
import cli
import io
import screen_io { ScreenIo }
import sockets
import tasks
import terminal
import unix { SignalKind }
import extra/term_ui as ui
import extra/tui { Style }
import ./app { App }
import ./export_command { Format }
import ./failure { Failure }
import ./font { Font }
import ./font_file
import ./storage { Storage }
import ./view

// Draws a pixel font, and saves it in FILE as it changes. Press ? in the program for its keys.
// To export the font instead: fontbench my.font --export table --only "0123456789:" > font.inc
data Options {
  file: cli.File,
  format: Format?,     // print the font, as bytes for firmware or as BDF 2.1
  only: cli.AnyText?,  // export just these letters and the space
} where only is none or format is not none, "--only needs --export"

Options is cli.Cli {
  file as "FILE", format as "--export FORMAT", only as "--only TEXT"
}

// How long the program has to finish after a signal such as SIGTERM.
const time_to_stop = 5s
const save_interval = 1s

// Why the last save didn't work.
type Trouble = changed_elsewhere | other(Text)

// Where the font was written when the program ended, and why that wasn't its own file.
type LastSave = saved | beside(name: Text, problem: io.Error) | nowhere(io.Error)

type State {
  app: App,
  storage: Storage,
  // The app's revision that the file holds.
  saved_revision: Int = 0,
  trouble: Trouble? = none,
  // "Not saved" has reached the terminal.
  is_warned: Bool = false,
}

fn State.is_saved(self) -> Bool { @app.revision == @saved_revision }

fn State.mark_saved(edit self) {
  (@saved_revision, @trouble, @is_warned) = (@app.revision, none, false)
}

// Drawing goes on after a failure, and the save is tried again.
fn State.save(edit self, path: Path, overwrites: Bool = false) {
  @storage.save(path, @app.font.value, overwrites) catch e {
    @trouble = if e.reason is :changed { :changed_elsewhere } else { :other("{e}") }
    return
  }

  @mark_saved()
}

fn State.reload(edit self, path: Path) {
  (face, reopened) = storage.open(path) catch e { return @app.tell("{e.message}") }
  @app.replace_font(face)
  @storage = reopened
  @mark_saved()
}

fn keep_saved(path: Path, edit state: State) {
  if not state.is_saved() and ui.every("save", save_interval) { state.save(path) }

  // Ctrl-Z suspends the program unless it's taken here.
  ui.intercept_keys(event => {
    if event is not :key(:char('z'), :ctrl) or state.is_saved() { return false }
    state.save(path)
    not (state.is_saved() or state.is_warned)
  })

  trouble = state.trouble else return
  warning = match trouble {
    :changed_elsewhere => "the file was changed. Ctrl-S overwrites it, Ctrl-R loads it"
    :other(reason) => reason
  }

  // The warning has a row kept for it, but floats, so that the list of keys can't cover it.
  ui.label("")
  ui.overlay(:bottom_left, () => {
    ui.label("Not saved: {warning}", style: Style { color: :red, bold: true })
  })

  if not state.is_warned and ui.after("warned", view.next_frame) { state.is_warned = true }
  if trouble is :changed_elsewhere {
    if ui.is_pressed(:char('s'), mods: :ctrl) { state.save(path, overwrites: true) }
    if ui.is_pressed(:char('r'), mods: :ctrl) { state.reload(path) }
  }
}

fn run(file: cli.File) -> ui.Ending {
  path = file.path()
  name = Text(file.text())
  (face, opened) = storage.open(path)
  var state = State { app: App.new(face), storage: opened }, last_save = LastSave.saved
  options = ui.Options { uses_mouse: false, uses_alt: false }
  (ending, received) = terminal.full_screen(time_to_stop, screen => until_other_signal(() => {
    ended = with ScreenIo = screen.io() {
      ui.run(edit state, options, (edit draft, edit provider) => with ui.View = edit provider {
        view.show(edit draft.app, title: if draft.is_saved() { name } else { "* {name}" })
        keep_saved(path, edit draft)
      })
    }

    // Signals are still caught here, so one that comes now doesn't cut the save short.
    last_save = as_cleanup(() => state.save_at_exit(path))
    ended
  })) catch e {
    // The terminal may have failed after the maker had drawn something.
    report(last_save, state.app.font.value)
    fail Failure { message: "can't use the terminal: {e}" }
  }

  // If a signal stopped the program, it exits by that signal once main has returned.
  if received is some(signal) { Signals.exit_with_signal(signal) }
  report(last_save, state.app.font.value)
  ending
}

// The screen stops at SIGTERM, SIGINT, SIGHUP and SIGQUIT. This does the same for the other signals
// that would end the program.
fn until_other_signal(f: fn() -> ui.Ending) -> ui.Ending {
  others = SignalKind.all.filter(
    kind => kind.can_be_received
      and kind is not :term | :int | :hup | :quit | :tstp | :cont | :winch | :chld | :urg
  )
  sockets.receive_signals(others, signals => tasks.cancel_when(f, () => {
    if signals.next() is some(signal) { Signals.exit_with_signal(signal) }
  }))
}

fn State.save_at_exit(edit self, path: Path) -> LastSave {
  if @is_saved() { return :saved }
  @storage.save(path, @app.font.value) catch problem {
    spare = storage.save_beside(path, @app.font.value) catch _ { return :nowhere(problem) }
    return :beside(spare, problem)
  }

  :saved
}

// Fails unless the font is in its own file.
fn report(last_save: LastSave, face: Font) {
  match last_save {
    :saved => {}
    :beside(spare, problem) => fail Failure {
      message: "can't save the font ({problem}), so it's in {spare}",
    }
    :nowhere(problem) => {
      Console.print(font_file.write(face))
      fail Failure { message: "can't save the font, so it's printed above: {problem}" }
    }
  }
}

fn main() -> u8 {
  options = cli.read<Options>("fontbench") catch e { return cli.report(e) }
  if options.format is some(format) {
    export_command.run(options.file, format, options.only?.text()) catch e {
      return io.report(1, "fontbench: {e.message}")
    }

    return 0
  }

  ending = run(options.file) catch e { return io.report(1, "fontbench: {e.message}") }
  match ending {
    :quit => 0
    :interrupted => 130  // as a shell reports Ctrl-C
  }
}
