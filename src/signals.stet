// Signals that would end the program, with no time to save.
import sockets
import tasks
import unix { SignalKind }
import extra/term_ui as ui

// `terminal.full_screen` stops at these by itself.
const caught_by_screen: List<SignalKind> = [:term, :int, :hup, :quit]

// These don't end a program, so they mustn't stop this one.
const harmless: List<SignalKind> = [
  :tstp,   // suspends it
  :cont,   // resumes it
  :winch,  // says that the terminal was resized
  :chld,   // says that a child has ended, and is ignored
  :urg,    // says that a socket has urgent data, and is ignored
]

// Cancels `f` at any other signal that can be caught. The program then exits by that signal, once
// main has returned.
pub fn until_fatal(f: fn() -> ui.Ending) -> ui.Ending {
  fatal = SignalKind.all.filter(
    kind => kind.can_be_received and not caught_by_screen.has(kind) and not harmless.has(kind)
  )
  sockets.receive_signals(fatal, arriving => tasks.cancel_when(f, () => {
    if arriving.next() is some(signal) { Signals.exit_with_signal(signal) }
  }))
}
