// Helpers for tests that run the real main on a simulated machine and terminal. Its font is in
// tiny.font.
import extra/tui
import server/scenarios {
  CommandResult, HostProcess, becomes_true, main_host, read_file, run_command, start_command,
  write_file,
}
import ./font_file
import ./sample_fonts { pocket }

pub const one_pixel = "letter A advance 5\n  pixels 0 0\n  #\n"
pub const two_pixels = "letter A advance 5\n  pixels 0 0\n  ##\n"

pub fn one_pixel_font() -> List<u8> {
  font_file.write(font_file.read("fontbench 1\n{one_pixel}")).into_bytes()
}

pub fn edited_pocket() -> Text { pocket("// outside\n") }

// The example after Space, which flips the first pixel in the bottom row of its A.
pub fn flipped_pocket() -> Text {
  pocket().replace("  #...#\n\nletter B", "  ....#\n\nletter B")
}

pub fn steady_pocket() -> Text {
  pocket()
    .replace("gap 1\nsample", "gap 1\ndigits steady\nsample")
    .replace("kern 1 ° suggested // now -1", "kern 1 ° suggested // now 0")
    .replace("kern 2 1 suggested // now -1", "kern 2 1 suggested // now 0")
}

pub fn start() -> HostProcess {
  program = start_command("tiny.font", has_terminal: true)
  expect becomes_true(3s, () => screen(program).contains("baseline"))
  program
}

// Opens the example, and then changes its file as an editor would.
pub fn start_and_edit_outside() -> HostProcess {
  write_file("tiny.font", pocket())
  program = start()
  write_file("tiny.font", edited_pocket())
  program
}

fn shown_by(output: Str) -> Text {
  var pane = tui.Pane.new(80, 24, 0)
  _ = pane.push(output.bytes)
  pane.frame(0).text()
}

pub fn screen(program: HostProcess) -> Text { shown_by(program.terminal_output()) }

// Returns what was on the screen when the program gave the terminal back, if it has.
pub fn screen_when_suspended(program: HostProcess) -> Text? {
  (earlier, later) = program.terminal_output().cut_text("\x1b[?1049l")
  if later is none { none } else { shown_by(earlier) }
}

// Types the keys, and waits for the screen to show the text.
pub fn press(program: HostProcess, keys: Str, expected: Str) {
  program.type_text(keys)
  expect becomes_true(3s, () => screen(program).contains(expected))
}

pub fn quit(program: HostProcess) -> Int? {
  program.type_text("q")
  program.wait_for_exit(3s)
}

pub fn saved() -> Text { read_file("tiny.font") else "" }

pub fn all_files() -> Map<Text, List<u8>> { main_host().edit_disk(disk => copy disk.files) }

// Opens a file with this text, types the keys and quits. Returns what the file then holds.
pub fn saved_after(text: Str, keys: Str) -> Text {
  write_file("tiny.font", text)
  program = start()
  program.type_text(keys)
  expect quit(program) == 0
  saved()
}

// Runs the program on a file with this text, which has to be the same afterward.
pub fn run_on(text: Str, options: Str) -> CommandResult {
  write_file("tiny.font", text)
  result = run_command("tiny.font {options}")
  expect read_file("tiny.font") == text
  result
}

pub fn refused(message: Str) -> CommandResult {
  CommandResult { exit_code: 1, stderr: "fontbench: {message}\n" }
}
