// What keys do while a prompt is open.
import extra/term_ui as ui
import ./app { App }
import ./font_file
import ./sample_fonts { pocket }
import ./screens { kerning_t, opened, press, screen_after, type_and_pause, with_sample }

// The keys that open each prompt, on each screen that has it. In the last, Tab then takes the focus
// away from it.
const prompts: List<Text> = ["1g", "1r", "1a", "1e", "2g", "2e", "3e", "4e", "4e\t"]

// Every ASCII key but Esc, and some that take several bytes.
fn all_keys() -> List<Text> {
  List.filled_by(128, code => "{Char(u8(code))}").filter(key => key != "\x1b")
    + ["é", "\x1b[A", "\x1b[D", "\x1b[3~", "\x1bOP", "\x1b[13;3u", "\x1b[27;3u"]
}

test "an answer that's refused can be mended or given up" {
  expect screen_after("gU+\r").contains("Type one letter")
  expect screen_after("gU+\r42\r").contains("Letter B ")
  expect screen_after("gB\x1b").contains("Letter A ")
}

test "the sample can be edited" {
  var state = with_sample("AB")
  expect press(edit state, "e q\r").contains("20 px") and state.font.sample == "AB q"
}

test "Alt-F at a prompt keeps the words, and Alt-D doesn't switch steady digits" {
  var state = opened(pocket())
  _ = press(edit state, "++e one two\x1bf\r")
  expect state.font.sample.ends_with("21°C! one two") and state.font.advance('A') == 8
  expect press(edit state, "2gT\x1bd").contains("Go to pair: T")
  expect not state.font.has_steady_digits
}

test "at any prompt, no key but Enter changes the font, and none with Alt closes the prompt" {
  set_time_limit(120s)
  var state = App.new(kerning_t("T.").font.value), session = ui.Session.new((40, 10))
  _ = type_and_pause(edit session, edit state, each(prompts))
  (question, revision) = (state.question, state.revision)
  expect question is not none

  // Ctrl-C quits and Ctrl-Z suspends, and main.tests has those.
  plain = all_keys().filter(key => key is not "\r" | "\x03" | "\x1a")
  for typed in all_keys().map(key => "\x1b{key}") + plain {
    _ = type_and_pause(edit session, edit state, typed)
    expect state.question == question and state.revision == revision and not session.has_quit()
  }

  _ = type_and_pause(edit session, edit state, "\x1b")
  expect state.question is none and state.revision == revision
}

test "outside a prompt, Esc and a quick second key are two keys" {
  (opening, key) = (each("p", "?", "2"), each("l", "d", "e", "q", "\t", "\x1b[C"))
  outcomes = [["{opening}\x1b{key}", ""], ["{opening}\x1b", key]].map(bursts => {
    var state = App.new(kerning_t("T.").font.value), session = ui.Session.new((80, 24))
    screens = bursts.map(typed => type_and_pause(edit session, edit state, typed).text())
    (font_file.write(state.font.value), session.has_quit(), copy screens[1])
  })

  expect outcomes[0] == outcomes[1]
}
