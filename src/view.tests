// What all the screens share, and the Guides and Proof screens.
import ./font { Font }
import ./font_file
import ./screens { kerning_t, press, screen_after, type_and_pause, with_sample }
import ./spacer
import ./typeset

const moves: List<Text> = [
  "1 ", "1p", "1h", "1j", "1k", "1l", "1H", "1J", "1K", "1L", "1-", "1+", "1f", "1.", "1,", "1D",
  "1n", "1m", "1x", "1o", "1gT\r", "1g.\r", "1gé\r", "1gdot\r", "1rdot\r", "1a\x15T dot\r",
  "1a\x15. acute\r", "2j", "2k", "2h", "2l", "2\r", "2A", "2x", "2d", "3j", "3h", "3l", "4", "u",
  "U", "z", "?",
]

fn hand_adjustments(face: Font) -> Map<font.Pair, font.Kerning> {
  face.kerning.filter((_, kerning) => kerning is :by_hand(_))
}

test "the proof changes with each pixel, and shows the line's width" {
  var state = with_sample("AAA")
  expect press(edit state, " ").contains("  ▄    ▄    ▄ ")
  expect press(edit state, "k ").contains("  █    █    █ ")
  expect press(edit state, "").contains("15 px") and press(edit state, "f").contains(" 6 px")
  expect press(edit state, "z").contains("⠃⠃⠃")
}

test "the proof goes to a line that has the letter being drawn" {
  var state = with_sample("{"bbbb ".repeat(30)}AAA")
  expect press(edit state, " ").contains("▄    ▄    ▄")
}

test "a font that's taller than the screen has room for still shows its pixels" {
  var state = with_sample("AA")
  proof = press(edit state, "3llllll1 ").cut_text("──\n").1 else panic("a line ends the grid")
  expect proof.contains("▄    ▄") and proof.contains("10 px")
  expect press(edit state, "2").contains("baseline ▁▁ ▕██▁▁▁▁▁▁▁▁▒▒")
}

test "the proof screen scrolls to the end of the sample, and can edit it" {
  var state = with_sample("{"bbbbbbbbbb ".repeat(9)}b")
  expect not press(edit state, "4").contains("60 px")
  expect press(edit state, "\x1b[F").contains("60 px")
  expect press(edit state, "eb\re\x15q\r").contains(" 5 px") and state.font.sample == "q"
  expect press(edit state, "\t").contains("Letter A")
}

test "guides move, but don't cross" {
  expect screen_after("3jjl").contains("x-height    6")
  expect screen_after("3jjlll").contains("x-height    7")
  expect screen_after("3jjlll").contains("The guides need")
}

test "the help lists the screen's keys, and takes no others" {
  expect screen_after("?").contains("flip a pixel")
    and screen_after("2?").contains("clear its adjustment")
  expect screen_after("?+\x1b").contains("advance 5")
    and not screen_after("??").contains("flip a pixel")
}

test "the hints fit on the screen" {
  expect screen_after(each("1", "2", "3", "4")).contains("q quit")
}

test "the rules hold through any session, on a screen of any size" (
  picks: List<u8>,
  size: (u8, u8),
) {
  set_time_limit(120s)
  var state = App.new(kerning_t("T.Té.T").font.value)
  var session = ui.Session.new((size.0 % 100, size.1 % 30))
  first = copy state.font.value
  for pick in picks.first_items(25) {
    typed = moves[pick % moves.size]
    by_hand = hand_adjustments(state.font.value)

    // A refused answer leaves its question open, and the help stays open too.
    _ = type_and_pause(edit session, edit state, typed)
    if state.question is not none or state.shows_help {
      _ = type_and_pause(edit session, edit state, "\x1b")
    }

    face = state.font.value
    expect font_file.read(font_file.write(face)) == face
    if typed is not "2h" | "2l" | "2x" | "u" | "U" { expect hand_adjustments(face) == by_hand }
    for pair, kerning in face.kerning {
      line = typeset.set_line(spacer.Spacer(face), [pair.left, pair.right])
      expect kerning is :by_hand(_) or typeset.touching(line.ink()).is_empty()
    }
  }

  last = copy state.font.value
  for _ in 0..state.revision { state.perform(:undo) }
  expect state.font.value == first
  while state.font.value != last and not state.notice.contains("redo") { state.perform(:redo) }
  expect state.font.value == last
}
