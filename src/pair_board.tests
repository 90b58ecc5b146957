// The Kern screen: adjusting pairs, what it says of a changed suggestion, and steady digits.
import ./font_file
import ./sample_fonts { clock, pocket }
import ./screens { frame_after, kerning_t, opened, press, screen_after, with_sample }

const stop_notice = "The backward pair . . stops suggestions from pulling closer"

const equals_sign = "letter = advance 3\npixels 0 4\n###\n...\n###\n"

const steady_label = "Digits are steady"

// Returns the pairs on the screen that have this mark.
fn marked(screen: Str, mark: Str) -> List<Text> {
  rows = screen.lines()
  start = rows[1].cut_text("pair").0.char_count()
  end = rows.find_where(row => row.starts_with("──")) else panic("a line ends the grid")
  rows[2..end].filter_map(row => {
    listed = row.pad_end(start).char_list()[start..].map(char => "{char}").join("")
    words = listed.words().list()
    if words.has(mark) { words[..2].join(" ") } else { none }
  })
}

// Opens each listed pair in turn, and returns those with the mark. Just the starred ones have a
// note.
fn all_marked(edit state: App, mark: Str) -> List<Text> {
  var found = Set<Text>()
  for _ in 0..state.pairs().size {
    screen = press(edit state, "2j")
    open = state.open_pair() else panic("a pair is listed")
    expect marked(screen, "*").has(open.words())
      == (screen.contains("held back") or screen.contains("widened"))
    found.extend(marked(screen, mark))
  }

  found.keys().sorted()
}

test "a suggestion is listed, and moves the letters once it's accepted" {
  var state = kerning_t("T.")
  expect press(edit state, "").contains("T .          -1")
    and press(edit state, "").contains("6 px")
  screen = press(edit state, "\r")
  expect screen.contains("-1 accepted") and screen.contains("5 px")
  expect screen.contains("baseline ▁▁ ▕▁▁██▁▁▒▒")
  expect press(edit state, "x").contains("6 px")
}

test "an accented form that overhangs a full stop holds back the suggestion after it" {
  var state = opened(pocket())
  expect press(edit state, "2g.T\r").contains(". T          -1")
  screen = press(edit state, "1gĩ\ra\re\x15ĩ.T\r2\r")
  expect screen.contains(". T          +0  +0 accepted") and screen.contains(" 10 px")
}

test "an adjustment by hand outlasts both ways of accepting" {
  var state = kerning_t("T.T..")
  expect press(edit state, "l\r").contains("set by hand, so it stays")
  screen = press(edit state, "A")
  expect screen.contains("+1 by hand") and screen.contains("Accepted 1 suggestion")
}

test "pixels that touch are marked" {
  var state = kerning_t("T.")
  expect not press(edit state, "h").contains("╳") and press(edit state, "h").contains("╳╳╳╳")
}

test "any pair can be kerned, and undo goes back to it" {
  var state = kerning_t("T.")
  expect press(edit state, "gTT\rl").contains("T T          +0  +1 by hand")
  expect press(edit state, "gT U+0020\r").contains("T U+0020")
  _ = press(edit state, "1u")
  expect state.screen is :kerning and state.open_pair() == Pair { left: 'T', right: 'T' }
}

test "with nothing drawn there are no pairs" {
  expect screen_after("2").contains("no pairs yet")
    and screen_after("2l").contains("Draw two letters of")
}

test "a wider gap loosens an accepted suggestion" {
  var state = kerning_t("T.")
  expect press(edit state, "\r3kl2").contains("+0 accepted")
}

test "a pair that's wider than the grid shows its facing edges" {
  var state = with_sample("AA")
  expect press(edit state, " {"l".repeat(30)} f2").contains("██▁▁▒▒")
}

test "each screen names the pair that stops suggestions, until that's undone" {
  var state = opened(pocket())
  expect not press(edit state, "2g..\rhh").contains("backward")
  for typed in ["h", "3", "4", "1", "g", "\x1b", "D"] {
    expect press(edit state, typed).contains(stop_notice)
  }

  expect not press(edit state, "uu").contains("backward")
  expect press(edit state, "U").contains(stop_notice)
  expect not press(edit state, "x").contains("backward")
  expect press(edit state, "u").contains(stop_notice)
}

test "nothing is marked or explained while no suggestion is changed" {
  var state = opened(pocket())
  expect press(edit state, each("2", "2g..\rhhgAV\r")).contains("A V          -1  -1 accepted")
  expect all_marked(edit state, each("*", "backward")).is_empty()
}

test "a backward pair is marked, and so is each pair that it holds back" {
  var state = opened(pocket())
  expect press(edit state, "2g..\rhhh").contains(". .          +0  -3 by hand backward")
  screen = press(edit state, "gAV\r")
  expect screen.contains("A V          +0  +0 accepted *") and screen.contains(stop_notice)
  expect screen.contains("A V is held back from -1 by . . (set by hand)")

  undone = press(edit state, "ugAV\r")
  expect undone.contains("A V          -1  -1 accepted") and not undone.contains(stop_notice)
  expect all_marked(edit state, each("*", "backward")).is_empty()
}

test "an underscore that overhangs is named by the two pairs that it holds back" {
  var state = opened(pocket("letter _ advance 4\npixels 0 -1\n########"))
  expect all_marked(edit state, "*") == ["' s", "r ,"]
  for (pair, alone) in [("r ,", -2), ("' s", -1)] {
    screen = press(edit state, "g{pair}\r")
    expect screen.contains("{pair}          +0") and screen.contains("held back from {alone} by _ ")
  }

  screen = press(edit state, "gTo\r")
  expect screen.contains("T o          -2") and not screen.contains("stops suggestions")
}

test "the pair that carries ink there is named, and not a tighter one" {
  var state = opened(pocket("kern T . -2\nkern T a -3"))
  screen = press(edit state, "2g.V\r")
  expect screen.contains(". V          +0")
  expect screen.lines().has("* . V is held back from -1 by T . (set by hand)")
  expect all_marked(edit state, "backward").is_empty()
}

test "a pair that's widened names the letter that hangs over it" {
  var state = opened("""
    fontbench 1
    letter f advance 1
      pixels 4 5
      #
    letter . advance 1
      pixels 0 0
      #
    letter ! advance 2
      pixels 0 0
      #
      pixels 0 5
      #
    """)

  screen = press(edit state, "2g.!\r")
  expect screen.contains(". !          +4") and screen.contains("widened from +1 by f ")
  expect marked(screen, "*") == [". !"]
}

test "a pair that's held back only by a letter's lack of an advance says so" {
  var state = opened(pocket())
  expect press(edit state, "g.\r--2gT.\r").contains("held back from -1 by . (no advance)")
}

test "the longest names and numbers leave room for the marks and both notices" {
  name = "U+10FFFF"
  var state = opened(pocket("letter {name} advance 500\npixels 0 30\n#\nkern {name} {name} -999"))
  screen = press(edit state, "2g{name} {name}\r")
  expect screen.contains("{name} {name}        +0  -999 by hand * backward")
  expect screen.contains("held back from -250 by {name} {name} (set by hand)")
  expect screen.contains("{name} {name} stops suggestions from pulling closer")
}

test "steady digits keep a clock's width, and d or u brings its spacing back" {
  var state = opened(pocket())
  tight = press(edit state, "e\x1511:17\r2A")
  was = copy state.font.value
  pairs = ["1 1", ": 1", "1 7"]
  expect pairs.all(pair => tight.contains("{pair}          -1  -1 accepted"))
  expect tight.contains("19 px") and not tight.contains(steady_label)

  steady = press(edit state, "d")
  expect pairs.all(pair => steady.contains("{pair}          +0  +0 accepted"))
  expect steady.contains("22 px") and steady.contains(steady_label)
  expect marked(steady, "*").is_empty()
  var later = copy state
  expect press(edit later, "e\x1520:48\r").contains("22 px")

  undone = press(edit state, each("d", "u"))
  expect pairs.all(pair => undone.contains("{pair}          -1  -1 accepted"))
  expect undone.contains("19 px") and not undone.contains(steady_label)
  expect state.font.value == was and not font_file.write(state.font.value).contains("digits")
}

test "steady digits leave nothing to accept in a clock" {
  var state = opened(pocket())
  screen = press(edit state, "2de\x1511:17\rA")
  expect ["1 1", "1 :", ": 1", "1 7"].all(pair => screen.contains("{pair}          +0"))
  expect screen.contains("Accepted 0 suggestions")
  expect state.font.kerning == opened(pocket()).font.kerning
}

test "a digit's adjustment by hand stays while digits are steady" {
  var state = opened(pocket("kern 1 1 -1"))
  expect press(edit state, "2dg11\r").contains("1 1          +0  -1 by hand")
}

test "the note on steady digits leaves the proof its room, however long the list is" {
  var state = opened(pocket())
  rows = each(10, 24)
  off = frame_after(edit state, "2e\x15AVA To a lazy\r", (80, rows)).text()
  on = frame_after(edit state, "d", (80, rows)).text()
  expect on.contains(steady_label) and on.contains("57 px")
  expect on.cut_text("──\n").1 == off.cut_text("──\n").1
}

test "d is a key of the Kern screen alone, and needs no pairs" {
  expect screen_after("2d").contains(steady_label)
  expect not screen_after("{each("1", "3", "4")}d2").contains(steady_label)
  expect screen_after("2?").contains("d        turn steady digits on or off")
}

test "a steady pair that would touch is opened, and the screen says why" {
  var state = opened(pocket("kern 0 0 suggested"))
  screen = press(edit state, "g0\r-2dg00\r")
  expect screen.contains("0 0          +1  +1 accepted") and not screen.contains("╳")
  expect screen.lines().has("0 0 can't be steady, since its letters would touch")
  expect not press(edit state, each("gAV\r", "g01\r", "d")).contains("can't be steady")
}

test "a steady pair that's opened for an overhang is marked, and names the letter" {
  var state = opened(pocket("digits steady\nletter ‾ advance 2\npixels 0 9\n#########"))
  expect press(edit state, "2g‾4\r").contains("* ‾ 4 is widened from +0 by ‾ (ink in the way)")
}

test "a point with no advance leaves each temperature the same width" {
  var state = opened(clock())
  readings = List.filled_by(10, digit => "21.{digit}")
  _ = press(edit state, "e\x15{readings.join(" ")}\r2A")
  for digit, reading in readings {
    expect press(edit state, "g.{digit}\r").contains(". {digit}          +0")
    expect typeset.set_line(state.spacer.value, reading.char_list()).width == 15
  }

  expect all_marked(edit state, "*").is_empty()
    and state.font.kerning == opened(clock()).font.kerning
}

test "a steady pair that's opened for a third letter's ink names it, or the pair that carries it" {
  (lines, text, cause) =
    each((equals_sign, "=.5", "= (ink in the way)"), ("kern x . -1", "x.5", "x . (set by hand)"))

  var state = opened(clock(lines))
  screen = press(edit state, "2g.5\r")
  expect screen.contains(". 5          +1")
  expect screen.lines().has("* . 5 is widened from +0 by {cause}")
  for (typed, is_red) in [("", true), ("\r", false)] {
    _ = press(edit state, typed)
    line = typeset.set_line(state.spacer.value, text.char_list())
    expect typeset.touching(line.ink()).is_empty() != is_red
  }
}

test "while suggestions are stopped, a steady pair is still opened just for ink that's drawn" {
  notice = "The backward pair a a stops suggestions from pulling closer"
  var state = opened(clock("kern a a -12"))
  closed = press(edit state, "2g.5\r")
  expect closed.contains(notice) and closed.contains(". 5          +0")
  expect not marked(closed, "*").has(". 5") and not closed.contains("widened")

  state = opened(clock("{equals_sign}kern a a -12"))
  screen = press(edit state, "2g.5\r")
  expect screen.contains(". 5          +1")
  expect screen.contains("\n* . 5 is widened from +0 by = (ink in the way)\n{notice}")
}

test "a letter that opens a steady pair is named before a pair that would, whatever the gap" {
  var state = opened(clock("{equals_sign}kern x . -1").replace("gap 1", "gap {each(1, 3)}"))
  screen = press(edit state, "2g.5\r")
  expect screen.contains(". 5          +1")
  expect screen.lines().has("* . 5 is widened from +0 by = (ink in the way)")
}

test "a digit that hangs over a point with no advance is opened for the letter that follows" {
  var state = opened(clock().replace("letter 7 advance 5", "letter 7 advance 4"))
  expect press(edit state, "2g7.\r").contains("7 .          +0")

  state = opened(clock().replace("letter 7 advance 5", "letter 7 advance 3"))
  screen = press(edit state, "2g7.\r")
  expect screen.contains("7 .          +2")
  expect screen.lines().has("* 7 . is widened from +0 by ! (ink in the way)")
}

test "a steady pair that would touch and is widened further names only what widens it" {
  file = pocket("digits steady\nletter _ advance 1\npixels 0 3\n########")
  var state = opened(file.replace("letter 0 advance 5", "letter 0 advance 4"))
  screen = press(edit state, "2g00\r")
  expect screen.contains("0 0          +4") and not screen.contains("can't be steady")
  expect screen.lines().has("* 0 0 is widened from +1 by _ (ink in the way)")
}

test "undo brings back the comment on steady digits" {
  var state = opened(pocket("digits steady // for the clock"))
  _ = press(edit state, "2d")
  expect not font_file.write(state.font.value).contains("for the clock")
  _ = press(edit state, "u")
  expect font_file.write(state.font.value).contains("// for the clock\ndigits steady\n")
}
