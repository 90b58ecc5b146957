// The Draw screen: pixels, parts and accented forms.
import random
import ./font { Font }
import ./font_file
import ./random_fonts
import ./sample_fonts { pocket }
import ./screens { frame_after, opened, press, screen_after, with_sample }
import ./shape_model { built_by_hand }

// Draws a part called stem, two pixels tall, and uses it in A's second column.
const stem_in_a = "gstem\r k jgA\rlrstem\r"

// Returns the pixels on the grid, from the two columns left of the origin on. The cursor has to be
// at the origin, and hides the pixel there.
fn grid_pixels(edit state: App, typed: Str) -> Set<(Int, Int)> {
  rows = frame_after(edit state, typed, (100, 120)).text().lines()
  baseline = rows.find_where(row => row.contains("[]")) else panic("the cursor is shown")
  origin = rows[baseline].cut_text("[]").0.char_count()
  end = rows.find_where(row => row.starts_with("──")) else panic("a line ends the grid")
  var found = Set<(Int, Int)>()
  for at, row in rows[..end] {
    cells = row.char_list()
    for x in -2..20 {
      if cells.get(origin + 2 * x) is some('█' | '▒' | '▓') { found.add((x, baseline - at)) }
    }
  }

  found
}

test "the grid shows each guide" {
  screen = screen_after("")
  expect ["ascent", "cap-height", "x-height", "baseline", "descent"].all(
    name => screen.contains(name)
  )
}

test "space flips the pixel under the cursor" {
  expect screen_after(" l").contains("baseline ▁▁ ▕██[]▁▁▁▁▁▁▏")
  expect screen_after("  l").contains("baseline ▁▁ ▕▁▁[]▁▁▁▁▁▁▏")
}

test "the pen draws, then erases, then lifts" {
  expect screen_after("pllppl").contains("baseline ▁▁ ▕██████[]▁▁▏")
  expect screen_after("plllphhph").contains("baseline ▁▁ ▕[]▁▁▁▁██▁▁▏")
}

test "the pixels shift together" {
  expect screen_after(" l LLk").contains("baseline ▁▁ ▕▁▁▁▁████▁▁▏")
}

test "the advance is stepped or fitted, and is never negative" {
  expect screen_after("++-").contains("advance 6")
  expect screen_after("l f").contains("advance 3")
  expect screen_after("------").contains("advance 0")
  expect screen_after("------").contains("as far as it goes")
}

test "the grid scrolls to follow the cursor" {
  for key in ["h", "j", "k", "l"] { expect screen_after(key.repeat(50)).contains("[]") }
}

test "g goes to any letter, and browsing goes through those of the sample" {
  var state = with_sample("Az")
  expect press(edit state, "gq\r").contains("Letter q ")
  expect press(edit state, ".").contains("Letter z ")
  expect press(edit state, ".").contains("Letter A ")
  expect press(edit state, "g \r").contains("Letter U+0020 ")
  expect press(edit state, "ge\u{301}\r").contains("Letter é ")
}

test "going to another letter lifts the pen" {
  var state = with_sample("AB")
  _ = press(edit state, "p.ll")
  expect state.font.letters.keys() == ['A']
}

test "undo goes back to the letter that changed, and a new change ends redo" {
  var state = with_sample("AB")
  _ = press(edit state, " D.")
  expect state.font.letters.is_empty()
  expect press(edit state, "u").contains("Letter A ") and state.font.letters.has('A')
  expect press(edit state, "uu").contains("nothing to undo") and state.font.letters.is_empty()
  expect press(edit state, "U+U").contains("nothing to redo") and state.font.letters.has('A')
}

test "a deletion says how to take it back" {
  expect screen_after(" D").contains("Deleted A. Press u")
}

test "a part is drawn like a letter, and used at the cursor" {
  screen = screen_after("{stem_in_a}h")
  expect screen.contains("baseline ▁▁ ▕[]▓▓▁▁") and screen.contains("stem at origin +1 +0")
  expect screen_after("{stem_in_a}h\x1b").contains("baseline ▁▁ ▕[]▒▒▁▁")
  expect screen_after("rstem\r").contains("no part called stem")
}

test "the selected part can be nudged, anchored, opened and taken out" {
  expect screen_after("{stem_in_a}LJ").contains("stem at origin +2 -1")
  expect screen_after("{stem_in_a}m").contains("stem above +0 +0")
  expect screen_after("{stem_in_a}o").contains("Part stem")
  expect screen_after("{stem_in_a}o").contains("used by A")
  expect not screen_after("{stem_in_a}x").contains("stem at")
  expect screen_after("{stem_in_a}nx").contains("Select a part with n")
}

test "a part that's in use isn't deleted" {
  expect screen_after("{stem_in_a}oD").contains("The letter A is built from this")
}

test "an accented form is offered its usual parts, and changes with its base" {
  var state = with_sample("é")
  expect press(edit state, "ge\r gé\ra").contains("Base and marks: e acute")
  screen = press(edit state, "\r")
  expect screen.contains("base e") and screen.contains("acute above +0 +0")
  expect press(edit state, " ").contains("This follows e")
  expect press(edit state, "\x1bol ++").contains("used by é")
  expect press(edit state, "gé\rk").contains("baseline ▁▁ ▕▒▒▒▒▁▁")
  expect press(edit state, "").contains("7 px")
}

test "a Romanian ș has its comma below" {
  expect screen_after("gs\r gmark-0326\r gș\ra\r").contains("mark-0326 below +0 +0")
}

test "a Latvian ģ has its mark above, and the other letters with a cedilla have it below" {
  var state = opened(pocket())
  _ = press(edit state, "gģ\ra\r")
  expect font_file.write(state.font.value).contains("letter ģ base g\n  use cedilla above 0 0\n")
  expect Set.of(state.font.reference_ink('ģ', 0).map(point => point.y)) == Set.of([6, 7])
  expect sample_fonts.exported(font_file.write(state.font.value)).warnings().is_empty()

  for (char, base) in [('Ģ', 'G'), ('ķ', 'k'), ('ļ', 'l'), ('ņ', 'n')] {
    _ = press(edit state, "g{char}\ra\r")
    expect font_file.write(state.font.value)
      .contains("letter {char} base {base}\n  use cedilla below 0 0\n")
  }
}

test "a ģ that was saved with its mark below stays as it is" {
  saved = "letter ģ base g\n  use cedilla below 0 0\n"
  var state = opened(pocket(saved))
  _ = press(edit state, "gg\r ")
  expect font_file.write(state.font.value).contains(saved)
}

test "a Lithuanian į keeps its dot" {
  var state = opened(pocket())
  plain = grid_pixels(edit state, "gi\r")
  expect grid_pixels(edit state, "gį\ra\r").has_all(plain)
}

test "the grid shows an accented form's marks in their places, after its base is redrawn" (
  seed: u64,
) {
  var dice = random.new(seed)
  var state = App.new(random_fonts.any_font(edit dice))
  for char in state.font.letters.keys() {
    base = state.font.letters[char].base() else continue
    (across, up) = (dice.below(8), dice.below(9))
    there_and_back = "{"l".repeat(across)}{"k".repeat(up)} {"h".repeat(across)}{"j".repeat(up)}"
    had_pixel =
      state.font.own_pixels(:letter(base)).any(pixel => pixel.x == across and pixel.y == up)
    shown = grid_pixels(edit state, "g{base}\r{there_and_back}g{char}\r")

    face = state.font.value
    expect face.own_pixels(:letter(base)).any(pixel => pixel.x == across and pixel.y == up)
      != had_pixel
    expect shown
      == Set.of(built_by_hand(face, char).filter(point => point.0 >= -2 and point != (0, 0)))
  }
}

test "an accented form that's refused adds no mark to the font" {
  var state = App.new(Font.new())
  expect press(edit state, "gé\ra\r").contains("and e isn't") and state.font.parts.is_empty()
}
