// Long sessions on whole fonts. They skip the screen, so that they can afford many actions.
import random { Rng }
import ./font_file
import ./keys
import ./random_fonts { Palette, pick }
import ./typeset

fn bound_actions(screen: Screen) -> List<Action> {
  (keys.of_screen(screen) + keys.everywhere).flat_map(shortcut => shortcut.keys.map(key => key.1))
}

test "only the kerning screen has keys that set or clear an adjustment" {
  screen = each(Screen.all)
  expect bound_actions(screen).any(action => action is :kern(_) | :clear_kerning)
    == (screen is :kerning)
}

fn any_answer(edit dice: Rng, question: Question) -> Text {
  letters = List.filled_by(2, _ => names.of_letter(pick(edit dice, Palette {}.chars)))
  name = pick(edit dice, ["stem", "acute", "cedilla", "gap", "sample"])
  match question {
    :go_to => if dice.chance(0.7) { letters[0] } else { name }
    :use_part => name
    :accent => "{letters[0]} {name}"
    :pair | :sample => letters.join(" ")
  }
}

// Returns an action that some key has, or else types an answer to the open question.
fn any_action(edit dice: Rng, edit state: App, actions: [Action]) -> Action {
  question = state.question else return pick(edit dice, actions)
  state.typed = any_answer(edit dice, question)
  if dice.chance(0.8) { :answer } else { :cancel }
}

// Returns the words that name what a line of the file begins, such as "letter a" or "kern a b".
fn heading(line: Str) -> Text? {
  if line.starts_with(" ") or line.starts_with("//") { return none }
  match line.words().list() {
    [] | ["fontbench", _] => none
    ["kern", left, right, ..] => "kern {left} {right}"
    [kind, name, ..] if kind is "letter" | "part" => "{kind} {name}"
    [word, ..] => Text(word)
  }
}

// Gives each thing in the font its own heading as a comment.
fn with_comments(face: Font) -> Font {
  var text = ""
  for line in font_file.write(face).lines() {
    if heading(line) is some(words) { text.add("// {words}\n") }
    text.add("{line}\n")
  }

  font_file.read(text)
}

// Calls `check` after each action, with the app as it was and as it is.
fn run_session(seed: u64, check: fn(App, Action, App)) {
  var dice = random.new(seed)
  var state = App.new(with_comments(random_fonts.any_font(edit dice)))
  actions = Screen.all.flat_map(screen => bound_actions(screen))
  for _ in 0..300 {
    action = any_action(edit dice, edit state, actions)
    was = App { ..state, past: [], future: [] }
    state.perform(action)
    check(was, action, state)
  }
}

test "each change is marked for saving, and is undone and redone as a list of fonts would be" (
  seed: u64,
) {
  var versions = List<Font>(), at = 0
  run_session(seed, (was, action, now) => {
    if versions.is_empty() { versions.push(was.font.value) }
    if action is :undo {
      at = max(at - 1, 0)
    } else if action is :redo {
      at = min(at + 1, versions.size - 1)
    } else if now.font != was.font {
      at += 1
      versions.truncate(at)
      versions.push(now.font.value)
    }

    expect now.font.value == versions[at]
    expect (now.revision > was.revision) == (now.font != was.font)
  })
}

test "a key moves the open pair by one, or clears it" (seed: u64) {
  run_session(seed, (was, action, now) => {
    pair = was.open_pair() else return
    kerning = now.font.kerning.get(pair)
    if action is :clear_kerning { expect kerning is none }
    if action is :kern(change) {
      expect kerning is some(:by_hand(amount))
        and amount == Spacer(was.font.value).adjustment(pair) + change.amount
    }
  })
}

test "switching steady digits twice gives back every pair's spacing" (seed: u64) {
  var dice = random.new(seed)
  face =
    random_fonts.any_font(edit dice, Palette { overhang: dice.below(5), tightest: dice.below(8) })
  was = App.new(face)
  var state = App.new(face)
  state.perform(:switch_steady_digits)
  expect state.font.has_steady_digits != face.has_steady_digits
  state.perform(each(Action.switch_steady_digits, :undo))
  expect state.font.value == face
  for pair, _ in face.kerning {
    expect state.spacer.adjustment(pair) == was.spacer.adjustment(pair)
  }
}

test "in a session, no letters touch across a pair that a suggestion pulls closer" (seed: u64) {
  var dice = random.new(seed)
  chars = List.filled_by(12, _ => pick(edit dice, Palette {}.chars))
  run_session(seed, (was, _, now) => {
    if now.font == was.font { return }
    placed = typeset.set_line(now.spacer.value, chars).ink()
    for at in 1..chars.size {
      pair = Pair { left: chars[at - 1], right: chars[at] }
      if now.font.kerning.get(pair) == :suggested and now.spacer.adjustment(pair) < 0 {
        two_halves = placed.map(((point, letter)) => (point, if letter < at { 0 } else { 1 }))
        expect typeset.touching(two_halves).is_empty()
      }
    }
  })
}

test "whatever a session makes is read back from its file" (seed: u64) {
  run_session(seed, (was, _, now) => {
    if now.font != was.font {
      expect font_file.read(font_file.write(now.font.value)) == now.font.value
    }
  })
}

// Returns the comments that a save puts above each heading.
fn saved_comments(face: Font) -> Map<Text, Text> {
  var found = Map<Text, Text>(), above = ""
  for line in font_file.write(face).lines() {
    if line.starts_with("//") { above.add(line) }
    if heading(line) is some(words) { found[words] = replace(edit above, "") }
  }

  expect above.is_empty()
  found
}

test "through a session, a comment is saved for just as long as its owner lasts" (seed: u64) {
  run_session(seed, (was, action, now) => {
    if now.font == was.font or action is :undo | :redo { return }
    before = saved_comments(was.font.value)
    if was.revision == 0 { expect before.all((words, above) => above == "// {words}") }
    for words, above in saved_comments(now.font.value) {
      expect above == (before.get(words) else "")
    }
  })
}
