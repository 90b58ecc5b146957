// The kerning screen: the open pair on the grid, and beside it the list of pairs.
import extra/term_ui as ui
import extra/tui { Style }
import ./app { App }
import ./board
import ./font { Pair }
import ./grid { Scene, Source }
import ./names
import ./outline { Cause }
import ./spacer { Spacer }
import ./typeset

const hindered_mark = "*"

pub fn show(state: App, max_rows: Size) {
  open = state.open_pair() else {
    ui.text("There are no pairs yet. Draw two letters that are neighbors in the sample.")
    return steady_note(state)
  }

  // The list takes room from the grid if its marks need that.
  scene = scene_of(state.spacer.value, open)
  board.beside_grid(scene, max_rows, side_width: :fit, () => {
    heading = columns("pair", "suggested", "in use")
    ui.label(heading.pad_end(board.side_columns), style: Style { dim: true })
    other_rows = if state.font.has_steady_digits { 2 } else { 1 }
    pair_list(state, open, rows: max(board.height(scene, max_rows) - other_rows, 0))
    steady_note(state)
  })
}

// This takes its row from the list, since a short screen has none to spare for it in the proof.
fn steady_note(state: App) {
  if state.font.has_steady_digits { ui.label("Digits are steady", style: Style { bold: true }) }
}

// Says what changes the open pair's suggestion, if anything does.
pub fn footnote(state: App) -> Text? {
  pair = try state.open_pair()
  match try state.spacer.hindrance(pair) {
    :held_back(alone, cause) => change_note(pair, "held back", alone, cause)
    :widened(alone, cause) => change_note(pair, "widened", alone, cause)
    :third_letter(cause) => change_note(pair, "widened", 0, cause)
    :own_letters => "{pair.words()} can't be steady, since its letters would touch"
  }
}

fn change_note(pair: Pair, effect: Str, alone: Int, cause: Cause) -> Text {
  blamed = match cause {
    :letter(char) => "{names.of_letter(char)} (ink in the way)"
    :pair(carrier) => "{carrier.words()} (set by hand)"
    :no_advance(char) => "{names.of_letter(char)} (no advance)"
  }

  "{hindered_mark} {pair.words()} is {effect} from {names.signed(alone)} by {blamed}"
}

pub fn affected(state: App) -> Set<List<Char>> {
  pair = state.open_pair() else return Set()
  chars: List<Char> = [pair.left, pair.right]
  Set.of([chars])
}

fn scene_of(spacer: Spacer, pair: Pair) -> Scene {
  line = typeset.set_line(spacer, [pair.left, pair.right])
  placed = line.ink()
  var sources =
    Map.of(placed, ((point, at)) => (point, if at == 0 { Source.own } else { Source.borrowed }))
  for point in typeset.touching(placed) { sources[point] = :touching }
  Scene {
    guides: spacer.face.guides,
    ink: sources,
    advance: line.width,
    cursor: none,
    center: line.origins[1],
  }
}

fn columns(pair: Str, suggested: Str, in_use: Str) -> Text {
  "{pair.pad_end(5)} {suggested.pad_start(9)}  {in_use}"
}

// Lists as many pairs as fit, with the open one near the middle.
fn pair_list(state: App, open: Pair, rows: Size) {
  pairs = state.pairs()
  at = pairs.find(open) else panic("the open pair is always listed")
  for pair in pairs[max(min(at - rows / 2, pairs.size - rows), 0)..].first_items(rows) {
    amount = names.signed(state.spacer.adjustment(pair))
    in_use = match state.font.kerning.get(pair) {
      none => ""
      some(:by_hand(_)) => "{amount} by hand"
      some(:suggested) => "{amount} accepted"
    }

    var row = columns(pair.words(), names.signed(state.spacer.suggestion(pair)), in_use)
    if state.spacer.hindrance(pair) is some(found) and found.is_from_others() {
      row.add(" {hindered_mark}")
    }

    if state.font.is_backward(pair) { row.add(" backward") }
    ui.label(row, style: Style { reverse: pair == open })
  }
}
