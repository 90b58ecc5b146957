// The kerning screen: the open pair on the grid, and beside it the list of pairs.
import extra/term_ui as ui
import extra/tui { Style }
import ./app { App }
import ./board
import ./font { Pair }
import ./grid { Scene, Source }
import ./names
import ./spacer { Spacer }
import ./typeset

pub fn show(state: App, max_rows: Size) {
  open = state.open_pair() else return ui.text(
    "There are no pairs yet. Draw two letters that are neighbors in the sample."
  )

  board.beside_grid(scene_of(state.spacer.value, open), max_rows, () => {
    ui.label(columns("pair", "suggested", "in use"), style: Style { dim: true })
    ui.with_size((_, rows) => pair_list(state, open, rows))
  })
}

pub fn affected(state: App) -> Set<List<Char>> {
  pair = state.open_pair() else return Set()
  chars: List<Char> = [pair.left, pair.right]
  Set.of([chars])
}

fn scene_of(spacer: Spacer, pair: Pair) -> Scene {
  line = typeset.set_line(spacer, [pair.left, pair.right])
  placed = line.ink()
  var sources =
    Map.of(placed, ((point, at)) => (point, if at == 0 { Source.own } else { Source.borrowed }))
  for point in typeset.touching(placed) { sources[point] = :touching }
  Scene {
    guides: spacer.face.guides,
    ink: sources,
    advance: line.width,
    cursor: none,
    center: line.origins[1],
  }
}

fn columns(pair: Str, suggested: Str, in_use: Str) -> Text {
  "{pair.pad_end(5)} {suggested.pad_start(9)}  {in_use}"
}

// Lists as many pairs as fit, with the open one near the middle.
fn pair_list(state: App, open: Pair, rows: Size) {
  pairs = state.pairs()
  at = pairs.find(open) else panic("the open pair is always listed")
  for pair in pairs[max(min(at - rows / 2, pairs.size - rows), 0)..].first_items(rows) {
    amount = names.signed(state.spacer.adjustment(pair))
    in_use = match state.font.kerning.get(pair) {
      none => ""
      some(:by_hand(_)) => "{amount} by hand"
      some(:suggested) => "{amount} accepted"
    }

    title = "{names.of_letter(pair.left)} {names.of_letter(pair.right)}"
    suggested = names.signed(state.spacer.suggestion(pair))
    ui.label(columns(title, suggested, in_use), style: Style { reverse: pair == open })
  }
}
