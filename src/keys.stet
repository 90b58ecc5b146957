// What each key does. The hints and the help come from the same lists.
import extra/tui { Key }
import ./app { Action, Screen }

// A few related keys. If `hint` isn't empty, it's shown with `label` at the foot of the screen.
pub data Shortcut { label: Text, hint: Text = "", help: Text, keys: List<(Key, Action)> }

pub fn of_screen(screen: Screen) -> List<Shortcut> {
  match screen {
    :drawing => drawing
    :kerning => kerning
    :guides => guides
    :proof => proof
  }
}

const drawing: List<Shortcut> = [
  Shortcut {
    label: "arrows",
    help: "move the cursor (or h j k l)",
    keys: [
      (:left, :move(:left)),
      (:down, :move(:down)),
      (:up, :move(:up)),
      (:right, :move(:right)),
      (:char('h'), :move(:left)),
      (:char('j'), :move(:down)),
      (:char('k'), :move(:up)),
      (:char('l'), :move(:right)),
    ],
  },
  Shortcut {
    label: "space",
    hint: "pixel",
    help: "flip a pixel",
    keys: [(:char(' '), :toggle_pixel)],
  },
  Shortcut {
    label: "p",
    hint: "pen",
    help: "pen: draw, erase, lift",
    keys: [(:char('p'), :switch_pen)],
  },
  Shortcut {
    label: "H J K L",
    help: "shift the pixels, or the part",
    keys: [
      (:char('H'), :shift(:left)),
      (:char('J'), :shift(:down)),
      (:char('K'), :shift(:up)),
      (:char('L'), :shift(:right)),
    ],
  },
  Shortcut {
    label: "- +",
    hint: "advance",
    help: "change the advance",
    keys: [
      (:char('-'), :change_advance(:less)),
      (:char('+'), :change_advance(:more)),
      (:char('='), :change_advance(:more)),
    ],
  },
  Shortcut { label: "f", help: "fit the advance to the ink", keys: [(:char('f'), :fit_advance)] },
  Shortcut {
    label: ", .",
    help: "previous or next glyph",
    keys: [(:char(','), :browse(:less)), (:char('.'), :browse(:more))],
  },
  Shortcut {
    label: "g",
    hint: "go to",
    help: "go to any letter or part",
    keys: [(:char('g'), :ask(:go_to))],
  },
  Shortcut {
    label: "r",
    hint: "part",
    help: "use a part, at the cursor",
    keys: [(:char('r'), :ask(:use_part))],
  },
  Shortcut {
    label: "a",
    hint: "accent",
    help: "build from a base and marks",
    keys: [(:char('a'), :ask(:accent))],
  },
  Shortcut {
    label: "n",
    help: "select the next part in use",
    keys: [(:char('n'), :select_reference)],
  },
  Shortcut {
    label: "m",
    help: "move it above, below, to origin",
    keys: [(:char('m'), :switch_anchor)],
  },
  Shortcut {
    label: "x",
    help: "take it out of the letter",
    keys: [(:char('x'), :remove_reference)],
  },
  Shortcut { label: "o", help: "open it, or else the base", keys: [(:char('o'), :open_source)] },
  Shortcut { label: "esc", help: "deselect, and lift the pen", keys: [(:escape, :cancel)] },
  Shortcut { label: "D", help: "delete the glyph", keys: [(:char('D'), :delete)] },
]

const kerning: List<Shortcut> = [
  Shortcut {
    label: "↑ ↓",
    hint: "pair",
    help: "choose a pair (or k j)",
    keys: [
      (:up, :browse_pairs(:less)),
      (:down, :browse_pairs(:more)),
      (:char('k'), :browse_pairs(:less)),
      (:char('j'), :browse_pairs(:more)),
    ],
  },
  Shortcut {
    label: "← →",
    hint: "by hand",
    help: "adjust it by hand (or h l)",
    keys: [
      (:left, :kern(:less)),
      (:right, :kern(:more)),
      (:char('h'), :kern(:less)),
      (:char('l'), :kern(:more)),
    ],
  },
  Shortcut {
    label: "enter",
    hint: "accept",
    help: "accept its suggestion",
    keys: [(:enter, :accept_one)],
  },
  Shortcut {
    label: "A",
    hint: "all",
    help: "accept all that are listed",
    keys: [(:char('A'), :accept_all)],
  },
  Shortcut {
    label: "x",
    hint: "clear",
    help: "clear its adjustment",
    keys: [(:char('x'), :clear_kerning)],
  },
  Shortcut { label: "g", help: "go to any pair", keys: [(:char('g'), :ask(:pair))] },
  Shortcut {
    label: "d",
    help: "turn steady digits on or off",
    keys: [(:char('d'), :switch_steady_digits)],
  },
]

const guides: List<Shortcut> = [
  Shortcut {
    label: "↑ ↓",
    hint: "guide",
    help: "choose a guide (or k j)",
    keys: [
      (:up, :browse_guides(:less)),
      (:down, :browse_guides(:more)),
      (:char('k'), :browse_guides(:less)),
      (:char('j'), :browse_guides(:more)),
    ],
  },
  Shortcut {
    label: "← →",
    hint: "change",
    help: "change it (or h l)",
    keys: [
      (:left, :change_guide(:less)),
      (:right, :change_guide(:more)),
      (:char('h'), :change_guide(:less)),
      (:char('l'), :change_guide(:more)),
    ],
  },
]

// The list on this screen handles its own keys.
const proof: List<Shortcut> = [Shortcut { label: "↑ ↓", hint: "scroll", help: "scroll", keys: [] }]

pub const everywhere: List<Shortcut> = [
  Shortcut {
    label: "tab",
    help: "next screen (or its number)",
    keys: [
      (:tab, :next_screen),
      (:char('1'), :show(:drawing)),
      (:char('2'), :show(:kerning)),
      (:char('3'), :show(:guides)),
      (:char('4'), :show(:proof)),
    ],
  },
  Shortcut { label: "u U", help: "undo, redo", keys: [(:char('u'), :undo), (:char('U'), :redo)] },
  Shortcut { label: "e", help: "edit the sample", keys: [(:char('e'), :ask(:sample))] },
  Shortcut { label: "z", help: "zoom the proof", keys: [(:char('z'), :switch_zoom)] },
  Shortcut {
    label: "?",
    hint: "keys",
    help: "show or hide this list",
    keys: [(:char('?'), :switch_help)],
  },
  // The view handles this one, since it ends the screen and changes nothing.
  Shortcut { label: "q", hint: "quit", help: "quit", keys: [] },
]
