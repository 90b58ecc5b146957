// What each key does. The hints on the screen come from the same lists.
import extra/tui { Key }
import ./app { Action }

// A few related keys. If `hint` isn't empty, it's shown with `label` at the foot of the screen.
pub data Shortcut { label: Text, hint: Text = "", help: Text, keys: List<(Key, Action)> }

pub const drawing: List<Shortcut> = [
  Shortcut {
    label: "arrows",
    help: "move the cursor (or h j k l)",
    keys: [
      (:left, :move(:left)),
      (:down, :move(:down)),
      (:up, :move(:up)),
      (:right, :move(:right)),
      (:char('h'), :move(:left)),
      (:char('j'), :move(:down)),
      (:char('k'), :move(:up)),
      (:char('l'), :move(:right)),
    ],
  },
  Shortcut {
    label: "space",
    hint: "pixel",
    help: "flip a pixel",
    keys: [(:char(' '), :toggle_pixel)],
  },
  Shortcut {
    label: "p",
    hint: "pen",
    help: "pen: draw, erase, lift",
    keys: [(:char('p'), :switch_pen)],
  },
  Shortcut {
    label: "H J K L",
    help: "shift the pixels",
    keys: [
      (:char('H'), :shift(:left)),
      (:char('J'), :shift(:down)),
      (:char('K'), :shift(:up)),
      (:char('L'), :shift(:right)),
    ],
  },
  Shortcut {
    label: "- +",
    hint: "advance",
    help: "change the advance",
    keys: [
      (:char('-'), :change_advance(:less)),
      (:char('+'), :change_advance(:more)),
      (:char('='), :change_advance(:more)),
    ],
  },
  Shortcut { label: "f", help: "fit the advance to the ink", keys: [(:char('f'), :fit_advance)] },
  Shortcut {
    label: ", .",
    hint: "browse",
    help: "previous or next letter",
    keys: [(:char(','), :browse(:less)), (:char('.'), :browse(:more))],
  },
  Shortcut {
    label: "g",
    hint: "go to",
    help: "go to any letter",
    keys: [(:char('g'), :ask(:go_to))],
  },
  Shortcut { label: "D", help: "delete it from the font", keys: [(:char('D'), :delete)] },
]

pub const everywhere: List<Shortcut> = [
  Shortcut { label: "u U", help: "undo, redo", keys: [(:char('u'), :undo), (:char('U'), :redo)] },
  Shortcut { label: "e", help: "edit the sample", keys: [(:char('e'), :ask(:sample))] },
  Shortcut { label: "z", help: "zoom the proof", keys: [(:char('z'), :switch_zoom)] },
]
