# Bitmap Font Workbench
Draw a pixel font in the terminal, letter by letter, against guides. Letters can share parts, an
accented form is built from a base letter and marks, the program suggests kerning, and a proof
paragraph changes as you draw. The font is saved as readable text within a second of each change.

    stet build
    tmp/main my.font                  # starts a new font
    cp examples/pocket.font tmp/ && tmp/main tmp/pocket.font

It needs a UTF-8 terminal, best at 80 by 24 or more. `?` lists the keys, `u` undoes and `q` quits.

| Screen | What you do there |
|-|-|
| `1` Draw | Arrows move, Space flips a pixel, and `p` draws as you move. `-`, `+` and `f` set the advance. `g` goes to a letter, or to a part by a name such as `stem`. `r` uses a part at the cursor. `a` builds an accented form. |
| `2` Kern | ↑ and ↓ choose a pair. Enter accepts its suggestion, and `A` accepts all. ← and → set it by hand, and `x` clears it. |
| `3` Guides | Set the heights, and the gap that a suggestion leaves. |
| `4` Proof | Read the whole sample. On any screen, `e` edits it and `z` zooms it. Pixels of two letters that touch are red. |

To try it on the example, type `g`, `e` and Enter, and flip a pixel: the é in "café" changes too. Then
type `g`, `ê`, Enter, `a` and Enter to build an ê.

## The file
    fontbench 1
    x-height 3
    sample Tȯ

    part dot
      pixels 0 0
      #

    letter T advance 4
      pixels 0 4
      ###
      .#.
      .#.
      .#.
      .#.

    letter o advance 4
      pixels 0 2
      ###
      #.#
      ###

    letter ȯ base o
      use dot above 0 0

    kern T o suggested // now -1
    kern o T -1

- The guides are `ascent`, `cap-height`, `x-height`, `descent` and `gap`.
- `pixels X Y` places a picture's top left corner. Row 0 sits on the baseline, and rows count upward.
- `use PART PLACE X Y` adds a part at the `origin`, or centered `above` or `below` the ink so far, and
  moves it by X and Y.
- A `kern` with a number is set by hand. `suggested` follows the drawing, and its comment has the
  current value. To fix a value, replace the word.
- A letter that can't be seen is written as a code, such as `U+0020`. Comments aren't kept by a save.

## What's proved
For every font and every line:
- The two letters of a pair that takes its suggestion don't touch, even at a corner. Nor do letters
  touch across others, where each pair between them takes its suggestion, or has no adjustment and
  keeps its ink within advances of 1 or more.
- Accepting suggestions changes no adjustment that was set by hand, and a line uses that number.
- An accented form has its base's current advance and all of its base's current pixels. Where its
  marks go is only tested.
- A line's width is exactly its letters' advances plus its pair adjustments, and each letter is placed
  by the same sum.
- Every base and part that a letter refers to is in the font.

## What's only tested
That a suggestion is as tight as it can be, and gives way to a neighbor that was kerned by hand; turning
a letter's own pixels and parts into its shape; line breaks; the keys and all that's drawn on the
screen; undo; reading and writing the file; and saving through crashes, a full disk and outside edits.
