# Bitmap Font Workbench
Draw a pixel font in the terminal, letter by letter, against guides. Letters can share parts, an
accented form is built from a base letter and marks, the program suggests kerning, and a proof
paragraph changes as you draw. The font is saved as readable text within a second of each change.

    stet build
    tmp/main my.font                  # starts a new font
    cp examples/pocket.font tmp/ && tmp/main tmp/pocket.font

It needs a UTF-8 terminal, best at 80 by 24 or more. `?` lists the keys, `u` undoes and `q` quits.

| Screen | What you do there |
|-|-|
| `1` Draw | Arrows move, Space flips a pixel, and `p` draws as you move. `-`, `+` and `f` set the advance. `g` goes to a letter, or to a part by a name such as `stem`. `r` uses a part at the cursor. `a` builds an accented form. |
| `2` Kern | ↑ and ↓ choose a pair. Enter accepts its suggestion, and `A` accepts all. ← and → set it by hand, and `x` clears it. |
| `3` Guides | Set the heights, and the gap that a suggestion leaves. |
| `4` Proof | Read the whole sample. On any screen, `e` edits it and `z` zooms it. Pixels of two letters that touch are red. |

To try it on the example, type `g`, `e` and Enter, and flip a pixel: the é in "café" changes too. Then
type `g`, `ê`, Enter, `a` and Enter to build an ê.

Other letters can hold a suggestion back, or widen it. The Kern screen marks each such pair with `*`, and
says why while it's open, as in `* r , is held back from -2 by _ (ink in the way)`. A pair that's pulled
closer by hand by more than one of its letters' advances is marked `backward`. If such pairs stop every
suggestion from pulling closer, all four screens say so, and name one that does.

## The file
    fontbench 1
    x-height 3
    sample Tȯ

    part dot
      pixels 0 0
      #

    letter T advance 4
      pixels 0 4
      ###
      .#.
      .#.
      .#.
      .#.

    letter o advance 4
      pixels 0 2
      ###
      #.#
      ###

    letter ȯ base o
      use dot above 0 0

    kern T o suggested // now -1
    kern o T -1

- The guides are `ascent`, `cap-height`, `x-height`, `descent` and `gap`.
- `pixels X Y` places a picture's top left corner. Row 0 sits on the baseline, and rows count upward.
- `use PART PLACE X Y` adds a part at the `origin`, or centered `above` or `below` the ink so far, and
  moves it by X and Y.
- A `kern` with a number is set by hand. `suggested` follows the drawing, and its comment has the
  current value. To fix a value, replace the word.
- A letter that can't be seen is written as a code, such as `U+0020`.
- `//` begins a comment, except on the sample's line, and a save keeps it.
  - Comments before the first guide, sample, part, letter or pair stay at the top, under `fontbench 1`.
    Those after the last stay at the end.
  - Any other belongs to the one whose lines it's on or among, or else to the next one below it, and is
    saved on a line of its own just above that. Deleting its owner, or clearing its pair, removes it, and
    undo brings it back.
  - `// now N` after a pair's amount is the program's, and isn't kept. Any words after that are.

## What's proved
These hold for every font and every line. They cover the calls that return, and don't rule out a panic.

- **A suggestion makes no letters touch,** even at a corner.
  - The two letters of a pair that takes its suggestion don't touch.
  - Where a suggestion pulls a pair closer, no letter on one side of it touches any on the other,
    whatever their overhangs and hand adjustments.
  - The same holds where it opens a pair, in any line with no backward pair, which is one that's pulled
    closer by hand by more than the advance of one of its letters.
  - In a line with a backward pair it holds if the program has found a limit to how far the font's ink can
    be carried. When it finds one (see NOTES.md) is only tested.
  - Nor do letters touch across others, where each pair between them takes its suggestion, or has no
    adjustment and keeps its ink within advances of 1 or more.
  - The suggestions that the app holds are always those of its current font, and a pair that has
    accepted one uses exactly that number.
- **An adjustment by hand stays,** and a line uses that number. No action changes, clears or adds one,
  except setting or clearing the open pair's. Undo, redo and Ctrl-R bring back a whole font, and are only
  tested, as is which key does which action.
- **An accented form follows its base.** It has the base's current advance and pixels, then each mark
  whole, and nothing else. Apart from its offset, a mark above or below is centered on the ink before it,
  with one blank row between them if it's above and none if it's below. With no ink before it, it goes at
  the origin. A drawn letter is its own pixels, then its parts placed in the same way. Choosing the usual
  base and marks for a letter, and their sides, is only tested.
- **A line's width** is exactly its letters' advances plus its pair adjustments, and each letter is
  placed by the same sum. The proof stops at the line as it's set, before it's drawn.
- **Every base and part** that a letter refers to is in the font.
- **An action leaves comments alone,** unless it removes what they belong to, and each one belongs to
  something that's in the font. Reading and saving them, undo and Ctrl-R are only tested.
- **A changed suggestion is noticed,** just when it isn't the one for its two letters alone, and is
  reported with that number. A pair that's blamed for stopping all suggestions is a backward one. That a
  cause is real, and that the screen shows any of this, is only tested.

## What's only tested
On fonts that are drawn by chance, with overhangs, accented forms and both kinds of adjustment:
- A suggestion is as tight as it can be, compared with sliding the letters by a slow model.
- The proof on each screen, at both zooms, has exactly the line's pixels, red cells and width. The grid
  shows an accented form's pixels after its base is redrawn.
- A screen that's too short for the font shows its baseline, and its ink if there's room for that.
- A saved font opens as the same font with the same suggestions, whatever its letters and parts are called.
- A save has each comment once, in order and in its place, wherever it was typed and after any session.
- The letter or pair that's named as a cause makes a difference to that side of the pair, with some choice
  of the others. So does the backward pair that's named for the whole font.
- In sessions of 300 actions, undo and redo agree with a list of versions, and each change is marked for
  saving.

Mostly by examples: where lines break, the keys, the rest of the screen, refusing a file that can't be
read, and saving through crashes, a full disk and outside edits.
