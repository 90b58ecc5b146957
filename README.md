# Bitmap Font Workbench
Draw a pixel font in the terminal, letter by letter, against guides. Letters can share parts, an
accented form is built from a base letter and marks, the program suggests kerning, and a proof
paragraph changes as you draw. The font is saved as readable text within a second of each change.

    stet build
    tmp/main my.font                  # starts a new font
    cp examples/pocket.font tmp/ && tmp/main tmp/pocket.font

It needs a UTF-8 terminal, best at 80 by 24 or more. `?` lists the keys, `u` undoes and `q` quits. At a prompt,
Enter answers and Esc cancels, and Alt with a letter does nothing.

| Screen | What you do there |
|-|-|
| `1` Draw | Arrows move, Space flips a pixel, and `p` draws as you move. `-`, `+` and `f` set the advance. `g` goes to a letter, or to a part by a name such as `stem`. `r` uses a part at the cursor. `a` builds an accented form. |
| `2` Kern | ↑ and ↓ choose a pair. Enter accepts its suggestion, and `A` accepts all. ← and → set it by hand, and `x` clears it. `d` turns steady digits on or off. |
| `3` Guides | Set the heights, and the gap that a suggestion leaves. |
| `4` Proof | Read the whole sample. On any screen, `e` edits it and `z` zooms it. Pixels of two letters that touch are red. |

To try it on the example, type `g`, `e` and Enter, and flip a pixel: the é in "café" changes too. Then
type `g`, `ê`, Enter, `a` and Enter to build an ê.

Other letters can hold a suggestion back, or widen it. The Kern screen marks each such pair with `*`, and
says why while it's open, as in `* r , is held back from -2 by _ (ink in the way)`. A pair that's pulled
closer by hand by more than one of its letters' advances is marked `backward`. If such pairs stop every
suggestion from pulling closer, all four screens say so, and name one that does.

## If it says "Not saved"
Something else has changed the file, or the disk won't take it. You can go on drawing, and the save is tried
again. If it still fails when the program ends, by `q`, Ctrl-C, a signal or a closed terminal, **look beside your
file for `my.font.unsaved`.** It has the whole font, and opens like any other. If that name is taken, it's the
first free one of `my.font.unsaved-2`, `my.font.unsaved-3` and so on. The last message names it, and the font is
printed only if that file can't be written either. `kill -9` or a power cut gives the program no time for this.

If something else has changed or deleted the file, the program doesn't save over it until you choose a version:
- **Ctrl-S** keeps the font that's on your screen, and overwrites the file with it.
- **Ctrl-R** loads the file in place of the font that's on your screen. `u` brings yours back.

Each of them replaces the whole font, with its comments. They work only while the warning offers them.

Ctrl-Z saves before it suspends, so an export from that shell is up to date. If that save fails, the program
stays and says "Not saved". Ctrl-Z then suspends it, with the file as it was.

## A steady clock
Suggestions tuck a narrow `1` into its neighbors, so a clock's width changes with the time. To stop that:
1. On the Draw screen, give `0` to `9` the same advance, with `-` and `+`. Leave a blank column at the right
   of the widest.
2. On the Kern screen, press `d`. It says "Digits are steady", and a pair with a digit on either side now
   suggests 0, whatever the gap. Those that you had accepted follow at once, and other pairs are as they were.
3. An adjustment by hand stays, so clear any that has a digit with `x`.

In the example, `11:17` and `20:48` are then both 22 pixels wide, in the proof and in an export. Press `d`
again to get your old spacing back.

A suggestion still never makes letters touch. So a pair with a digit is opened in two cases, both for ink that your
font has, and the Kern screen says why while it's open:
- Its own two letters touch at 0.
- One of them has ink as far as the other's middle column, as a digit has after a point with no advance, and a third
  letter could then meet ink across the pair. If `=` fills its advance, it would touch the 5 of `=.5`, so the screen
  says `* . 5 is widened from +0 by = (ink in the way)`. If a pair that's set by hand carries the ink there, that
  pair is named. With no such ink, the pair stays at 0.

Trim that ink or widen the advances, and it goes back to 0. Or clear the pair with `x` to keep it at 0.

The rule is cautious, so it can open a pair where nothing in your text would touch:
- Every letter that's drawn counts as a neighbor, even one that you never put there, or that its own pair moves away.
- Ink counts if it meets other ink or goes past it, in the same row or the next.
- A pair that's opened gets the room that any other would with a gap of 1, which may be more than that ink needs.

## The file
    fontbench 1
    x-height 3
    sample Tȯ

    part dot
      pixels 0 0
      #

    letter T advance 4
      pixels 0 4
      ###
      .#.
      .#.
      .#.
      .#.

    letter o advance 4
      pixels 0 2
      ###
      #.#
      ###

    letter ȯ base o
      use dot above 0 0

    kern T o suggested // now -1
    kern o T -1

- The guides are `ascent`, `cap-height`, `x-height`, `descent` and `gap`.
- `digits steady` turns steady digits on. It's saved after `gap`, just when they are.
- `pixels X Y` places a picture's top left corner. Row 0 sits on the baseline, and rows count upward.
- `use PART PLACE X Y` adds a part at the `origin`, or centered `above` or `below` the ink so far, and
  moves it by X and Y.
- A `kern` with a number is set by hand. `suggested` follows the drawing, and its comment has the
  current value. To fix a value, replace the word.
- A letter that can't be seen is written as a code, such as `U+0020`.
- `//` begins a comment, except on the sample's line, and a save keeps it.
  - Comments before the first guide, `digits` line, sample, part, letter or pair stay at the top, under
    `fontbench 1`. Those after the last stay at the end.
  - Any other belongs to the one whose lines it's on or among, or else to the next one below it, and is
    saved on a line of its own just above that. Deleting its owner, or clearing its pair, removes it, and
    undo brings it back.
  - `// now N` after a pair's amount is the program's, and isn't kept. Any words after that are.

## Exporting
    tmp/main my.font --export table > font.inc     # bytes for your firmware
    tmp/main my.font --export table --only "0123456789:°C" > clock.inc
    tmp/main my.font --export bdf > my.bdf         # BDF 2.1, for other font tools

An export needs no terminal, and only reads the font's file. It has every letter, with its parts and marks
in place, or with `--only` just the letters of that text. The space is always included. The table also has
each pair of those letters whose adjustment in use isn't 0. BDF holds no pairs, and has the comments that
are saved above `ascent`, such as a licence.

Warnings go to standard error, and the exit code stays 0. They name each letter with ink past the ascent or
descent, and a backward pair that stops the suggestions. For BDF they count the pairs that are left out,
and name each whose letters then touch.

A refused export prints nothing on standard output. The exit code is 1 if the file is missing, blank or
unreadable, if `--only` has letters that aren't drawn, or if a number doesn't fit the table. It's 2 for an
unknown format, or `--only` without `--export`.

### The table
Each item is a line such as `0x0A, 0x02, 0x00, 0x04, 0x00, 0x02,`, so the whole can go between the braces
of a C array. A number takes one byte unless brackets give more, high byte first. Left, bottom and
adjustment are two's complement, from -128 to 127, and the others are unsigned.

| Item | Starts at byte | What it has |
|-|-|-|
| The head | 0 | ascent, descent, count of letters L (2), count of pairs P (2) |
| Each letter, in code order | 6 + 11 × its index | code (3), advance, width, height, left, bottom, offset (3) |
| Each pair, by left code, then right | 6 + 11 × L + 7 × its index | left code (3), right code (3), adjustment |
| Each picture that isn't blank | 6 + 11 × L + 7 × P + its letter's offset | its rows, from the top |

A code is a Unicode code point, and an offset is the count of picture bytes before the letter's own. A
picture is the smallest box around the letter's ink. Its width, height, left column and bottom row are all 0
if it's blank. Each row takes (width + 7) / 8 bytes, rounded down, with the leftmost pixel in the highest
bit and zeros after the last.

To draw a line, start with the pen at column 0, and for each letter:
1. If the table has a pair of the letter before and this one, add its adjustment to the pen.
2. Find the letter by its code, and its picture by its offset.
3. For each bit that's set, in row `r` and column `c` of the picture, both from 0, light the pixel at
   x = pen + left + c and y = bottom + height - 1 - r. Leave the other pixels as they are, since letters'
   boxes can overlap. Row y = 0 sits on the baseline and y counts upward, so on a display whose rows count
   down from the top of the line, that's row ascent - 1 - y.
4. Add the letter's advance to the pen.

The pen then has the line's width. Ink can lie outside that width, or past the ascent or descent.

## Limits
- An outside change or deletion of the file is noticed only at the next save.
- Undo's memory grows with each change, and faster in a large font.
- A save breaks a hard link, and a new file can be read by its owner alone.
- At a prompt on the Proof screen, Tab stops typing until the next Tab.

## What's proved
These hold for every font and every line, with the exceptions given. They don't rule out a panic. They're about
the font and the lines that the program works out. Reading and saving the file, which key does which action,
undo, redo, Ctrl-R and what the screen shows are only tested.

- **An accepted suggestion makes no letters touch,** even at a corner, apart from the exception below.
  - The pair's own two letters don't touch.
  - If it pulls the pair closer or opens it, no letter on one side of the pair touches any on the other,
    whatever their overhangs and hand adjustments.
  - Letters further apart don't touch if every pair between them has accepted its suggestion. A pair with no
    adjustment will do too, if both its letters have advances of 1 or more and keep their ink within them. Across
    a steady pair this is for letters that are drawn, and not for the box that stands in for a missing one.
  - Suggestions are always those of the font as it is now, and a pair that has accepted one uses that number.
  - The exception: while a backward pair stops the font's suggestions from pulling closer, one that opens a
    pair can make other letters touch, in a line that has a backward pair. Deciding whether the suggestions are
    stopped (see NOTES.md) is only tested.
- **With steady digits, a pair with a digit is never suggested closer.** It suggests 0 whatever the gap, if its
  letters don't touch there and neither has ink as far as the other's middle column. Any other pair with a digit
  may be opened. That it's opened only for ink that the font has, and how far, is only tested.
  - A pair with no digit has the same suggestion, whether steady digits is on or off.
  - Switching it changes no letter, advance or guide, nor which pairs are accepted or set by hand. Switching
    twice gives every pair the suggestion and the adjustment that it had.
- **An adjustment by hand stays,** and a line uses that number. No action changes, clears or adds one,
  except setting or clearing the open pair's, or bringing back a whole font by undo, redo or Ctrl-R.
- **An accented form follows its base.** It has the base's current advance and pixels, then each mark
  whole, and nothing else. Apart from its offset, a mark above or below is centered on the ink before it,
  with one blank row between them if it's above and none if it's below. With no ink before it, it goes at
  the origin. A drawn letter is its own pixels, then its parts placed in the same way. Choosing the usual
  base and marks for a letter, and their sides, is only tested.
- **A line's width** is exactly its letters' advances plus its pair adjustments, and each letter is
  placed by the same sum.
- **Every base and part** that a letter refers to is in the font.
- **An action leaves comments alone,** unless it removes what they belong to, and each one belongs to
  something that's in the font.
- **A suggestion counts as held back or widened** just when it isn't the one that its two letters would get
  alone, and that number is reported. A pair that's blamed for stopping all suggestions is a backward one. That
  the named cause is to blame is only tested.
- **An export has the proof's letters and pairs.** It has just the letters that were asked for and the
  space, and just the pairs of them that the proof adjusts, each with the whole font's number. Their order
  is only tested. So is composing the text of `--only` first, which turns e and a combining acute into é, and
  the ohm sign into the Greek Ω.
- **No number in the table is wrapped or cut.** Each guide, count, code, advance, box and adjustment reads
  back from its bytes as it is in the font, and each letter's offset leads to its own picture.
- **A letter's picture** is the smallest box around its ink, and its rows have a bit set just where there's
  ink. Joining the rows, printing the table in hex, and all of BDF's text are only tested.
- **Exporting writes no file.** It only reads, and prints.
- **An `.unsaved` file replaces nothing.** It's written only by a call that needs a free name. That it's written
  whenever the last save fails is only tested.

## What's only tested
On fonts that are drawn by chance, with overhangs, accented forms and both kinds of adjustment:
- A suggestion is as tight as it can be, compared with sliding the letters by a slow model. So is a
  steady pair's.
- The proof on each screen, at both zooms, has exactly the line's pixels, red cells and width. The grid
  shows an accented form's pixels after its base is redrawn.
- A screen that's too short for the font shows its baseline, and its ink if there's room for that.
- A saved font opens as the same font with the same suggestions, whatever its letters and parts are called.
- A save has each comment once, in order and in its place, wherever it was typed and after any session.
- The letter or pair that's named as a cause makes a difference to that side of the pair, with some choice
  of the others. So does the backward pair that's named for the whole font.
- A steady pair is opened just when the rule above says so, compared with placing the font's letters around it.
- A line that's drawn from the printed table alone, by the steps above, has the proof's pixels and width.
  Each letter that's read back from the BDF has the proof's pixels and advance.
- BDF's warning names a pair just when its letters would be red in the proof without their adjustment.
- In sessions of 300 actions, undo and redo agree with a list of versions, and each change is marked for
  saving.

Mostly by examples: where lines break, the keys, the rest of the screen, refusing a file that can't be
read, saving through crashes, a full disk, outside edits, Ctrl-Z and each way of ending, and an export's
other warnings and its refusals, at each of the table's limits.
