# Bitmap Font Workbench
This is a terminal program for drawing a small pixel font, such as one for a homemade display. You draw each letter
against guides, and a sample paragraph, called the proof, changes as you draw. Letters can share parts, and an
accented form is built from a base letter and marks. The program suggests kerning, which is an adjustment to the
spacing of a pair of letters. It saves the font as readable text, and exports it for your firmware or for other font
tools.

## Your first font
This example draws an L and a T, kerns them and exports them. You need a UTF-8 terminal, best at 80 by 24 or more.
Build the program, and start it with the name of a file that doesn't exist yet:

    stet build
    tmp/main my.font

1. Type `gL` and Enter to go to the letter L.
2. Press ↑ four times, and then `p` to put the pen down. Press ↓ four times and → twice to draw the letter.
3. Press `f` to fit the letter's advance, which is the room that it takes in a line.
4. Type `gT` and Enter. Press ← and `p`, then ↑ four times, ← once and → twice. Press `f` again.
5. Press `e` to edit the sample and Ctrl-U to clear it. Type `LT` and Enter.
6. Press `2` for the Kern screen, which suggests -1 for `L T`. Press Enter to accept that.
7. Press `q` to quit. There's no need to save, since each change is saved within a second.

Now export the font:

    tmp/main my.font --export table

It prints a head, a line each for the space, L and T, a line for the pair, and the two pictures:

    0x0A, 0x02, 0x00, 0x03, 0x00, 0x01,
    0x00, 0x00, 0x20, 0x05, 0x00, 0x00, 0x00, 0x00, 0x00, 0x00, 0x00,
    0x00, 0x00, 0x4C, 0x04, 0x03, 0x05, 0x00, 0x00, 0x00, 0x00, 0x00,
    0x00, 0x00, 0x54, 0x04, 0x03, 0x05, 0x00, 0x00, 0x00, 0x00, 0x05,
    0x00, 0x00, 0x4C, 0x00, 0x00, 0x54, 0xFF,
    0x80, 0x80, 0x80, 0x80, 0xE0,
    0xE0, 0x40, 0x40, 0x40, 0x40,

[The table](#the-table) says how your firmware draws text from those bytes.

## The screens
On any screen, `?` lists the keys, `u` undoes and `q` quits. `e` edits the sample, and `z` zooms the proof. At a
prompt, Enter answers and Esc cancels, and Alt with a letter does nothing.

| Screen | What you do there |
|-|-|
| `1` Draw | Arrows move, Space flips a pixel, and `p` draws as you move. `-`, `+` and `f` set the advance. `g` goes to a letter, or to a part by a name such as `stem`. `r` uses a part at the cursor. `a` builds an accented form. |
| `2` Kern | ↑ and ↓ choose a pair. Enter accepts its suggestion, and `A` accepts all. ← and → set it by hand, and `x` clears it. `d` turns steady digits on or off. |
| `3` Guides | You set the heights, and the gap that a suggestion leaves. |
| `4` Proof | You read the whole sample. Pixels of two letters that touch are red. |

To try a finished font, open a copy of the example:

    cp examples/pocket.font tmp/ && tmp/main tmp/pocket.font

Type `ge` and Enter, and flip a pixel. The é in "café" changes too, because it's built from the e. Then type `gê`,
Enter, `a` and Enter to build an ê.

A suggestion applies only once you accept it, and from then on it follows your drawing. Other letters can hold a
suggestion back, or widen it. The Kern screen marks each such pair with `*`, and says why while it's open, as in
`* r , is held back from -2 by _ (ink in the way)`.

A pair that's pulled closer by hand by more than one of its letters' advances is marked `backward`. If such pairs stop
every suggestion from pulling closer, all four screens say so, and name one that does.

## Exporting
There are two formats, and both are printed on standard output:

    tmp/main my.font --export table > font.inc     # bytes for your firmware
    tmp/main my.font --export table --only "0123456789:°C" > clock.inc
    tmp/main my.font --export bdf > my.bdf         # BDF 2.1, for other font tools

An export needs no terminal, and only reads the font's file. It has every letter, with its parts and marks
in place, or with `--only` just the letters of that text. The space is always included. The table also has
each pair of those letters whose adjustment in use isn't 0. BDF holds no pairs, and has the comments that
are saved above `ascent`, such as a licence.

The text of `--only` is composed first, which turns e and a combining acute into é, and the ohm sign into the
Greek Ω.

Warnings go to standard error, and the exit code stays 0. They name each letter with ink past the ascent or
descent, and a backward pair that stops the suggestions. For BDF they count the pairs that are left out,
and name each whose letters then touch.

A refused export prints nothing on standard output. The exit code is 1 if the file is missing, blank or
unreadable, if `--only` has letters that aren't drawn, or if a number doesn't fit the table. It's 2 for an
unknown format, or `--only` without `--export`.

### The table
Each item is a line such as `0x0A, 0x02, 0x00, 0x04, 0x00, 0x02,`, so the whole can go between the braces
of a C array. A number takes one byte unless brackets give more, high byte first. Left, bottom and
adjustment are two's complement, from -128 to 127, and the others are unsigned.

| Item | Starts at byte | What it has |
|-|-|-|
| The head | 0 | ascent, descent, count of letters L (2), count of pairs P (2) |
| Each letter, in code order | 6 + 11 × its index | code (3), advance, width, height, left, bottom, offset (3) |
| Each pair, by left code, then right | 6 + 11 × L + 7 × its index | left code (3), right code (3), adjustment |
| Each picture that isn't blank | 6 + 11 × L + 7 × P + its letter's offset | its rows, from the top |

A code is a Unicode code point, and an offset is the count of picture bytes before the letter's own. A
picture is the smallest box around the letter's ink. Its width, height, left column and bottom row are all 0
if it's blank. Each row takes (width + 7) / 8 bytes, rounded down, with the leftmost pixel in the highest
bit and zeros after the last.

To draw a line, start with the pen at column 0, and for each letter:
1. If the table has a pair of the letter before and this one, add its adjustment to the pen.
2. Find the letter by its code, and its picture by its offset.
3. For each bit that's set, in row `r` and column `c` of the picture, both from 0, light the pixel at
   x = pen + left + c and y = bottom + height - 1 - r. Leave the other pixels as they are, since letters'
   boxes can overlap. Row y = 0 sits on the baseline and y counts upward, so on a display whose rows count
   down from the top of the line, that's row ascent - 1 - y.
4. Add the letter's advance to the pen.

The pen then has the line's width. Ink can lie outside that width, or past the ascent or descent.

## If it says "Not saved"
Something else has changed the file, or the disk won't take it. You can go on drawing, and the save is tried again.

If something else has changed or deleted the file, the program doesn't save over it until you choose a version:
- **Ctrl-S** keeps the font that's on your screen, and overwrites the file with it.
- **Ctrl-R** loads the file in place of the font that's on your screen. `u` brings yours back.

Each of them replaces the whole font, with its comments. They work only while the warning offers them.

If the save still fails when the program ends, by `q`, Ctrl-C, a signal or a closed terminal, **look beside your file
for `my.font.unsaved`.** It has the whole font, and opens like any other. If that name is taken, it's the first free
one of `my.font.unsaved-2`, `my.font.unsaved-3` and so on. The last message names it, and the font is printed only if
that file can't be written either. `kill -9` or a power cut gives the program no time for this.

Ctrl-Z saves before it suspends, so an export from that shell is up to date. If that save fails, the program
stays and says "Not saved". Ctrl-Z then suspends it, with the file as it was.

## A steady clock
Suggestions tuck a narrow `1` into its neighbors, so a clock's width changes with the time. To stop that:
1. On the Draw screen, give `0` to `9` the same advance, with `-` and `+`. Leave a blank column at the right
   of the widest.
2. On the Kern screen, press `d`. It says "Digits are steady", and a pair with a digit on either side now
   suggests 0, whatever the gap. Those that you had accepted follow at once, and other pairs are as they were.
3. An adjustment by hand stays, so clear any that has a digit with `x`.

In examples/pocket.font, `11:17` and `20:48` are then both 22 pixels wide, in the proof and in an export. Press `d`
again to get your old spacing back.

A suggestion still never makes letters touch. So a pair with a digit is opened in two cases, both for ink that your
font has, and the Kern screen says why while it's open:
- Its own two letters touch at 0.
- One of them has ink as far as the other's middle column, as a digit has after a point with no advance, and a third
  letter could then meet ink across the pair. If `=` fills its advance, it would touch the 5 of `=.5`, so the screen
  says `* . 5 is widened from +0 by = (ink in the way)`. If a pair that's set by hand carries the ink there, that
  pair is named. With no such ink, the pair stays at 0.

Trim that ink or widen the advances, and it goes back to 0. Or clear the pair with `x` to keep it at 0.

The rule is cautious, so it can open a pair where nothing in your text would touch:
- Every letter that's drawn counts as a neighbor, even one that you never put there, or that its own pair moves away.
- Ink counts if it meets other ink or goes past it, in the same row or the next.
- A pair that's opened gets the room that any other would with a gap of 1, which may be more than that ink needs.

## The file
You can also edit a font in a text editor. This is a small one:

    fontbench 1
    x-height 3
    sample Tȯ

    part dot
      pixels 0 0
      #

    letter T advance 4
      pixels 0 4
      ###
      .#.
      .#.
      .#.
      .#.

    letter o advance 4
      pixels 0 2
      ###
      #.#
      ###

    letter ȯ base o
      use dot above 0 0

    kern T o suggested // now -1
    kern o T -1

- The guides are `ascent`, `cap-height`, `x-height`, `descent` and `gap`.
- `digits steady` turns steady digits on. It's saved after `gap`, just when they are.
- `pixels X Y` places a picture's top left corner. Row 0 sits on the baseline, and rows count upward.
- `use PART PLACE X Y` adds a part at the `origin`, or centered `above` or `below` the ink so far, and
  moves it by X and Y.
- A `kern` with a number is set by hand. `suggested` follows the drawing, and its comment has the
  current value. To fix a value, replace the word.
- A letter that can't be seen is written as a code, such as `U+0020`.
- `//` begins a comment, except on the sample's line, and a save keeps it.
  - Comments before the first guide, `digits` line, sample, part, letter or pair stay at the top, under
    `fontbench 1`. Those after the last stay at the end.
  - Any other belongs to the one whose lines it's on or among, or else to the next one below it, and is
    saved on a line of its own just above that. Deleting its owner, or clearing its pair, removes it, and
    undo brings it back.
  - `// now N` after a pair's amount is the program's, and isn't kept. Any words after that are.

## Limits
- An outside change or deletion of the file is noticed only at the next save.
- Undo's memory grows with each change, and faster in a large font.
- A new font's file gets the usual permissions, which your umask decides, so with 022 anyone can read it. An
  `.unsaved` file is a new file too, and follows the umask even if the font's own file is more private.
  - So does the file that Ctrl-S writes after yours was deleted.
  - In a folder that has a default ACL, that decides a new file's permissions, and the umask doesn't.
- A save keeps an existing file's permissions, and breaks a hard link.
  - It undoes a `chmod` that comes in the middle of the save, so quit before you make a font private.
  - It drops any setuid, setgid or sticky bit, and another user's file becomes yours unless you're root.
- At a prompt on the Proof screen, Tab stops typing until the next Tab.

## What's proved
The compiler proves these for every font and every line, with the exceptions given. They're about the font and the
lines that the program works out, and they don't rule out a crash.

- **An accepted suggestion makes no letters touch,** even at a corner.
  - The pair's own two letters don't touch.
  - If it pulls the pair closer or opens it, no letter on one side of the pair touches any on the other, whatever
    their overhangs and hand adjustments. There's one exception. While a backward pair stops the font's suggestions
    from pulling closer, one that opens a pair can make other letters touch, in a line that has a backward pair.
  - Letters further apart don't touch if every pair between them has accepted its suggestion. A pair with no
    adjustment will do too, if both its letters have advances of 1 or more and keep their ink within them. Across
    a steady pair this is for letters that are drawn, and not for the box that stands in for a missing one.
  - Suggestions are always those of the font as it is now, and a pair that has accepted one uses that number.
- **With steady digits, a pair with a digit is never suggested closer.** It suggests 0 whatever the gap, if its
  letters don't touch there and neither has ink as far as the other's middle column.
  - A pair with no digit has the same suggestion, whether steady digits is on or off.
  - Switching it changes no letter, advance or guide, nor which pairs are accepted or set by hand. Switching
    twice gives every pair the suggestion and the adjustment that it had.
- **An adjustment by hand stays,** and a line uses that number. No action changes, clears or adds one,
  except setting or clearing the open pair's, or bringing back a whole font by undo, redo or Ctrl-R.
- **An accented form follows its base.** It has the base's current advance and pixels, then each mark
  whole, and nothing else. Apart from its offset, a mark above or below is centered on the ink before it,
  with one blank row between them if it's above and none if it's below. With no ink before it, it goes at
  the origin. A drawn letter is its own pixels, then its parts placed in the same way.
- **A line's width** is exactly its letters' advances plus its pair adjustments, and each letter is
  placed by the same sum.
- **Every base and part** that a letter refers to is in the font.
- **An action leaves comments alone,** unless it removes what they belong to, or brings back a whole font. Each
  comment belongs to something that's in the font.
- **A suggestion counts as held back or widened** just when it isn't the one that its two letters would get
  alone, and that number is reported. A pair counts as one that "can't be steady" only if its own letters touch at
  0. A pair that's blamed for stopping all suggestions is a backward one.
- **An export has the right letters and pairs.** It has just the letters that were asked for and the space, and
  just the pairs of them that a line adjusts, each with the whole font's number.
- **No number in the table is wrapped or cut.** Each guide, count, code, advance, box and adjustment reads
  back from its bytes as it is in the font, and each letter's offset leads to its own picture.
- **A letter's picture** is the smallest box around its ink, and its rows have a bit set just where there's ink.
- **Exporting writes no file.** It only reads, and prints.
- **An `.unsaved` file replaces nothing.** It's written only by a call that needs a free name.

## What's only tested
Nothing in this section is proved. These are tested on fonts that are drawn by chance, with overhangs, accented
forms and both kinds of adjustment:
- A suggestion is as tight as it can be, compared with sliding the letters by a slow model. So is a
  steady pair's.
- A steady pair is opened only for ink that the font has, and just when [the rule](#a-steady-clock) says so.
- Suggestions are stopped just when backward pairs leave no limit to where ink can be.
- The letter or pair that's named as a cause makes a difference to that side of the pair, with some choice
  of the others. So does the backward pair that's named for the whole font.
- The proof on each screen, at both zooms, has exactly the line's pixels, red cells and width. The grid
  shows an accented form's pixels after its base is redrawn.
- A screen that's too short for the font shows its baseline, and its ink if there's room for that.
- A saved font opens as the same font with the same suggestions, whatever its letters and parts are called.
- A save has each comment once, in order and in its place, wherever it was typed and after any session.
- A line that's drawn from the printed table alone, by the steps above, has the proof's pixels and width. That
  covers joining a picture's rows and printing them in hex.
- Each letter that's read back from the BDF has the proof's pixels and advance. BDF's warning names a pair just
  when its letters would be red in the proof without their adjustment.
- In sessions of 300 actions, undo and redo agree with a list of versions, and each change is marked for
  saving.

These are tested mostly by examples:
- Each key does its action, the rest of the screen is right, and lines break where they should.
- An accented form is offered its usual base and marks, each on the side where it's written.
- A file that can't be read is refused and left alone.
- Saving holds up through crashes, a full disk, outside edits, Ctrl-S, Ctrl-R and Ctrl-Z. However the program ends,
  the `.unsaved` file is written if the last save fails.
- A saved file has the permissions that [Limits](#limits) gives.
- An export's letters and pairs are in order, the text of `--only` is composed, and the rest of BDF's text is right.
- An export gives its other warnings, and is refused just past each of the table's limits.
- The first example on this page prints the table that it shows.
