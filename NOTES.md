# Notes

## Rules that must always hold
1. A suggested adjustment never makes two letters' pixels touch, even at a corner, in any text, and even after I
   redraw one of them. There are two exceptions:
   - The box that stands in for an undrawn letter isn't my ink, so it can touch across a steady pair that's at 0.
   - While a backward pair stops suggestions from pulling closer, one that opens a pair can make other letters
     touch, in a line that has a backward pair.
2. A suggestion never replaces an adjustment that I set by hand.
3. When I change a base letter, all its accented forms change with it.
4. A proof line is exactly as wide as its letters' advances plus its pair adjustments.
5. A letter never loses the base or a part that it's built from.
6. The font that I open is the font that I saved. A save never loses or repeats a comment of mine, unless I removed
   what it belongs to.
7. Only a save changes or creates my font's file. An export never does, and a file that can't be read is left alone.
8. Whenever other letters change a suggestion, the Kern screen tells me, and names a real cause.
9. An export has exactly the proof's pixels and widths: for any line that's drawn from the table's bytes alone, and
   for each letter in the BDF. No number is ever wrapped or cut to fit.
10. Steady digits change no suggestion for a pair that has no digit, and turning them on and then off gives back
    exactly the spacing that I had.
11. A steady pair is opened only for ink that my font has.
12. However the program ends, what I drew reaches a file if one can be written. An `.unsaved` file replaces nothing.
13. The program never suspends with a change unsaved, unless "Not saved" is showing.
14. While a prompt is open, no key changes my font until I press Enter, apart from Ctrl-R's loading an outside change.

## Other rules
### Suggestions
- A suggestion is the tightest adjustment that leaves the font's gap between the facing edges and keeps each letter
  short of the other's middle column. It may be positive. Letters with no facing edges are never pulled closer.
- A suggestion other than 0 does the same for all the ink that could come before and after the pair. That can take a
  negative one back as far as 0, and can widen a positive one.
- The Kern screen names one cause of that, and mending it shows the next. It's a letter whose ink is in the way, or a
  pair set by hand that carries ink there. If ink from both sides meets, the one that sticks out further is named.
- If a pair's right letter has an advance of 0, whatever follows starts in the same column. Where that's the cause,
  the right letter is named, as in "held back from -1 by . (no advance)".
- Backward pairs stop the suggestions if they can make a line run backward without end, as `a a` can, or if the font
  has one and ink is carried over some 16 letters in a row. Pairs are then opened enough for any line with no
  backward pair.
- The listed pairs are the sample's drawn neighbors, without spaces, and then any other kerned pair. Accepting all
  suggestions covers those, apart from any whose suggestion is 0.
- An adjustment of 0 by hand counts as set. Adjusting an accepted suggestion makes it one by hand.

### Letters and parts
- Positions, advances, guides and hand adjustments stop at 999 pixels either way. Undo has no limit.
- Deleting a letter keeps its pairs' adjustments, and their comments.
- A part may have any name, even a word that the file uses, such as `descent`.
- A base is a drawn letter, which may use parts. It can't be an accented form, and a part can't use a part.
- An accented form has no pixels or advance of its own, and building one replaces what the letter had. It doesn't
  share its base's kerning, so setting `T o` leaves `T ô` alone.
- A mark that can't be centered exactly goes half a pixel to the right.
- Twelve common marks get a first drawing when an accented form names one that the font lacks. Any other is offered
  by its code, as `mark-0326` is for ș, and has to be drawn first.
- A mark starts below its letter if it's written there. Any other starts above, as the cedilla of the small ģ does,
  and even the horn of ơ, which the maker then moves to the side.
- An i or a j with a mark above is offered ı or ȷ as its base, if the font has it. So is Ukrainian ї.
- If the usual base is itself an accented form, its own base and marks are offered, without their offsets, as in
  `ı dot ogonek` for į.

### The screen
- A letter that isn't drawn shows as an empty box, and a space as a blank, each as wide as the x-height.
- Where the grid or the live proof is too short for the font, it shows the baseline, and the ink from its bottom up.
  The Proof screen scrolls through all of it.
- Proof lines break to fit the screen, with any ink that hangs over their ends. A letter that's too wide by itself is
  cut off. The space at a break, and its adjustments, count in neither line.
- At a prompt, and only there, Esc and a key within 50 ms of it count as Alt with that key, and do nothing. Alt-Esc
  is Esc twice, so it cancels.
- What's typed at a prompt is composed (NFC), so e and a combining acute mean é.

### The file
- A blank file is a new font, as a missing one is. Nothing is written until the font changes.
- `fontbench 1` has to be alone on the first line, so a file with a comment before it or on it is refused.
- A comment is saved without the spaces at its end. Turning steady digits off removes those of the line
  `digits steady`, and undo brings them back.
- If the last save fails, the exit code is 1, wherever the font then goes. After a signal, the program ends by that
  signal instead. If the font's file is a link, the `.unsaved` file goes beside the link.
- Ctrl-Z tries the save even while "Not saved" is showing. A second Ctrl-Z that comes before the warning has been
  drawn doesn't suspend. A stop that's sent by `kill` isn't Ctrl-Z, and doesn't save first.

### Exports
- The space is the only undrawn letter that an export can have, and it comes with its pairs. Another kind of space
  is refused like any undrawn letter. An empty `--only` keeps just the space.
- The warning about a backward pair is for the whole font, whatever `--only` leaves out.
- If several numbers don't fit the table, the first is named. A refused export gives no warnings.
- The pairs that BDF leaves out are those that the table would have.
- In BDF, a control character in a comment or in the file's name becomes a space, unless it's a tab, so that it can't
  begin a line. A dot that begins the file's name isn't an ending.
- If an export can't all be written, it says so and the exit code is 1.
