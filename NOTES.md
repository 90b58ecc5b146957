# Notes

## Open questions
- Should a steady pair be opened for the empty box that stands in for a letter that isn't drawn? The ticket says
  "only for ink that my font has", and a box isn't exported, so I took it that it shouldn't. A box can then be red
  in the proof, where a letter hangs over a steady pair. Once that letter is drawn, its ink counts.

## Rules that must always hold
1. A suggested adjustment never makes two letters' pixels touch, even after I redraw one of them. That
   covers any text, and not just the sample. Pixels that meet at a corner touch.
2. A suggestion never replaces an adjustment that I set by hand.
3. When I change a base letter, all its accented forms change with it.
4. A proof line is exactly as wide as its letters' advances plus its pair adjustments.
5. A letter never loses the base or a part that it's built from.
6. The font that I open is the font that I saved, and a file that can't be read is left alone.
7. A save never loses or repeats a comment of mine, unless I removed what it belongs to.
8. Whenever other letters change a suggestion, the Kern screen tells me, and names a real cause. Telling me
   changes no suggestion, and no proof line's width.
9. Any line of exported letters, drawn from the table's bytes alone, has exactly the proof's pixels and
   width. No number is ever wrapped or cut to fit.
10. Each letter in the BDF has exactly the proof's pixels and advance.
11. Exporting never changes or creates my font's file.
12. Turning steady digits on and then off gives back exactly the spacing that I had.
13. A pair with no digit has the same suggestion, whether steady digits is on or off.
14. However the program ends, what I drew reaches a file if one can be written. An `.unsaved` file replaces nothing.
15. The program never suspends with a change unsaved, unless "Not saved" is showing.
16. While a prompt is open, no key changes my font until I press Enter, apart from Ctrl-R's loading an outside change.
17. A steady pair is opened only for ink that my font has.

## Other rules
- A suggestion is the tightest adjustment that leaves the font's gap between the facing edges and keeps
  each letter short of the other's middle column. It may be positive.
- A suggestion other than 0 does the same for all the ink that could come before and after the pair. That
  can take a negative one back as far as 0, and can widen a positive one.
- The Kern screen says that such a pair is "held back" or "widened", from the number that its two letters
  would get alone. It names one cause: a letter whose ink is in the way, or a pair set by hand that carries
  ink there. The list marks each such pair. If there are several causes, mending one shows the next.
- If a pair's right letter has an advance of 0, whatever follows starts in the same column. Where that's the
  cause, the right letter is named, as in "held back from -1 by . (no advance)".
- A *backward* pair is one that's pulled closer by hand by more than the advance of one of its letters. It's
  allowed, and the list marks it "backward".
- If backward pairs can make a line run backward without end, as `a a` can, or the font has one and ink is
  carried over some 16 letters in a row, no suggestion in the font pulls closer, and pairs are opened enough
  for any line with no backward pair. All four screens then say so, and name a backward pair that causes it.
- While digits are steady, a pair with one of `0` to `9` on either side suggests 0, whatever the gap. Rule 1
  outranks that, and README.md says when such a pair is opened.
- One that's opened for a third letter's ink is "widened from +0" by that letter, or by the pair set by hand that
  carries it there. If letters from both sides meet, the one that sticks out further is named.
- Turning steady digits off removes the line `digits steady` with its comments, and undo brings them back.
- A suggestion applies only once it's accepted.
- An accented form doesn't share its base's kerning, so setting `T o` leaves `T ô` alone.
- Positions, advances, guides and hand adjustments stop at 999 pixels either way. Undo has no limit.
- Letters with no facing edges are never pulled closer.
- Accepting all suggestions covers the listed pairs, apart from those whose suggestion is 0.
- The listed pairs are the sample's drawn neighbors, without spaces, and then any other kerned pair.
- An adjustment of 0 by hand counts as set. Adjusting an accepted suggestion makes it one by hand.
- Deleting a letter keeps its pairs' adjustments, and their comments.
- A part may have any name, even a word that the file uses, such as `descent`.
- A base is a drawn letter, which may use parts. It can't be an accented form, and a part can't use a part.
- An accented form has no pixels or advance of its own. Building one replaces what the letter had.
- A mark above leaves one blank row, a mark below leaves none, and several marks stack. One that can't be
  centered exactly goes half a pixel to the right.
- Twelve common marks get a first drawing when an accented form names one that the font lacks. Any other
  is offered by its code, as `mark-0326` is for ș, and has to be drawn first.
- A mark starts below its letter if it's written there. Any other starts above, even one such as the horn
  of ơ, which the maker then moves to the side. The cedilla of the small ģ is written above, so it starts there.
- An i or a j with a mark above is offered ı or ȷ as its base, if the font has it. So is Ukrainian ї.
- If the usual base is itself an accented form, its own base and marks are offered, without their offsets,
  as in `ı dot ogonek` for į.
- A letter that isn't drawn shows as an empty box, and a space as a blank, each as wide as the x-height.
- Where the grid or the live proof is too short for the font, it shows the baseline, and the ink from its
  bottom up. The Proof screen scrolls through all of it.
- Proof lines break to fit the screen, with any ink that hangs over their ends. A letter that's too
  wide by itself is cut off. The space at a break, and its adjustments, count in neither line.
- At a prompt, Alt with a letter does nothing. Nor do Esc and a key within 50 ms of it, which a terminal sends in
  the same way. Alt-Esc is Esc twice, so it cancels. Outside a prompt, Esc and a quick second key are two keys.
- What's typed at a prompt is composed (NFC), so e and a combining acute mean é.
- A missing or blank file is a new font, except to an export, which refuses it. Nothing is written until the
  font changes.
- If something else has changed the file, it isn't saved over until Ctrl-S. Ctrl-R loads it instead. Both
  replace the whole font with its comments, and so does undoing Ctrl-R.
- A comment is saved without the spaces at its end. `fontbench 1` has to be alone on the first line, so a
  file with a comment before it or on it is refused.
- If the last save fails, the exit code is 1, wherever the font then goes. After a signal, the program ends by
  that signal instead. If the font's file is a link, the `.unsaved` file goes beside the link.
- Ctrl-Z tries the save even while "Not saved" is showing. A second Ctrl-Z that comes before the warning has been
  drawn doesn't suspend. A stop that's sent by `kill` isn't Ctrl-Z, and doesn't save first.
- An export has the space even if it isn't drawn, with its pairs. Any other undrawn letter in `--only` is
  refused, even another kind of space. An empty `--only` keeps just the space.
- An exported pair has the number that it has in the whole font, whatever `--only` leaves out. The warning
  about a backward pair is for the whole font too.
- A blank letter's line in the table counts the picture bytes before it, as any other does.
- If several numbers don't fit the table, the first is named. A refused export gives no warnings.
- The pairs that BDF leaves out are those that the table would have.
- In BDF, a control character in a comment or in the file's name becomes a space, unless it's a tab, so that
  it can't begin a line. A dot that begins the file's name isn't an ending.
- If an export can't all be written, it says so and the exit code is 1.
