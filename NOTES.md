# Notes

## Open questions
- Do pixels that meet only at a corner "touch"? I took it that they do.
- Should a suggestion apply by itself? I took it that the maker accepts it first.
- How far does rule 1 reach past the pair? I took it to cover any two letters in any text, since the
  display will show more than the sample. The price is that one letter with a long overhang, or one very
  tight adjustment by hand, holds back or widens suggestions all over the font until it's mended.
- Should a *backward* pair be refused? That's one that is pulled closer by hand by more than the advance
  of one of its letters. I allow it. If such pairs can make a line run backward without end, as `a a` can,
  or the font has one and ink is carried over some 16 letters in a row, no opening may suit every text. I
  then pull no pair closer, anywhere in the font, and open pairs enough for any line with no backward pair.
  A line that has one is then the only place where a suggestion can make two other letters touch.
- Should an accented form share its base's kerning? I kern each pair by itself, so setting `T o` leaves
  `T ô` alone. Sharing would save work, but could pull a mark into its neighbor.
- Should a save keep comments that were added to the file by hand? It drops them, with no warning. To keep
  them, each would have to belong to a letter, a part or a pair, since a save sorts those.
- The spec gives no sizes. Positions, advances, guides and hand adjustments stop at 999 pixels either
  way, since a letter is saved as a picture with a character for every cell.

## Rules that must always hold
1. A suggested adjustment never makes two letters' pixels touch, even after I redraw one of them.
2. A suggestion never replaces an adjustment that I set by hand.
3. When I change a base letter, all its accented forms change with it.
4. A proof line is exactly as wide as its letters' advances plus its pair adjustments.
5. A letter never loses the base or a part that it's built from.
6. The font that I open is the font that I saved, and a file that can't be read is left alone.

## Other rules
- A suggestion is the tightest adjustment that leaves the font's gap between the facing edges and keeps
  each letter short of the other's middle column. It may be positive.
- A suggestion other than 0 does the same for all the ink that could come before and after the pair. That
  can take a negative one back as far as 0, and can widen a positive one.
- Letters with no facing edges are never pulled closer.
- Accepting all suggestions covers the listed pairs, apart from those whose suggestion is 0.
- The listed pairs are the sample's drawn neighbors, without spaces, and then any other kerned pair.
- An adjustment of 0 by hand counts as set. Adjusting an accepted suggestion makes it one by hand.
- Deleting a letter keeps its pairs' adjustments.
- A part may have any name, even a word that the file uses, such as `descent`.
- A base is a drawn letter, which may use parts. It can't be an accented form, and a part can't use a part.
- An accented form has no pixels or advance of its own. Building one replaces what the letter had.
- A mark above leaves one blank row, a mark below leaves none, and several marks stack. One that can't be
  centered exactly goes half a pixel to the right.
- Twelve common marks get a first drawing when an accented form names one that the font lacks. Any other
  is offered by its code, as `mark-0326` is for ș, and has to be drawn first.
- A mark starts below its letter if it's written there. Any other starts above, even one such as the horn
  of ơ, which the maker then moves to the side.
- An i or a j with a mark above is offered ı or ȷ as its base, if the font has it. So is Ukrainian ї.
- If the usual base is itself an accented form, its own base and marks are offered, without their offsets,
  as in `ı dot ogonek` for į.
- A letter that isn't drawn shows as an empty box, and a space as a blank, each as wide as the x-height.
- Where the grid or the live proof is too short for the font, it shows the baseline, and the ink from its
  bottom up. The Proof screen scrolls through all of it.
- Proof lines break to fit the screen, with any ink that hangs over their ends. A letter that's too
  wide by itself is cut off. The space at a break, and its adjustments, count in neither line.
- What's typed at a prompt is composed (NFC), so e and a combining acute mean é.
- A missing or blank file is a new font. Nothing is written until the font changes.
- If something else has changed the file, it isn't saved over until Ctrl-S. Ctrl-R loads it instead.
- If the last save fails at exit, the font is printed and the exit code is 1. Ctrl-C saves too.
