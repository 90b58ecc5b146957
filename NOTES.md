# Notes

## Open questions
- Do pixels that meet only at a corner "touch"? I took it that they do.
- Should a suggestion apply by itself? I took it that the maker accepts it first.
- The spec gives no sizes. Positions, advances, guides and hand adjustments stop at 999 pixels either
  way, since a letter is saved as a picture with a character for every cell.

## Rules that must always hold
1. A suggested adjustment never makes two letters' pixels touch, even after I redraw one of them.
2. A suggestion never replaces an adjustment that I set by hand.
3. When I change a base letter, all its accented forms change with it.
4. A proof line is exactly as wide as its letters' advances plus its pair adjustments.
5. A letter never loses the base or a part that it's built from.
6. The font that I open is the font that I saved, and a file that can't be read is left alone.
