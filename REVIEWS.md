# Reviews

## 2027-01-07, at 9d30e6e
One bug, and five things for the owner to decide.

### What I tried
All of it was on the built program. Apart from what's below, it found nothing.
- 1,500 random fonts, with steady digits on and off, drawing lines from the exported table by a separate
  script. It looked for letters that a suggestion made touch, changed hand adjustments, and steady pairs that
  depend on the gap.
- 30 sessions of 1,000 random commands, on screens from 20 by 6 to 200 by 50, reopening each saved file.
- Files with CR LF, a byte order mark, bad `digits` lines or the font twice, and files cut short, linked, piped
  in, or replaced or deleted while open. Two programs on one file, Ctrl-R and undo, signals, a closed terminal,
  a missing folder and an export to a full disk.
- 20,000 letters, 62,500 pairs, letters of 128 by 128, a sample of 54,000 and guides at 999. The slowest took
  about half a second a change.

### Bug: a steady digit jitters after a decimal point with no advance
Clock fonts often give the point no advance, so that it sits between two digits and doesn't move them.

**Input.** In the example font, replace the letter `.` with this. On the Kern screen press `d`, set the sample
to `21.5 21.1`, and press `A`.

    letter . advance 0
      pixels -1 -2
      #

**The right answer.** `. 5` suggests +0, nothing is accepted, and `21.5` and `21.1` are both 15 pixels wide.
The ticket asks for 0 "for every pair that has a digit on either side", and README.md says that such a pair is
opened if it "would touch at 0". Rule 1 isn't at stake: the point is two rows below the digits, and every other
letter keeps its ink inside its advance, with a blank last column. NOTES.md does allow for this, by taking a
neighbor to fill its advance, but that's the program's caution and not something that the owner asked for.

**What it did.** `. 5` suggests +1 and is accepted, while `. 1` stays at +0. In the exported table `21.5` is 16
wide and `21.1` is 15, so the temperature jitters under "Digits are steady". The Kern screen says
`* . 5 is widened from +0 by 5 (ink in the way)`, though the 5 is in nothing's way, so rule 8's cause isn't real.

### For the owner to decide
Each was seen, and each is deliberate or follows from a stated rule.
1. **A suggestion can still make letters touch, in a line with a backward pair.** To the example add
   `kern a a -12`, `kern _ _ suggested`, and `letter _ advance 4` with `pixels 0 -1` and the row `#####`. In
   `aaa__` the suggested +2 makes the first a touch the last `_`, which it doesn't at 0. The notice says only
   that suggestions stop pulling closer. Should it say that letters may touch?
2. **Closing the terminal can lose drawing.** Change the file in an editor, draw until "Not saved" shows, and
   close the terminal. The font is printed where nobody can see it, so all that was drawn since the outside edit
   is gone. Should it go to a second file?
3. **An outside change is noticed only at the next save.** Until you change the font again, Ctrl-R does nothing,
   and nothing says that the file differs. If the file was deleted, `q` exits with 0 and leaves no font. A file
   that's cut short between lines opens and exports without a warning, as a smaller font.
4. **`--only` can't name the ohm sign.** Draw U+2126, and give that sign to `--only`. The text is composed, which
   turns it into the Greek Ω, U+03A9. The export is refused with "these letters aren't drawn: Ω", or if both are
   drawn, it has the Greek one and no warning.
5. **Two ways to lose a comment's words with no notice.** Pressing `d` twice drops a comment above
   `digits steady`. `kern L T -2 // now 2 px tighter` is saved with the comment `// px tighter`.
