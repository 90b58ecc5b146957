# Reviews

## 2027-01-07, at 9d30e6e
One bug, and five things for the owner to decide.

### What I tried
All of it was on the built program. Apart from what's below, it found nothing.
- 1,500 random fonts, with steady digits on and off, drawing lines from the exported table by a separate
  script. It looked for letters that a suggestion made touch, changed hand adjustments, and steady pairs that
  depend on the gap.
- 30 sessions of 1,000 random commands, on screens from 20 by 6 to 200 by 50, reopening each saved file.
- Files with CR LF, a byte order mark, bad `digits` lines or the font twice, and files cut short, linked, piped
  in, or replaced or deleted while open. Two programs on one file, Ctrl-R and undo, signals, a closed terminal,
  a missing folder and an export to a full disk.
- 20,000 letters, 62,500 pairs, letters of 128 by 128, a sample of 54,000 and guides at 999. The slowest took
  about half a second a change.

### Bug: a steady digit jitters after a decimal point with no advance
Clock fonts often give the point no advance, so that it sits between two digits and doesn't move them.

**Input.** In the example font, replace the letter `.` with this. On the Kern screen press `d`, set the sample
to `21.5 21.1`, and press `A`.

    letter . advance 0
      pixels -1 -2
      #

**The right answer.** `. 5` suggests +0, nothing is accepted, and `21.5` and `21.1` are both 15 pixels wide.
The ticket asks for 0 "for every pair that has a digit on either side", and README.md says that such a pair is
opened if it "would touch at 0". Rule 1 isn't at stake: the point is two rows below the digits, and every other
letter keeps its ink inside its advance, with a blank last column. NOTES.md does allow for this, by taking a
neighbor to fill its advance, but that's the program's caution and not something that the owner asked for.

**What it did.** `. 5` suggests +1 and is accepted, while `. 1` stays at +0. In the exported table `21.5` is 16
wide and `21.1` is 15, so the temperature jitters under "Digits are steady". The Kern screen says
`* . 5 is widened from +0 by 5 (ink in the way)`, though the 5 is in nothing's way, so rule 8's cause isn't real.

### For the owner to decide
Each was seen, and each is deliberate or follows from a stated rule.
1. **A suggestion can still make letters touch, in a line with a backward pair.** To the example add
   `kern a a -12`, `kern _ _ suggested`, and `letter _ advance 4` with `pixels 0 -1` and the row `#####`. In
   `aaa__` the suggested +2 makes the first a touch the last `_`, which it doesn't at 0. The notice says only
   that suggestions stop pulling closer. Should it say that letters may touch?
2. **Closing the terminal can lose drawing.** Change the file in an editor, draw until "Not saved" shows, and
   close the terminal. The font is printed where nobody can see it, so all that was drawn since the outside edit
   is gone. Should it go to a second file?
3. **An outside change is noticed only at the next save.** Until you change the font again, Ctrl-R does nothing,
   and nothing says that the file differs. If the file was deleted, `q` exits with 0 and leaves no font. A file
   that's cut short between lines opens and exports without a warning, as a smaller font.
4. **`--only` can't name the ohm sign.** Draw U+2126, and give that sign to `--only`. The text is composed, which
   turns it into the Greek Ω, U+03A9. The export is refused with "these letters aren't drawn: Ω", or if both are
   drawn, it has the Greek one and no warning.
5. **Two ways to lose a comment's words with no notice.** Pressing `d` twice drops a comment above
   `digits steady`. `kern L T -2 // now 2 px tighter` is saved with the comment `// px tighter`.

## 2027-01-07, second review, at d154c1a
Two more bugs, and four more things for the owner to decide. The code is as it was, so all of the above stands.

### What I tried
All of it was on the built program, where the first review didn't look. Apart from what's below, it found nothing.
- In a real terminal: suspending, then resuming, killing or closing it. Pastes, Tab and Alt at a prompt, Ctrl-S
  at a prompt, scrolling the proof, and several notices at once on screens as small as 60 by 8.
- 2,000 random fonts with shuffled entries, letters such as `/`, `#`, U+000A and U+FEFF, a part called `sample`,
  and comments that look like the file's own lines. I opened every pair on the Kern screen, and 1,340 fonts named
  a cause. None panicked, each comment was saved once, a save changed no table, and a second save changed nothing.
- `--only` with a leading dash, a line break, bad UTF-8 or nothing. The example's BDF, which fontconfig reads.
- A file's mode, a hard link, a dangling link, a folder and a name of 255 bytes.
- 11,172 letters built from shared parts or one base, 16 marks with no advance kerned by hand to 300 letters,
  and a session of 20,000 changes. None was slow.

### Bug 1: Ctrl-Z leaves the last changes unsaved, so an export is silently out of date
**Input.** Open a copy of the example from a shell. Press `2` and `d`, and within a second Ctrl-Z. Wait five
seconds, and run `tmp/main FILE --export table`.

**The right answer.** The first line ends in `0x00, 0x08,`, as in the ticket's case 5. README.md says that the font
is saved "within a second of each change", and with one terminal, Ctrl-Z is the usual way to get to an export.

**What it did.** The file was unchanged, and the line ended in `0x00, 0x0A,`, with no warning. So the display
would get the digits that jitter. A flipped pixel was likewise still unsaved after 30 seconds. The save comes
only at `fg`, or when the job is ended. If the file is edited meanwhile, `fg` leads to "Not saved", and either
the drawing or the edit has to go.

### Bug 2: Latvian ģ is built with its mark underneath
**Input.** In the example, type `g`, `ģ`, Enter, `a` and Enter.

**The right answer.** The mark starts above the g. Unicode calls it a cedilla, but on the small ģ it's written
above, as a turned comma, and only the capital Ģ has it below. NOTES.md says "A mark starts below its letter if
it's written there. Any other starts above".

**What it did.** It saved `use cedilla below 0 0`, which hangs the mark under the g's tail, in rows -3 and -4. An
export then warns of ink past the descent. The maker can see this, and move the mark with `m`.

### For the owner to decide
Each was seen.
1. **Alt with a letter, at a prompt, drops what was typed and can change the font.** Many terminals send Alt-F
   and Alt-B to move by a word. On the example's A, press `+` twice and `e`, type some words, and press Alt-F. The
   words are gone for good, and the advance goes from 8 to 6 and is saved, with no notice. On the Kern screen,
   Alt-D switches steady digits. Alt is read as Esc and a key, on purpose. Should a prompt be an exception?
2. **On the Proof screen, Tab makes a prompt deaf.** Press `4` and `e`, type ` one`, press Tab, type ` two` and
   press Enter. The prompt stays, ` two` is dropped, and Enter does nothing until Tab is pressed again.
3. **Undo's memory grows with the whole font at each change.** With 300 letters and 5,000 pairs, flipping one
   pixel 5,000 times took 1.4 GB. In the example, 20,000 flips took 137 MB. NOTES.md says that undo has no limit.
4. **A save breaks a hard link,** whose other name keeps the old font. And a new font's file can be read by its
   owner alone (mode 600, with a umask of 022), though an existing file keeps its mode.
