#!/usr/bin/env python3
"""Types into the built program, $PROGRAM, on a pseudo-terminal, and checks what it saves."""
import fcntl
import os
import pty
import random
import struct
import subprocess
import termios
import time


def session(path, keys):
    """Opens the font, types the keys, quits, and returns the file's text."""
    keyboard, terminal = pty.openpty()
    fcntl.ioctl(terminal, termios.TIOCSWINSZ, struct.pack("4H", 40, 120, 0, 0))
    mode = termios.tcgetattr(terminal)
    started = time.monotonic()
    program = subprocess.Popen([os.environ["PROGRAM"], path], stdin=terminal, stdout=terminal)
    os.close(terminal)

    screen = b""
    while b"Draw" not in screen:
        screen += os.read(keyboard, 65536)
    os.write(keyboard, (keys + "q").encode())
    try:
        while chunk := os.read(keyboard, 65536):
            screen += chunk
    except OSError:
        pass  # On Linux, this is how a read says that the program has closed the terminal.

    assert program.wait() == 0 and b"panic" not in screen, screen[-500:]
    assert termios.tcgetattr(keyboard) == mode, "the terminal wasn't put back"
    print(f"{path}: {len(keys)} keys in {time.monotonic() - started:.2f} s")
    with open(path, encoding="utf-8") as file:
        return file.read()


def write(path, lines):
    with open(path, "w", encoding="utf-8") as file:
        file.write("\n".join(["fontbench 1"] + lines) + "\n")


# A new font: a small T, a full stop, an accented T and an accepted suggestion.
saved = session("new.font", "gT\rl k k h ll fg.\rhhjj fgŤ\ra\r2gT.\r\r")
assert "letter T advance 4\n  pixels 0 2\n  ###\n  .#.\n  .#.\n" in saved, saved
assert "letter Ť base T\n  use caron above 0 0\n" in saved, saved
assert "kern T . suggested // now -1\n" in saved, saved

# The second run gives the T a foot, and the suggestion backs off.
saved = session("new.font", "gT\rll ")
assert "kern T . suggested // now 0\n" in saved, saved

# A large font: 3,000 letters of 16 by 16, a sample of 2,000 and 2,000 pairs set by hand.
dice = random.Random(1)
chars = [chr(0x4E00 + at) for at in range(3000)]
lines = ["ascent 16", "sample " + "".join(chars[:2000])]
for char in chars:
    lines += [f"letter {char} advance 18", "pixels 0 15"]
    lines += ["".join(dice.choices(".#", k=16)) for _ in range(16)]
lines += [f"kern {chars[at + 1]} {chars[at]} -1" for at in range(2000)]
write("large.font", lines)
saved = session("large.font", f"2Ajj1g{chars[0]}\r" + " l" * 5 + "4")
assert saved.count("\nletter ") == 3000
assert saved.count("\nkern ") == 2000 + 1999 and saved.count("suggested") == 1999

# The same with steady digits, each of which has accepted a pair with 1,000 letters on either side.
# The 7 hangs over whatever follows it, so its pairs take the longest way to their suggestions.
digits = ["letter 7 advance 5", "pixels 0 18", "#" * 30]
for digit in "012345689":
    digits += [f"letter {digit} advance 5", "pixels 0 6"] + ["####"] * 7
for digit in "0123456789":
    digits += [f"kern {digit} {char} suggested" for char in chars[:1000]]
    digits += [f"kern {char} {digit} suggested" for char in chars[:1000]]
write("large.font", lines + digits)
saved = session("large.font", "2djjdd")
assert "\ndigits steady\n" in saved and saved.count("suggested") == 20000
opened = [line for line in saved.splitlines() if "suggested" in line and not line.endswith("now 0")]
assert len(opened) == 1000 and all(line.startswith("kern 7 ") for line in opened)

# The large font with a comment on each letter's lines, and 1,500 backward pairs, of which one does harm.
lines = lines[:2] + [f"{line} // note {at}" for at, line in enumerate(lines[2:])]
notes = [line[line.index("//"):] for line in lines[2:]]
lines += [f"kern {chars[at]} {chars[at + 1500]} -19" for at in range(1499)]
write("large.font", lines + [f"kern {chars[700]} {chars[700]} -19"])
saved = session("large.font", f"2jj1g{chars[0]}\r" + " l" * 5)
assert [line for line in saved.splitlines() if "//" in line] == notes

# The widest and tallest letter that a font can have.
edge = "#" + "." * 1997 + "#"
write("wide.font", ["letter A advance 999", "pixels -999 999", edge] + ["."] * 1997 + [edge])
assert session("wide.font", " ").count("#") == 5
