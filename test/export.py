#!/usr/bin/env python3
"""Exports fonts at the table's limits with the built program, $PROGRAM, which has no terminal."""
import os
import random
import subprocess
import time


def export(lines, *options, stdout=subprocess.PIPE):
    """Exports a font with these lines, and checks that no file was made or changed."""
    contents = "\n".join(["fontbench 1"] + lines).encode()
    with open("my.font", "wb") as file:
        file.write(contents)
    before = os.listdir("."), os.stat("my.font").st_mtime_ns

    started = time.monotonic()
    command = [os.environ["PROGRAM"], "my.font", "--export", *options]
    result = subprocess.run(command, stdout=stdout, stderr=subprocess.PIPE, encoding="utf-8")
    print(f"{options[0]}: {len(lines)} lines in {time.monotonic() - started:.2f} s")

    assert (os.listdir("."), os.stat("my.font").st_mtime_ns) == before
    with open("my.font", "rb") as file:
        assert file.read() == contents
    return result


def table(lines):
    result = export(lines, "table")
    assert (result.returncode, result.stderr) == (0, ""), result.stderr[:500]
    return bytes.fromhex(result.stdout.replace("0x", "").replace(",", ""))


def check_refused(lines, reason, *options):
    result = export(lines, "table", *options)
    assert (result.returncode, result.stdout) == (1, "") and reason in result.stderr, result.stderr


def name(at):
    return f"U+{0x20000 + at:X}"


# As many letters as fit, counting the space, and as many pairs.
dice = random.Random(1)
lines, pictures = [], b""
for at in range(65534):
    rows = [0xFF] + [dice.randrange(256) for _ in range(6)] + [0xFF]
    lines += [f"letter {name(at)} advance 8", "pixels 0 7"]
    lines += [f"{row:08b}".replace("0", ".").replace("1", "#") for row in rows]
    pictures += bytes(rows)
lines += [f"kern {name(at)} {name(at)} suggested" for at in range(65534)]
lines += [f"kern {name(0)} {name(1)} 2"]
found = table(lines)
assert found[:6] == b"\x0a\x02\xff\xff\xff\xff" and found[6 + 18 * 65535:] == pictures

one_more_letter, one_more_pair = "letter a advance 1", f"kern {name(1)} {name(0)} 2"
check_refused(lines + [one_more_letter], "count of letters is 65536")
check_refused(lines + [one_more_pair], "count of pairs is 65536")

# BDF has no such limits. Every pair that took a suggestion touches without it.
result = export(lines + [one_more_letter, one_more_pair], "bdf")
assert result.returncode == 0 and result.stdout.count("\nSTARTCHAR ") == 65536
assert "65,536 pairs are left out" in result.stderr and result.stderr.count("then touch\n") == 65536

# The last picture begins at the highest byte that three bytes can count to, and then at the next.
# 2,056 pictures of 255 by 255 take 255 bytes less than that.
lines = ["ascent 255", "part square", "pixels 0 254", "." * 254 + "#"] + ["."] * 253 + ["#"]
for at in range(2056):
    lines += [f"letter {name(at)} advance 255", "use square origin 0 0"]
lines += [f"letter {name(2056)} advance 1", "pixels 0 254"] + ["#"] * 255
lines += [f"letter {name(2058)} advance 1", "pixels 0 0", "#.#"]
found = table(lines)
pictures_start = 6 + 11 * 2059
assert found[pictures_start - 3:pictures_start] == b"\xff\xff\xff"
assert found[pictures_start + 0xFFFFFF:] == b"\xa0"
lines += [f"letter {name(2057)} advance 1", "pixels 0 0", "#"]
check_refused(lines, f"letter {chr(0x20000 + 2058)} doesn't fit")

# The widest and tallest letter that can be drawn is whole in BDF.
edge = "#" + "." * 1997 + "#"
lines = ["letter A advance 999", "pixels -999 999", edge] + ["."] * 1997 + [edge]
row = "80" + "00" * 248 + "02\n"
picture = row + ("00" * 250 + "\n") * 1997 + row
assert f"BBX 1999 1999 -999 -999\nBITMAP\n{picture}ENDCHAR\n" in export(lines, "bdf").stdout

# Every undrawn letter is named, however many there are.
undrawn = [chr(0x4E00 + at) for at in range(20000)]
check_refused([], " ".join(undrawn), "--only", "".join(undrawn))

# Output that's lost isn't reported as a success.
if os.path.exists("/dev/full"):
    with open("/dev/full", "w") as full:
        result = export([], "table", stdout=full)
    assert result.returncode == 1 and "can't write the export" in result.stderr, result
