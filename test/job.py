#!/usr/bin/env python3
"""Runs the built program, $PROGRAM, as a shell's job on a pseudo-terminal, and suspends or ends it."""
import os
import signal
import subprocess

from shell_job import EDITED, FLIPPED, Job

KEPT_BESIDE = {"my.font": EDITED, "my.font.unsaved": FLIPPED}

job = Job()
job.edit_outside()
job.press(" ", "Not saved")
job.close_terminal()
assert job.next_report() == f"exit {-signal.SIGHUP}" and job.files() == KEPT_BESIDE

for kind in signal.SIGTERM, signal.SIGUSR1:
    job = Job()
    job.edit_outside()
    job.press(" ", "Not saved")
    os.kill(job.pid, kind)
    job.press("", f"{job.font}.unsaved")
    assert job.next_report() == f"exit {-kind}" and job.files() == KEPT_BESIDE

# This name has no room for an ending, so the font is printed.
job = Job("f" * 250)
job.edit_outside()
job.press(" q", "printed above")
assert job.next_report() == "exit 1" and job.files() == {"f" * 250: EDITED}
assert FLIPPED in job.screen.decode().replace("\r\n", "\n")

# As soon as the shell is back, an export has steady digits.
for keys, shown, last in ("2d", "are steady", "q"), ("2dex", "°C!x", "\x03"), ("2d?", "Keys", "qq"):
    job = Job()
    job.suspend(keys)
    table = subprocess.check_output([os.environ["PROGRAM"], job.font, "--export", "table"])
    job.resume(shown)
    job.press(last)
    assert job.next_report() == ("exit 130" if last == "\x03" else "exit 0")
    assert table.startswith(b"0x0A, 0x02, 0x00, 0x4E, 0x00, 0x08,\n"), table[:36]
    assert "it's 21°C!\n" in job.files()["my.font"]

# If the save fails, it takes a second Ctrl-Z to suspend. Closing the terminal then loses nothing.
job = Job()
job.edit_outside()
job.press(" \x1a", "Not saved")
job.suspend()
assert job.files() == {"my.font": EDITED}
job.close_terminal()
assert job.next_report() == f"exit {-signal.SIGHUP}" and job.files() == KEPT_BESIDE
