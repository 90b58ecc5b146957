#!/usr/bin/env python3
"""Runs the built program, $PROGRAM, as a shell's job on a pseudo-terminal, and suspends or ends it."""
import fcntl
import os
import pty
import select
import signal
import struct
import subprocess
import tempfile
import termios
import time
from pathlib import Path

EXAMPLE = (Path(__file__).parent / "../examples/pocket.font").read_text(encoding="utf-8")
EDITED = EXAMPLE + "// outside\n"
FLIPPED = EXAMPLE.replace("  #...#\n\nletter B", "  ....#\n\nletter B")


def shell(font, reports):
    """Runs the program in the foreground, and reports its id, each stop and how it ends."""
    signal.signal(signal.SIGTTOU, signal.SIG_IGN)
    fcntl.ioctl(0, termios.TIOCSWINSZ, struct.pack("4H", 24, 80, 0, 0))
    job = os.fork()
    if job == 0:
        os.setpgid(0, 0)
        os.tcsetpgrp(0, os.getpid())
        for kind in signal.SIGTTOU, signal.SIGHUP, signal.SIGTSTP:
            signal.signal(kind, signal.SIG_DFL)
        signal.alarm(120)  # It ends by itself if this script fails.
        os.execv(os.environ["PROGRAM"], ["fontbench", font])

    def hang_up(*_):
        os.killpg(job, signal.SIGHUP)
        os.killpg(job, signal.SIGCONT)

    signal.signal(signal.SIGHUP, hang_up)
    os.write(reports, f"{job}\n".encode())
    while os.WIFSTOPPED(status := os.waitpid(job, os.WUNTRACED)[1]):
        os.write(reports, b"stopped\n")
    os.write(reports, f"exit {os.waitstatus_to_exitcode(status)}\n".encode())


class Job:
    """The program, open on a copy of the example that's outside its working folder."""

    def __init__(self, name="my.font"):
        self.font = Path(tempfile.mkdtemp(dir=".")).resolve() / name
        self.font.write_text(EXAMPLE, encoding="utf-8")
        os.makedirs("elsewhere", exist_ok=True)
        self.reports, to_script = os.pipe()
        self.shell, self.keyboard = pty.fork()
        if self.shell == 0:
            try:
                os.chdir("elsewhere")
                shell(self.font, to_script)
            finally:
                os._exit(0)
        os.close(to_script)
        self.screen = b""
        self.pid = int(self.next_report())
        self.press("", "baseline")

    def read_screen(self):
        if self.keyboard is None:
            time.sleep(0.01)
        elif select.select([self.keyboard], [], [], 0.01)[0]:
            try:
                self.screen += os.read(self.keyboard, 65536)
            except OSError:
                pass  # The shell has gone.

    def wait_until(self, is_done):
        deadline = time.monotonic() + 30
        while not is_done():
            assert time.monotonic() < deadline, self.screen[-500:]
            self.read_screen()

    def press(self, keys, expected=""):
        """Types the keys, and waits for the program to print the text."""
        if keys:
            self.screen = b""
            os.write(self.keyboard, keys.encode())
        self.wait_until(lambda: expected.encode() in self.screen)

    def next_report(self):
        self.wait_until(lambda: select.select([self.reports], [], [], 0)[0])
        return os.read(self.reports, 100).decode().strip()

    def suspend(self, keys=""):
        self.press(keys + "\x1a")
        assert self.next_report() == "stopped"

    def resume(self, expected):
        self.screen = b""
        os.kill(self.pid, signal.SIGCONT)
        self.press("", expected)

    def edit_outside(self):
        self.font.write_text(EDITED, encoding="utf-8")

    def close_terminal(self):
        os.close(self.keyboard)
        self.keyboard = None

    def files(self):
        return {file.name: file.read_text(encoding="utf-8") for file in self.font.parent.iterdir()}


KEPT_BESIDE = {"my.font": EDITED, "my.font.unsaved": FLIPPED}

job = Job()
job.edit_outside()
job.press(" ", "Not saved")
job.close_terminal()
assert job.next_report() == f"exit {-signal.SIGHUP}" and job.files() == KEPT_BESIDE

for kind in signal.SIGTERM, signal.SIGUSR1:
    job = Job()
    job.edit_outside()
    job.press(" ", "Not saved")
    os.kill(job.pid, kind)
    job.press("", f"{job.font}.unsaved")
    assert job.next_report() == f"exit {-kind}" and job.files() == KEPT_BESIDE

# This name has no room for an ending, so the font is printed.
job = Job("f" * 250)
job.edit_outside()
job.press(" q", "printed above")
assert job.next_report() == "exit 1" and job.files() == {"f" * 250: EDITED}
assert FLIPPED in job.screen.decode().replace("\r\n", "\n")

# As soon as the shell is back, an export has steady digits.
for keys, shown, last in ("2d", "are steady", "q"), ("2dex", "°C!x", "\x03"), ("2d?", "Keys", "qq"):
    job = Job()
    job.suspend(keys)
    table = subprocess.check_output([os.environ["PROGRAM"], job.font, "--export", "table"])
    job.resume(shown)
    job.press(last)
    assert job.next_report() == ("exit 130" if last == "\x03" else "exit 0")
    assert table.startswith(b"0x0A, 0x02, 0x00, 0x4E, 0x00, 0x08,\n"), table[:36]
    assert "it's 21°C!\n" in job.files()["my.font"]

# If the save fails, it takes a second Ctrl-Z to suspend. Closing the terminal then loses nothing.
job = Job()
job.edit_outside()
job.press(" \x1a", "Not saved")
job.suspend()
assert job.files() == {"my.font": EDITED}
job.close_terminal()
assert job.next_report() == f"exit {-signal.SIGHUP}" and job.files() == KEPT_BESIDE
