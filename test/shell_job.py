"""Helpers for scripts that run the built program, $PROGRAM, as a shell's job on a pseudo-terminal."""
import fcntl
import os
import pty
import select
import signal
import struct
import tempfile
import termios
import time
from pathlib import Path

EXAMPLE = (Path(__file__).parent / "../examples/pocket.font").read_text(encoding="utf-8")
EDITED = EXAMPLE + "// outside\n"
FLIPPED = EXAMPLE.replace("  #...#\n\nletter B", "  ....#\n\nletter B")


def shell(font, reports):
    """Runs the program in the foreground, and reports its id, each stop and how it ends."""
    signal.signal(signal.SIGTTOU, signal.SIG_IGN)
    fcntl.ioctl(0, termios.TIOCSWINSZ, struct.pack("4H", 24, 80, 0, 0))
    job = os.fork()
    if job == 0:
        os.setpgid(0, 0)
        os.tcsetpgrp(0, os.getpid())
        for kind in signal.SIGTTOU, signal.SIGHUP, signal.SIGTSTP:
            signal.signal(kind, signal.SIG_DFL)
        signal.alarm(120)  # It ends by itself if this script fails.
        os.execv(os.environ["PROGRAM"], ["fontbench", font])

    def hang_up(*_):
        os.killpg(job, signal.SIGHUP)
        os.killpg(job, signal.SIGCONT)

    signal.signal(signal.SIGHUP, hang_up)
    os.write(reports, f"{job}\n".encode())
    while os.WIFSTOPPED(status := os.waitpid(job, os.WUNTRACED)[1]):
        os.write(reports, b"stopped\n")
    os.write(reports, f"exit {os.waitstatus_to_exitcode(status)}\n".encode())


def write_example(font):
    font.write_text(EXAMPLE, encoding="utf-8")


class Job:
    """The program, open on a font that's outside its working folder. `prepare` writes that font."""

    def __init__(self, name="my.font", prepare=write_example, umask=0o022):
        self.font = Path(tempfile.mkdtemp(dir=".")).resolve() / name
        prepare(self.font)
        os.makedirs("elsewhere", exist_ok=True)
        self.reports, to_script = os.pipe()
        self.shell, self.keyboard = pty.fork()
        if self.shell == 0:
            try:
                os.chdir("elsewhere")
                os.umask(umask)
                shell(self.font, to_script)
            finally:
                os._exit(0)
        os.close(to_script)
        self.screen = b""
        self.pid = int(self.next_report())
        self.press("", "baseline")

    def read_screen(self):
        if self.keyboard is None:
            time.sleep(0.01)
        elif select.select([self.keyboard], [], [], 0.01)[0]:
            try:
                self.screen += os.read(self.keyboard, 65536)
            except OSError:
                pass  # The shell has gone.

    def wait_until(self, is_done):
        deadline = time.monotonic() + 30
        while not is_done():
            assert time.monotonic() < deadline, self.screen[-500:]
            self.read_screen()

    def press(self, keys, expected=""):
        """Types the keys, and waits for the program to print the text."""
        if keys:
            self.screen = b""
            os.write(self.keyboard, keys.encode())
        self.wait_until(lambda: expected.encode() in self.screen)

    def next_report(self):
        self.wait_until(lambda: select.select([self.reports], [], [], 0)[0])
        return os.read(self.reports, 100).decode().strip()

    def suspend(self, keys=""):
        self.press(keys + "\x1a")
        assert self.next_report() == "stopped"

    def resume(self, expected):
        self.screen = b""
        os.kill(self.pid, signal.SIGCONT)
        self.press("", expected)

    def edit_outside(self):
        self.font.write_text(EDITED, encoding="utf-8")

    def close_terminal(self):
        os.close(self.keyboard)
        self.keyboard = None

    def files(self):
        return {file.name: file.read_text(encoding="utf-8") for file in self.font.parent.iterdir()}
