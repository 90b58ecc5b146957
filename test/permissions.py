#!/usr/bin/env python3
"""Checks the permissions of the files that the built program saves, as README.md gives them."""
import os
import stat

from shell_job import EDITED, EXAMPLE, FLIPPED, Job, write_example

# Each umask, and the mode that it gives a new file.
USUAL_MODES = {0o022: 0o644, 0o002: 0o664, 0o077: 0o600}


def no_font(_):
    pass


def example_with(mode):
    def prepare(font):
        write_example(font)
        font.chmod(mode)

    return prepare


def expect_end(job, code, modes):
    """Waits for the program to end, and checks the mode of every file in the font's folder."""
    assert job.next_report() == f"exit {code}"
    found = {file.name: oct(stat.S_IMODE(file.stat().st_mode)) for file in job.font.parent.iterdir()}
    assert found == {name: oct(mode) for name, mode in modes.items()}, found


for umask, usual in USUAL_MODES.items():
    # A new font follows the umask.
    job = Job(prepare=no_font, umask=umask)
    job.press(" q")
    expect_end(job, 0, {"my.font": usual})

    # A save keeps a file's mode, whatever the umask, and leaves its other name with the old font.
    job = Job(prepare=example_with(0o640), umask=umask)
    os.link(job.font, job.font.with_name("other.font"))
    job.press(" q")
    expect_end(job, 0, {"my.font": 0o640, "other.font": 0o640})
    assert job.font.stat().st_nlink == 1
    assert job.files() == {"my.font": FLIPPED, "other.font": EXAMPLE}

    # An .unsaved file follows the umask, and not the font's own file.
    job = Job(prepare=example_with(0o640), umask=umask)
    job.edit_outside()
    job.press(" q")
    expect_end(job, 1, {"my.font": 0o640, "my.font.unsaved": usual})
    assert job.files() == {"my.font": EDITED, "my.font.unsaved": FLIPPED}
