#!/usr/bin/env python3
"""Checks the permissions of the files that the built program saves, as README.md gives them."""
import os
import stat
import struct
import tempfile
from pathlib import Path

from shell_job import EDITED, EXAMPLE, FLIPPED, Job, write_example

# Each umask, and the mode that it gives a new file.
USUAL_MODES = {0o022: 0o644, 0o002: 0o664, 0o077: 0o600}


def no_font(_):
    pass


def example_with(mode):
    def prepare(font):
        write_example(font)
        font.chmod(mode)

    return prepare


def expect_end(job, code, modes):
    """Waits for the program to end, and checks the mode of every file in the font's folder."""
    assert job.next_report() == f"exit {code}"
    found = {file.name: oct(stat.S_IMODE(file.stat().st_mode)) for file in job.font.parent.iterdir()}
    assert found == {name: oct(mode) for name, mode in modes.items()}, found


for umask, usual in USUAL_MODES.items():
    # A new font follows the umask.
    job = Job(prepare=no_font, umask=umask)
    job.press(" q")
    expect_end(job, 0, {"my.font": usual})

    # A save keeps a file's mode, whatever the umask, and leaves its other name with the old font.
    job = Job(prepare=example_with(0o640), umask=umask)
    os.link(job.font, job.font.with_name("other.font"))
    job.press(" q")
    expect_end(job, 0, {"my.font": 0o640, "other.font": 0o640})
    assert job.font.stat().st_nlink == 1
    assert job.files() == {"my.font": FLIPPED, "other.font": EXAMPLE}

    # An .unsaved file follows the umask, and not the font's own file.
    job = Job(prepare=example_with(0o640), umask=umask)
    job.edit_outside()
    job.press(" q")
    expect_end(job, 1, {"my.font": 0o640, "my.font.unsaved": usual})
    assert job.files() == {"my.font": EDITED, "my.font.unsaved": FLIPPED}

# Ctrl-S keeps the mode of a file that was changed, but one that was deleted comes back as a new one.
for is_deleted, mode in (False, 0o600), (True, 0o644):
    job = Job(prepare=example_with(0o600))
    if is_deleted:
        job.font.unlink()
    else:
        job.edit_outside()
    job.press(" ", "Not saved")
    job.press("\x13q")
    expect_end(job, 0, {"my.font": mode})

# A save drops the setuid, setgid and sticky bits.
job = Job(prepare=example_with(0o7750))
job.press(" q")
expect_end(job, 0, {"my.font": 0o750})


def share_folder(font):
    """Does what `setfacl -d -m u::rw,g::rw,o::r` does to the font's folder, on Linux."""
    version, owner, group, others = 2, 0x01, 0x04, 0x20
    entries = [struct.pack("<HHi", who, may, -1) for who, may in [(owner, 6), (group, 6), (others, 4)]]
    os.setxattr(font.parent, "system.posix_acl_default", struct.pack("<I", version) + b"".join(entries))


def has_acls():
    try:
        share_folder(Path(tempfile.mkdtemp(dir=".")) / "my.font")
    except (AttributeError, OSError):
        return False
    return True


# A folder's default ACL takes the umask's place, for a new font and for an .unsaved file.
if has_acls():
    job = Job(prepare=share_folder, umask=0o077)
    job.press(" q")
    expect_end(job, 0, {"my.font": 0o664})

    job = Job(prepare=example_with(0o600), umask=0o077)
    share_folder(job.font)
    job.edit_outside()
    job.press(" q")
    expect_end(job, 1, {"my.font": 0o600, "my.font.unsaved": 0o664})
else:
    Path(os.environ["SKIP_FILE"]).write_text("the last cases need a disk with Linux's ACLs")
