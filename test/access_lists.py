#!/usr/bin/env python3
"""Checks the journals that the built program, $PROGRAM, leaves where there are access lists (ACLs).

Only a real disk ties a file's mode to its list, or hands a folder's list to new files.
"""
import errno
import os
import resource
import signal
import struct
import subprocess
import sys

PROGRAM = os.environ["PROGRAM"]
ACCESS, DEFAULT = "system.posix_acl_access", "system.posix_acl_default"
OWNER, NAMED_USER, GROUP, MASK, OTHERS = 0x01, 0x02, 0x04, 0x10, 0x20
NO_ID = 0xFFFFFFFF

# The owner and one colleague may read and write, and nobody else anything. It shows as mode 660.
ENTRIES = [
    (OWNER, 6, NO_ID),
    (NAMED_USER, 6, os.getuid()),
    (GROUP, 0, NO_ID),
    (MASK, 6, NO_ID),
    (OTHERS, 0, NO_ID),
]
SHARED = struct.pack("<I", 2) + b"".join(struct.pack("<HHI", *entry) for entry in ENTRIES)


def create(store):
    subprocess.run([PROGRAM, "create", store], check=True)
    edits = "".join(f"put e{n} div\n" for n in range(20_000))
    subprocess.run([PROGRAM, "edit", store], input=edits, text=True, check=True)


def leave_room_for_just_a_journal():
    signal.signal(signal.SIGXFSZ, signal.SIG_IGN)
    resource.setrlimit(resource.RLIMIT_FSIZE, (100_000, 100_000))


def mode_of_new_journal(store):
    subprocess.run(
        [PROGRAM, "edit", store], input=b"put secret form", stderr=subprocess.DEVNULL, check=True,
        preexec_fn=leave_room_for_just_a_journal,
    )
    return os.stat(f"{store}/journal").st_mode & 0o777


os.umask(0o022)
create("listed")
try:
    os.setxattr("listed/pages", ACCESS, SHARED)
except OSError as error:
    if error.errno != errno.EOPNOTSUPP:
        raise
    with open(os.environ["SKIP_FILE"], "w") as file:
        file.write("this disk has no access lists")
    sys.exit()

assert mode_of_new_journal("listed") == 0o660
assert os.getxattr("listed/journal", ACCESS) == SHARED

# The folder's list would let in a colleague whom the pages keep out.
create("inheriting")
os.setxattr("inheriting", DEFAULT, SHARED)
os.chmod("inheriting/pages", 0o640)
assert mode_of_new_journal("inheriting") == 0o600
