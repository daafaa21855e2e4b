#!/usr/bin/env python3
"""Lines up real processes of the built program, $PROGRAM, since the line rests on the system's locks."""
import fcntl
import os
import subprocess
import time

PROGRAM = os.environ["PROGRAM"]
NOTICE = "surroundings: waiting for another command to finish with ./db/\n"


def arrive(command, *operands, edits=""):
    """Starts a command, and returns once it has opened the store and had time to join the line."""
    with open("edits", "w") as file:
        file.write(edits)
    with open("edits") as file:
        process = subprocess.Popen(
            [PROGRAM, command, "./db/", *operands],
            stdin=file, stdout=subprocess.PIPE, stderr=subprocess.PIPE, text=True,
        )
    os.remove("edits")
    while not has_store_open(process):
        assert process.poll() is None, process.communicate()
        time.sleep(0.01)
    time.sleep(0.6)
    return process


def has_store_open(process):
    handles = f"/proc/{process.pid}/fd"
    try:
        return any(os.path.samefile(f"{handles}/{name}", "db") for name in os.listdir(handles))
    except FileNotFoundError:
        return False


subprocess.run([PROGRAM, "create", "db"], check=True)

# This is all that an edit of an earlier build holds.
holder = os.open("db", os.O_RDONLY)
fcntl.flock(holder, fcntl.LOCK_EX)

line = [
    (arrive("query", "form"), ""),
    (arrive("edit", edits="put late form"), ""),
    (arrive("query", "form"), "late\n"),
]
killed = arrive("edit", edits="remove late")
line += [
    (arrive("retype", "form", "menu"), ""),
    (arrive("edit", edits="put last menu"), ""),
    (arrive("find", "menu"), "last\nlate\n"),
    (arrive("edit", edits="remove late"), ""),
    (arrive("groups"), "menu\tlast\n"),
]
killed.kill()
killed.wait()

time.sleep(12)
os.close(holder)
for process, output in line:
    ended = process.communicate(timeout=60)
    assert (process.returncode, *ended) == (0, output, NOTICE), (process.args, ended)
assert os.listdir("db") == ["pages"]
