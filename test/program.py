"""Runs the built program, $PROGRAM, for the scripts that import this."""
import os
import subprocess
import time

PROGRAM = os.environ["PROGRAM"]


def run(*arguments, edits=()):
    """Returns the lines that a command prints, and logs how long it took. It has to succeed."""
    text = "".join(edits)
    start = time.monotonic()
    done = subprocess.run(
        [PROGRAM, *arguments], input=text, stdout=subprocess.PIPE, text=True, check=True
    )
    lines = done.stdout.splitlines()
    counts = f"{text.count(chr(10))} lines in, {len(lines)} out"
    print(f"{time.monotonic() - start:7.3f} s  {' '.join(arguments)[:70]} ({counts})")
    return lines
