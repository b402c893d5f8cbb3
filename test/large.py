#!/usr/bin/env python3
"""Opens a template with 3,000 entries in the built program, $PROGRAM, edits it and saves it."""
import fcntl
import json
import os
import pty
import struct
import subprocess
import termios


def run(keys):
    keyboard, terminal = pty.openpty()
    fcntl.ioctl(terminal, termios.TIOCSWINSZ, struct.pack("4H", 50, 200, 0, 0))
    program = subprocess.Popen([os.environ["PROGRAM"], "till.json"], stdin=terminal, stdout=terminal)
    os.close(terminal)

    screen = b""
    while b"Outline" not in screen:
        screen += os.read(keyboard, 4096)

    os.write(keyboard, keys)
    try:
        while os.read(keyboard, 4096):
            pass
    except OSError:
        pass  # On Linux, this is how a read says that the program has closed the terminal.

    assert program.wait() == 0
    with open("till.json") as file:
        return json.load(file)


template = run(b"sq")
entries = template["outline"]["entries"]
entries *= 3000 // len(entries)

# These are a hundred nested blocks, and a word that's thousands of lines long.
entries += [{"depth": depth, "part": {"block": "credit"}} for depth in range(100)]
entries += [{"depth": 100, "part": {"row": {"align": "left", "cells": [{"text": "x" * 100_000}]}}}]
template["sales"][0]["total"] = -9_999_999_999.99
with open("till.json", "w") as file:
    json.dump(template, file)

# Move the first row down, choose the next width and compare widths, go to the end, and save.
saved = run(b"Jwv\x1b[Fsq")
entries[0], entries[1] = entries[1], entries[0]
assert saved == {**template, "width": 42}
