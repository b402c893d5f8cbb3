#!/usr/bin/env python3
"""Stops the built program, $PROGRAM, while it's minutes behind with the keys that were typed."""
import fcntl
import glob
import json
import os
import pty
import signal
import struct
import subprocess
import termios
import time


def start():
    keyboard, terminal = pty.openpty()
    fcntl.ioctl(terminal, termios.TIOCSWINSZ, struct.pack("4H", 50, 200, 0, 0))
    program = subprocess.Popen(
        [os.environ["PROGRAM"], "till.json"],
        stdin=terminal,
        stdout=terminal,
        stderr=subprocess.PIPE,
    )
    os.close(terminal)
    wait_for(keyboard, b"Outline")
    return program, keyboard


def wait_for(keyboard, text):
    screen = b""
    while text not in screen:
        screen += os.read(keyboard, 4096)


def finish(program, keyboard):
    try:
        while os.read(keyboard, 4096):
            pass
    except OSError:
        pass  # On Linux, this is how a read says that the program has closed the terminal.

    os.close(keyboard)
    return program.wait()


def check_rescue(stop, waiting_keys):
    program, keyboard = start()
    os.write(keyboard, b"x")
    wait_for(keyboard, b"Deleted")
    os.write(keyboard, waiting_keys)
    time.sleep(0.2)
    program.send_signal(stop)
    assert finish(program, keyboard) == -stop

    [path] = glob.glob("unsaved-receipts/*") or [None]
    assert path, f"the changes were lost at {stop.name}, behind {waiting_keys[:4]}"

    # On a busy machine, the runtime first remarks on any key that took over 100 ms.
    said = program.stderr.read().decode()
    assert said.splitlines()[-1] == f"receipt-designer: your unsaved changes are in {path}", said
    assert "panic" not in said, said
    with open(path) as file:
        assert json.load(file)["outline"]["entries"] == entries[1:]

    assert os.stat(path).st_mode & 0o777 == 0o600
    os.remove(path)


os.umask(0o022)
program, keyboard = start()
os.write(keyboard, b"sq")
assert finish(program, keyboard) == 0
with open("till.json") as file:
    template = json.load(file)

entries = template["outline"]["entries"]
entries *= 3000 // len(entries)
with open("till.json", "w") as file:
    json.dump(template, file)

# Each of these keys has the whole template reviewed again, and leaves the outline as it is.
for stop in [signal.SIGTERM, signal.SIGHUP, signal.SIGINT]:
    for keys in [b"ww", b"+-", b"wu"]:
        check_rescue(stop, keys * 1500)
