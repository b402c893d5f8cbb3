"""A helper for the scripts here, which runs the built program, $PROGRAM, on till.json."""
import fcntl
import json
import os
import pty
import struct
import subprocess
import termios


class Designer:
    """Starts the program on a terminal of its own, and waits for its first screen."""

    def __init__(self, stderr=None):
        self.keyboard, terminal = pty.openpty()
        fcntl.ioctl(terminal, termios.TIOCSWINSZ, struct.pack("4H", 50, 200, 0, 0))
        self.process = subprocess.Popen(
            [os.environ["PROGRAM"], "till.json"], stdin=terminal, stdout=terminal, stderr=stderr
        )
        os.close(terminal)
        self.wait_for(b"Outline")

    def press(self, keys):
        os.write(self.keyboard, keys)

    def wait_for(self, text):
        screen = b""
        while text not in screen:
            screen += os.read(self.keyboard, 4096)

    def finish(self):
        """Reads all that the program draws until it ends, and returns its exit code."""
        try:
            while os.read(self.keyboard, 4096):
                pass
        except OSError:
            pass  # On Linux, this is how a read says that the program has closed the terminal.

        os.close(self.keyboard)
        return self.process.wait()


def saved_after(keys):
    """Types keys that save and quit, and returns the template that was saved."""
    designer = Designer()
    designer.press(keys)
    assert designer.finish() == 0
    with open("till.json") as file:
        return json.load(file)
