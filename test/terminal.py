"""What the scripts share: a way to type into the built program, $PROGRAM, and to read what it saved."""
import fcntl
import json
import os
import pty
import select
import struct
import subprocess
import termios

DOWN = "\x1b[B"
CLEAR_FIELD = "\x15"

# Longer than anything should take. A script that tests speed has its own limits.
PATIENCE_SECONDS = 20


class Run:
    """The program on a terminal of its own, with the survey at `path` open."""

    def __init__(self, path, folder="."):
        self.keyboard, terminal = pty.openpty()
        fcntl.ioctl(terminal, termios.TIOCSWINSZ, struct.pack("4H", 24, 80, 0, 0))
        self.program = subprocess.Popen([os.environ["PROGRAM"], path], stdin=terminal, stdout=terminal,
                                        stderr=terminal, cwd=folder)
        os.close(terminal)
        self.wait_for("Outline")

    def press(self, keys):
        os.write(self.keyboard, keys.encode())

    def wait_for(self, text):
        screen = b""
        while text.encode() not in screen:
            output = self.read()
            assert output, f"it ended without showing {text}: {screen!r}"
            screen += output

    def quit(self):
        """Returns the exit code."""
        self.press("q")
        while self.read():
            pass  # It can't end while the terminal's buffer is full.
        return self.close_terminal()

    def close_terminal(self):
        """Returns the exit code."""
        os.close(self.keyboard)
        return self.program.wait(timeout=30)

    def read(self):
        """Returns the program's next output, which is empty once it has ended."""
        if not select.select([self.keyboard], [], [], PATIENCE_SECONDS)[0]:
            self.program.kill()
            raise AssertionError("it stopped drawing")
        try:
            return os.read(self.keyboard, 4096)
        except OSError:
            return b""  # On Linux, this is how a read says that the program has closed the terminal.


def write_survey(path, title, items=()):
    with open(path, "w") as file:
        json.dump({"title": title, "items": list(items)}, file)


def title_in(path):
    with open(path) as file:
        return json.load(file)["title"]
