#!/usr/bin/env python3
"""Edits a survey that's reached through a symbolic link, in the built program, $PROGRAM. Only that
has the limits in package.stet, which decide where a link may lead."""
import fcntl
import json
import os
import pty
import struct
import subprocess
import termios


def rename_and_save_form(path):
    keyboard, terminal = pty.openpty()
    fcntl.ioctl(terminal, termios.TIOCSWINSZ, struct.pack("4H", 24, 80, 0, 0))
    program = subprocess.Popen([os.environ["PROGRAM"], path], stdin=terminal, stdout=terminal, cwd="desk")
    os.close(terminal)
    screen = b""
    try:
        while b"Outline" not in screen and (output := os.read(keyboard, 4096)):
            screen += output
        os.write(keyboard, b"e\x15Renamed\rsq")
        while os.read(keyboard, 4096):
            pass
    except OSError:
        pass  # On Linux, this is how a read says that the program has closed the terminal.
    assert program.wait() == 0, path


def write_survey(path):
    with open(path, "w") as file:
        json.dump({"title": "Travel", "items": []}, file)


def title_in(path):
    with open(path) as file:
        return json.load(file)["title"]


os.mkdir("desk")
os.mkdir("team")

write_survey("team/travel.json")
os.symlink("../team/travel.json", "desk/travel.json")
rename_and_save_form("travel.json")
assert title_in("team/travel.json") == "Renamed" and os.path.islink("desk/travel.json")
assert os.path.isfile("desk/travel.form.txt")
