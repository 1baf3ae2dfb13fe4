#!/usr/bin/env python3
"""Closes the terminal on work that can't be saved, in the built program, $PROGRAM. Only that has the
limits in package.stet, which decide where a copy may go."""
import fcntl
import json
import os
import pty
import struct
import subprocess
import termios


def type_and_close_terminal(path, title, awaited):
    keyboard, terminal = pty.openpty()
    fcntl.ioctl(terminal, termios.TIOCSWINSZ, struct.pack("4H", 24, 80, 0, 0))
    program = subprocess.Popen([os.environ["PROGRAM"], path], stdin=terminal, stdout=terminal, stderr=terminal,
                               cwd="desk")
    os.close(terminal)
    for keys, shown in [("", "Outline"), (f"e\x15{title}\r", awaited)]:
        os.write(keyboard, keys.encode())
        screen = b""
        while shown.encode() not in screen:
            screen += os.read(keyboard, 4096)
    os.close(keyboard)
    assert program.wait(timeout=30) != 0


def title_in(path):
    with open(path) as file:
        return json.load(file)["title"]


# The surveys are in a folder that doesn't exist, so they can't be saved.
os.mkdir("desk")
for stem in ["travel", ".hidden", "Größe 2"]:
    # The first terminal closes before the save is due, and the second after the copy is named.
    type_and_close_terminal(f"../missing/{stem}.json", "Early", "Done.")
    type_and_close_terminal(f"../missing/{stem}.json", "Late", "kept in")
    assert title_in(f"desk/{stem}.unsaved.json") == "Early", stem
    assert title_in(f"desk/{stem}.2.unsaved.json") == "Late", stem
assert len(os.listdir("desk")) == 6

# A link takes its name, and mustn't lead the copy anywhere else.
with open("other.json", "w") as file:
    json.dump({"title": "Other", "items": []}, file)
os.symlink("../other.json", "desk/planted.unsaved.json")
os.symlink("../new.json", "desk/planted.2.unsaved.json")
os.symlink("planted.3.unsaved.json", "desk/planted.3.unsaved.json")
type_and_close_terminal("../missing/planted.json", "Mine", "Changes not saved")
assert title_in("desk/planted.4.unsaved.json") == "Mine"
assert title_in("other.json") == "Other" and not os.path.exists("new.json")
