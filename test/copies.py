#!/usr/bin/env python3
"""Closes the terminal on work that can't be saved, in the built program, $PROGRAM. Only that has the
limits in package.stet, which decide where a copy may go."""
import fcntl
import json
import os
import pty
import select
import struct
import subprocess
import termios


def wait_for(program, keyboard, text):
    screen = b""
    while text.encode() not in screen:
        if not select.select([keyboard], [], [], 20)[0]:
            program.kill()
            raise AssertionError(f"it didn't show {text}")
        screen += os.read(keyboard, 4096)


def type_and_close_terminal(path, title, awaited, once_open=lambda: None):
    keyboard, terminal = pty.openpty()
    fcntl.ioctl(terminal, termios.TIOCSWINSZ, struct.pack("4H", 24, 80, 0, 0))
    program = subprocess.Popen([os.environ["PROGRAM"], path], stdin=terminal, stdout=terminal, stderr=terminal,
                               cwd="desk")
    os.close(terminal)
    wait_for(program, keyboard, "Outline")
    once_open()
    os.write(keyboard, f"e\x15{title}\r".encode())
    wait_for(program, keyboard, awaited)
    os.close(keyboard)
    assert program.wait(timeout=30) != 0


def title_in(path):
    with open(path) as file:
        return json.load(file)["title"]


# The surveys are in a folder that doesn't exist, so they can't be saved.
os.mkdir("desk")
for stem in ["travel", ".hidden", "Größe 2"]:
    # The first terminal closes before the save is due, and the second after the copy is named.
    type_and_close_terminal(f"../missing/{stem}.json", "Early", "Done.")
    type_and_close_terminal(f"../missing/{stem}.json", "Late", "kept in")
    assert title_in(f"desk/{stem}.unsaved.json") == "Early", stem
    assert title_in(f"desk/{stem}.2.unsaved.json") == "Late", stem
assert len(os.listdir("desk")) == 6

# A link takes its name, and mustn't lead the copy anywhere else.
with open("other.json", "w") as file:
    json.dump({"title": "Other", "items": []}, file)
os.symlink("../other.json", "desk/planted.unsaved.json")
os.symlink("../new.json", "desk/planted.2.unsaved.json")
os.symlink("planted.3.unsaved.json", "desk/planted.3.unsaved.json")
type_and_close_terminal("../missing/planted.json", "Mine", "Changes not saved")
assert title_in("desk/planted.4.unsaved.json") == "Mine"
assert title_in("other.json") == "Other" and not os.path.exists("new.json")

# A named pipe that takes the survey's name is one more reason why it can't be saved.
type_and_close_terminal("piped.json", "Mine", "kept in", once_open=lambda: os.mkfifo("desk/piped.json"))
assert title_in("desk/piped.unsaved.json") == "Mine"
