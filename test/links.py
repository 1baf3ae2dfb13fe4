#!/usr/bin/env python3
"""Edits a survey that's reached through a symbolic link, in the built program, $PROGRAM. Only that
has the limits in package.stet, which decide where a link may lead."""
import fcntl
import json
import os
import pty
import struct
import subprocess
import termios


def rename_and_save_form(path):
    keyboard, terminal = pty.openpty()
    fcntl.ioctl(terminal, termios.TIOCSWINSZ, struct.pack("4H", 24, 80, 0, 0))
    program = subprocess.Popen([os.environ["PROGRAM"], path], stdin=terminal, stdout=terminal, cwd="desk")
    os.close(terminal)
    screen = b""
    try:
        while b"Outline" not in screen and (output := os.read(keyboard, 4096)):
            screen += output
        os.write(keyboard, b"e\x15Renamed\rsq")
        while os.read(keyboard, 4096):
            pass
    except OSError:
        pass  # On Linux, this is how a read says that the program has closed the terminal.
    assert program.wait() == 0, path


def write_survey(path):
    with open(path, "w") as file:
        json.dump({"title": "Travel", "items": []}, file)


def title_in(path):
    with open(path) as file:
        return json.load(file)["title"]


os.makedirs("desk/2027")
os.mkdir("team")
os.symlink("../team", "desk/shared")
os.symlink("../team/file.json", "desk/file.json")
os.symlink(os.path.abspath("team/nested.json"), "desk/2027/nested.json")
os.symlink("../team/new.json", "desk/new.json")

for path in ["file.json", "2027/nested.json", "shared/folder.json", "../team/direct.json", "new.json"]:
    name = os.path.basename(path)
    if name != "new.json":
        write_survey(f"team/{name}")
    rename_and_save_form(path)
    assert title_in(f"team/{name}") == "Renamed", path
    assert os.path.samefile(f"desk/{path}", f"team/{name}"), path
    assert os.path.isfile(f"desk/{name.removesuffix('.json')}.form.txt"), path

# The designer didn't name the form's file, so a link there mustn't lead the form onto another.
write_survey("team/other.json")
os.symlink("../team/other.json", "desk/planted.form.txt")
rename_and_save_form("planted.json")
assert title_in("team/other.json") == "Travel"
