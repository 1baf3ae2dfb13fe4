#!/usr/bin/env python3
"""Closes the terminal on work that can't be saved, in the built program, $PROGRAM. Only that has the
limits in package.stet, which decide where a copy may go."""
import os

from terminal import CLEAR_FIELD, Run, title_in, write_survey


def type_and_close_terminal(path, title, awaited, once_open=lambda: None):
    run = Run(path, folder="desk")
    once_open()
    run.press(f"e{CLEAR_FIELD}{title}\r")
    run.wait_for(awaited)
    assert run.close_terminal() != 0


# The surveys are in a folder that doesn't exist, so they can't be saved.
os.mkdir("desk")
for stem in ["travel", ".hidden", "Größe 2"]:
    # The first terminal closes before the save is due, and the second after the copy is named.
    type_and_close_terminal(f"../missing/{stem}.json", "Early", "Done.")
    type_and_close_terminal(f"../missing/{stem}.json", "Late", "kept in")
    assert title_in(f"desk/{stem}.unsaved.json") == "Early", stem
    assert title_in(f"desk/{stem}.2.unsaved.json") == "Late", stem
assert len(os.listdir("desk")) == 6

# A link takes its name, and mustn't lead the copy anywhere else.
write_survey("other.json", "Other")
os.symlink("../other.json", "desk/planted.unsaved.json")
os.symlink("../new.json", "desk/planted.2.unsaved.json")
os.symlink("planted.3.unsaved.json", "desk/planted.3.unsaved.json")
type_and_close_terminal("../missing/planted.json", "Mine", "Changes not saved")
assert title_in("desk/planted.4.unsaved.json") == "Mine"
assert title_in("other.json") == "Other" and not os.path.exists("new.json")

# A named pipe that takes the survey's name is one more reason why it can't be saved.
type_and_close_terminal("piped.json", "Mine", "kept in", once_open=lambda: os.mkfifo("desk/piped.json"))
assert title_in("desk/piped.unsaved.json") == "Mine"
