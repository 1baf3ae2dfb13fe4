#!/usr/bin/env python3
"""Edits a survey that's reached through a symbolic link, in the built program, $PROGRAM. Only that
has the limits in package.stet, which decide where a link may lead."""
import os

from terminal import CLEAR_FIELD, Run, title_in, write_survey


def rename_and_save_form(path):
    run = Run(path, folder="desk")
    run.press(f"e{CLEAR_FIELD}Renamed\rs")
    assert run.quit() == 0, path


os.makedirs("desk/2027")
os.mkdir("team")
os.symlink("../team", "desk/shared")
os.symlink("../team/file.json", "desk/file.json")
os.symlink(os.path.abspath("team/nested.json"), "desk/2027/nested.json")
os.symlink("../team/new.json", "desk/new.json")

for path in ["file.json", "2027/nested.json", "shared/folder.json", "../team/direct.json", "new.json"]:
    name = os.path.basename(path)
    if name != "new.json":
        write_survey(f"team/{name}", "Travel")
    rename_and_save_form(path)
    assert title_in(f"team/{name}") == "Renamed", path
    assert os.path.samefile(f"desk/{path}", f"team/{name}"), path
    assert os.path.isfile(f"desk/{name.removesuffix('.json')}.form.txt"), path

# The designer didn't name the form's file, so a link there mustn't lead the form onto another.
write_survey("team/other.json", "Travel")
os.symlink("../team/other.json", "desk/planted.form.txt")
rename_and_save_form("planted.json")
assert title_in("team/other.json") == "Travel"
