#!/usr/bin/env python3
"""Ends the built program, $PROGRAM, with its plan unsaved, beside names that only a real disk can try."""
import json
import os
import pathlib

from terminal import RIGHT, Program


def leave_copy(name, copy):
    program = Program(name)
    program.wait_for("garage")
    pathlib.Path(name).write_text("someone's work")
    program.type(f"l{RIGHT}333\rq")
    assert program.finish() == 1
    assert f'"{copy}"'.encode() in program.output, program.output[-300:]
    assert json.loads(pathlib.Path(copy).read_text())["district"]["lots"][0]["spaces"] == 333
    assert pathlib.Path(name).read_text() == "someone's work"


os.makedirs("unsaved/study")
os.chdir("unsaved/study")

os.mkdir("town.json.unsaved-1")
os.mkfifo("town.json.unsaved-2")
os.symlink("../nothing", "town.json.unsaved-3")
os.symlink("/dev/null", "town.json.unsaved-4")
os.symlink("town.json.unsaved-5", "town.json.unsaved-5")
leave_copy("town.json", "town.json.unsaved-6")
assert not os.path.exists("../nothing")

os.symlink("..", "up")
os.symlink("../linked.json", "link.json")
for name in ["../above.json", os.path.abspath("absolute.json"), "up/x.json", "link.json", "Café study"]:
    leave_copy(name, f"{name}.unsaved-1")
