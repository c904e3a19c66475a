#!/usr/bin/env python3
"""Exports from the built program, $PROGRAM, to names that only a real disk can try."""
import os
import pathlib

from terminal import CLEAR, ESCAPE, Program


def export(name, answer):
    program = Program()
    program.wait_for("garage")
    program.type(f"e{CLEAR}{name}\r")
    program.wait_for(answer)
    program.type(f"{ESCAPE}q")
    assert program.finish() == 0


os.makedirs("exports/study")
os.chdir("exports/study")

# A name may lead out of the folder that the program was started in.
os.symlink("../linked.csv", "link.csv")
for name in ["../above.csv", os.path.abspath("../absolute.csv"), "link.csv", "Café study.csv"]:
    export(name, "Exported 336 rows")
    assert pathlib.Path(name).read_bytes().count(b"\n") == 337
assert os.path.islink("link.csv")

os.mkfifo("pipe")
os.symlink("parking.json", "plan.csv")
before = sorted(os.listdir())
for name in ["pipe", "/dev/stdout", "/dev/zero", ".", "x" * 300, "plan.csv", os.path.abspath("parking.json")]:
    export(name, "Not exported:")
    assert sorted(os.listdir()) == before
