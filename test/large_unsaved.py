#!/usr/bin/env python3
"""Checks that a large downtown's unsaved edit is in a copy, even if the terminal closes with much work in hand."""
import signal
import time

import downtown
from terminal import RIGHT, Program


def first_lots_spaces(name):
    return downtown.load(name)["district"]["lots"][0]["spaces"]


def with_unsaved_edit(spaces):
    program = Program("unsaved.json")
    program.wait_for("at least")
    with open("unsaved.json", "a") as file:
        file.write("\n")
    program.type(f"l{RIGHT}{spaces}\rh")
    program.wait_for("If L0 stays parking")
    return program


downtown.lots[0]["spaces"] = 98765
downtown.housing[0]["is_built"] = True
downtown.save("unsaved.json")

program = with_unsaved_edit(54321)
program.type("q")
assert program.finish() == 1 and b'"spaces"' not in program.output
assert b'"unsaved.json.unsaved-1"' in program.output
assert first_lots_spaces("unsaved.json") == 98765 and first_lots_spaces("unsaved.json.unsaved-1") == 54321

program = with_unsaved_edit(54322)
program.type("l" + "+-" * 20)
time.sleep(1)
assert program.close_terminal() == -signal.SIGHUP
assert first_lots_spaces("unsaved.json") == 98765 and first_lots_spaces("unsaved.json.unsaved-2") == 54322
