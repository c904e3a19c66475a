#!/usr/bin/env python3
"""Types into the built program, $PROGRAM, on a pseudo-terminal, and checks what it draws and saves."""
import json
import signal

from terminal import END, RIGHT, Program

# Eleven more spaces at the Wharf end the sample's shortage.
program = Program()
program.wait_for("at least 11 spaces")
program.type(f"l{END}{RIGHT}91\r")
program.wait_for("No garage is needed")
program.type("q")
assert program.finish() == 0
with open("parking.json") as file:
    assert json.load(file)["district"]["lots"][3]["spaces"] == 91

program = Program()
program.wait_for("No garage is needed")
program.process.send_signal(signal.SIGTERM)
assert program.finish() == -signal.SIGTERM
