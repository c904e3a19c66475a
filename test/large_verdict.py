#!/usr/bin/env python3
"""Compares a large downtown's verdict with a separate solver's, and then visits its screens and edits it."""
import downtown
from terminal import RIGHT, Program

shortage = max(downtown.unplaced(*when) for when in downtown.times)
downtown.save("verdict.json")

program = Program("verdict.json")
program.timed("", f"at least {shortage:,} spaces")
program.timed("c", "Unplaced")
program.timed("w", "Feet to each lot")
program.timed("r", "Spaces kept")
program.timed(f"l{RIGHT}98765\r", "98,765")
program.timed("h", "If L0 becomes 50 homes")
program.timed(" ", "With housing on L0")
program.type("q")
assert program.finish() == 0

saved = downtown.load("verdict.json")
assert saved["district"]["lots"][0]["spaces"] == 98765 and saved["housing"][0]["is_built"]
