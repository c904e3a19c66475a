#!/usr/bin/env python3
"""Exports a large downtown, and compares each hour's unplaced cars with a separate solver's."""
import csv

import downtown
from downtown import BUILDINGS, buildings, lots, times, usable
from terminal import Program

downtown.save("export.json")
program = Program("export.json")
program.wait_for("at least")
program.timed("ce\r", "Exported 14,400 rows to cars.csv.")
program.type("q")
assert program.finish() == 0

with open("cars.csv", newline="") as file:
    heading, *rows = csv.reader(file)
assert heading[7:] == [lot["name"] for lot in lots]
assert [row[:3] for row in rows] == [[day, f"{hour:02}:00", each["name"]] for day, hour in times for each in buildings]
for at, when in enumerate(times):
    assert sum(int(row[5]) for row in rows[at * BUILDINGS : (at + 1) * BUILDINGS]) == downtown.unplaced(*when)
for at, row in enumerate(rows):
    assert [lot for lot, cell in enumerate(row[7:]) if cell] == usable[at % BUILDINGS]
    assert sum(int(cell) for cell in row[7:] if cell) == int(row[4]) == int(row[3]) - int(row[5])
