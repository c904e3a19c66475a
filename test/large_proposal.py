#!/usr/bin/env python3
"""Adds a large downtown's proposal, and has a separate solver check that it's enough and has no space to spare."""
import re
import time

import downtown
from downtown import LOTS, times, unplaced
from terminal import Program

downtown.save("proposal.json")
program = Program("proposal.json")
program.wait_for("at least")
program.type("g?")
program.wait_for("close this help")
before_help, title, _ = program.output.partition(b"Keys")
assert title and b"sites" not in before_help, "the key should be answered before the proposal is ready"

started = time.monotonic()
program.type("?")
program.read_until(lambda: re.match(r"Add .*(parks|:00)\.", program.screen().splitlines()[22]))
print(f"{time.monotonic() - started:.2f} s: the proposal")
sentence = program.screen().splitlines()[22]
program.type("aq")
assert program.finish() == 0

garages = [lot["garage"] for lot in downtown.load("proposal.json")["district"]["lots"]]
sites = [at for at, spaces in enumerate(garages) if spaces]
before = {when: unplaced(*when) for when in times}
least = {when: unplaced(*when, [500] * LOTS) for when in times if before[when]}
assert sentence.startswith(f"Add {sum(garages):,} spaces on {len(sites)} sites")
assert all(unplaced(*when, garages) == cars for when, cars in least.items())

# The worst hours come first, since they're the likeliest to miss a space.
worst_first = sorted(least, key=lambda when: -before[when])
for site in sites:
    smaller = [spaces - (at == site) for at, spaces in enumerate(garages)]
    assert any(unplaced(*when, smaller) > least[when] for when in worst_first)
