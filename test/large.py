#!/usr/bin/env python3
"""Opens a downtown of 300 buildings and 60 lots, and compares its garages with a separate solver's."""
import csv
import json
import random
import re
import signal
import time

from terminal import Program

BUILDINGS, LOTS = 300, 60
rng = random.Random(1)


def place():
    return rng.randrange(4000), rng.randrange(4000)


def reach_from(x, y):
    walks = [{"feet": abs(x - a) + abs(y - b), "is_allowed": rng.random() < 0.9} for a, b in places]
    return {"limit": rng.choice([900, 1200, 1500]), "walks": walks}


def building(number):
    use, most = rng.choice([("office", 80000), ("homes", 150), ("restaurant", 12000)])
    return {"name": f"B{number}", "use": use, "size": rng.randrange(most), "reach": reach_from(*place())}


def lot(number):
    reserved = [rng.randrange(20) if rng.random() < 0.01 else 0 for _ in range(BUILDINGS)]
    return {"name": f"L{number}", "spaces": sum(reserved) + rng.randrange(600), "reserved": reserved}


def pattern():
    return {"rate": rng.randrange(2, 6), "percents": [rng.randrange(101) for _ in range(24)]}


def unplaced(day, hour, garages):
    """Uses up each building's reserved spaces, and then finds augmenting paths depth first."""
    free = [lot["spaces"] + garage - sum(lot["reserved"]) for lot, garage in zip(lots, garages)]
    parked = [{} for _ in lots]

    def push(who, count, seen):
        for at in usable[who]:
            if free[at]:
                moved = min(count, free[at])
                free[at] -= moved
                parked[at][who] = parked[at].get(who, 0) + moved
                return moved
        for at in usable[who]:
            if at not in seen:
                seen.add(at)
                for other, cars in list(parked[at].items()):
                    if cars and (moved := push(other, min(count, cars), seen)):
                        parked[at][other] -= moved
                        parked[at][who] = parked[at].get(who, 0) + moved
                        return moved
        return 0

    total = 0
    for who, each in enumerate(buildings):
        rule = patterns[each["use"]][day]
        scale = 100 if each["use"] == "homes" else 100_000
        cars = -(-each["size"] * rule["rate"] * rule["percents"][hour] // scale)
        cars = max(cars - sum(lots[at]["reserved"][who] for at in usable[who]), 0)
        while cars and (moved := push(who, cars, set())):
            cars -= moved
        total += cars
    return total


places = [place() for _ in range(LOTS)]
buildings = [building(number) for number in range(BUILDINGS)]
lots = [lot(number) for number in range(LOTS)]
patterns = {use: {"weekday": pattern(), "weekend": pattern()} for use in ["office", "homes", "restaurant"]}
housing = [{"homes": 50, "reach": reach_from(x, y)} for x, y in places]
plan = {"district": {"buildings": buildings, "lots": lots}, "patterns": patterns, "housing": housing}
with open("large.json", "w") as file:
    json.dump(plan, file)

usable = [
    [at for at, walk in enumerate(reach["walks"]) if walk["is_allowed"] and walk["feet"] <= reach["limit"]]
    for reach in (each["reach"] for each in buildings)
]
times = [(day, hour) for day in ["weekday", "weekend"] for hour in range(24)]
before = [unplaced(*when, [0] * LOTS) for when in times]
garage = max(before)

program = Program("large.json")
for keys, text in [
    ("", f"at least {garage:,} spaces"),
    ("c", "Unplaced"),
    ("e\r", "Exported 14,400 rows to cars.csv."),
    ("w", "Feet to each lot"),
    ("r", "Spaces kept"),
    ("l\x1b[C98765\r", "98,765"),
    ("h", "If L0 becomes 50 homes"),
    (" ", "With housing on L0"),
]:
    started = time.monotonic()
    program.type(keys)
    program.wait_for(text)
    print(f"{time.monotonic() - started:.2f} s: {text}")

program.type("q")
assert program.finish() == 0

with open("cars.csv", newline="") as file:
    heading, *rows = csv.reader(file)
assert heading[7:] == [lot["name"] for lot in lots]
assert [row[:3] for row in rows] == [[day, f"{hour:02}:00", each["name"]] for day, hour in times for each in buildings]
for at, cars in enumerate(before):
    assert sum(int(row[5]) for row in rows[at * BUILDINGS : (at + 1) * BUILDINGS]) == cars
for at, row in enumerate(rows):
    assert [lot for lot, cell in enumerate(row[7:]) if cell] == usable[at % BUILDINGS]
    assert sum(int(cell) for cell in row[7:] if cell) == int(row[4]) == int(row[3]) - int(row[5])

# An edit that can't be saved is in a copy, even if the terminal closes with much work in hand.
for number, end in [(1, "quit"), (2, "close")]:
    program = Program("large.json")
    program.wait_for("at least")
    with open("large.json", "a") as file:
        file.write("\n")
    program.type(f"l\x1b[C5432{number}\rh")
    program.wait_for("If L0 stays parking")
    if end == "quit":
        program.type("q")
        assert program.finish() == 1 and b'"spaces"' not in program.output
        assert b'"large.json.unsaved-1"' in program.output
    else:
        program.type("l" + "+-" * 20)
        time.sleep(1)
        assert program.close_terminal() == -signal.SIGHUP
    for name, spaces in [("large.json", 98765), (f"large.json.unsaved-{number}", 54320 + number)]:
        with open(name) as file:
            assert json.load(file)["district"]["lots"][0]["spaces"] == spaces

# The proposal is for the plan as it was before those keys.
with open("garages.json", "w") as file:
    json.dump(plan, file)

program = Program("garages.json")
program.wait_for("at least")
program.type("g?")
program.wait_for("close this help")
before_help, title, _ = program.output.partition(b"Keys")
assert title and b"sites" not in before_help, "the key should be answered before the proposal is ready"

started = time.monotonic()
program.type("?")
program.read_until(lambda: re.match(r"Add .*(parks|:00)\.", program.screen().splitlines()[22]))
print(f"{time.monotonic() - started:.2f} s: the proposal")
sentence = program.screen().splitlines()[22]
program.type("aq")
assert program.finish() == 0

with open("garages.json") as file:
    garages = [lot["garage"] for lot in json.load(file)["district"]["lots"]]
sites = [at for at, spaces in enumerate(garages) if spaces]
least = {when: unplaced(*when, [500] * LOTS) for when, cars in zip(times, before) if cars}
assert sentence.startswith(f"Add {sum(garages):,} spaces on {len(sites)} sites")
assert all(unplaced(*when, garages) == cars for when, cars in least.items())

# The worst hours come first, since they're the likeliest to miss a space.
worst_first = sorted(least, key=lambda when: -before[times.index(when)])
for site in sites:
    smaller = [spaces - (at == site) for at, spaces in enumerate(garages)]
    assert any(unplaced(*when, smaller) > least[when] for when in worst_first)
