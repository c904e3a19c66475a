"""A downtown of 300 buildings and 60 lots, and a separate solver for it, for the large_*.py scripts."""
import json
import random

BUILDINGS, LOTS = 300, 60
rng = random.Random(1)


def place():
    return rng.randrange(4000), rng.randrange(4000)


def reach_from(x, y):
    walks = [{"feet": abs(x - a) + abs(y - b), "is_allowed": rng.random() < 0.9} for a, b in places]
    return {"limit": rng.choice([900, 1200, 1500]), "walks": walks}


def building(number):
    use, most = rng.choice([("office", 80000), ("homes", 150), ("restaurant", 12000)])
    return {"name": f"B{number}", "use": use, "size": rng.randrange(most), "reach": reach_from(*place())}


def lot(number):
    reserved = [rng.randrange(20) if rng.random() < 0.01 else 0 for _ in range(BUILDINGS)]
    return {"name": f"L{number}", "spaces": sum(reserved) + rng.randrange(600), "reserved": reserved}


def pattern():
    return {"rate": rng.randrange(2, 6), "percents": [rng.randrange(101) for _ in range(24)]}


def unplaced(day, hour, garages=(0,) * LOTS):
    """Uses up each building's reserved spaces, and then finds augmenting paths depth first."""
    free = [lot["spaces"] + garage - sum(lot["reserved"]) for lot, garage in zip(lots, garages)]
    parked = [{} for _ in lots]

    def push(who, count, seen):
        for at in usable[who]:
            if free[at]:
                moved = min(count, free[at])
                free[at] -= moved
                parked[at][who] = parked[at].get(who, 0) + moved
                return moved
        for at in usable[who]:
            if at not in seen:
                seen.add(at)
                for other, cars in list(parked[at].items()):
                    if cars and (moved := push(other, min(count, cars), seen)):
                        parked[at][other] -= moved
                        parked[at][who] = parked[at].get(who, 0) + moved
                        return moved
        return 0

    total = 0
    for who, each in enumerate(buildings):
        rule = patterns[each["use"]][day]
        scale = 100 if each["use"] == "homes" else 100_000
        cars = -(-each["size"] * rule["rate"] * rule["percents"][hour] // scale)
        cars = max(cars - sum(lots[at]["reserved"][who] for at in usable[who]), 0)
        while cars and (moved := push(who, cars, set())):
            cars -= moved
        total += cars
    return total


def save(name):
    with open(name, "w") as file:
        json.dump(plan, file)


def load(name):
    with open(name) as file:
        return json.load(file)


places = [place() for _ in range(LOTS)]
buildings = [building(number) for number in range(BUILDINGS)]
lots = [lot(number) for number in range(LOTS)]
patterns = {use: {"weekday": pattern(), "weekend": pattern()} for use in ["office", "homes", "restaurant"]}
housing = [{"homes": 50, "reach": reach_from(x, y)} for x, y in places]
plan = {"district": {"buildings": buildings, "lots": lots}, "patterns": patterns, "housing": housing}

usable = [
    [at for at, walk in enumerate(reach["walks"]) if walk["is_allowed"] and walk["feet"] <= reach["limit"]]
    for reach in (each["reach"] for each in buildings)
]
times = [(day, hour) for day in ["weekday", "weekend"] for hour in range(24)]
