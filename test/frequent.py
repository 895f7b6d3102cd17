#!/usr/bin/env python3
"""Times exhibitions that may swap works every day or every Monday, and have too few to fill their walls."""
import json
import os
import random
import subprocess
import time
from datetime import date, timedelta

WEEK = dict.fromkeys("tuesday wednesday thursday friday saturday sunday".split(), "10:00-17:00")
OPENS, SECONDS, DRAWN_MUSEUMS = date(2027, 3, 1), 30, 6
LIMITS = {"rest_days": 90, "longest_days": 180}


def museum(walls, works, allowance, limits, closes, period):
    ids = [f"D{n + 1}" for n in range(works)]
    offsets = range(period, (date.fromisoformat(closes) - OPENS).days + 1, period)
    return {
        "as_of": "2027-01-08", "galleries": [{"name": "Hall", "lux": 50, "hours": WEEK}],
        "works": [{"id": name, "title": "Study", "allowance": allowance, "window_months": 60, **limits} for name in ids],
        "exhibitions": [{"name": "Show", "from": str(OPENS), "to": closes,
                         "changeover_days": [str(OPENS + timedelta(offset)) for offset in offsets],
                         "positions": [{"name": f"Wall {n}", "gallery": "Hall", "choices": ids} for n in range(walls)]}],
    }


def random_museum(rng):
    walls, (closes, period) = rng.randint(8, 12), rng.choice([("2028-02-27", 1), ("2029-02-25", 3), ("2032-02-22", 7)])
    drawn = museum(walls, walls + rng.randrange(5), 0, {}, closes, period)
    for work in drawn["works"]:
        work |= {"allowance": period * rng.randrange(20_000, 150_000), "window_months": rng.choice([12, 36, 60]),
                 **rng.choice([{}, LIMITS, {"rest_days": rng.randrange(200)}, {"longest_days": rng.randint(1, 200)}])}
    for position in drawn["exhibitions"][0]["positions"]:
        position["choices"] = rng.sample(position["choices"], len(position["choices"]))
    refit = OPENS + timedelta(rng.randrange(300))
    drawn["galleries"][0]["exceptions"] = {str(refit + timedelta(n)): "closed" for n in range(rng.randrange(60))}
    return drawn


def empty_days(museum):
    with open("museum.json", "w") as file:
        json.dump(museum, file)

    started = time.monotonic()
    run = subprocess.run([os.environ["PROGRAM"], "museum.json"], capture_output=True, text=True, timeout=SECONDS)
    gaps = [line.split()[-3:-1] for line in run.stdout.splitlines() if line.endswith("EMPTY")]
    days = sum((date.fromisoformat(last) - date.fromisoformat(first)).days + 1 for first, last in gaps)
    print(f"{time.monotonic() - started:.1f} s, {days} empty wall-days")
    assert (run.returncode, run.stderr) == (int(days > 0), ""), run.stderr
    return days


# Each ends with the wall-days that a search of several minutes left empty.
for *shape, expected in [
    (10, 12, 150_000, LIMITS, "2028-02-27", 1, 630),
    (20, 40, 50_000, {}, "2028-02-27", 1, 560),
    (10, 12, 1_500_000, LIMITS, "2032-02-22", 7, 4676),
    (20, 25, 300_000, LIMITS, "2030-02-24", 7, 5383),
]:
    assert empty_days(museum(*shape)) <= 1.05 * expected

# Museums of that size have to be as quick with unlike works, walls and closures.
for seed in range(DRAWN_MUSEUMS):
    empty_days(random_museum(random.Random(seed)))
