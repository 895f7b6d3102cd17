#!/usr/bin/env python3
"""Times groups of 16 periods that have no full plan, and far too many arrangements to try each."""
import json
import os
import subprocess
import time
from datetime import date, timedelta

WEEK = dict.fromkeys("monday tuesday wednesday thursday friday saturday sunday".split(), "10:00-17:00")
PERIOD, PERIOD_LIGHT = 28, 28 * 7 * 50


def day(offset):
    return str(date(2027, 1, 7) + timedelta(offset))


def drawings(name, count, periods_of_light, **fields):
    return [{"id": f"{name}{n}", "title": "Study", "allowance": periods_of_light * PERIOD_LIGHT + n,
             "window_months": 36, **fields} for n in range(count)]


def show(name, walls, periods, works):
    return {"name": name, "from": day(PERIOD * periods[0]), "to": day(PERIOD * periods.stop - 1),
            "changeover_days": [day(PERIOD * nth) for nth in periods],
            "positions": [{"name": f"{name} {n}", "gallery": "Hall", "choices": [work["id"] for work in works]}
                          for n in range(walls)]}


def empty_periods(works, exhibitions, seconds=10):
    with open("museum.json", "w") as file:
        json.dump({"as_of": day(0), "galleries": [{"name": "Hall", "lux": 50, "hours": WEEK}],
                   "works": works, "exhibitions": exhibitions}, file)

    started = time.monotonic()
    run = subprocess.run([os.environ["PROGRAM"], "museum.json"], capture_output=True, text=True, timeout=seconds)
    print(f"{time.monotonic() - started:.1f} s")
    assert (run.returncode, run.stderr) == (1, ""), run.stderr
    gaps = [line.split()[-3:-1] for line in run.stdout.splitlines() if line.endswith("EMPTY")]
    return sum((date.fromisoformat(last) - date.fromisoformat(first)).days + 1 for first, last in gaps) / PERIOD


# The works have light for all but one of the periods, and it could be any.
for walls, count, periods_of_light in (1, 15, 1), (4, 15, 1), (16, 15, 1), (2, 5, 3), (1, 3, 5), (1, 1, 15):
    works = drawings("W", count, periods_of_light)
    assert empty_periods(works, [show("Long", walls, range(16 // walls), works)]) == 1

# Hundreds of works could each have any of the periods but the last.
works = drawings("W", 300, 16, loans=[{"gallery": "Hall", "from": day(15 * PERIOD), "to": day(15 * PERIOD)}])
assert empty_periods(works, [show("Long", 1, range(16), works)]) == 1

# One of hundreds is the only choice for two other walls at once.
works = drawings("W", 300, 7)
assert empty_periods(works, [show("Long", 1, range(14), works), show("Short", 2, range(5, 6), works[-1:])]) == 1

# A museum of 3,000 works is made up of such groups.
groups = [drawings(f"W{n}-", 15, 9, rest_days=730, longest_days=42) for n in range(200)]
shows = [show(f"Show {n}", 4, range(4), works) for n, works in enumerate(groups)]
assert empty_periods(sum(groups, []), shows, seconds=60) == 200
