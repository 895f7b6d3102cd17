#!/usr/bin/env python3
"""Times exhibitions that may swap works every day or every Monday, and have too few to fill their walls."""
import random
from datetime import date, timedelta

from harness import ALL_BUT_MONDAY, day, empty_days, gallery, museum_file, run_within, show, study, wall

OPENS, SECONDS, DRAWN_MUSEUMS = date(2027, 3, 1), 30, 6
LIMITS = {"rest_days": 90, "longest_days": 180}


def museum(walls, works, allowance, limits, closes, period):
    ids = [f"D{n + 1}" for n in range(works)]
    offsets = range(period, (date.fromisoformat(closes) - OPENS).days + 1, period)
    positions = [wall(f"Wall {n}", "Hall", ids) for n in range(walls)]
    return museum_file([gallery("Hall", ALL_BUT_MONDAY, "10:00-17:00")],
                       [study(name, allowance, 60, **limits) for name in ids],
                       [show("Show", str(OPENS), closes, [day(offset, OPENS) for offset in offsets], positions)],
                       as_of="2027-01-08")


def random_museum(rng):
    walls, (closes, period) = rng.randint(8, 12), rng.choice([("2028-02-27", 1), ("2029-02-25", 3), ("2032-02-22", 7)])
    drawn = museum(walls, walls + rng.randrange(5), 0, {}, closes, period)
    for work in drawn["works"]:
        work |= {"allowance": period * rng.randrange(20_000, 150_000), "window_months": rng.choice([12, 36, 60]),
                 **rng.choice([{}, LIMITS, {"rest_days": rng.randrange(200)}, {"longest_days": rng.randint(1, 200)}])}
    for position in drawn["exhibitions"][0]["positions"]:
        position["choices"] = rng.sample(position["choices"], len(position["choices"]))
    refit = OPENS + timedelta(rng.randrange(300))
    drawn["galleries"][0]["exceptions"] = {day(n, refit): "closed" for n in range(rng.randrange(60))}
    return drawn


# Each ends with the wall-days that a search of several minutes left empty.
for *shape, expected in [
    (10, 12, 150_000, LIMITS, "2028-02-27", 1, 630),
    (20, 40, 50_000, {}, "2028-02-27", 1, 560),
    (10, 12, 1_500_000, LIMITS, "2032-02-22", 7, 4676),
    (20, 25, 300_000, LIMITS, "2030-02-24", 7, 5383),
]:
    assert empty_days(run_within(SECONDS, museum(*shape))) <= 1.05 * expected

# Museums of that size have to be as quick with unlike works, walls and closures.
for seed in range(DRAWN_MUSEUMS):
    run_within(SECONDS, random_museum(random.Random(seed)))
