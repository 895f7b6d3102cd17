#!/usr/bin/env python3
"""Times groups of 16 periods that have no full plan, and far too many arrangements to try each."""
from harness import EVERY_DAY, day, empty_days, gallery, museum_file, run_within, show, study, wall

PERIOD, PERIOD_LIGHT = 28, 28 * 7 * 50


def drawings(name, count, periods_of_light, **fields):
    return [study(f"{name}{n}", periods_of_light * PERIOD_LIGHT + n, 36, **fields) for n in range(count)]


def four_weekly(name, walls, periods, works):
    ids = [work["id"] for work in works]
    starts = [day(PERIOD * nth) for nth in periods]
    positions = [wall(f"{name} {n}", "Hall", ids) for n in range(walls)]
    return show(name, starts[0], day(PERIOD * periods.stop - 1), starts, positions)


def empty_periods(works, exhibitions, seconds=10):
    museum = museum_file([gallery("Hall", EVERY_DAY, "10:00-17:00")], works, exhibitions)
    return empty_days(run_within(seconds, museum)) / PERIOD


# The works have light for all but one of the periods, and it could be any.
for walls, count, periods_of_light in (1, 15, 1), (4, 15, 1), (16, 15, 1), (2, 5, 3), (1, 3, 5), (1, 1, 15):
    works = drawings("W", count, periods_of_light)
    assert empty_periods(works, [four_weekly("Long", walls, range(16 // walls), works)]) == 1

# Hundreds of works could each have any of the periods but the last.
works = drawings("W", 300, 16, loans=[{"gallery": "Hall", "from": day(15 * PERIOD), "to": day(15 * PERIOD)}])
assert empty_periods(works, [four_weekly("Long", 1, range(16), works)]) == 1

# One of hundreds is the only choice for two other walls at once.
works = drawings("W", 300, 7)
shows = [four_weekly("Long", 1, range(14), works), four_weekly("Short", 2, range(5, 6), works[-1:])]
assert empty_periods(works, shows) == 1

# A museum of 3,000 works is made up of such groups.
groups = [drawings(f"W{n}-", 15, 9, rest_days=730, longest_days=42) for n in range(200)]
shows = [four_weekly(f"Show {n}", 4, range(4), works) for n, works in enumerate(groups)]
assert empty_periods(sum(groups, []), shows, seconds=60) == 200
