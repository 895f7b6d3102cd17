#!/usr/bin/env python3
"""Plans three years for a large print room, with more positions than its favorite works can fill."""
import copy
import random
import re

from harness import ALL_BUT_MONDAY, day, empty_days, gallery, museum_file, run_within, show, study, wall

WORKS, EXHIBITIONS, POSITIONS = 3000, 12, 80
rng = random.Random(1)


def showings(starts, count):
    return [
        {"gallery": f"Room {rng.randrange(4)}", "from": day(start), "to": day(start + rng.randrange(30, 100))}
        for start in rng.sample(starts, count)
    ]


museum = museum_file(
    [gallery(f"Room {n}", ALL_BUT_MONDAY, "10:00-17:30", closed=[f"{year}-12-25" for year in range(2000, 2040)])
     for n in range(4)],
    [study(f"W{n}", rng.randrange(50_000, 150_000), rng.choice([36, 60, 120]),
           history=showings(range(-7300, -100, 120), 6), loans=showings(range(0, 1100, 120), rng.randrange(2)))
     for n in range(WORKS)],
    [show(f"Show {n}", day(n // 4 * 365), day(n // 4 * 365 + 359),
          [day(n // 4 * 365 + 60 * k + n % 4) for k in range(1, 6)],
          [wall(f"Wall {k}", f"Room {n % 4}", [f"W{w}" for w in rng.sample(range(WORKS // 2), 8)])
           for k in range(POSITIONS)])
     for n in range(EXHIBITIONS)],
)


def plan_museum(museum, seconds=120):
    """Returns the printed plan, which has to have gaps, and all that follows it."""
    printed = run_within(seconds, museum)
    assert empty_days(printed) > 0
    return printed.split("\nAvailability")


def warned_of(text):
    return set(re.findall(r"\n  (W\d+) gets ", text))


def planned_works(museum, plan):
    """Yields each position, with the id or None that the plan has for each period's first day."""
    for exhibition, printed in zip(museum["exhibitions"], plan.split("\nShow ")[1:], strict=True):
        for position in exhibition["positions"]:
            stays = re.findall(rf", {position['name']} +([-\d]+)  ([-\d]+)  (\w+)", printed)
            yield position, {first: None if name == "EMPTY" else name
                             for first in [exhibition["from"], *exhibition["changeover_days"]]
                             for start, end, name in stays if start <= first <= end}


# With all three limits on every work, it still has to take under a minute.
limited = copy.deepcopy(museum)
for work in limited["works"]:
    work["rest_days"] = rng.choice([30, 90, 180, 365, rng.randrange(3661)])
    work["longest_days"] = rng.choice([61, 120, 180, 365, rng.randint(1, 3660)])
    for loan in work["loans"]:
        loan["travel_days"] = rng.choice([3, 14, rng.randrange(367)])

plan, _ = plan_museum(limited, seconds=60)
assert all(reason in plan for reason in ["travels for", "of rest", "would be on show", "would interrupt"])

# A third of that plan is announced, so it can be kept, and has to be.
for position, works in planned_works(limited, plan):
    position["announced"] = {first: name for first, name in works.items() if name and rng.random() < 1 / 3}

plan, _ = plan_museum(limited, seconds=60)
assert all(position["announced"].items() <= works.items() for position, works in planned_works(limited, plan))

plan, availability = plan_museum(museum)
assert all(f"\n  W{n} Study " in availability for n in range(WORKS))
assert all(plan.count(f"\n  Room {n % 4}, Wall {POSITIONS - 1}  {day(n // 4 * 365)}") == 1 for n in range(EXHIBITIONS))

# Follow that plan for two years and a bit, and then replan. It mustn't have overexposed any work.
museum["as_of"] = day(800)
for position, works in planned_works(museum, plan):
    position["hung"] = {first: name for first, name in works.items() if first < museum["as_of"]}

_, later = plan_museum(museum)
assert warned_of(later) <= warned_of(availability)
