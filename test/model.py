#!/usr/bin/env python3
"""Runs the built program on random museums, and checks what it prints against NOTES.md's rules.

The model adds up light a day at a time, and shares no code with the program."""
import json
import os
import random
import re
import subprocess
from datetime import date, timedelta
from functools import cache
from itertools import count, takewhile

WEEKDAYS = "monday tuesday wednesday thursday friday saturday sunday".split()
AS_OF = date(2027, 12, 20)  # The plans cross a new year and a leap day.
TRIAL_DAYS = 12


def day(offset):
    return str(AS_OF + timedelta(offset))


def random_museum(rng):
    def hours():
        return rng.choice(["closed", "10:00-17:00", "09:30-17:10", "00:00-24:00"])

    def place():
        return {"gallery": rng.choice("GH"), **rng.choice([{}, {}, {"lux": rng.randrange(80)}])}

    galleries = [
        {"name": name, "lux": rng.randrange(20, 60), "hours": {weekday: hours() for weekday in WEEKDAYS},
         "exceptions": {day(rng.randrange(-50, 150)): hours() for _ in range(8)}}
        for name in "GH"
    ]

    works = []
    for number in range(5):
        starts = rng.sample(range(-90, 150, 20), rng.randrange(4))
        showings = [{"from": day(start), "to": day(start + rng.randrange(20)), **place()} for start in starts]
        works.append({
            "id": f"W{number}", "title": "Study", "allowance": rng.randrange(30_000),
            "window_months": rng.randint(1, 4),
            "history": [showing for showing in showings if showing["from"] < day(0)],
            "loans": [showing for showing in showings if showing["from"] >= day(0)],
        })

    exhibitions = []
    for name in "AB":
        start, length = rng.randrange(60), rng.randrange(2, 90)
        exhibitions.append({
            "name": name, "from": day(start), "to": day(start + length),
            "changeover_days": [day(start + rng.randint(0, length)) for _ in range(rng.randrange(4))],
            "positions": [
                {"name": f"{name}{number}", "choices": [w["id"] for w in rng.sample(works, 3)], **place()}
                for number in range(rng.randint(1, 2))
            ],
        })

    return {"as_of": day(0), "galleries": galleries, "works": works, "exhibitions": exhibitions}


def days_from(first):
    return (first + timedelta(offset) for offset in count())


def days_between(first, last):
    return list(takewhile(lambda each: str(each) <= last, days_from(date.fromisoformat(first))))


@cache
def window(start, months):
    """The days before the same date `months` later, whether or not there is such a date."""
    limit = (start.year * 12 + start.month + months, start.day)
    return list(takewhile(lambda each: (each.year * 12 + each.month, each.day) < limit, days_from(start)))


def light(museum, place, days):
    """Returns the lux-hours on each day."""
    gallery = next(each for each in museum["galleries"] if each["name"] == place["gallery"])
    result = {}
    for each in days:
        hours = gallery["exceptions"].get(str(each), gallery["hours"][WEEKDAYS[each.weekday()]])
        h1, m1, h2, m2 = map(int, re.findall(r"\d+", hours) or [0] * 4)
        result[each] = (place.get("lux", gallery["lux"]) * ((h2 - h1) * 60 + m2 - m1) + 59) // 60
    return result


def fits(work, so_far, extra):
    if so_far.keys() & extra.keys():
        return False
    both, first, last = so_far | extra, min(extra), max(extra)
    for back in count():
        days = window(last - timedelta(back), work["window_months"])
        if days[-1] < first:
            return True
        if sum(both.get(each, 0) for each in days) > work["allowance"]:
            return False


def check(museum, output, exit_code):
    rows = [re.split(r"  +", line.strip()) for line in output.splitlines()]
    works = {work["id"]: work for work in museum["works"]}
    exposure = {name: {} for name in works}
    for name, work in works.items():
        for showing in work["history"] + work["loans"]:
            exposure[name] |= light(museum, showing, days_between(showing["from"], showing["to"]))

    passed_over, has_gap = [], False
    for exhibition in museum["exhibitions"]:
        starts = {exhibition["from"], *exhibition["changeover_days"]}
        for position in exhibition["positions"]:
            covered = []
            for _, first, last, label, *figures in (r for r in rows if r[0].endswith(f", {position['name']}")
                                                    and len(r) > 3):
                assert first in starts, "a swap isn't on a changeover day"
                days, name = days_between(first, last), label.split()[0]
                covered += days
                if name == "EMPTY":
                    has_gap, higher = True, position["choices"]
                else:
                    higher = position["choices"][:position["choices"].index(name)]
                    extra = light(museum, position, days)
                    assert fits(works[name], exposure[name], extra), f"{name} can't hang from {first}"
                    assert figures == [str(sum(map(bool, extra.values()))), f"{sum(extra.values()):,}"]
                    exposure[name] |= extra

                cuts = [at for at, each in enumerate(days) if str(each) in starts] + [len(days)]
                for start, end in zip(cuts, cuts[1:]):
                    passed_over += [(other, light(museum, position, days[start:end])) for other in higher]
            assert covered == days_between(exhibition["from"], exhibition["to"])

    assert exit_code == int(has_gap)
    for name, extra in passed_over:
        assert not fits(works[name], exposure[name], extra), f"{name} was free from {min(extra)}"

    for name, work in works.items():
        row = next(row for row in rows if row[0] == f"{name} Study")
        assert (row[1] == "resting") == (AS_OF not in exposure[name])
        check_available(museum, work, exposure[name], AS_OF, row[2])
        last = max(exposure[name], default=date.min)
        assert row[3:4] == ([str(last)] if last >= AS_OF else [])
        if last >= AS_OF:
            check_available(museum, work, exposure[name], last + timedelta(1), row[4])


def check_available(museum, work, so_far, first, printed):
    starts = days_between(str(first), printed.removeprefix("not by "))
    for start in starts:
        trial = light(museum, {"gallery": "G"}, [start + timedelta(n) for n in range(TRIAL_DAYS)])
        assert fits(work, so_far, trial) == (str(start) == printed), f"{work['id']} on {start}"
    assert starts


def main():
    for seed in range(60):
        museum = random_museum(random.Random(seed))
        with open("museum.json", "w") as file:
            json.dump(museum, file)
        command = [os.environ["PROGRAM"], "museum.json", "--days", str(TRIAL_DAYS)]
        run = subprocess.run(command, capture_output=True, text=True)
        try:
            check(museum, run.stdout, run.returncode)
        except Exception:
            print(f"seed {seed}\n{run.stdout}{run.stderr}")
            raise


if __name__ == "__main__":
    main()
