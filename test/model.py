#!/usr/bin/env python3
"""Runs the built program on random museums, and checks what it prints against the rules in README.md and NOTES.md.

The model reads which work hangs where, checks that, and works out every other line for itself. It
goes through every day and every window, and shares no code with the program. Days are ordinals."""
import json
import os
import random
import re
import subprocess
from bisect import bisect_left
from collections import Counter
from concurrent.futures import ProcessPoolExecutor
from copy import copy, deepcopy
from datetime import date
from functools import cache, partial
from itertools import accumulate, groupby, pairwise, takewhile
from math import inf

MUSEUMS = 150  # There are this many without rest, longest showings or travel, and as many with them.
TIGHT_MUSEUMS = 400
DARK_MUSEUMS = 200
ANNOUNCE_EVERY = 2  # One museum in this many is planned again, with announcements.
LARGEST_GROUP = 16
WEEKDAYS = "monday tuesday wednesday thursday friday saturday sunday".split()

# The plans cross month ends, a new year, a leap day, and a February of 2100 that has none.
AS_OF_DATES = ["2027-12-20", "2027-01-31", "2028-02-29", "2099-12-31"]

# Each of these has to be printed for several museums, or the check of it would mean little.
RARE_LINES = [
    "aren't planned", "EMPTY", r"take down \w+, hang", r"take down \w+\n", "  hang W", "is on loan to",
    "is on display in", "hangs at", "would get", "  on loan to", "  on display in", "hanging as planned",
    "not by", "Warning: over", "travels for", "needs 1 day of rest", "days of rest", "would be on show",
    "would interrupt", "travelling", r"not by \S+ \(", r"\(1 day\)",
    r"\n  W\d travels for", r"\n  W\d needs", r"\n  W\d would be on show",
]
REFUSALS = [" is on ", " hangs at ", " would get ", " needs ", " would be on show "]


def iso(day):
    return date.fromordinal(day).isoformat()


def ordinal(text):
    return date.fromisoformat(text).toordinal()


def days_of(record):
    return range(ordinal(record["from"]), ordinal(record["to"]) + 1)


def dates(days):
    return f"{iso(days[0])} to {iso(days[-1])}"


def random_museum(rng, has_limits):
    as_of = ordinal(rng.choice(AS_OF_DATES))
    window_lengths = rng.choice([[1, 2, 3, 4], [1, 2, 3, 4], [1, 6, 11, 12, 18], [1, 12, 36, 60, 120]])

    def day(offset):
        return iso(as_of + offset)

    def hours():
        return rng.choice(["closed", "10:00-17:00", "09:30-17:10", "00:00-24:00"])

    def place():
        return {"gallery": rng.choice("GH"), **rng.choice([{}, {}, {"lux": rng.randrange(80)}])}

    galleries = [
        {"name": name, "lux": rng.randrange(20, 60), "hours": {weekday: hours() for weekday in WEEKDAYS},
         "exceptions": {day(rng.randrange(-50, 150)): hours() for _ in range(8)}}
        for name in "GH"
    ]

    # Closures of about the limit or far more, some begun before `as_of`. A day may break one.
    for gallery in galleries:
        for _ in range(rng.randrange(3)):
            start, length = rng.choice([-rng.randrange(15), rng.randrange(150)]), rng.choice([12, 13, 14, 15, 16, 60])
            gallery["exceptions"] |= {
                day(offset): "closed" for offset in range(start, start + length)
                if usual_hours(gallery, as_of + offset) != "closed"}
            if rng.random() < 0.2:
                gallery["exceptions"][day(start + rng.randrange(length))] = "12:00-12:01"

    works = []
    for number in range(5):
        months = rng.choice(window_lengths)
        starts = rng.sample(range(-100, 150, 20), rng.randrange(4))

        # These are about a window away, so that they only just count, or only just don't.
        if months > 6:
            starts += rng.sample([-30 * months + rng.randrange(-60, 60), 30 * months], rng.randrange(3))

        work = {"id": f"W{number}", "title": "Study", "allowance": rng.randrange(rng.choice([30_000, 90_000])),
                "window_months": months, "history": [], "loans": []}
        for start in starts:
            showing = {"from": day(start), "to": day(start + rng.randrange(20)), **place()}
            is_history = start < 0 if rng.random() < 0.8 else start >= 0
            work["history" if is_history else "loans"].append(showing)
        works.append(work)

    exhibitions = []
    for name in "AB":
        start = rng.choice([0, -rng.randrange(1, 40), -rng.randrange(1, 90), rng.randrange(60), rng.randrange(60)])
        length = rng.randrange(90)
        changeovers = [start + rng.randint(0, length) for _ in range(rng.randrange(4))]
        if start <= 0 <= start + length and rng.random() < 0.3:
            changeovers.append(0)
        exhibitions.append({
            "name": name, "from": day(start), "to": day(start + length),
            "changeover_days": [day(offset) for offset in changeovers],
            "positions": [
                {"name": f"{name}{number}", **place(),
                 "choices": [work["id"] for work in rng.sample(works, rng.choice([0, 1, 2, 3, 3, 3, 5]))]}
                for number in range(rng.randint(1, 3))
            ],
        })

    museum = {"as_of": day(0), "galleries": galleries, "works": works, "exhibitions": exhibitions}
    if has_limits:
        limit_handling(rng, museum)
    record_what_hung(rng, museum)
    record_past_light(rng, museum)
    return museum


def limit_handling(rng, museum):
    """Adds an exhibition that follows the first on its walls, and limits that periods only just meet."""
    first = museum["exhibitions"][0]
    opens = ordinal(first["to"]) + rng.choice([1, 1, 1, 2])
    museum["exhibitions"].insert(rng.randrange(3), {
        "name": "C", "from": iso(opens), "to": iso(opens + 59),
        "changeover_days": [iso(opens + rng.randrange(60)) for _ in range(rng.randrange(7))],
        "positions": [
            {**position, "gallery": rng.choice([position["gallery"]] * 5 + ["G"]),
             "choices": rng.sample(position["choices"], len(position["choices"]))}
            for position in first["positions"]],
    })

    lengths = [len(period) for exhibition in museum["exhibitions"] for period in periods_of(exhibition)]
    lengths += map(sum, pairwise(lengths.copy()))
    for work in museum["works"]:
        work["allowance"] *= rng.choice([1, 10])
        if rng.random() < 0.7:
            work["rest_days"] = rng.choice([0, 1, rng.choice(lengths) + rng.randrange(2), rng.randrange(40), 200])
        if rng.random() < 0.5:
            work["longest_days"] = rng.choice([1, 11, max(1, rng.choice(lengths) - rng.randrange(2)), rng.randint(1, 99)])
        for loan in work["loans"]:
            loan["travel_days"] = rng.choice([0, 1, rng.randrange(10), rng.randrange(10), rng.randrange(30), 150])

    # The first position gets a last resort, which has to stay up if it's needed twice.
    museum["works"].append({"id": "W5", "title": "Study", "allowance": 900_000, "window_months": 1, "history": [],
                            "loans": [], "rest_days": rng.choice([1000, rng.choice(lengths) + rng.randrange(2)])})
    for exhibition in museum["exhibitions"]:
        if exhibition["name"] != "B":
            exhibition["positions"][0]["choices"].append("W5")


def tight_museum(rng):
    """A few walls with only just enough works, so that few arrangements fill them, if any does."""
    as_of, step = ordinal(rng.choice(AS_OF_DATES)), rng.choice([3, 8])
    walls, periods = rng.choice([(1, 8), (2, 4), (2, 4), (2, 5), (3, 3), (3, 4), (4, 4)])
    has_begun, has_limits = rng.random() < 0.4, rng.random() < 0.75
    lengths = [step + rng.randrange(1 if has_limits else step) for _ in range(periods + has_begun)]
    cuts = [*accumulate(lengths, initial=as_of - has_begun * rng.randint(1, lengths[0]))]

    def showing(first):
        return {"gallery": "G", "from": iso(first), "to": iso(first + 1)}

    works = []
    for number in range(2 * walls + rng.randrange(3)):
        work = {"id": f"W{number}", "title": "Study", "window_months": rng.choice([1, 2]),
                "allowance": 10 * rng.randint(2 * step, (7 if has_limits else 4) * step),
                "history": [showing(cuts[0] - 3)] * (rng.random() < 0.15),
                "loans": [{**showing(rng.choice(cuts)), "travel_days": rng.randrange(2)}] * (rng.random() < 0.15)}
        if has_limits:
            work |= {"rest_days": step * rng.choice([0, 1, 2, 2, 4]), "longest_days": step * rng.choice([1, 2, 2, 3, 5])}
        works.append(work)

    positions = [{"name": f"A{number}", "gallery": "G", "lux": rng.choice([10] * 8 + [5, 99]),
                  "choices": [work["id"] for work in rng.sample(works, min(len(works), rng.randint(3, 4)))]}
                 for number in range(walls)]
    second_opens = rng.randint(1, 2 * periods)
    exhibitions = [
        {"name": name, "from": iso(days[0]), "to": iso(days[-1] - 1), "changeover_days": [*map(iso, days[1:-1])],
         "positions": [*map(copy, positions)]}
        for name, days in [("A", cuts[:second_opens + 1]), ("B", cuts[second_opens:])] if len(days) > 1]

    museum = {"as_of": iso(as_of), "works": works, "exhibitions": exhibitions, "galleries": [
        {"name": "G", "lux": 10, "hours": dict.fromkeys(WEEKDAYS, "10:00-11:00"), "exceptions": {}}]}
    record_what_hung(rng, museum)
    return museum


def dark_museum(rng):
    """A tight museum whose gallery closes for some whole periods, or all but a minute of them."""
    museum = tight_museum(rng)
    exceptions = museum["galleries"][0]["exceptions"]
    for exhibition in museum["exhibitions"]:
        for period in periods_of(exhibition):
            if rng.random() < 0.5:
                exceptions |= dict.fromkeys(map(iso, period), "closed")
                if rng.random() < 0.1:
                    exceptions[iso(rng.choice(period))] = "12:00-12:01"
        for position in exhibition["positions"]:
            position["choices"] = rng.sample(position["choices"], len(position["choices"]))[:3]
            if rng.random() < 0.1:
                position["lux"] = 0

    for work in museum["works"]:
        if rng.random() < 0.3:
            work["allowance"] = 0
        if rng.random() < 0.6:
            work.pop("longest_days", None)
    return museum


def record_what_hung(rng, museum):
    """Gives each begun period an empty wall or any work that was nowhere else, in no order."""
    begun = begun_periods(museum)
    for _, position, period in rng.sample(begun, len(begun)):
        free = [record["id"] for record in museum["works"] if Work(museum, record).exposure.keys().isdisjoint(period)]
        best = [name for name in position["choices"] if name in free][:1]
        position.setdefault("hung", {})[iso(period[0])] = rng.choice([None, *free, *best, *best])


def record_past_light(rng, museum):
    """Gives some entries in `hung` their own brightness, and some of those a gallery's hours."""
    for _, position, period in begun_periods(museum):
        if rng.random() < 0.4:
            position.setdefault("hung_light", {})[iso(period[0])] = {
                "lux": rng.randrange(80), **rng.choice([{}, {"hours_of": "G"}, {"hours_of": "H"}])}


def announce(rng, museum, hung):
    """Announces some of a plan that keeps the rules, and a few works that may or may not fit."""
    share, guesses = rng.choice([(0, 1), (0, 2), (0, 3), (0, 8), (0.3, 0), (0.3, 1), (0.6, 0), (1, 0)])
    periods = [(position, period) for exhibition in museum["exhibitions"] for position in exhibition["positions"]
               for period in periods_of(exhibition) if position["choices"]]
    guessed = rng.sample(range(len(periods)), min(guesses, len(periods)))
    favorite = rng.choice(museum["works"])["id"]  # A work's announcements mostly clash with its own.
    for at, (position, period) in enumerate(periods):
        planned = hung.get((wall_of(position), period))
        if at in guessed or not planned:
            guess = favorite if favorite in position["choices"] else rng.choice(position["choices"])
            position.setdefault("announced", {})[iso(period[0])] = guess
        elif planned != "EMPTY" and rng.random() < share:
            position.setdefault("announced", {})[iso(period[0])] = planned


def announcements(museum):
    """Returns the id for each wall and period that's announced, and hasn't begun."""
    return {(wall_of(position), period): name
            for exhibition in museum["exhibitions"] for position in exhibition["positions"]
            for period in periods_to_plan(museum, exhibition)
            if (name := position.get("announced", {}).get(iso(period[0])))}


def periods_of(exhibition):
    cuts = {*map(ordinal, [exhibition["from"], *exhibition["changeover_days"]]), ordinal(exhibition["to"]) + 1}
    return [range(start, stop) for start, stop in pairwise(sorted(cuts))]


def begun_periods(museum):
    return [(exhibition, position, period)
            for exhibition in museum["exhibitions"] for position in exhibition["positions"]
            for period in periods_of(exhibition) if iso(period[0]) < museum["as_of"]]


def month_and_day(day):
    when = date.fromordinal(day)
    return when.year * 12 + when.month, when.day


@cache
def window(start, months):
    """The days before the same date `months` later, whether or not there is such a date."""
    month, day = month_and_day(start)
    days = range(start, start + 40 * months)
    return days[:bisect_left(days, (month + months, day), key=month_and_day)]


@cache
def minutes_in(hours):
    h1, m1, h2, m2 = map(int, re.findall(r"\d+", hours) or [0] * 4)
    return (h2 - h1) * 60 + m2 - m1


def usual_hours(gallery, day):
    return gallery["hours"][WEEKDAYS[date.fromordinal(day).weekday()]]


def real_hours(gallery, day):
    return gallery["exceptions"].get(iso(day), usual_hours(gallery, day))


def charged_hours(gallery, day):
    """Availability is charged the usual hours where a gallery is closed for over 14 days in a row."""
    def closed(days):
        return {*takewhile(lambda each: real_hours(gallery, each) == "closed", days)}

    closure = closed(range(day, day + 20)) | closed(range(day, day - 20, -1))
    return usual_hours(gallery, day) if len(closure) > 14 else real_hours(gallery, day)


def gallery_of(museum, place):
    return next(each for each in museum["galleries"] if each["name"] == place["gallery"])


def is_dark(museum, position, period):
    return all(real_hours(gallery_of(museum, position), day) == "closed" for day in period)


def light(museum, place, days, hours_on=real_hours):
    """Returns the lux-hours on each day."""
    gallery = gallery_of(museum, place)
    result = {}
    for day in days:
        hours = hours_on(gallery, day)
        result[day] = (place.get("lux", gallery["lux"]) * minutes_in(hours) + 59) // 60
    return result


def adder(by_day):
    """Returns a function that adds up the light in a run of days."""
    days = sorted(by_day)
    totals = [0, *accumulate(by_day[day] for day in days)]
    return lambda run: totals[bisect_left(days, run.stop)] - totals[bisect_left(days, run.start)]


class Work:
    def __init__(self, museum, record):
        self.id, self.allowance, self.months = record["id"], record["allowance"], record["window_months"]
        self.exposure, self.light_in = {}, adder({})
        self.showing_on = {}  # the phrase and the days, for each day that isn't the plan's
        self.wall_on = {}
        self.rest, self.longest = record.get("rest_days", 0), record.get("longest_days", inf)
        self.journeys = [  # the borrower and the travel days, for each loan in order
            (loan["gallery"], {end + way * nth for end, way in [(ordinal(loan["from"]), -1), (ordinal(loan["to"]), 1)]
                               for nth in range(1, loan.get("travel_days", 0) + 1)})
            for loan in sorted(record["loans"], key=lambda loan: loan["from"])]
        self.place_on = {}  # a wall, or else the showing's own days
        hung = [{**position, "from": iso(period[0]), "to": iso(period[-1])}
                for _, position, period in begun_periods(museum)
                if position.get("hung", {}).get(iso(period[0])) == self.id]
        for showings, phrase in (record["history"] + hung, "on display in"), (record["loans"], "on loan to"):
            for showing in showings:
                days = days_of(showing)
                lit_as = showing
                if recorded := showing.get("hung_light", {}).get(showing["from"]):
                    lit_as = {"gallery": recorded.get("hours_of", showing["gallery"]), "lux": recorded["lux"]}
                self.add(light(museum, lit_as, days))
                self.showing_on |= dict.fromkeys(days, (f"{phrase} {showing['gallery']}", days))
                self.place_on |= dict.fromkeys(days, wall_of(showing) if "name" in showing else days)

    def add(self, extra):
        self.exposure = self.exposure | extra
        self.light_in = cache(adder(self.exposure))

    def also_at(self, wall, period, extra, order=0):
        """Returns a copy that's planned for this period too, whatever rules that breaks."""
        work = copy(self)
        work.add(extra)
        work.wall_on = self.wall_on | dict.fromkeys(period, (period[0], order, wall))
        work.place_on = self.place_on | dict.fromkeys(period, wall)
        return work

    def windows(self, first, last):
        """Every window that includes a day from `first` through `last`."""
        starts = range(first - 40 * self.months, last + 1)
        too_early = bisect_left(starts, first, key=lambda start: window(start, self.months)[-1])
        return (window(start, self.months) for start in starts[too_early:])

    def fits(self, extra):
        extra_in = adder(extra)
        return not any(day in self.exposure for day in extra) and all(
            self.light_in(days) + extra_in(days) <= self.allowance for days in self.windows(min(extra), max(extra)))

    def mishandling(self, added=(), place=None, removed=()):
        """Describes the first rule that any planned day would break, with these days changed."""
        planned = {*self.wall_on, *added} - {*removed}
        for borrower, days in self.journeys:
            if days & planned:
                return f"travels for its loan to {borrower}"

        place_on = self.place_on | dict.fromkeys(added, place)
        shown = sorted(place_on.keys() - {*removed})
        stays = unbroken(shown, place_on.get)
        for stay in stays:
            others = [end for other in stays if other is not stay for end in (other[0], other[-1])]
            if any(abs(day - other) - 1 < self.rest for day in planned.intersection(stay) for other in others):
                return f"needs {day_count(self.rest)} of rest"

        for run in unbroken(shown, lambda day: None):
            if len(run) > self.longest and planned.intersection(run):
                return f"would be on show for {day_count(len(run))}, and is allowed {self.longest:,}"

    def overspend(self, first, last, extra):
        """Describes the first of the fullest windows, if it's over the allowance."""
        extra_in = adder(extra)
        days = max(self.windows(first, last), key=lambda days: self.light_in(days) + extra_in(days))
        total = self.light_in(days) + extra_in(days)
        if total > self.allowance:
            return f"{total:,} lux-hours in {dates(days)}, and is allowed {self.allowance:,}"


def unbroken(days, key):
    """Splits sorted days wherever one is skipped, or the key changes."""
    runs = groupby(enumerate(days), lambda pair: (pair[1] - pair[0], key(pair[1])))
    return [[day for _, day in run] for _, run in runs]


def day_count(days):
    return "1 day" if days == 1 else f"{days:,} days"


def wall_of(position):
    return f"{position['gallery']}, {position['name']}"


def periods_to_plan(museum, exhibition):
    return [period for period in periods_of(exhibition) if iso(period[0]) >= museum["as_of"]]


def hang_as_printed(museum, works, rows):
    """Returns the id, or EMPTY, for each wall and period. Each work has to fit where it's hung."""
    hung = {}
    for exhibition in museum["exhibitions"]:
        for position in exhibition["positions"]:
            wall = wall_of(position)
            stays = [row for row in rows if row[0] == wall and len(row) > 3]
            for period in periods_to_plan(museum, exhibition):
                [name] = [row[3].split()[0] for row in stays if row[1] <= iso(period[0]) <= row[2]]
                hung[wall, period] = name
                if name != "EMPTY":
                    extra = light(museum, position, period)
                    assert name in position["choices"], f"{name} isn't a choice for {wall}"
                    assert works[name].fits(extra), f"{name} can't hang from {iso(period[0])}"
                    works[name] = works[name].also_at(wall, period, extra, len(hung))
    for work in works.values():
        assert not work.mishandling(), f"{work.id} {work.mishandling()}"
    assert announcements(museum).items() <= hung.items(), "an announcement wasn't kept"
    return hung


def groups_of(museum):
    """Returns each group's positions, once for every period that they have to plan."""
    groups = []
    for exhibition in museum["exhibitions"]:
        for position in exhibition["positions"]:
            if joined := [(position, period) for period in periods_to_plan(museum, exhibition)]:
                sharing = [group for group in groups
                           if any({*other["choices"]} & {*position["choices"]} for other, _ in group)]
                groups = [group for group in groups if group not in sharing] + [sum(sharing, joined)]
    return groups


def ways_to_hang(museum, record, group):
    """Returns every set of the group's walls and periods that the work could have, all together."""
    ways = {frozenset(): Work(museum, record)}
    for position, period in group:
        if record["id"] in position["choices"]:
            wall, extra = wall_of(position), light(museum, position, period)
            ways |= {way | {(wall, period)}: work.also_at(wall, period, extra)
                     for way, work in ways.items() if work.fits(extra)}

    # Handling is only judged at the end, since one more period can join two stays that had no rest.
    return [way for way, work in ways.items() if not work.mishandling()]


def fillable(museum, slots_for):
    """Returns what each plan that keeps the announcements fills, if a work only hangs in `slots_for(id)`."""
    filled, announced = {frozenset()}, announcements(museum)
    for record in museum["works"]:
        name = record["id"]
        slots = [(position, period) for position, period in slots_for(name)
                 if announced.get((wall_of(position), period), name) == name]
        needed = {(wall_of(position), period) for position, period in slots} & announced.keys()
        ways = [way for way in ways_to_hang(museum, record, slots) if way >= needed]
        filled = {taken | way for taken in filled for way in ways if taken.isdisjoint(way)}
    return filled


def check_refusal(museum, run):
    """No plan may keep all of the announcements. Hanging a work later, or on another wall, can't help it."""
    slots, announced = sum(groups_of(museum), []), announcements(museum)

    def leading_up_to(name):
        return [(position, period) for position, period in slots if any(
            (wall, other) == (wall_of(position), name) and period[0] <= days[0] for (wall, days), other in announced.items())]

    assert run.stdout == "" and any(f": {wall} has {name} announced for {iso(days[0])}, but {name} " in run.stderr
                                    for (wall, days), name in announced.items())
    assert not fillable(museum, leading_up_to), "the announcements could all be kept"


def check_gaps(museum, hung):
    """Tries every plan for each small group. None may fill what's filled, and more."""
    for group in groups_of(museum):
        filled = {slot for position, period in group if hung[slot := (wall_of(position), period)] != "EMPTY"}
        if len(filled) < len(group) <= LARGEST_GROUP:
            needless = {(wall, iso(period[0])) for more in fillable(museum, lambda _: group) if more > filled
                        for wall, period in more - filled}
            assert not needless, f"{min(needless)} could be filled without emptying another"


def check_dark_stays(museum, works):
    """No planned stay may be wholly dark, if the work before it or after it could take it all."""
    slots, announced = sum(groups_of(museum), []), announcements(museum)
    for work in works.values():
        for stay in unbroken(sorted(work.place_on), work.place_on.get):
            wall = work.place_on[stay[0]]
            periods = [(position, period) for position, period in slots if wall_of(position) == wall and period[0] in stay]
            if stay[0] in work.wall_on and all(
                    is_dark(museum, position, period) and (wall, period) not in announced for position, period in periods):
                for heir in works.values():
                    assert not (wall in (heir.place_on.get(stay[0] - 1), heir.place_on.get(stay[-1] + 1))
                                and all(heir.id in position["choices"] for position, _ in periods)
                                and heir.fits(dict.fromkeys(stay, 0)) and not heir.mishandling(stay, wall)
                                ), f"{work.id} should give way to {heir.id} on {iso(stay[0])}"


def last_hung(position):
    """The id, or EMPTY, in the last period to have begun."""
    entries = position.get("hung", {})
    return entries.get(max(entries, default=None)) or "EMPTY"


def follow_swaps(museum, hung, rows):
    """Staff who do just what the swaps say have to end up with the planned work on each wall."""
    for exhibition in museum["exhibitions"]:
        periods = periods_to_plan(museum, exhibition)
        for position in exhibition["positions"]:
            wall = wall_of(position)
            jobs_on = {row[0]: row[2].split(", ") for row in rows if row[1:2] == [wall]}
            has_opened = exhibition["from"] < museum["as_of"]
            on_wall = {last_hung(position) if has_opened else hung[wall, periods[0]]} - {"EMPTY"}
            for period in periods:
                for job in jobs_on.get(iso(period[0]), []):
                    match job.split():
                        case ["take", "down", name]:
                            on_wall.remove(name)
                        case ["hang", name]:
                            on_wall.add(name)
                assert on_wall == {hung[wall, period]} - {"EMPTY"}, f"{wall} has {on_wall} on {iso(period[0])}"


def why_not(work, wall, period, extra, chosen):
    if shared := [work.showing_on[day] for day in period if day in work.showing_on]:
        where, days = shared[0]
        return f"is {where}, {dates(days)}"
    if shared := [work.wall_on[day] for day in period if day in work.wall_on]:
        return f"hangs at {min(shared)[-1]}"
    if overspend := work.overspend(period[0], period[-1], extra):
        return f"would get {overspend}"
    if mishandling := work.mishandling(period, wall):
        return mishandling
    assert chosen and chosen.mishandling(removed=period), f"{work.id} was free from {iso(period[0])}"
    return f"would interrupt {chosen.id}"


def section(title, rows):
    return [title, *rows] if rows else []


def exhibition_rows(museum, works, hung, exhibition):
    stays, swaps, passed_over = [], [], []
    periods = periods_to_plan(museum, exhibition)
    for position in exhibition["positions"]:
        wall, choices, outgoing = wall_of(position), position["choices"], last_hung(position)
        for name, run in groupby(periods, lambda period: hung[wall, period]):
            days = [day for period in run for day in period]
            lit = light(museum, position, days).values()
            what = [name] if name == "EMPTY" else [f"{name} Study", str(sum(map(bool, lit))), f"{sum(lit):,}"]
            stays.append([wall, iso(days[0]), iso(days[-1]), *what])
            if iso(days[0]) != exhibition["from"] and name != outgoing:
                jobs = [job for job in (f"take down {outgoing}", f"hang {name}") if "EMPTY" not in job]
                swaps.append([iso(days[0]), wall, ", ".join(jobs)])
            outgoing = name

        for period in periods:
            if iso(period[0]) in position.get("announced", {}):
                continue
            if hung[wall, period] != "EMPTY" and is_dark(museum, position, period):
                continue
            for name in choices[:[*choices, "EMPTY"].index(hung[wall, period])]:
                reason = why_not(works[name], wall, period, light(museum, position, period), works.get(hung[wall, period]))
                passed_over.append([wall, iso(period[0]), f"{name} {reason}"])

    rows = [[f"{exhibition['name']}, {dates(days_of(exhibition))}"]]
    if exhibition["from"] < museum["as_of"]:
        rows.append([f"Periods that began before {museum['as_of']} aren't planned."])
    return (rows + section(["Position", "From", "To", "Work", "Days lit", "Lux-hours"], stays)
            + section(["Swaps"], sorted(swaps, key=lambda swap: swap[0]))
            + section(["Higher choices passed over"], passed_over))


def checked_availability(work, trial_from, first, printed):
    printed = printed.split(" (")[0]
    last = ordinal(printed.removeprefix("not by "))
    assert first <= last
    for start in range(first, last + 1):
        could_hang = work.fits(trial_from(start)) and not work.mishandling(trial_from(start))
        assert could_hang == (iso(start) == printed), f"{work.id} on {iso(start)}"

    # A search may only give up once the work has been tried, fully rested, on each day of the week.
    if printed.startswith("not by "):
        assert first <= last - 6
        assert all(day < next(work.windows(last - 6, last))[0] for day in work.exposure), f"{work.id} gave up early"
        assert not any(work.mishandling(trial_from(start)) for start in range(last - 6, last + 1))
    return printed


def availability_row(as_of, work, trial_days, trial_of, rows):
    [printed] = [row for row in rows if row[0] == f"{work.id} Study"]
    travel_days = [day for _, days in work.journeys for day in days]
    if as_of in work.showing_on:
        where = work.showing_on[as_of][0]
    elif as_of in work.wall_on:
        where = "hanging as planned"
    else:
        where = "travelling" if as_of in travel_days else "resting"

    trial_from = partial(trial_of, min(trial_days, work.longest))
    note = f" ({day_count(work.longest)})" if work.longest < trial_days else ""
    row = [f"{work.id} Study", where, checked_availability(work, trial_from, as_of, printed[2]) + note]
    last_booked = max([*work.exposure, *travel_days], default=0)
    if last_booked >= as_of:
        row += [iso(last_booked), checked_availability(work, trial_from, last_booked + 1, printed[4]) + note]
    return row


def overstay_rows(museum, work):
    """Judges the days of each of the work's entries in `hung`, from `as_of` on, as if they were planned."""
    return [[f"{work.id} {mishandling}"] for _, position, period in begun_periods(museum)
            if position["hung"][iso(period[0])] == work.id
            and (mishandling := work.mishandling(range(ordinal(museum["as_of"]), period.stop), wall_of(position)))]


def check(museum, trial_days, gallery, output, exit_code):
    """Returns the id, or EMPTY, for each wall and period."""
    rows = [re.split(r"  +", line.strip()) for line in output.splitlines() if line]
    as_of = ordinal(museum["as_of"])
    works = {record["id"]: Work(museum, record) for record in museum["works"]}

    # These leave the plan out, so they're worked out before it's hung.
    warnings = [
        [f"{work.id} gets {overspend}"] for work in works.values()
        if (overspend := work.overspend(as_of, max([as_of, *work.exposure]), {}))
    ]

    hung = hang_as_printed(museum, works, rows)
    assert exit_code == int("EMPTY" in hung.values())
    check_gaps(museum, hung)
    check_dark_stays(museum, works)
    follow_swaps(museum, hung, rows)

    @cache
    def charge_on(day):
        return light(museum, {"gallery": gallery["name"]}, [day], charged_hours)[day]

    @cache
    def trial_of(days, start):
        return {day: charge_on(day) for day in range(start, start + days)}

    expected = [[f"Hanging plan as of {museum['as_of']}"]]
    for exhibition in museum["exhibitions"]:
        expected += exhibition_rows(museum, works, hung, exhibition)
    expected += [
        [f"Availability for {trial_days} day{'s' * (trial_days > 1)} in {gallery['name']} at {gallery['lux']} lux"],
        ["Work", f"On {museum['as_of']}", "Next available", "Last booked day", "Available after that"],
        *(availability_row(as_of, work, trial_days, trial_of, rows) for work in works.values()),
        *section(["Warning: over the allowance from history and loans alone"], warnings),
        *section(["Warning: handling limits broken if left up"],
                 [row for work in works.values() for row in overstay_rows(museum, work)]),
    ]

    for printed, row in zip(rows, expected, strict=True):
        assert printed == row, f"printed {printed}, and not {row}"
    return hung


def run_on(museum, options):
    path = f"museum-{os.getpid()}.json"
    with open(path, "w") as file:
        json.dump(museum, file)
    return subprocess.run([os.environ["PROGRAM"], path, *options], capture_output=True, text=True, timeout=60)


def check_missing_entry(rng, museum):
    """Takes one entry out of `hung`. There has to be no plan, and a message that says which."""
    exhibition, position, period = rng.choice(begun_periods(museum))
    del position["hung"][iso(period[0])]
    run = run_on(museum, [])
    message = f"light-budget: {exhibition['name']}: {wall_of(position)} needs an entry in hung for {iso(period[0])}\n"
    assert (run.returncode, run.stdout, run.stderr) == (2, "", message), run


def try_museum(seed):
    """Returns the rare lines that were printed."""
    rng = random.Random(seed)
    if seed < 2 * MUSEUMS:
        museum = random_museum(rng, has_limits=seed >= MUSEUMS)
    else:
        museum = tight_museum(rng) if seed < 2 * MUSEUMS + TIGHT_MUSEUMS else dark_museum(rng)
    trial_days, gallery = rng.choice([1, 12, 12, 12, 40]), rng.choice(museum["galleries"])
    options = ["--days", str(trial_days)]
    if gallery is not museum["galleries"][0]:
        options += ["--gallery", gallery["name"]]

    run = run_on(museum, options)
    printed = run.stdout
    try:
        assert run.stderr == ""
        hung = check(museum, trial_days, gallery, run.stdout, run.returncode)
        if seed % ANNOUNCE_EVERY == 0:
            announced = deepcopy(museum)
            announce(random.Random(f"announce {seed}"), announced, hung)
            run = run_on(announced, options)
            if run.returncode == 2:
                check_refusal(announced, run)
            else:
                assert run.stderr == ""
                check(announced, trial_days, gallery, run.stdout, run.returncode)
        if begun_periods(museum):
            check_missing_entry(rng, museum)
    except Exception:
        print(f"seed {seed}\n{run.stdout}{run.stderr}", flush=True)
        raise
    return ([line for line in RARE_LINES if re.search(line, printed)]
            + [reason for reason in REFUSALS if reason in run.stderr])


def main():
    seeds = range(2 * MUSEUMS + TIGHT_MUSEUMS + DARK_MUSEUMS)
    with ProcessPoolExecutor(4) as pool:
        seen = Counter(line for lines in pool.map(try_museum, seeds) for line in lines)

    assert all(seen[line] >= 5 for line in RARE_LINES + REFUSALS), seen


if __name__ == "__main__":
    main()
