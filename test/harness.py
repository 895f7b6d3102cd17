"""Writes a museum's file, and times the built program on it. This has no #! line, since it isn't a test."""
import json
import os
import subprocess
import time
from datetime import date, timedelta

EVERY_DAY = "monday tuesday wednesday thursday friday saturday sunday".split()
ALL_BUT_MONDAY = EVERY_DAY[1:]
AS_OF = date(2027, 1, 7)


def day(offset, start=AS_OF):
    return str(start + timedelta(offset))


def gallery(name, weekdays, hours, closed=()):
    return {"name": name, "lux": 50, "hours": dict.fromkeys(weekdays, hours),
            "exceptions": dict.fromkeys(closed, "closed")}


def study(work_id, allowance, window_months, **fields):
    return {"id": work_id, "title": "Study", "allowance": allowance, "window_months": window_months, **fields}


def wall(name, gallery_name, choices):
    return {"name": name, "gallery": gallery_name, "choices": choices}


def show(name, opens, closes, changeover_days, positions):
    return {"name": name, "from": opens, "to": closes, "changeover_days": changeover_days, "positions": positions}


def museum_file(galleries, works, exhibitions, as_of=str(AS_OF)):
    return {"as_of": as_of, "galleries": galleries, "works": works, "exhibitions": exhibitions}


def empty_days(printed):
    """Adds up the days of the plan's EMPTY rows."""
    gaps = [line.split()[-3:-1] for line in printed.splitlines() if line.endswith("EMPTY")]
    return sum((date.fromisoformat(last) - date.fromisoformat(first)).days + 1 for first, last in gaps)


def run_within(seconds, museum):
    """Returns what's printed. There has to be a plan in that time, with exit code 1 just if it has a gap."""
    with open("museum.json", "w") as file:
        json.dump(museum, file)

    started = time.monotonic()
    run = subprocess.run([os.environ["PROGRAM"], "museum.json"], capture_output=True, text=True, timeout=seconds)
    elapsed, empty = time.monotonic() - started, empty_days(run.stdout)
    print(f"{elapsed:.1f} s, {empty} empty wall-days")
    assert (run.returncode, run.stderr) == (int(empty > 0), ""), run.stderr
    return run.stdout
