"""The Python side of almanac.stet."""
from __future__ import annotations

import calendar
from datetime import date, timedelta


def each_day(first: date, last: date):
    return map(date.fromordinal, range(first.toordinal(), last.toordinal() + 1))


def open_minutes(first: date, last: date, week: list[int], exceptions: dict[date, int]) -> list[int]:
    return [
        exceptions.get(day, week[calendar.weekday(day.year, day.month, day.day)])
        for day in each_day(first, last)
    ]


def window_end(start: date, months: int) -> date:
    year, month_index = divmod(start.year * 12 + start.month - 1 + months, 12)
    month = month_index + 1
    _, days_in_month = calendar.monthrange(year, month)
    if start.day > days_in_month:
        return date(year, month, days_in_month)
    return date(year, month, start.day) - timedelta(days=1)


def window_ends(first: date, last: date, months: int) -> list[date]:
    return [window_end(start, months) for start in each_day(first, last)]
