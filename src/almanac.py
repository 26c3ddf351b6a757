"""The Python side of almanac.stet."""
from __future__ import annotations

import calendar
from datetime import MAXYEAR, date

from stet import Weekday

# In the calendar module's order, in which Monday is 0.
WEEKDAYS = [
    Weekday.mon, Weekday.tue, Weekday.wed, Weekday.thu, Weekday.fri, Weekday.sat, Weekday.sun,
]


def add_months(day: date, months: int) -> date | None:
    year, month_index = divmod(day.year * 12 + day.month - 1 + months, 12)
    if year > MAXYEAR:
        return None

    month = month_index + 1
    _, days_in_month = calendar.monthrange(year, month)
    return date(year, month, min(day.day, days_in_month))


def weekday(day: date) -> Weekday:
    return WEEKDAYS[calendar.weekday(day.year, day.month, day.day)]
