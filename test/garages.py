"""Makes up garages, and their started jobs and charters."""
from datetime import date
from decimal import Decimal

from model import DAY, LEVELS, WEEK


def random_start(rng):
    return date(2027, 1, 1) + DAY * rng.randint(0, 500)


def random_garage(rng, size, start):
    def shift():
        return {
            "pit_hours": rng.choice([0, 4, 6.5, 8, 16]),
            "buses_needed": max(size - rng.randint(-1, 5), 0),
        }

    # The intervals overlap, so a larger inspection may come round sooner than a smaller one.
    return {
        "inspections": {
            level: {
                "months": rng.randint(1, 4 * scale),
                "miles": rng.randint(500, 6000 * scale),
                "hours": rng.randint(1, 6 * scale) / 2,
            }
            for scale, level in enumerate(LEVELS, 1)
        },
        "week": {name: shift() for name in WEEK},
        "special_days": {str(start + DAY * rng.randint(0, 60)): shift() for _ in range(4)},
        "min_daily_miles": 20,
        "fold_days": rng.choice([0, 7, 14, 45]),
        "pull_days": rng.choice([0, 3, 7, 20]),
    }


def busy_garage(size):
    """Its pit is about four fifths full, and it's closed at weekends."""
    weekday = {"pit_hours": size * 0.18, "buses_needed": size * 9 // 10}
    weekend = {"pit_hours": 0, "buses_needed": size // 2}
    return {
        "inspections": {
            "small": {"months": 1, "miles": 6000, "hours": 2},
            "medium": {"months": 4, "miles": 18000, "hours": 4.5},
            "large": {"months": 12, "miles": 48000, "hours": 8},
        },
        "week": {name: weekend if name in ("sat", "sun") else weekday for name in WEEK},
        "special_days": {},
        "min_daily_miles": 20,
        "fold_days": 14,
        "pull_days": 7,
    }


def spread_jobs(rng, garage):
    """Lets the garage's inspections take several days, and makes some of them need to."""
    for inspection in garage["inspections"].values():
        inspection["hours"] *= rng.choice([1, 2, 4])
        inspection["max_days"] = rng.choice([1, 2, 3, 5, 8, 31])


def random_started_jobs(rng, size):
    names = rng.sample(range(size), min(size, rng.choice([0, 0, 1, 3])))
    return [(str(n), rng.choice(LEVELS), Decimal(rng.randint(1, 80)) / 4) for n in names]


def random_charters(rng, size, start, days, count):
    """They may be repeated, or outside the plan, and some last for several days."""
    charters = []
    for _ in range(count):
        name, first = str(rng.randrange(size)), start + DAY * rng.randint(-5, days + 10)
        charters += [(name, first + DAY * n) for n in range(rng.choice([1, 1, 1, 2, 5]))]
    rng.shuffle(charters)
    return charters
