#!/usr/bin/env python3
"""Replays plans that have charters, against the model in replay.py."""
import random
from datetime import date
from decimal import Decimal

from replay import DAY, LEVELS, Bus, busy_garage, check_garage, random_garage, replay, run


def random_charters(rng, size, start, days, count):
    """They may be repeated, or outside the plan, and some last for several days."""
    charters = []
    for _ in range(count):
        name, first = str(rng.randrange(size)), start + DAY * rng.randint(-5, days + 10)
        charters += [(name, first + DAY * n) for n in range(rng.choice([1, 1, 1, 2, 5]))]
    rng.shuffle(charters)
    return charters


for seed in range(60):
    print("charters, seed", seed)
    rng = random.Random(seed)
    size, start = rng.randint(1, 12), date(2027, 1, 1) + DAY * rng.randint(0, 500)
    garage = random_garage(rng, size, start)
    for inspection in garage["inspections"].values() if seed % 2 else []:
        inspection["hours"] *= rng.choice([1, 2, 4])
        inspection["max_days"] = rng.choice([1, 2, 3, 5, 8, 31])
    names = rng.sample(range(size), min(size, rng.choice([0, 0, 1, 3])))
    started = [(str(n), rng.choice(LEVELS), Decimal(rng.randint(1, 80)) / 4) for n in names]
    charters = random_charters(rng, size, start, 90, count=size * rng.choice([2, 8, 20]))
    lateness = rng.choice([1, 1.3])
    check_garage(rng, garage, size, start, lateness, started=started, charters=charters)

print("a year for 500 buses, each with a charter in most weeks")
rng, start, garage = random.Random(0), date(2027, 1, 4), busy_garage(500)
buses = [Bus(rng, str(n), garage, start, lateness=1) for n in range(500)]
charters = [(bus.name, start + DAY * rng.randint(7, 380)) for bus in buses for _ in range(50)]
text = run(rng, garage, buses, start, 365, charters=charters)
replay(garage, buses, start, 365, text, charters=charters)
assert "CHARTERS TO COVER" not in text, "charters were missed, though the pit had room"

# It begins with many buses overdue, so most days lose a charter and are booked again.
print("a quarter for 1,000 late buses with a long inspection, a third of them on regular charters")
rng, garage = random.Random(0), busy_garage(1000)
garage["inspections"]["large"] |= {"hours": 16, "max_days": 5}
buses = [Bus(rng, str(n), garage, start, lateness=1.3) for n in range(1000)]
charters = [(bus.name, start + DAY * n) for bus in buses[::3] for n in range(120) if n % 7 < 5]
replay(garage, buses, start, 90, run(rng, garage, buses, start, 90, charters=charters), [], charters)
