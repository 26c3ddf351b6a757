#!/usr/bin/env python3
"""Replays plans that have charters, against the model in model.py."""
import random
from datetime import date

from checks import check_garage, replay
from garages import (
    busy_garage,
    random_charters,
    random_garage,
    random_start,
    random_started_jobs,
    spread_jobs,
)
from model import DAY, Bus
from program import run

for seed in range(60):
    print("charters, seed", seed)
    rng = random.Random(seed)
    size, start = rng.randint(1, 12), random_start(rng)
    garage = random_garage(rng, size, start)
    if seed % 2:
        spread_jobs(rng, garage)
    started = random_started_jobs(rng, size)
    charters = random_charters(rng, size, start, 90, count=size * rng.choice([2, 8, 20]))
    lateness = rng.choice([1, 1.3])
    check_garage(rng, garage, size, start, lateness, started=started, charters=charters)

print("a year for 500 buses, each with a charter in most weeks")
rng, start, garage = random.Random(0), date(2027, 1, 4), busy_garage(500)
buses = [Bus(rng, str(n), garage, start, lateness=1) for n in range(500)]
charters = [(bus.name, start + DAY * rng.randint(7, 380)) for bus in buses for _ in range(50)]
text = run(rng, garage, buses, start, 365, charters=charters)
replay(garage, buses, start, 365, text, charters=charters)
assert "CHARTERS TO COVER" not in text, "charters were missed, though the pit had room"

# It begins with many buses overdue, so most days lose a charter and are booked again.
print("a quarter for 1,000 late buses with a long inspection, a third of them on regular charters")
rng, garage = random.Random(0), busy_garage(1000)
garage["inspections"]["large"] |= {"hours": 16, "max_days": 5}
buses = [Bus(rng, str(n), garage, start, lateness=1.3) for n in range(1000)]
charters = [(bus.name, start + DAY * n) for bus in buses[::3] for n in range(120) if n % 7 < 5]
replay(garage, buses, start, 90, run(rng, garage, buses, start, 90, charters=charters), [], charters)
