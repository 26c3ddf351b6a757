#!/usr/bin/env python3
"""Replays plans that have spread and started jobs, against the model in replay.py."""
import random
from datetime import date
from decimal import Decimal

from replay import DAY, LEVELS, WEEK, Bus, busy_garage, check_garage, random_garage, replay, run

for seed in range(60):
    print("spread jobs, seed", seed)
    rng = random.Random(seed)
    size, start = rng.randint(1, 12), date(2027, 1, 1) + DAY * rng.randint(0, 500)
    garage = random_garage(rng, size, start)
    for inspection in garage["inspections"].values():
        inspection["hours"] *= rng.choice([1, 2, 4])
        inspection["max_days"] = rng.choice([1, 2, 3, 5, 8, 31])
    names = rng.sample(range(size), min(size, rng.choice([0, 0, 1, 3])))
    started = [(str(n), rng.choice(LEVELS), Decimal(rng.randint(1, 80)) / 4) for n in names]
    check_garage(rng, garage, size, start, lateness=rng.choice([1, 1.3]), started=started)

# The pit is a little over half full, and a large takes two of its days.
for seed in range(5):
    print("a year for 30 buses with a long inspection, seed", seed)
    rng, start, garage = random.Random(seed), date(2027, 1, 4), busy_garage(30)
    garage["inspections"]["small"]["months"] = 2
    garage["inspections"]["large"] |= {"hours": 16, "max_days": 5}
    for name in WEEK[:5]:
        garage["week"][name] = {"pit_hours": 8, "buses_needed": 25}
    buses = [Bus(rng, str(n), garage, start, lateness=1) for n in range(30)]
    parked = replay(garage, buses, start, 365, run(rng, garage, buses, start, 365))
    assert len(parked) < 30 * 365 / 100, f"buses were parked on {len(parked)} days"
