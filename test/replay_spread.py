#!/usr/bin/env python3
"""Replays plans that have spread and started jobs, against the model in model.py."""
import random
from datetime import date

from checks import check_garage, replay
from garages import busy_garage, random_garage, random_start, random_started_jobs, spread_jobs
from model import WEEK, Bus
from program import run

for seed in range(60):
    print("spread jobs, seed", seed)
    rng = random.Random(seed)
    size, start = rng.randint(1, 12), random_start(rng)
    garage = random_garage(rng, size, start)
    spread_jobs(rng, garage)
    started = random_started_jobs(rng, size)
    check_garage(rng, garage, size, start, lateness=rng.choice([1, 1.3]), started=started)

# The pit is a little over half full, and a large takes two of its days.
for seed in range(5):
    print("a year for 30 buses with a long inspection, seed", seed)
    rng, start, garage = random.Random(seed), date(2027, 1, 4), busy_garage(30)
    garage["inspections"]["small"]["months"] = 2
    garage["inspections"]["large"] |= {"hours": 16, "max_days": 5}
    for name in WEEK[:5]:
        garage["week"][name] = {"pit_hours": 8, "buses_needed": 25}
    buses = [Bus(rng, str(n), garage, start, lateness=1) for n in range(30)]
    parked = replay(garage, buses, start, 365, run(rng, garage, buses, start, 365))
    assert len(parked) < 30 * 365 / 100, f"buses were parked on {len(parked)} days"
