#!/usr/bin/env python3
"""Replays plans that have only one-day jobs, against the model in model.py."""
import random
from datetime import date

from checks import check_garage, replay
from garages import busy_garage, random_garage, random_start
from model import DAY, Bus, UnevenBus
from program import run

for seed in range(100):
    print("seed", seed)
    rng = random.Random(seed)
    size, start = rng.randint(1, 25), random_start(rng)
    check_garage(rng, random_garage(rng, size, start), size, start, lateness=1.3)

for seed in range(50):
    print("uneven buses, seed", seed)
    rng = random.Random(seed)
    size, start = rng.randint(1, 25), random_start(rng)
    check_garage(rng, random_garage(rng, size, start), size, start, lateness=1.3, kind=UnevenBus)

# A large inspection takes this pit's whole day, so folds are often crowded out.
for seed in range(30):
    print("45 buses, seed", seed)
    garage = busy_garage(45)
    check_garage(random.Random(seed), garage, 45, date(2027, 3, 1) + DAY * seed, lateness=1)

print("a year for 2,000 buses")
rng, start, garage = random.Random(0), date(2027, 1, 4), busy_garage(2000)
buses = [Bus(rng, str(n), garage, start, lateness=1) for n in range(2000)]
parked = replay(garage, buses, start, 365, run(rng, garage, buses, start, 365))
assert not parked, f"buses were parked on {len(parked)} days, though the pit had room"
