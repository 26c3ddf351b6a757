"""Runs the built program, $PROGRAM, and reads the plans that it prints."""
import json
import os
import re
import subprocess
from datetime import date

from model import DAY


def run(rng, garage, buses, start, days, started=None, charters=None):
    history = [f"{bus.name},{d},{level},{miles}" for bus in buses for d, level, miles in bus.history]
    readings = [f"{bus.name},{day},{miles}" for bus in buses for day, miles in bus.readings(rng)]
    for name, header, rows in [
        ("history.csv", "bus,date,inspection,odometer", history),
        ("odometer.csv", "bus,date,odometer", readings),
    ]:
        rng.shuffle(rows)
        with open(name, "w") as file:
            file.write("\n".join([header, *rows]))
    with open("garage.json", "w") as file:
        json.dump(garage, file)

    command = [os.environ["PROGRAM"], "garage.json", "history.csv", "odometer.csv"]
    if started is not None:
        with open("started.csv", "w") as file:
            rows = [f"{name},{level},{left}" for name, level, left in started]
            file.write("\n".join(["bus,inspection,hours_left", *rows]))
        command += ["--started", "started.csv"]
    if charters is not None:
        with open("charters.csv", "w") as file:
            file.write("\n".join(["bus,date", *[f"{name},{day}" for name, day in charters]]))
        command += ["--charters", "charters.csv"]
    return subprocess.check_output([*command, "--start", str(start), "--days", str(days)], text=True)


def read_plan(text):
    """Returns each day's heading and rows, and the (bus, day) pairs on the list of buses to park."""
    _, parking, *_, daily, _ = [section.splitlines()[1:] for section in text.split("\n\n")]
    days = {}
    for line in daily:
        if line.startswith(" "):
            name, *cells = re.split(r"  +", line.strip())
            assert name not in duties, line
            duties[name] = cells
        else:
            day, duties = date.fromisoformat(line.split()[1]), {}
            days[day] = (line, duties)

    parked = set()
    for line in parking if parking != ["  none"] else []:
        pattern = r" +(\S+) +from \w+ (\S+) +(?:until its inspection on \w+ (\S+)|with no room)"
        name, first, end = re.match(pattern, line).groups()
        first, end = date.fromisoformat(first), date.fromisoformat(end) if end else day + DAY
        parked |= {(name, first + DAY * n) for n in range((end - first).days)}
    return days, parked


def read_due_dates(text):
    """Returns the cells of each bus's row."""
    return [re.split(r"  +", line.strip()) for line in text.split("\n\n")[-1].splitlines()[2:]]


def read_warnings(text):
    """Returns the sections between the buses to park and the daily list."""
    return text.split("\n\n")[2:-2]
