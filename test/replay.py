#!/usr/bin/env python3
"""Plans random garages with the built program, $PROGRAM, and replays what it prints.

The replay is written from the rules in NOTES.md. It keeps odometers, where the program keeps due
dates, and it counts months without the calendar module.
"""
import copy
import json
import os
import random
import re
import subprocess
from datetime import date, timedelta
from decimal import Decimal

LEVELS = ["small", "medium", "large"]
WEEK = ["mon", "tue", "wed", "thu", "fri", "sat", "sun"]
DAY = timedelta(1)


class Bus:
    def __init__(self, rng, name, garage, start, lateness):
        """Makes up a history. A `lateness` above 1 lets it overrun its intervals."""
        self.name = name
        self.pace = rng.randint(garage["min_daily_miles"], 250)
        self.start = start
        self.odometer = 500_000
        self.old_reading = None  # The date of its latest reading, if that's old.
        self.history = []
        for level in LEVELS:
            interval = garage["inspections"][level]
            days = min(interval["months"] * 28, interval["miles"] // self.pace)
            done = start - DAY * rng.randint(1, int(days * lateness))
            if lateness <= 1 or rng.random() < 0.95:
                self.history.append((done, level, self.past_odometer(done)))

        self.resets = {}
        for done, level, odometer in sorted(self.history):
            self.inspect(level, done, odometer)

    def past_odometer(self, day):
        return 500_000 - self.pace * (self.start - day).days

    def readings(self, rng):
        days = [self.start - DAY * rng.randint(0, 5), self.start - DAY * 40]
        return [(day, self.past_odometer(day)) for day in days]

    def inspect(self, level, day, odometer):
        included = LEVELS[: LEVELS.index(level) + 1]
        self.resets = self.resets | {each: (day, odometer) for each in included}

    def may_run(self, garage, day, odometer):
        """Whether it would end `day` within every limit, if it began the day at `odometer`."""
        return not any(self.overrun(garage, level, day, odometer) for level in LEVELS)

    def overrun(self, garage, level, day, odometer):
        """Which of this inspection's limits it would end `day` past, if any."""
        if level not in self.resets:
            return "record"
        interval, (done, done_at) = garage["inspections"][level], self.resets[level]
        months = (day.year - done.year) * 12 + day.month - done.month
        if (months, day.day) > (interval["months"], done.day):
            return "months"
        if odometer + self.pace - done_at > interval["miles"]:
            return "miles"
        return None


class UnevenBus(Bus):
    """It has busy, quiet and idle spells, and any number of readings and of each inspection."""

    def __init__(self, rng, name, garage, start, lateness):
        self.name = name

        # The odometer on each morning, by how many days that is before the start.
        age = rng.choice([0, 1, 10, 27, 28, 29, 100, 400, 400, 400])
        mornings, usual = [500_000], 0
        for _ in range(age):
            usual = rng.choice([0, 30, 120, 200]) if rng.random() < 0.1 else usual
            mornings.append(mornings[-1] - rng.randint(usual // 2, usual))

        def record(days_ago):
            """A date and its miles, which may be from any time of that day."""
            miles = rng.randint(mornings[days_ago], mornings[max(days_ago - 1, 0)])
            return start - DAY * days_ago, miles

        self.history = []
        for level in LEVELS if age > 0 else []:
            interval = garage["inspections"][level]
            recent = min(interval["months"] * 28, interval["miles"] // 100) * lateness
            oldest = [recent] * rng.choice([0, 1, 1, 1, 2]) + [age] * rng.randint(0, 3)
            for days_ago in [rng.randint(1, min(age, int(each))) for each in oldest]:
                # A second inspection on the same day may have more miles or fewer.
                for size in [level, rng.choice(LEVELS)][: rng.choice([1, 1, 1, 2])]:
                    day, miles = record(days_ago)
                    self.history.append((day, size, miles))

        # The latest may be old, and the others are often on either side of a week or four before it.
        latest = rng.choice([0, 0, 1, 3, 20, 31, 32, 90])
        gaps = [0] + rng.choices([0, 1, 6, 7, 7, 8, 27, 28, 28, 29, 60], k=rng.randint(0, 7))
        self.odometer_rows = [record(min(latest + gap, age)) for gap in gaps]

        known = sorted(self.odometer_rows + [(day, miles) for day, _, miles in self.history])
        last_day, last_miles = known[-1]
        self.old_reading = last_day if (start - last_day).days > 31 else None
        self.pace = garage["min_daily_miles"]
        for span in [28, 7]:
            old_enough = [(day, miles) for day, miles in known if (last_day - day).days >= span]
            base_day, base_miles = max(old_enough, default=known[0])
            days = (last_day - base_day).days
            while days > 0 and self.pace * days < last_miles - base_miles:
                self.pace += 1

        self.odometer = last_miles + self.pace * (start - last_day).days
        self.resets = {}
        for done, level, odometer in sorted(self.history, key=lambda row: (row[0], row[2])):
            self.inspect(level, done, odometer)

    def readings(self, rng):
        return self.odometer_rows


def run(rng, garage, buses, start, days, started=None, charters=None):
    history = [f"{bus.name},{d},{level},{miles}" for bus in buses for d, level, miles in bus.history]
    readings = [f"{bus.name},{day},{miles}" for bus in buses for day, miles in bus.readings(rng)]
    for name, header, rows in [
        ("history.csv", "bus,date,inspection,odometer", history),
        ("odometer.csv", "bus,date,odometer", readings),
    ]:
        rng.shuffle(rows)
        with open(name, "w") as file:
            file.write("\n".join([header, *rows]))
    with open("garage.json", "w") as file:
        json.dump(garage, file)

    command = [os.environ["PROGRAM"], "garage.json", "history.csv", "odometer.csv"]
    if started is not None:
        with open("started.csv", "w") as file:
            rows = [f"{name},{level},{left}" for name, level, left in started]
            file.write("\n".join(["bus,inspection,hours_left", *rows]))
        command += ["--started", "started.csv"]
    if charters is not None:
        with open("charters.csv", "w") as file:
            file.write("\n".join(["bus,date", *[f"{name},{day}" for name, day in charters]]))
        command += ["--charters", "charters.csv"]
    return subprocess.check_output([*command, "--start", str(start), "--days", str(days)], text=True)


def read_plan(text):
    """Returns each day's heading and rows, and the (bus, day) pairs on the list of buses to park."""
    _, parking, *_, daily, _ = [section.splitlines()[1:] for section in text.split("\n\n")]
    days = {}
    for line in daily:
        if line.startswith(" "):
            name, *cells = re.split(r"  +", line.strip())
            assert name not in duties, line
            duties[name] = cells
        else:
            day, duties = date.fromisoformat(line.split()[1]), {}
            days[day] = (line, duties)

    parked = set()
    for line in parking if parking != ["  none"] else []:
        pattern = r" +(\S+) +from \w+ (\S+) +(?:until its inspection on \w+ (\S+)|with no room)"
        name, first, end = re.match(pattern, line).groups()
        first, end = date.fromisoformat(first), date.fromisoformat(end) if end else day + DAY
        parked |= {(name, first + DAY * n) for n in range((end - first).days)}
    return days, parked


def check_due_dates(garage, buses, start, text):
    """Checks each bus's printed pace and due dates against its records."""
    rows = [re.split(r"  +", line.strip()) for line in text.split("\n\n")[-1].splitlines()[2:]]
    assert [row[:2] for row in rows] == [[bus.name, str(bus.pace)] for bus in buses]
    for bus, row in zip(buses, rows):

        def overrun(level, day):
            return bus.overrun(garage, level, day, bus.odometer + bus.pace * (day - start).days)

        for level, cell in zip(LEVELS, row[2:], strict=True):
            assert (cell == "none on record") == (level not in bus.resets), row
            if level in bus.resets:
                due, cause = date.fromisoformat(cell.split()[0]), cell.split()[2]
                assert due == bus.resets[level][0] or not overrun(level, due), row
                assert overrun(level, due + DAY) == cause, row


def check_warnings(buses, missed, text):
    """Checks what's printed between the buses to park and the daily list."""
    to_cover = [(name, f"{WEEK[day.weekday()].title()} {day}") for name, day in missed]
    to_read = [(bus.name, f"last read {bus.old_reading}") for bus in buses if bus.old_reading]
    sections = []
    for title, rows in [("CHARTERS TO COVER", to_cover), ("ODOMETERS TO READ", to_read)]:
        if rows:
            width = max(len(name) for name, _ in rows)
            sections.append("\n".join([title, *[f"  {name:{width}}  {cell}" for name, cell in rows]]))
    assert text.split("\n\n")[2:-2] == sections, "a warning is missing or wrong"


class Job:
    """One that has begun. It has no `deadline` if it's from the file of started jobs."""

    def __init__(self, level, left, deadline=None):
        self.level, self.left, self.deadline = level, left, deadline
        self.began_overdue = False


def shift_on(garage, day):
    return garage["special_days"].get(str(day), garage["week"][WEEK[day.weekday()]])


def exact(hours):
    return Decimal(str(hours))


def work_the_pit(garage, day, rows, jobs):
    """Checks the day's hours, and takes them off `jobs`, to which it adds those that begin."""
    free, shares = exact(shift_on(garage, day)["pit_hours"]), {}
    for name, job in jobs.items():
        shares[name] = min(job.left, free)
        free -= shares[name]
        assert rows[name][0] == job.level and rows[name][2:] == ["continued"], (day, name)

    # A job that doesn't fit takes what the others leave.
    new = {name: row for name, row in rows.items() if name not in jobs and row[0] != "PARK"}
    for name, row in sorted(new.items(), key=lambda item: "to go" in item[1][1]):
        inspection = garage["inspections"][row[0]]
        deadline = day + DAY * (inspection.get("max_days", 1) - 1)
        jobs[name] = Job(row[0], exact(inspection["hours"]), deadline)
        shares[name] = min(jobs[name].left, free)
        free -= shares[name]
        assert shares[name] > 0 and len(row) == 4, (day, name)

    for name, job in jobs.items():
        job.left -= shares[name]
        to_go = f", {float(job.left):g} to go" if job.left else ""
        assert rows[name][1] == f"{float(shares[name]):g} h{to_go}", (day, name)
        if job.deadline:
            later = [day + DAY * n for n in range(1, (job.deadline - day).days + 1)]
            in_time = sum(exact(shift_on(garage, each)["pit_hours"]) for each in later)
            assert job.left <= in_time, f"bus {name} on {day} won't be done within max_days"
    return new, free


def replay(garage, buses, start, day_count, text, started=(), charters=()):
    """Checks every rule on every day, and returns the days on which a bus was parked."""
    check_due_dates(garage, buses, start, text)
    days, listed_as_parked = read_plan(text)
    assert list(days) == [start + DAY * n for n in range(day_count)]
    jobs = {name: Job(level, left) for name, level, left in started}
    job_count, parked, promised, missed = len(jobs), set(), set(charters), []
    last_visits = {}  # For each bus's name, its last inspection and the bus as it was without it.
    for day, (heading, rows) in days.items():
        shift = shift_on(garage, day)
        ready = len(buses) - len(rows)
        new, free = work_the_pit(garage, day, rows, jobs)
        job_count += len(new)
        booked = float(exact(shift["pit_hours"]) - free)
        pit = f"{booked:g} of {shift['pit_hours']:g} h" if shift["pit_hours"] else "closed"
        assert heading.startswith(f"{WEEK[day.weekday()].title()} {day}  pit {pit},"), heading
        assert f" {ready} ready for {shift['buses_needed']} needed" in heading, heading
        assert ("SHORT" in heading) == (ready < shift["buses_needed"]), heading
        going = [bus.name for bus in buses if (bus.name, day) in promised and bus.name not in rows]
        ending = f", on charter: {', '.join(going)}" if going else ""
        assert heading.endswith(ending) and ("charter" in heading) == bool(going), heading
        missed += [(bus.name, day) for bus in buses if (bus.name, day) in promised and bus.name in rows]

        for bus in buses:
            job, where = jobs.get(bus.name), f"bus {bus.name} on {day}"
            may_run = bus.may_run(garage, day, bus.odometer)
            too_far = garage["pull_days"] + 1
            if bus.name not in rows:
                assert may_run, f"{where} runs past a limit"
            elif job is None:
                assert not may_run, f"{where} is parked for nothing"
                parked.add((bus.name, day))
            elif job.deadline:
                assert not may_run or ready >= shift["buses_needed"], f"{where} is missed"
                job.began_overdue |= bus.name in new and not may_run
                is_listed = (bus.name, day) in promised
                assert job.began_overdue or not is_listed, f"{where} is taken from its charter"

            if bus.name in new:
                later = bus.odometer + bus.pace * too_far
                assert not bus.may_run(garage, day + DAY * too_far, later), f"{where} is too early"
                if bus.name in last_visits:
                    level, without = last_visits[bus.name]
                    is_included = LEVELS.index(level) <= LEVELS.index(job.level)
                    is_in_time = without.may_run(garage, day, bus.odometer)
                    assert not (is_included and is_in_time), f"{where} had a needless {level}"
                last_visits[bus.name] = (job.level, copy.copy(bus))

            # The projection has a bus keep its pace every day, whatever its duty.
            bus.odometer += bus.pace
            if job and job.left == 0:
                del jobs[bus.name]
                bus.inspect(job.level, day, bus.odometer)
                if bus.name in new:
                    assert bus.may_run(garage, day + DAY, bus.odometer), f"{where} is still overdue"

    assert parked == listed_as_parked
    check_warnings(buses, missed, text)
    assert re.search(f", {job_count:,} inspections?,", text.splitlines()[1])
    return parked


def random_garage(rng, size, start):
    def shift():
        return {
            "pit_hours": rng.choice([0, 4, 6.5, 8, 16]),
            "buses_needed": max(size - rng.randint(-1, 5), 0),
        }

    # The intervals overlap, so a larger inspection may come round sooner than a smaller one.
    return {
        "inspections": {
            level: {
                "months": rng.randint(1, 4 * scale),
                "miles": rng.randint(500, 6000 * scale),
                "hours": rng.randint(1, 6 * scale) / 2,
            }
            for scale, level in enumerate(LEVELS, 1)
        },
        "week": {name: shift() for name in WEEK},
        "special_days": {str(start + DAY * rng.randint(0, 60)): shift() for _ in range(4)},
        "min_daily_miles": 20,
        "fold_days": rng.choice([0, 7, 14, 45]),
        "pull_days": rng.choice([0, 3, 7, 20]),
    }


def busy_garage(size):
    """Its pit is about four fifths full, and it's closed at weekends."""
    weekday = {"pit_hours": size * 0.18, "buses_needed": size * 9 // 10}
    weekend = {"pit_hours": 0, "buses_needed": size // 2}
    return {
        "inspections": {
            "small": {"months": 1, "miles": 6000, "hours": 2},
            "medium": {"months": 4, "miles": 18000, "hours": 4.5},
            "large": {"months": 12, "miles": 48000, "hours": 8},
        },
        "week": {name: weekend if name in ("sat", "sun") else weekday for name in WEEK},
        "special_days": {},
        "min_daily_miles": 20,
        "fold_days": 14,
        "pull_days": 7,
    }


def check_garage(rng, garage, size, start, lateness, kind=Bus, started=None, charters=None):
    buses = [kind(rng, str(n), garage, start, lateness) for n in range(size)]
    text = run(rng, garage, buses, start, 90, started, charters)
    replay(garage, buses, start, 90, text, started or [], charters or [])

    # Neither the length of the plan nor the order of the rows changes a day's list.
    for day_count in [10, rng.randint(1, 89)]:
        short, _ = read_plan(run(rng, garage, buses, start, day_count, started, charters))
        assert short.items() <= read_plan(text)[0].items()


if __name__ == "__main__":
    for seed in range(100):
        print("seed", seed)
        rng = random.Random(seed)
        size, start = rng.randint(1, 25), date(2027, 1, 1) + DAY * rng.randint(0, 500)
        check_garage(rng, random_garage(rng, size, start), size, start, lateness=1.3)

    for seed in range(50):
        print("uneven buses, seed", seed)
        rng = random.Random(seed)
        size, start = rng.randint(1, 25), date(2027, 1, 1) + DAY * rng.randint(0, 500)
        check_garage(rng, random_garage(rng, size, start), size, start, lateness=1.3, kind=UnevenBus)

    # A large inspection takes this pit's whole day, so folds are often crowded out.
    for seed in range(30):
        print("45 buses, seed", seed)
        garage = busy_garage(45)
        check_garage(random.Random(seed), garage, 45, date(2027, 3, 1) + DAY * seed, lateness=1)

    print("a year for 2,000 buses")
    rng, start, garage = random.Random(0), date(2027, 1, 4), busy_garage(2000)
    buses = [Bus(rng, str(n), garage, start, lateness=1) for n in range(2000)]
    parked = replay(garage, buses, start, 365, run(rng, garage, buses, start, 365))
    assert not parked, f"buses were parked on {len(parked)} days, though the pit had room"
