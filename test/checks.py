"""Checks a printed plan against the model."""
import copy
import re
from datetime import date

from model import DAY, LEVELS, WEEK, Bus, Job, exact, shift_on
from program import read_due_dates, read_plan, read_warnings, run


def check_due_dates(garage, buses, start, text):
    """Checks each bus's printed pace and due dates against its records."""
    rows = read_due_dates(text)
    assert [row[:2] for row in rows] == [[bus.name, str(bus.pace)] for bus in buses]
    for bus, row in zip(buses, rows):

        def overrun(level, day):
            return bus.overrun(garage, level, day, bus.odometer + bus.pace * (day - start).days)

        for level, cell in zip(LEVELS, row[2:], strict=True):
            assert (cell == "none on record") == (level not in bus.resets), row
            if level in bus.resets:
                due, cause = date.fromisoformat(cell.split()[0]), cell.split()[2]
                assert due == bus.resets[level][0] or not overrun(level, due), row
                assert overrun(level, due + DAY) == cause, row


def check_warnings(buses, missed, text):
    """Checks what's printed between the buses to park and the daily list."""
    to_cover = [(name, f"{WEEK[day.weekday()].title()} {day}") for name, day in missed]
    to_read = [(bus.name, f"last read {bus.old_reading}") for bus in buses if bus.old_reading]
    sections = []
    for title, rows in [("CHARTERS TO COVER", to_cover), ("ODOMETERS TO READ", to_read)]:
        if rows:
            width = max(len(name) for name, _ in rows)
            sections.append("\n".join([title, *[f"  {name:{width}}  {cell}" for name, cell in rows]]))
    assert read_warnings(text) == sections, "a warning is missing or wrong"


def work_the_pit(garage, day, rows, jobs):
    """Checks the day's hours, and takes them off `jobs`, to which it adds those that begin."""
    free, shares = exact(shift_on(garage, day)["pit_hours"]), {}
    for name, job in jobs.items():
        shares[name] = min(job.left, free)
        free -= shares[name]
        assert rows[name][0] == job.level and rows[name][2:] == ["continued"], (day, name)

    # A job that doesn't fit takes what the others leave.
    new = {name: row for name, row in rows.items() if name not in jobs and row[0] != "PARK"}
    for name, row in sorted(new.items(), key=lambda item: "to go" in item[1][1]):
        inspection = garage["inspections"][row[0]]
        deadline = day + DAY * (inspection.get("max_days", 1) - 1)
        jobs[name] = Job(row[0], exact(inspection["hours"]), deadline)
        shares[name] = min(jobs[name].left, free)
        free -= shares[name]
        assert shares[name] > 0 and len(row) == 4, (day, name)

    for name, job in jobs.items():
        job.left -= shares[name]
        to_go = f", {float(job.left):g} to go" if job.left else ""
        assert rows[name][1] == f"{float(shares[name]):g} h{to_go}", (day, name)
        if job.deadline:
            later = [day + DAY * n for n in range(1, (job.deadline - day).days + 1)]
            in_time = sum(exact(shift_on(garage, each)["pit_hours"]) for each in later)
            assert job.left <= in_time, f"bus {name} on {day} won't be done within max_days"
    return new, free


class Today:
    """One day of a plan, with its hours worked. `jobs` has all that are in the pit, by bus."""

    def __init__(self, garage, buses, day, rows, jobs):
        self.garage, self.day, self.rows, self.jobs = garage, day, rows, jobs
        self.shift = shift_on(garage, day)
        self.ready = len(buses) - len(rows)
        self.is_short = self.ready < self.shift["buses_needed"]
        self.new, self.free = work_the_pit(garage, day, rows, jobs)
        self.overdue = {bus.name for bus in buses if not bus.may_run(garage, day, bus.odometer)}
        self.parked = rows.keys() - jobs.keys()
        for name in self.new:
            jobs[name].began_overdue = name in self.overdue

    def where(self, name):
        return f"bus {name} on {self.day}"


def check_heading(today, heading, going):
    """`going` has the names of the buses that go out on charter."""
    day, pit_hours = today.day, today.shift["pit_hours"]
    booked = float(exact(pit_hours) - today.free)
    pit = f"{booked:g} of {pit_hours:g} h" if pit_hours else "closed"
    assert heading.startswith(f"{WEEK[day.weekday()].title()} {day}  pit {pit},"), heading
    assert f" {today.ready} ready for {today.shift['buses_needed']} needed" in heading, heading
    assert ("SHORT" in heading) == today.is_short, heading
    ending = f", on charter: {', '.join(going)}" if going else ""
    assert heading.endswith(ending) and ("charter" in heading) == bool(going), heading


def check_limits(today):
    for name in today.overdue:
        assert name in today.rows, f"{today.where(name)} runs past a limit"
    for name in today.parked:
        assert name in today.overdue, f"{today.where(name)} is parked for nothing"


def check_morning(today):
    for name, job in today.jobs.items():
        if job.deadline and name not in today.overdue:
            assert not today.is_short, f"{today.where(name)} is missed"


def check_charters(today, listed):
    for name in listed:
        job = today.jobs.get(name)
        if job and job.deadline:
            assert job.began_overdue, f"{today.where(name)} is taken from its charter"


def check_not_early(today, bus):
    too_far = today.garage["pull_days"] + 1
    day, odometer = today.day + DAY * too_far, bus.odometer + bus.pace * too_far
    assert not bus.may_run(today.garage, day, odometer), f"{today.where(bus.name)} is too early"


def check_last_visit_was_needed(today, bus, level, without):
    """The bus begins a job today. Its last was of this `level`, and `without` is the bus before it."""
    is_included = LEVELS.index(level) <= LEVELS.index(today.jobs[bus.name].level)
    is_in_time = without.may_run(today.garage, today.day, bus.odometer)
    assert not (is_included and is_in_time), f"{today.where(bus.name)} had a needless {level}"


def end_day(today, bus):
    """The projection has a bus keep its pace every day, whatever its duty."""
    bus.odometer += bus.pace
    if bus.name in today.jobs and today.jobs[bus.name].left == 0:
        bus.inspect(today.jobs.pop(bus.name).level, today.day, bus.odometer)
        if bus.name in today.new:
            may_run = bus.may_run(today.garage, today.day + DAY, bus.odometer)
            assert may_run, f"{today.where(bus.name)} is still overdue"


def replay(garage, buses, start, day_count, text, started=(), charters=()):
    """Checks every rule on every day, and returns the days on which a bus was parked."""
    check_due_dates(garage, buses, start, text)
    days, listed_as_parked = read_plan(text)
    assert list(days) == [start + DAY * n for n in range(day_count)]
    jobs = {name: Job(level, left) for name, level, left in started}
    job_count, parked, charters, missed = len(jobs), set(), set(charters), []
    last_visits = {}  # For each bus's name, its last inspection and the bus as it was without it.
    for day, (heading, rows) in days.items():
        today = Today(garage, buses, day, rows, jobs)
        listed = [bus.name for bus in buses if (bus.name, day) in charters]
        check_heading(today, heading, going=[name for name in listed if name not in rows])
        check_limits(today)
        check_morning(today)
        check_charters(today, listed)
        for bus in buses:
            if bus.name in today.new:
                check_not_early(today, bus)
                if bus.name in last_visits:
                    check_last_visit_was_needed(today, bus, *last_visits[bus.name])
                last_visits[bus.name] = (jobs[bus.name].level, copy.copy(bus))
            end_day(today, bus)

        job_count += len(today.new)
        parked |= {(name, day) for name in today.parked}
        missed += [(name, day) for name in listed if name in rows]

    assert parked == listed_as_parked
    check_warnings(buses, missed, text)
    assert re.search(f", {job_count:,} inspections?,", text.splitlines()[1])
    return parked


def check_garage(rng, garage, size, start, lateness, kind=Bus, started=None, charters=None):
    buses = [kind(rng, str(n), garage, start, lateness) for n in range(size)]
    text = run(rng, garage, buses, start, 90, started, charters)
    replay(garage, buses, start, 90, text, started or [], charters or [])

    # Neither the length of the plan nor the order of the rows changes a day's list.
    for day_count in [10, rng.randint(1, 89)]:
        short, _ = read_plan(run(rng, garage, buses, start, day_count, started, charters))
        assert short.items() <= read_plan(text)[0].items()
