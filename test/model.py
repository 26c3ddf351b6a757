"""A model of buses and their jobs, which the scripts replay plans against.

It's written from the rules in NOTES.md. It keeps odometers, where the program keeps due dates, and
it counts months without the calendar module.
"""
from datetime import timedelta
from decimal import Decimal

LEVELS = ["small", "medium", "large"]
WEEK = ["mon", "tue", "wed", "thu", "fri", "sat", "sun"]
DAY = timedelta(1)


def shift_on(garage, day):
    return garage["special_days"].get(str(day), garage["week"][WEEK[day.weekday()]])


def exact(hours):
    return Decimal(str(hours))


class Job:
    """One that has begun. It has no `deadline` if it's from the file of started jobs."""

    def __init__(self, level, left, deadline=None):
        self.level, self.left, self.deadline = level, left, deadline
        self.began_overdue = False


class Bus:
    def __init__(self, rng, name, garage, start, lateness):
        """Makes up a history. A `lateness` above 1 lets it overrun its intervals."""
        self.name = name
        self.pace = rng.randint(garage["min_daily_miles"], 250)
        self.start = start
        self.odometer = 500_000
        self.old_reading = None  # The date of its latest reading, if that's old.
        self.history = []
        for level in LEVELS:
            interval = garage["inspections"][level]
            days = min(interval["months"] * 28, interval["miles"] // self.pace)
            done = start - DAY * rng.randint(1, int(days * lateness))
            if lateness <= 1 or rng.random() < 0.95:
                self.history.append((done, level, self.past_odometer(done)))

        self.resets = {}
        for done, level, odometer in sorted(self.history):
            self.inspect(level, done, odometer)

    def past_odometer(self, day):
        return 500_000 - self.pace * (self.start - day).days

    def readings(self, rng):
        days = [self.start - DAY * rng.randint(0, 5), self.start - DAY * 40]
        return [(day, self.past_odometer(day)) for day in days]

    def inspect(self, level, day, odometer):
        included = LEVELS[: LEVELS.index(level) + 1]
        self.resets = self.resets | {each: (day, odometer) for each in included}

    def may_run(self, garage, day, odometer):
        """Whether it would end `day` within every limit, if it began the day at `odometer`."""
        return not any(self.overrun(garage, level, day, odometer) for level in LEVELS)

    def overrun(self, garage, level, day, odometer):
        """Which of this inspection's limits it would end `day` past, if any."""
        if level not in self.resets:
            return "record"
        interval, (done, done_at) = garage["inspections"][level], self.resets[level]
        months = (day.year - done.year) * 12 + day.month - done.month
        if (months, day.day) > (interval["months"], done.day):
            return "months"
        if odometer + self.pace - done_at > interval["miles"]:
            return "miles"
        return None


class UnevenBus(Bus):
    """It has busy, quiet and idle spells, and any number of readings and of each inspection."""

    def __init__(self, rng, name, garage, start, lateness):
        self.name = name

        # The odometer on each morning, by how many days that is before the start.
        age = rng.choice([0, 1, 10, 27, 28, 29, 100, 400, 400, 400])
        mornings, usual = [500_000], 0
        for _ in range(age):
            usual = rng.choice([0, 30, 120, 200]) if rng.random() < 0.1 else usual
            mornings.append(mornings[-1] - rng.randint(usual // 2, usual))

        def record(days_ago):
            """A date and its miles, which may be from any time of that day."""
            miles = rng.randint(mornings[days_ago], mornings[max(days_ago - 1, 0)])
            return start - DAY * days_ago, miles

        self.history = []
        for level in LEVELS if age > 0 else []:
            interval = garage["inspections"][level]
            recent = min(interval["months"] * 28, interval["miles"] // 100) * lateness
            oldest = [recent] * rng.choice([0, 1, 1, 1, 2]) + [age] * rng.randint(0, 3)
            for days_ago in [rng.randint(1, min(age, int(each))) for each in oldest]:
                # A second inspection on the same day may have more miles or fewer.
                for size in [level, rng.choice(LEVELS)][: rng.choice([1, 1, 1, 2])]:
                    day, miles = record(days_ago)
                    self.history.append((day, size, miles))

        # The latest may be old, and the others are often on either side of a week or four before it.
        latest = rng.choice([0, 0, 1, 3, 20, 31, 32, 90])
        gaps = [0] + rng.choices([0, 1, 6, 7, 7, 8, 27, 28, 28, 29, 60], k=rng.randint(0, 7))
        self.odometer_rows = [record(min(latest + gap, age)) for gap in gaps]

        known = sorted(self.odometer_rows + [(day, miles) for day, _, miles in self.history])
        last_day, last_miles = known[-1]
        self.old_reading = last_day if (start - last_day).days > 31 else None
        self.pace = garage["min_daily_miles"]
        for span in [28, 7]:
            old_enough = [(day, miles) for day, miles in known if (last_day - day).days >= span]
            base_day, base_miles = max(old_enough, default=known[0])
            days = (last_day - base_day).days
            while days > 0 and self.pace * days < last_miles - base_miles:
                self.pace += 1

        self.odometer = last_miles + self.pace * (start - last_day).days
        self.resets = {}
        for done, level, odometer in sorted(self.history, key=lambda row: (row[0], row[2])):
            self.inspect(level, done, odometer)

    def readings(self, rng):
        return self.odometer_rows
