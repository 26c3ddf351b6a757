// Projects, from a bus's records, the last day that it may run before each inspection.
import time { Date, DayNumber }
import ./almanac
import ./garage { Day, Garage, Inspection, Positive }
import ./levels { Level, PerLevel }
import ./records { Logbook, Reading, Service }

pub type Cause = months | miles | no_record

// An inspection's due date. The bus may run on that day, and not after it.
pub data Limit { last_day: DayNumber, cause: Cause }

pub data Bus { name: Text, daily_miles: Positive, limits: PerLevel<Limit> }

// The last day that the bus may run without an inspection.
pub fn Bus.due(self) -> DayNumber {
  min(@limits.small.last_day, min(@limits.medium.last_day, @limits.large.last_day))
}

// The smallest inspection that resets everything that's due by `day`.
pub fn Bus.level_due_by(self, day: Int) -> Level {
  if @limits.large.last_day <= day {
    :large
  } else if @limits.medium.last_day <= day {
    :medium
  } else {
    :small
  }
}

// Four whole weeks, so that quiet weekends count as often as they come.
const averaging_days = 28

// The bus's recent miles for each calendar day, rounded up. The minimum covers a bus that's new, or
// that has been standing idle and will now go back to work.
fn daily_miles(book: Logbook, minimum: Positive) -> Int {
  latest = book.readings[book.readings.size - 1]
  base = book.readings.last_where(r => time.days_between(r.date, latest.date) >= averaging_days)
    else book.readings[0]
  days = time.days_between(base.date, latest.date)
  if days == 0 { return minimum }
  max((Int(latest.odometer) - Int(base.odometer)).ceil_div(days), minimum)
}

// The inspection that last reset `level`.
fn last_reset(services: [Service], level: Level) -> Service? {
  claim (result is none) == every service in services { not service.inspection.includes(level) }
  claim if result is some(found) { services.has(found) and found.inspection.includes(level) }
  claim if result is some(found) {
    every service in services {
      if service.inspection.includes(level) { service.date.day_number() <= found.date.day_number() }
    }
  }

  services
    .filter(service => service.inspection.includes(level))
    .max_by(service => (service.date.day_number(), service.odometer))
}

// On the morning of `day`, a bus has `miles` to go before an inspection. That's negative if it's
// already over.
pub data MilesLeft { day: Int, miles: Int } where day.abs() < 1 << 32 and miles.abs() < 1 << 34

// The limit that follows an inspection on the day `inspected`, by months or by miles, whichever
// comes first.
pub fn first_limit(
  inspected: DayNumber,
  by_months: DayNumber,
  left: MilesLeft,
  daily_miles: Positive,
) -> Limit {
  // On any later day, the bus may run just if it ends that day within both its months and its
  // miles.
  claim every day: Int {
    if day > inspected {
      (day <= result.last_day)
        == (day <= by_months and (day - left.day + 1) * daily_miles <= left.miles)
    }
  }

  // However far over it is at today's pace, it can't have run out before it was inspected.
  by_miles = max(left.day - 1 + left.miles.floor_div(daily_miles), inspected)
  if by_miles < by_months {
    Limit { last_day: by_miles, cause: :miles }
  } else {
    Limit { last_day: by_months, cause: :months }
  }
}

// No inspection would let this bus run for a whole day, so a reading is probably mistyped.
pub data TooFast { bus: Text, daily_miles: Int, level: Level }

TooFast is Shown {
  fn text(self) -> LogLine {
    "bus {@bus} runs {@daily_miles} miles a day, which is more than the {@level.name} interval"
  }
}

fn project_limit(
  garage: Garage,
  book: Logbook,
  pace: Positive,
  level: Level,
  start: Date,
) -> Limit {
  reset = last_reset(book.services, level)
    else return Limit { last_day: start.day_number() - 1, cause: :no_record }
  interval = garage.inspections.at(level)
  latest = book.readings[book.readings.size - 1]
  left = MilesLeft {
    day: latest.date.day_number(),
    miles: Int(reset.odometer) + Int(interval.miles) - Int(latest.odometer),
  }

  first_limit(
    reset.date.day_number(),
    almanac.months_after(reset.date, interval.months),
    left,
    pace,
  )
}

// The bus as it stands on the morning of `start`.
pub fn project(garage: Garage, book: Logbook, start: Date) -> Bus {
  pace = daily_miles(book, garage.min_daily_miles)
  for level in Level.all {
    if pace > garage.inspections.at(level).miles {
      fail TooFast { bus: book.bus, daily_miles: pace, level }
    }
  }

  limits = levels.each_level(level => project_limit(garage, book, Positive(pace), level, start))
  Bus { name: book.bus, daily_miles: Positive(pace), limits }
}

// Whether `limit` is the last day within both intervals, after an inspection on `day`.
pub spec fn is_reset(
  limit: Limit,
  level: Level,
  day: Day,
  interval: Inspection,
  pace: Positive,
) -> Bool {
  limit.last_day == min(day.by_months.at(level), day.number + interval.miles / pace)
}

// Resets the limits for an inspection on `day`. The bus is back in service the next morning.
pub fn Bus.inspect(edit self, done: Level, day: Day, inspections: PerLevel<Inspection>) {
  claim @name == old @name and @daily_miles == old @daily_miles
  claim every level: Level {
    if done.includes(level) {
      is_reset(@limits.at(level), level, day, inspections.at(level), @daily_miles)
    } else {
      @limits.at(level) == (old @limits).at(level)
    }
  }

  @limits = levels.each_level(level => {
    if not done.includes(level) { return @limits.at(level) }
    left = MilesLeft { day: day.number + 1, miles: inspections.at(level).miles }
    first_limit(day.number, day.by_months.at(level), left, @daily_miles)
  })
}
