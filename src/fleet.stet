// Projects, from a bus's records, the last day that it may run before each inspection.
import time { Date, DayNumber, epoch_day }
import ./almanac
import ./charters { Charters }
import ./garage { Day, Garage, Hours, Inspection, Positive, is_true_to_date }
import ./levels { Level, PerLevel }
import ./records { Logbook, Reading, Service }

pub type Cause = months | miles | no_record

// An inspection's due date. The bus may run on that day, and not after it.
pub data Limit { last_day: DayNumber, cause: Cause }

// A job was either in this row of the file of started jobs, or begun by the plan on this day.
pub type Origin = listed(row: Size) | planned(first_day: DayNumber)

// A job that has begun, and the hours that it still needs.
pub data UnderWay { level: Level, left: Hours, origin: Origin } where left > 0

pub data Bus {
  name: Text,
  daily_miles: Positive,
  limits: PerLevel<Limit>,
  under_way: UnderWay? = none,
  charters: Charters = Charters {},
}

// Where the bus's job stands in the queue for the pit. One that the plan began is never in a queue,
// since it only got hours once all the others were done.
pub fn Bus.turn(self) -> Size {
  if @under_way is some(job) and job.origin is :listed(row) { row } else { 0 }
}

// The positions of the buses that have a job under way, in the order in which they get the pit.
pub fn queue(buses: [Bus]) -> List<Size> {
  claim every at in result { at < buses.size and buses[at].under_way is not none }
  claim every at, bus in buses {
    bus.under_way is none or any each in result { each == at }
  }

  claim every j, later in result {
    every i in 0..j { buses[result[i]].turn() <= buses[later].turn() }
  }

  var waiting = List<Size>()
  for at, bus in buses {
    if bus.under_way is not none { waiting.push(at) }
  }

  waiting.sorted_by(at => buses[at].turn())
}

// The last day that the bus may run without an inspection.
pub fn Bus.due(self) -> DayNumber {
  claim every level: Level { result <= @limits.at(level).last_day }
  claim any level: Level { result == @limits.at(level).last_day }

  min(@limits.small.last_day, min(@limits.medium.last_day, @limits.large.last_day))
}

// Whether a charter keeps the bus out of the pit on this day. An overdue one couldn't go out
// anyway.
pub fn Bus.is_held_for_charter(self, day: DayNumber) -> Bool {
  day <= @due() and @charters.has(day)
}

// The smallest inspection that resets everything that's due by `day`.
pub fn Bus.level_due_by(self, day: Int) -> Level {
  claim every level: Level {
    if @limits.at(level).last_day <= day { result.includes(level) }
  }

  claim result is :small or @limits.at(result).last_day <= day

  if @limits.large.last_day <= day {
    :large
  } else if @limits.medium.last_day <= day {
    :medium
  } else {
    :small
  }
}

spec fn latest_reading(book: Logbook) -> Reading { book.readings[book.readings.size - 1] }

// How many days a reading is older than the bus's latest.
spec fn age(book: Logbook, reading: Reading) -> Int {
  epoch_day(latest_reading(book).date) - epoch_day(reading.date)
}

// Whether `pace` is no less than the bus's average over `span` days. That's taken from the last
// reading that's so old, or else from the first.
spec fn keeps_up(pace: Int, book: Logbook, span: Int) -> Bool {
  any at, base in book.readings {
    days = age(book, base)
    (at == 0 or days >= span)
      and (every later in at + 1..book.readings.size { age(book, book.readings[later]) < span })
      and (days == 0 or pace * days >= latest_reading(book).odometer - base.odometer)
  }
}

spec fn is_fast_enough(pace: Int, book: Logbook, minimum: Positive) -> Bool {
  pace >= minimum and keeps_up(pace, book, 28) and keeps_up(pace, book, 7)
}

// Whether `pace` is the greatest of the minimum and the bus's four-week and one-week averages,
// rounded up.
pub spec fn is_pace(pace: Int, book: Logbook, minimum: Positive) -> Bool {
  is_fast_enough(pace, book, minimum) and not is_fast_enough(pace - 1, book, minimum)
}

// The bus's miles for each calendar day, rounded up, over the last `span` days or more, or over all
// its readings if they cover less.
fn average_miles(book: Logbook, span: Int) -> Int {
  latest = book.latest()
  base = book.readings.last_where(r => time.days_between(r.date, latest.date) >= span)
    else book.readings[0]
  days = time.days_between(base.date, latest.date)
  if days == 0 { return 0 }
  (Int(latest.odometer) - Int(base.odometer)).ceil_div(days)
}

// Both spans are whole weeks, so that quiet weekends count as often as they come. The long one
// covers a bus that has had a quiet week, and the short one a bus that's back from a rest. The
// minimum covers one that's new, or that's still idle and will now go back to work.
fn daily_miles(book: Logbook, minimum: Positive) -> Int {
  claim is_pace(result, book, minimum)

  max(max(average_miles(book, span: 28), average_miles(book, span: 7)), minimum)
}

pub spec fn is_on_record(services: [Service], level: Level) -> Bool {
  any service in services { service.inspection.includes(level) }
}

// Whether `reset` is the latest inspection of this size or larger. Of two on one day, that's the
// one with more miles.
pub spec fn is_last_reset(reset: Service, services: [Service], level: Level) -> Bool {
  reset.inspection.includes(level) and every service in services {
    if service.inspection.includes(level) {
      epoch_day(service.date) < epoch_day(reset.date)
        or (epoch_day(service.date) == epoch_day(reset.date) and service.odometer <= reset.odometer)
    }
  }
}

// The inspection that last reset `level`.
fn last_reset(services: [Service], level: Level) -> Service? {
  claim (result is not none) == is_on_record(services, level)
  claim if result is some(found) {
    services.has(found) and is_last_reset(found, services, level)
  }

  services
    .filter(service => service.inspection.includes(level))
    .max_by(service => (service.date.day_number(), service.odometer))
}

// On the morning of `day`, a bus has `miles` to go before an inspection. That's negative if it's
// already over.
pub data MilesLeft { day: Int, miles: Int } where day.abs() < 1 << 32 and miles.abs() < 1 << 34

// The limit that follows an inspection on the day `inspected`, by months or by miles, whichever
// comes first.
pub fn first_limit(
  inspected: DayNumber,
  by_months: DayNumber,
  left: MilesLeft,
  daily_miles: Positive,
) -> Limit {
  // On any later day, the bus may run just if it ends that day within both its months and its
  // miles.
  claim every day: Int {
    if day > inspected {
      (day <= result.last_day)
        == (day <= by_months and (day - left.day + 1) * daily_miles <= left.miles)
    }
  }

  // However far over it is at today's pace, it can't have run out before it was inspected.
  by_miles = max(left.day - 1 + left.miles.floor_div(daily_miles), inspected)
  if by_miles < by_months {
    Limit { last_day: by_miles, cause: :miles }
  } else {
    Limit { last_day: by_months, cause: :months }
  }
}

// No inspection would let this bus run for a whole day, so a reading is probably mistyped.
pub data TooFast { bus: Text, daily_miles: Int, level: Level }

TooFast is Shown {
  fn text(self) -> LogLine {
    "bus {@bus} runs {@daily_miles} miles a day, which is more than the {@level.name} interval"
  }
}

// What the odometer will read at the end of `day`, if the bus keeps its pace from the morning of
// its latest reading.
pub spec fn odometer_after(day: Int, book: Logbook, pace: Positive) -> Int {
  latest = latest_reading(book)
  latest.odometer + (day - epoch_day(latest.date) + 1) * pace
}

// Whether the bus would end `day` within both the months and the miles that `reset` gave it.
pub spec fn is_covered(
  day: Int,
  reset: Service,
  interval: Inspection,
  book: Logbook,
  pace: Positive,
) -> Bool {
  day <= almanac.month_step(reset.date, interval.months)
    and odometer_after(day, book, pace) <= reset.odometer + interval.miles
}

// Whether `limit` is the last day that the bus's records cover for this size of inspection. With no
// record, that's the day before `start`.
spec fn is_limit(
  limit: Limit,
  garage: Garage,
  book: Logbook,
  pace: Positive,
  level: Level,
  start: Date,
) -> Bool {
  if not is_on_record(book.services, level) {
    return limit.last_day == epoch_day(start) - 1 and limit.cause is :no_record
  }

  interval = garage.inspections.at(level)
  any reset in book.services {
    by_months = almanac.month_step(reset.date, interval.months)
    is_last_reset(reset, book.services, level)
      and limit.cause == (if limit.last_day == by_months { Cause.months } else { Cause.miles })
      and limit.last_day >= epoch_day(reset.date)
      and (limit.last_day == epoch_day(reset.date)
        or is_covered(limit.last_day, reset, interval, book, pace))
      and not is_covered(limit.last_day + 1, reset, interval, book, pace)
  }
}

fn project_limit(
  garage: Garage,
  book: Logbook,
  pace: Positive,
  level: Level,
  start: Date,
) -> Limit {
  claim if succeeds { is_limit(result, garage, book, pace, level, start) }

  reset = last_reset(book.services, level)
    else return Limit { last_day: start.day_number() - 1, cause: :no_record }
  interval = garage.inspections.at(level)
  latest = book.latest()
  left = MilesLeft {
    day: latest.date.day_number(),
    miles: Int(reset.odometer) + Int(interval.miles) - Int(latest.odometer),
  }

  first_limit(
    reset.date.day_number(),
    almanac.months_after(reset.date, interval.months),
    left,
    pace,
  )
}

// Whether the bus has the name, the pace and the due dates that its records give.
pub spec fn is_projected(bus: Bus, garage: Garage, book: Logbook, start: Date) -> Bool {
  bus.name == book.bus
    and is_pace(bus.daily_miles, book, garage.min_daily_miles)
    and every level: Level {
      is_limit(bus.limits.at(level), garage, book, bus.daily_miles, level, start)
    }
}

// The bus as it stands on the morning of `start`.
pub fn project(garage: Garage, book: Logbook, start: Date) -> Bus {
  claim if succeeds { is_projected(result, garage, book, start) }

  // It's refused as too fast just if a day's miles are more than an interval's.
  claim if succeeds {
    every level: Level { result.daily_miles <= garage.inspections.at(level).miles }
  }

  claim if fails TooFast(too_fast) {
    is_pace(too_fast.daily_miles, book, garage.min_daily_miles)
      and too_fast.daily_miles > garage.inspections.at(too_fast.level).miles
  }

  pace = daily_miles(book, garage.min_daily_miles)
  for level in Level.all {
    if pace > garage.inspections.at(level).miles {
      fail TooFast { bus: book.bus, daily_miles: pace, level }
    }
  }

  limits = levels.each_level(level => project_limit(garage, book, Positive(pace), level, start))
  Bus { name: book.bus, daily_miles: Positive(pace), limits }
}

// Whether `limit` is the last day within both intervals, after an inspection on `day`.
pub spec fn is_reset(
  limit: Limit,
  level: Level,
  day: Day,
  interval: Inspection,
  pace: Positive,
) -> Bool {
  limit.last_day == min(day.by_months.at(level), day.number + interval.miles / pace)
    and limit.cause
      == if limit.last_day == day.by_months.at(level) { Cause.months } else { Cause.miles }
}

// Resets the limits for an inspection that ends on `day`. The bus is back in service the next
// morning.
pub fn Bus.inspect(edit self, done: Level, day: Day, inspections: PerLevel<Inspection>) {
  claim @name == old @name and @daily_miles == old @daily_miles and @under_way == old @under_way
  claim @charters == old @charters
  claim every level: Level {
    if done.includes(level) {
      is_reset(@limits.at(level), level, day, inspections.at(level), @daily_miles)
    } else {
      @limits.at(level) == (old @limits).at(level)
    }
  }

  @limits = levels.each_level(level => {
    if not done.includes(level) { return @limits.at(level) }
    left = MilesLeft { day: day.number + 1, miles: inspections.at(level).miles }
    first_limit(day.number, day.by_months.at(level), left, @daily_miles)
  })
}

// Whether an inspection on `day` would leave each of the bus's due dates as late as it is, or
// later.
pub spec fn loses_no_days(bus: Bus, day: Day, garage: Garage) -> Bool {
  every level: Level {
    last_day = bus.limits.at(level).last_day
    last_day <= day.by_months.at(level)
      and last_day <= day.number + garage.inspections.at(level).miles / bus.daily_miles
  }
}

pub proof fn projected_bus_loses_no_days(
  bus: Bus,
  garage: Garage,
  book: Logbook,
  start: Date,
  day: Day,
) {
  require is_projected(bus, garage, book, start),
    records.is_past(book.services, book.readings, start)
  require day.number == epoch_day(start), is_true_to_date(garage, day)
  claim loses_no_days(bus, day, garage)

  prove every level: Level {
    last_day = bus.limits.at(level).last_day
    interval = garage.inspections.at(level)
    last_day <= almanac.month_step(start, interval.months)
      and last_day <= day.number + interval.miles / bus.daily_miles
  } by {
    months = garage.inspections.at(level).months
    prove epoch_day(start) <= almanac.month_step(start, months)

    // Every recorded inspection was earlier, and at no more miles than the latest reading.
    prove every reset in book.services {
      almanac.month_step(reset.date, months) <= almanac.month_step(start, months)
    } by {
      // An earlier date never steps to a later one.
      almanac.month_steps_keep_order(reset.date, start, months)
    }

    prove every reset in book.services { reset.odometer <= latest_reading(book).odometer }
  }
}
