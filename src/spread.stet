// The rules for beginning a job that won't be done by the evening.
import ./board { Board }
import ./fleet { Bus }
import ./garage { Day, Garage, Hours }
import ./levels { Level }

// The pit hours of all these days, in hundredths.
pub spec fn hours_in(days: [Day]) -> Int { days.sum(day => day.shift.pit_hours.units) }

// The days after `ahead[0]` that an inspection may run into, if it begins then.
pub fn later_days(garage: Garage, level: Level, ahead: [Day]) -> [Day] {
  require ahead.size > 0

  ahead[1..].first_items(garage.inspections.at(level).max_days - 1)
}

// How many of these days a job needs, if it takes all the hours that it can. It's none if they
// aren't enough.
pub fn days_to_finish(left: Hours, days: [Day]) -> Size? {
  proved require left > 0
  claim never panics
  claim (result is none) == (left.units > hours_in(days))
  claim if result is some(count) {
    1 <= count <= days.size and hours_in(days[..count - 1]) < left.units <= hours_in(days[..count])
  }

  var rest = left
  for done, day in days {
    if rest <= day.shift.pit_hours { return done + 1 }
    rest -= day.shift.pit_hours
  }

  none
}

// What a job has left after these days, if it takes all their hours and they aren't enough.
pub fn left_after(left: Hours, days: [Day]) -> Hours {
  proved require hours_in(days) < left.units
  claim never panics
  claim result.units == left.units - hours_in(days)

  var rest = left
  for day in days { rest -= day.shift.pit_hours }
  rest
}

// The least that a job can take on its first day, if it has to be done on one of these after it.
pub fn least_first_hours(hours: Hours, later: [Day]) -> Hours {
  proved require hours > 0
  claim never panics
  claim 0 < result <= hours

  var least = hours
  for day in later { least = max(least - day.shift.pit_hours, 0.01) }
  least
}

// Whether such a job leaves no hours on any of these days, other than those of the bus's charters.
fn shuts_out(bus: Bus, left: Hours, days: [Day]) -> Bool {
  proved require left >= 0
  claim never panics
  claim result == every d, day in days {
    bus.charters.has(day.number)
      or day.shift.pit_hours == 0
      or hours_in(days[..d + 1]) <= left.units
  }

  var rest = left
  for done, day in days {
    invariant rest.units == max(left.units - hours_in(days[..done]), 0)

    if rest < day.shift.pit_hours and not bus.charters.has(day.number) { return false }
    rest -= min(rest, day.shift.pit_hours)
  }

  true
}

// Whether a visit that ends on `ahead[0]` can't turn out to be needless, if a spread job then has
// `left` to go. Only such a visit may share that job's first day. Leaving one out would free hours
// that the job has to take, and so change its last day and all that's planned after that.
pub fn is_firm(garage: Garage, bus: Bus, level: Level, left: Hours, ahead: [Day]) -> Bool {
  require ahead.size > 0
  proved require left >= 0
  claim never panics

  if bus.under_way is some(job) and job.origin is :listed(_) { return true }

  // No other visit can begin by the bus's due date, or none will be asked for by then.
  days_left = max(bus.due() - ahead[0].number, 0)
  if days_left < ahead.size and shuts_out(bus, left, ahead[1..=days_left]) { return true }
  var after = copy bus
  after.inspect(level, ahead[0], garage.inspections)
  after.due() > bus.due() + garage.pull_days
}

// Whether an inspection can begin with these hours of the board's day, and go on afterward.
pub spec fn can_begin(
  garage: Garage,
  board: Board,
  level: Level,
  hours: Hours,
  ahead: [Day],
) -> Bool {
  whole = garage.inspections.at(level).hours
  ahead.size > 0
    and 0 < hours < whole
    and whole.units - hours.units <= hours_in(later_days(garage, level, ahead))
    and every i, duty in board.duties {
      if duty is :pit(work) | :continued(work) and work.left == 0 {
        is_firm(garage, board.buses[i], work.level, whole - hours, ahead)
      }
    }
}

pub fn fits(garage: Garage, board: Board, level: Level, hours: Hours, ahead: [Day]) -> Bool {
  require ahead.size > 0
  claim never panics
  claim result == can_begin(garage, board, level, hours, ahead)

  if hours <= 0 or hours >= garage.hours_for(level) { return false }
  left = garage.hours_for(level) - hours
  if days_to_finish(left, later_days(garage, level, ahead)) is none { return false }
  for i, duty in board.duties {
    work = duty.work() else continue
    if work.left == 0 and not is_firm(garage, board.buses[i], work.level, left, ahead) {
      return false
    }
  }

  true
}

// Whether a job with `left` hundredths to go runs into none of these days that's a charter's.
pub spec fn keeps_charters(bus: Bus, left: Int, days: [Day]) -> Bool {
  every d, day in days {
    if hours_in(days[..d]) < left { not bus.charters.has(day.number) }
  }
}

// Whether the bus's charters let an inspection begin with these hours of `ahead[0]`. It has to end
// before the next one, unless the bus is overdue.
pub fn charters_allow(garage: Garage, bus: Bus, level: Level, hours: Hours, ahead: [Day]) -> Bool {
  proved require ahead.size > 0, 0 < hours < garage.hours_for(level)
  claim never panics
  claim result
    == (bus.due() < ahead[0].number
      or keeps_charters(
        bus,
        garage.hours_for(level).units - hours.units,
        later_days(garage, level, ahead),
      ))

  if bus.due() < ahead[0].number { return true }
  later = later_days(garage, level, ahead)
  clear = bus.charters.until_next(later)
  clear.size == later.size or days_to_finish(garage.hours_for(level) - hours, clear) is not none
}

// How many of the buses could run on `day`, if none had any more work done.
pub spec fn ready_on(buses: [Bus], day: Int) -> Int {
  buses.count(bus => bus.under_way is none and day <= bus.due())
}

// Whether these buses are enough for each of `days`, which begin with `today`, that's no later than
// `due` and that a job with `left` to go runs into.
pub spec fn are_enough(buses: [Bus], due: Int, left: Hours, today: Int, days: [Day]) -> Bool {
  every d, day in days {
    if hours_in(days[..d]) < left.units and today + d <= due {
      ready_on(buses, today + d) >= day.shift.buses_needed
    }
  }
}

// Whether the job that this bus has under way ends on one of `days`, which begin with `today`, and
// leaves no morning short while the bus is within its limits. No other bus gets any hours before
// the job's last day, so those that fall due meanwhile are parked.
pub fn spares_mornings(buses: [Bus], bus: Bus, today: Int, days: [Day]) -> Bool {
  claim if result and bus.under_way is some(job) {
    are_enough(buses, bus.due(), job.left, today, days)
  }

  job = bus.under_way else return true
  count = days_to_finish(job.left, days) else return false

  for d, day in days[..count] {
    if today + d > bus.due() { break }
    if buses.count(each => each.under_way is none and today + d <= each.due())
        < day.shift.buses_needed {
      return false
    }
  }

  true
}
