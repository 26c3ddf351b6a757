// One day's board: which buses run, which are in the pit and which are parked. The planner only
// makes requests, and this module decides them, so no planning policy can break its claims.
import time { DayNumber }
import ./fleet { Bus }
import ./garage { Hours, Inspection, Shift }
import ./levels { Level, PerLevel }

// One day of a job: the hours that it gets, and those that will then be left.
pub data Work { level: Level, hours: Hours, left: Hours } where hours >= 0 and left >= 0

// A job's first day is `pit`, and any later ones are `continued`.
pub type Duty = service | parked | pit(Work) | continued(Work)

pub fn Duty.work(self) -> Work? {
  match self {
    :pit(work) | :continued(work) => work
    :service | :parked => none
  }
}

pub fn Duty.hours(self) -> Hours {
  claim if self is :pit(work) | :continued(work) { result == work.hours } else { result == 0 }

  if self is :pit(work) | :continued(work) { work.hours } else { 0 }
}

// Whether this is the first day of an inspection. It has to get some hours.
pub spec fn is_first_day(work: Work, inspections: PerLevel<Inspection>) -> Bool {
  work.hours > 0 and work.hours + work.left == inspections.at(work.level).hours
}

// Whether this is a later day of the job that the bus has under way.
pub spec fn is_later_day(work: Work, bus: Bus) -> Bool {
  bus.under_way is some(job) and work.level == job.level and work.hours + work.left == job.left
}

pub spec fn is_within_limits(bus: Bus, day: Int) -> Bool {
  day <= bus.limits.small.last_day
    and day <= bus.limits.medium.last_day
    and day <= bus.limits.large.last_day
}

// `buses` has the limits and jobs as they stand that morning, and `duties` is in the same order.
pub type Board {
  pub readonly day: DayNumber,
  pub readonly shift: Shift,
  pub readonly inspections: PerLevel<Inspection>,
  pub readonly buses: List<Bus>,
  pub readonly duties: List<Duty>,
  pub readonly booked: Hours,
  pub readonly ready: Int,
}
  claim @duties.size == @buses.size

  // No bus runs past a limit, and none is parked before one.
  claim every i, duty in @duties {
    if duty is :service { is_within_limits(@buses[i], @day) }
  }
  claim every i, duty in @duties {
    if duty is :parked { not is_within_limits(@buses[i], @day) }
  }

  // A bus with a job under way does nothing else, and no hours of a job are lost or added.
  claim every i, duty in @duties { (duty is :continued(_)) == (@buses[i].under_way is not none) }
  claim every i, duty in @duties {
    (if duty is :pit(work) { is_first_day(work, @inspections) })
      and if duty is :continued(work) { is_later_day(work, @buses[i]) }
  }

  // No job begins on the day of its bus's charter, unless the bus is overdue.
  claim every i, duty in @duties {
    if duty is :pit(_) and is_within_limits(@buses[i], @day) { not @buses[i].charters.has(@day) }
  }

  // Booked hours never exceed the day's pit hours.
  claim @booked == @duties.sum(duty => duty.hours())
  claim @booked <= @shift.pit_hours

  // If a job begins on a bus that could have run, the morning has all the buses that it needs.
  claim @ready == @duties.count(duty => duty is :service)
  claim every i, duty in @duties {
    if duty is :pit(_) and is_within_limits(@buses[i], @day) { @ready >= @shift.buses_needed }
  }

fn duty_with_no_hours(bus: Bus, day: DayNumber) -> Duty {
  if bus.under_way is some(job) {
    return :continued(Work { level: job.level, hours: 0, left: job.left })
  }

  if day <= bus.due() { :service } else { :parked }
}

// A board with no hours booked.
pub fn Board.new(
  day: DayNumber,
  shift: Shift,
  inspections: PerLevel<Inspection>,
  take buses: List<Bus>,
) -> Board {
  duties = buses.map(bus => duty_with_no_hours(bus, day))
  ready = duties.count(duty => duty is :service)
  Board { day, shift, inspections, buses, duties, booked: 0, ready }
}

// The hours that the other buses leave for the one at this position.
pub fn Board.hours_open_to(self, bus: Size) -> Hours {
  require bus < @duties.size
  claim result == @shift.pit_hours - @duties.sum(duty => duty.hours()) + @duties[bus].hours()

  @shift.pit_hours - (@booked - @duties[bus].hours())
}

// Whether the bus at this position has no job today, and neither the morning nor a charter needs
// it.
pub fn Board.can_spare(self, bus: Size) -> Bool {
  require bus < @duties.size

  (@duties[bus] is :parked or (@duties[bus] is :service and @ready > @shift.buses_needed))
    and not @buses[bus].is_held_for_charter(@day)
}

// Gives `hours` to the job that the bus at this position has under way, in place of any that it
// has.
pub fn Board.carry_on(edit self, bus: Size, hours: Hours) {
  proved require bus < @duties.size
  proved require @buses[bus].under_way is some(job) and 0 <= hours <= job.left
  proved require hours <= @hours_open_to(bus)
  claim every i, duty in @duties {
    if i == bus { duty.hours() == hours } else { duty == (old @duties)[i] }
  }

  job = @buses[bus].under_way else panic("the bus has no job under way")
  @booked = @booked - @duties[bus].hours() + hours
  @duties[bus] = :continued(Work { level: job.level, hours, left: job.left - hours })
}

// Gives the bus at this position the first `hours` of an inspection, in place of any booking that
// it has, if the day has room.
pub fn Board.begin(edit self, bus: Size, level: Level, hours: Hours) -> Bool {
  require bus < @duties.size, 0 < hours <= @inspections.at(level).hours

  // It's refused only for lack of hours, or of a spare bus, or if the bus has a job under way or a
  // charter that it can keep.
  claim result
    == (hours <= (old self).hours_open_to(bus)
      and @buses[bus].under_way is none
      and not (@buses[bus].charters.has(@day) and is_within_limits(@buses[bus], @day))
      and ((old @duties)[bus] is not :service or old @ready > @shift.buses_needed))
  claim every i, duty in @duties {
    if result and i == bus {
      duty is :pit(work) and work.level == level and work.hours == hours
    } else {
      duty == (old @duties)[i]
    }
  }

  if hours > @hours_open_to(bus) or @duties[bus] is :continued(_) { return false }
  if @buses[bus].is_held_for_charter(@day) { return false }
  if @duties[bus] is :service {
    if @ready <= @shift.buses_needed { return false }
    @ready -= 1
  }

  @booked = @booked - @duties[bus].hours() + hours
  @duties[bus] = :pit(Work { level, hours, left: @inspections.at(level).hours - hours })
  true
}

// The same, for a whole inspection.
pub fn Board.book(edit self, bus: Size, level: Level) -> Bool {
  require bus < @duties.size

  @begin(bus, level, @inspections.at(level).hours)
}
