// One day's board: which buses run, which are in the pit and which are parked. The planner only
// makes requests, and this module decides them, so no planning policy can break its claims.
import time { DayNumber }
import ./fleet { Bus }
import ./garage { Hours, Inspection, Shift }
import ./levels { Level, PerLevel }

pub type Duty = service | parked | pit(Level)

pub fn Duty.hours(self, inspections: PerLevel<Inspection>) -> Hours {
  claim if self is :pit(level) { result == inspections.at(level).hours } else { result == 0 }

  if self is :pit(level) { inspections.at(level).hours } else { 0 }
}

pub spec fn is_within_limits(bus: Bus, day: Int) -> Bool {
  day <= bus.limits.small.last_day
    and day <= bus.limits.medium.last_day
    and day <= bus.limits.large.last_day
}

// `buses` has the limits as they stand that morning, and `duties` is in the same order.
pub type Board {
  pub readonly day: DayNumber,
  pub readonly shift: Shift,
  pub readonly inspections: PerLevel<Inspection>,
  pub readonly buses: List<Bus>,
  pub readonly duties: List<Duty>,
  pub readonly booked: Hours,
  pub readonly ready: Int,
}
  claim @duties.size == @buses.size

  // No bus runs past a limit, and none is parked before one.
  claim every i, duty in @duties {
    if duty is :service { is_within_limits(@buses[i], @day) }
  }
  claim every i, duty in @duties {
    if duty is :parked { not is_within_limits(@buses[i], @day) }
  }

  // Booked hours never exceed the day's pit hours.
  claim @booked == @duties.sum(duty => duty.hours(@inspections))
  claim @booked <= @shift.pit_hours

  // If the pit has a bus that could have run, the morning has all the buses that it needs.
  claim @ready == @duties.count(duty => duty is :service)
  claim every i, duty in @duties {
    if duty is :pit(_) and is_within_limits(@buses[i], @day) { @ready >= @shift.buses_needed }
  }

// A board with an empty pit.
pub fn Board.new(
  day: DayNumber,
  shift: Shift,
  inspections: PerLevel<Inspection>,
  take buses: List<Bus>,
) -> Board {
  duties = buses.map(bus => if day <= bus.due() { Duty.service } else { Duty.parked })
  ready = duties.count(duty => duty is :service)
  Board { day, shift, inspections, buses, duties, booked: 0, ready }
}

// Books the bus at this position, in place of any booking that it has, if the day has room.
pub fn Board.book(edit self, bus: Size, level: Level) -> Bool {
  require bus < @duties.size

  // It's refused only for lack of hours, or of a spare bus.
  claim result
    == ((old @duties).sum(duty => duty.hours(@inspections))
          - (old @duties)[bus].hours(@inspections)
          + @inspections.at(level).hours
        <= @shift.pit_hours
      and ((old @duties)[bus] is not :service or old @ready > @shift.buses_needed))
  claim every i, duty in @duties {
    duty == if result and i == bus { Duty.pit(level) } else { (old @duties)[i] }
  }

  others = @booked - @duties[bus].hours(@inspections)
  hours = @inspections.at(level).hours
  if hours > @shift.pit_hours - others { return false }
  if @duties[bus] is :service {
    if @ready <= @shift.buses_needed { return false }
    @ready -= 1
  }

  @duties[bus] = :pit(level)
  @booked = others + hours
  true
}
