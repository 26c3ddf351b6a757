// Lemmas for the planner's claims.
part of planner

proof fn more_are_ready(duties: [Duty], tentative: [Duty], bus: Int) {
  require duties.size == tentative.size and 0 <= bus < duties.size
  require every i, duty in tentative {
    if duty is :service { duties[i] is :service }
  }

  require duties[bus] is :service and tentative[bus] is not :service
  claim duties.count(duty => duty is :service) > tentative.count(duty => duty is :service)
}

proof fn part_takes_no_longer(duties: [Duty], end: Int, garage: Garage) {
  require 0 <= end <= duties.size
  claim duties[..end].sum(duty => duty.hours(garage.inspections))
    <= duties.sum(duty => duty.hours(garage.inspections))
}

// How a bus on the morning of day `k` compares with its tentative self, at position `i`. Each due
// date is the same, unless a visit was left out. Then it's no later, and the tentative plan resets
// it again before the bus would be parked.
spec fn is_in_step(bus: Bus, i: Int, k: Int, tentative: [Board]) -> Bool {
  twin = tentative[k].buses[i]
  bus.daily_miles == twin.daily_miles and every level: Level {
    own = bus.limits.at(level).last_day
    own == twin.limits.at(level).last_day
      or (own < twin.limits.at(level).last_day and any later in k..tentative.size {
        resets(tentative[later].duties[i], level)
          and board.is_within_limits(bus, tentative[later].day)
      })
  }
}

spec fn are_in_step(
  buses: [Bus],
  k: Int,
  tentative: [Board],
  garage: Garage,
  calendar: [Day],
) -> Bool {
  0 <= k < tentative.size <= calendar.size
    and (every board in tentative { board.buses.size == buses.size })
    and every i, bus in buses {
      is_in_step(bus, i, k, tentative) and fleet.loses_no_days(bus, calendar[k], garage)
    }
}

proof fn stay_in_step(
  today: Board,
  k: Int,
  morning: [Bus],
  tentative: Tentative,
  garage: Garage,
  buses: [Bus],
  calendar: [Day],
) {
  require is_consecutive(calendar), is_run(tentative.boards, garage, buses, calendar)
  require are_duties_of(tentative.duties, tentative.boards), 0 <= k, k + 1 < tentative.boards.size
  require is_for(today, calendar[k], garage),
    are_in_step(today.buses, k, tentative.boards, garage, calendar)
  require keeps_just_needed(today, tentative.duties[k..]),
    follows(today, calendar[k], garage, morning)
  claim are_in_step(morning, k + 1, tentative.boards, garage, calendar)

  prove every bus in morning { fleet.loses_no_days(bus, calendar[k + 1], garage) }
  prove every i, bus in morning { is_in_step(bus, i, k + 1, tentative.boards) } by {
    prove is_carried(
      tentative.boards[k].buses[i],
      tentative.boards[k].duties[i],
      calendar[k],
      garage,
      tentative.boards[k + 1].buses[i],
    )
    if tentative.boards[k].duties[i] is :pit(level) {
      prove is_done_later(today, i, level, tentative.duties[k..])
        == any later in k + 1..tentative.boards.size {
          resets(tentative.boards[later].duties[i], level)
            and board.is_within_limits(today.buses[i], tentative.boards[later].day)
        }
    }
  }
}

proof fn still_has_room(
  morning: [Bus],
  k: Int,
  tentative: [Board],
  garage: Garage,
  buses: [Bus],
  calendar: [Day],
) {
  require is_consecutive(calendar), is_run(tentative, garage, buses, calendar)
  require are_in_step(morning, k, tentative, garage, calendar)
  claim every i, bus in morning {
    board.is_within_limits(bus, calendar[k].number)
      == board.is_within_limits(tentative[k].buses[i], calendar[k].number)
  }

  claim has_room(tentative[k].duties, garage, morning, calendar[k])
}
