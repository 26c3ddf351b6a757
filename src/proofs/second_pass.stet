// Lemmas for the second pass's claims.
part of second_pass

proof fn more_are_ready(duties: [Duty], tentative: [Duty], bus: Int) {
  require duties.size == tentative.size and 0 <= bus < duties.size
  require every i, duty in tentative {
    if duty is :service { duties[i] is :service }
  }

  require duties[bus] is :service and tentative[bus] is not :service
  claim duties.count(duty => duty is :service) > tentative.count(duty => duty is :service)
}

proof fn part_takes_no_longer(duties: [Duty], end: Int) {
  require 0 <= end <= duties.size
  claim duties[..end].sum(duty => duty.hours()) <= duties.sum(duty => duty.hours())
}

proof fn stay_in_step(
  today: Board,
  k: Int,
  morning: [Bus],
  tentative: Tentative,
  garage: Garage,
  buses: [Bus],
  calendar: [Day],
) {
  require runs_forward(calendar), is_run(tentative.boards, garage, buses, calendar)
  require are_duties_of(tentative.duties, tentative.boards), 0 <= k, k + 1 < tentative.boards.size
  require is_for(today, calendar[k], garage),
    are_in_step(today.buses, k, tentative.boards, garage, calendar)
  require keeps_just_needed(today, tentative.duties[k..]),
    follows(today, calendar[k], garage, morning)
  claim are_in_step(morning, k + 1, tentative.boards, garage, calendar)

  prove every i, bus in morning { is_in_step(bus, i, k + 1, tentative.boards) } by {
    prove is_carried(
      tentative.boards[k].buses[i],
      tentative.boards[k].duties[i],
      calendar[k],
      garage,
      tentative.boards[k + 1].buses[i],
    )
    if tentative.boards[k].duties[i] is :pit(work) {
      prove is_done_later(today, i, work.level, tentative.duties[k..])
        == any later in k + 1..tentative.boards.size {
          begins(tentative.boards[later].duties[i], work.level)
            and board.is_within_limits(today.buses[i], tentative.boards[later].day)
        }
    }
  }
}

proof fn still_has_room(
  morning: [Bus],
  k: Int,
  tentative: [Board],
  garage: Garage,
  buses: [Bus],
  calendar: [Day],
) {
  require runs_forward(calendar), is_run(tentative, garage, buses, calendar)
  require are_in_step(morning, k, tentative, garage, calendar)
  claim every i, bus in morning {
    bus.under_way is not none
      or tentative[k].buses[i].under_way is not none
      or board.is_within_limits(bus, calendar[k].number)
        == board.is_within_limits(tentative[k].buses[i], calendar[k].number)
  }

  claim every i, bus in morning {
    if tentative[k].duties[i] is :continued(_) {
      bus.under_way is not none or board.is_within_limits(bus, calendar[k].number)
    }
  }

  claim has_room(tentative[k].duties, garage, morning, calendar[k])
}
