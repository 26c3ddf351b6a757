// The rules that are proved of every plan, as `planner.plan` claims them. No code here runs.
import ./board { Board, Duty }
import ./booking
import ./first_pass { Tentative }
import ./fleet { Bus }
import ./garage { Day, Garage }
import ./levels { Level }
import ./overnight { begins, covers, is_unfinished, resets }
import ./spread
import ./upcoming

// Whether each due date is as it was at first, or was set by a visit on one of the earlier boards.
pub spec fn has_earned_limits(
  bus: Bus,
  at_first: Bus,
  earlier: [Board],
  i: Int,
  garage: Garage,
  calendar: [Day],
) -> Bool {
  bus.name == at_first.name
    and bus.daily_miles == at_first.daily_miles
    and earlier.size <= calendar.size
    and every level: Level {
      limit = bus.limits.at(level)
      limit == at_first.limits.at(level) or any k, board in earlier {
        i >= 0
          and i < board.duties.size
          and resets(board.duties[i], level)
          and fleet.is_reset(
            limit,
            level,
            calendar[k],
            garage.inspections.at(level),
            bus.daily_miles,
          )
      }
    }
}

// Each due date is the one that the bus began with, or comes from a visit that includes it.
pub spec fn due_dates_are_earned(
  boards: [Board],
  garage: Garage,
  buses: [Bus],
  calendar: [Day],
) -> Bool {
  every k, board in boards {
    every i, bus in board.buses {
      has_earned_limits(bus, buses[i], boards[..k], i, garage, calendar)
    }
  }
}

// The hours that the bus gets on all these boards, in hundredths.
spec fn hours_worked(boards: [Board], bus: Int) -> Int {
  boards.sum(board => if board.duties.get(bus) is some(duty) { duty.hours().units } else { 0 })
}

// Whether the bus's job on day `k` holds it on day `m`, if the days between haven't worked all its
// hours: it's the same size, the bus's due dates are the same, and it takes just the hours it
// lacks.
pub spec fn holds_its_bus(boards: [Board], bus: Int, k: Int, m: Int) -> Bool {
  first = boards[k].duties[bus].work() else return true
  lacking = first.hours.units + first.left.units - hours_worked(boards[k..m], bus)
  lacking <= 0
    or (boards[m].duties[bus] is :continued(work)
      and work.level == first.level
      and work.hours.units + work.left.units == lacking
      and boards[m].buses[bus].limits == boards[k].buses[bus].limits)
}

// Once a job has begun, its bus doesn't run, and has no due date reset, until exactly the job's
// hours have been worked.
pub spec fn jobs_hold_their_buses(boards: [Board], buses: [Bus]) -> Bool {
  every m in 0..boards.size {
    every k in 0..m {
      every bus in 0..buses.size { holds_its_bus(boards, bus, k, m) }
    }
  }
}

// A job that the plan begins has the hours to end within its `max_days`, even if that's after the
// plan's last day.
pub spec fn jobs_can_end_in_time(boards: [Board], garage: Garage, calendar: [Day]) -> Bool {
  every k, board in boards {
    every duty in board.duties {
      if duty is :pit(work) {
        later = calendar[k + 1..].first_items(garage.inspections.at(work.level).max_days - 1)
        work.left.units <= spread.hours_in(later)
      }
    }
  }
}

// Whether the bus begins a job on day `k` that's still not done on the morning of day `m`.
pub spec fn runs_into(boards: [Board], bus: Int, k: Int, m: Int) -> Bool {
  boards[k].duties[bus] is :pit(_) and every day in k..m { is_unfinished(boards[day].duties[bus]) }
}

// Whether day `m` of such a job is within its `max_days`, gives it all the hours that it can use,
// and has enough buses if this one could have run.
pub spec fn is_sound_on(boards: [Board], bus: Int, k: Int, m: Int, garage: Garage) -> Bool {
  today = boards[m]
  boards[k].duties[bus] is :pit(first)
    and m - k < garage.inspections.at(first.level).max_days
    and today.duties[bus] is :continued(work)
    and (work.left == 0 or work.hours == today.shift.pit_hours)
    and if board.is_within_limits(today.buses[bus], today.day) {
      today.ready >= today.shift.buses_needed
    }
}

// That holds on each later day of each job that the plan begins.
pub spec fn later_days_are_sound(boards: [Board], garage: Garage, buses: [Bus]) -> Bool {
  every m in 0..boards.size {
    every k in 0..m {
      every bus in 0..buses.size {
        if runs_into(boards, bus, k, m) { is_sound_on(boards, bus, k, m, garage) }
      }
    }
  }
}

// Whether the bus has been in the middle of a job since before the first board, up to day `m`.
pub spec fn is_still_on_started_job(boards: [Board], bus: Int, m: Int) -> Bool {
  every day in 0..m + 1 { boards[day].duties[bus] is :continued(_) }
}

pub spec fn is_overdue(boards: [Board], bus: Int, k: Int) -> Bool {
  not board.is_within_limits(boards[k].buses[bus], boards[k].day)
}

// Whether the bus goes out on day `m`, or is only kept in by a limit, by a job that began when it
// was already past one, or by a job that the plan didn't begin.
pub spec fn goes_out_if_it_can(boards: [Board], bus: Int, m: Int) -> Bool {
  match boards[m].duties[bus] {
    :service => true
    :parked | :pit(_) => is_overdue(boards, bus, m)
    :continued(_) => is_still_on_started_job(boards, bus, m)
      or any k in 0..m { runs_into(boards, bus, k, m) and is_overdue(boards, bus, k) }
  }
}

// The plan never begins a job that falls on a listed date, unless that bus is already overdue.
pub spec fn listed_buses_go_out_if_they_can(boards: [Board], buses: [Bus]) -> Bool {
  every m, board in boards {
    every i, bus in buses {
      board.buses[i].charters == bus.charters
        and if bus.charters.has(board.day) { goes_out_if_it_can(boards, i, m) }
    }
  }
}

// Whether the bus is nearly due, the inspection isn't far from due, and it covers all that's due.
pub spec fn is_worthwhile(bus: Bus, day: Int, level: Level, garage: Garage) -> Bool {
  bus.due() <= day + garage.pull_days
    and bus.limits.at(level).last_day <= day + garage.pull_days + garage.fold_days
    and every each: Level {
      if bus.limits.at(each).last_day <= day { covers(level, each) }
    }
}

// Each visit is in good time, does all that's due, and does nothing that's far from due.
pub spec fn visits_are_worthwhile(boards: [Board], garage: Garage) -> Bool {
  every board in boards {
    every i, duty in board.duties {
      if duty is :pit(work) { is_worthwhile(board.buses[i], board.day, work.level, garage) }
    }
  }
}

// Whether the bus's visit on `first` is needless, given its duty `days_later`: that includes the
// inspection, and the bus could have run until then without it.
spec fn is_needless(first: Board, bus: Int, days_later: Int, later: Duty) -> Bool {
  first.duties[bus] is :pit(work)
    and begins(later, work.level)
    and board.is_within_limits(first.buses[bus], first.day + days_later)
}

// No visit is made needless by the bus's next one, or by any after that.
pub spec fn no_visit_is_needless(boards: [Board], buses: [Bus]) -> Bool {
  every k, first in boards {
    every later in k + 1..boards.size {
      every bus in 0..buses.size {
        not is_needless(first, bus, later - k, boards[later].duties[bus])
      }
    }
  }
}

// Leaving a tentative visit out never puts a due date off.
pub spec fn no_due_date_is_put_off(boards: [Board], tentative: Tentative) -> Bool {
  every k, board in boards {
    every i, bus in board.buses { bus.due() <= tentative.boards[k].buses[i].due() }
  }
}

// Whether the bus's first visit from day `k` on includes this inspection, and is on that day or no
// later than the bus is due.
pub spec fn is_done_next(boards: [Board], k: Int, bus: Int, level: Level) -> Bool {
  any next in k..boards.size {
    begins(boards[next].duties[bus], level)
      and (next == k or board.is_within_limits(boards[k].buses[bus], boards[next].day))
      and every between in k..next { boards[between].duties[bus] is :service }
  }
}

// For each tentative visit that's left out, the bus's next visit does the job in time, unless the
// plan ends first.
pub spec fn tentative_jobs_get_done(
  boards: [Board],
  tentative: Tentative,
  calendar: [Day],
) -> Bool {
  every k, board in boards {
    every bus, duty in tentative.duties[k] {
      if duty is :pit(work) and board.buses[bus].due() < calendar[0].number + boards.size {
        is_done_next(boards, k, bus, work.level)
      }
    }
  }
}

// Whether the tentative board had no room for the bus at position `i`, for the job that it needs
// now.
pub spec fn is_kept_out(bus: Bus, i: Int, tentative: Board) -> Bool {
  booking.has_no_room(tentative, i)
    and upcoming.needed_level(bus, tentative.day)
      == upcoming.needed_level(tentative.buses[i], tentative.day)
}

// A bus that's due or overdue goes in, unless the tentative visits had left no room for it.
pub spec fn due_buses_go_in(boards: [Board], tentative: Tentative) -> Bool {
  every k, board in boards {
    every i, bus in board.buses {
      if bus.due() <= board.day {
        board.duties[i] is :pit(_) | :continued(_) or is_kept_out(bus, i, tentative.boards[k])
      }
    }
  }
}
