// Makes the plan in two passes. The first books each day's visits, and the second leaves out those
// that turn out to be needless.
part proofs/planner

import ./almanac { CalendarDate }
import ./board { Board, Duty }
import ./booking
import ./first_pass { Tentative, are_duties_of, days_ahead }
import ./fleet { Bus }
import ./garage { Day, Garage, Positive, is_calendar, runs_forward }
import ./levels { Level }
import ./overnight { begins, covers, follows, is_carried, is_for, is_run, is_unfinished, resets }
import ./second_pass
import ./spread
import ./upcoming

// Whether the bus's visit on `first` is needless, given its duty `days_later`: that includes the
// inspection, and the bus could have run until then without it.
spec fn is_needless(first: Board, bus: Int, days_later: Int, later: Duty) -> Bool {
  first.duties[bus] is :pit(work)
    and begins(later, work.level)
    and board.is_within_limits(first.buses[bus], first.day + days_later)
}

// How far the calendar runs on past a plan. The last day's visits depend on the tentative ones up
// to `pull_days` later, and those have to be ready for a crowd after that.
pub fn margin(garage: Garage) -> Int { garage.pull_days + upcoming.lookahead(garage) }

pub fn calendar_for(garage: Garage, start: CalendarDate, days: Positive) -> List<Day> {
  claim if succeeds {
    is_calendar(garage, start, result) and result.size == days + margin(garage)
  }

  garage.calendar(start, Int(days) + margin(garage))
}

// Whether the tentative board had no room for the bus at position `i`, for the job that it needs
// now.
spec fn is_kept_out(bus: Bus, i: Int, tentative: Board) -> Bool {
  booking.has_no_room(tentative, i)
    and upcoming.needed_level(bus, tentative.day)
      == upcoming.needed_level(tentative.buses[i], tentative.day)
}

// Whether the bus is nearly due, the inspection isn't far from due, and it covers all that's due.
spec fn is_worthwhile(bus: Bus, day: Int, level: Level, garage: Garage) -> Bool {
  bus.due() <= day + garage.pull_days
    and bus.limits.at(level).last_day <= day + garage.pull_days + garage.fold_days
    and every each: Level {
      if bus.limits.at(each).last_day <= day { covers(level, each) }
    }
}

// Whether the bus's first visit from day `k` on includes this inspection, and is on that day or no
// later than the bus is due.
spec fn is_done_next(boards: [Board], k: Int, bus: Int, level: Level) -> Bool {
  any next in k..boards.size {
    begins(boards[next].duties[bus], level)
      and (next == k or board.is_within_limits(boards[k].buses[bus], boards[next].day))
      and every between in k..next { boards[between].duties[bus] is :service }
  }
}

// Whether each due date is as it was at first, or was set by a visit on one of the earlier boards.
pub spec fn has_earned_limits(
  bus: Bus,
  at_first: Bus,
  earlier: [Board],
  i: Int,
  garage: Garage,
  calendar: [Day],
) -> Bool {
  bus.name == at_first.name
    and bus.daily_miles == at_first.daily_miles
    and earlier.size <= calendar.size
    and every level: Level {
      limit = bus.limits.at(level)
      limit == at_first.limits.at(level) or any k, board in earlier {
        i >= 0
          and i < board.duties.size
          and resets(board.duties[i], level)
          and fleet.is_reset(
            limit,
            level,
            calendar[k],
            garage.inspections.at(level),
            bus.daily_miles,
          )
      }
    }
}

// The hours that the bus gets on all these boards, in hundredths.
spec fn hours_worked(boards: [Board], bus: Int) -> Int {
  boards.sum(board => if board.duties.get(bus) is some(duty) { duty.hours().units } else { 0 })
}

// Whether the bus's job on day `k` holds it on day `m`, if the days between haven't worked all its
// hours: it's the same size, the bus's due dates are the same, and it takes just the hours it
// lacks.
spec fn holds_its_bus(boards: [Board], bus: Int, k: Int, m: Int) -> Bool {
  first = boards[k].duties[bus].work() else return true
  lacking = first.hours.units + first.left.units - hours_worked(boards[k..m], bus)
  lacking <= 0
    or (boards[m].duties[bus] is :continued(work)
      and work.level == first.level
      and work.hours.units + work.left.units == lacking
      and boards[m].buses[bus].limits == boards[k].buses[bus].limits)
}

// Whether the bus begins a job on day `k` that's still not done on the morning of day `m`.
spec fn runs_into(boards: [Board], bus: Int, k: Int, m: Int) -> Bool {
  boards[k].duties[bus] is :pit(_) and every day in k..m { is_unfinished(boards[day].duties[bus]) }
}

// Whether day `m` of such a job is within its `max_days`, gives it all the hours that it can use,
// and has enough buses if this one could have run.
spec fn is_sound_on(boards: [Board], bus: Int, k: Int, m: Int, garage: Garage) -> Bool {
  today = boards[m]
  boards[k].duties[bus] is :pit(first)
    and m - k < garage.inspections.at(first.level).max_days
    and today.duties[bus] is :continued(work)
    and (work.left == 0 or work.hours == today.shift.pit_hours)
    and if board.is_within_limits(today.buses[bus], today.day) {
      today.ready >= today.shift.buses_needed
    }
}

// Whether the bus has been in the middle of a job since before the first board, up to day `m`.
pub spec fn is_still_on_started_job(boards: [Board], bus: Int, m: Int) -> Bool {
  every day in 0..m + 1 { boards[day].duties[bus] is :continued(_) }
}

spec fn is_overdue(boards: [Board], bus: Int, k: Int) -> Bool {
  not board.is_within_limits(boards[k].buses[bus], boards[k].day)
}

// Whether the bus goes out on day `m`, or is only kept in by a limit, by a job that began when it
// was already past one, or by a job that the plan didn't begin.
pub spec fn goes_out_if_it_can(boards: [Board], bus: Int, m: Int) -> Bool {
  match boards[m].duties[bus] {
    :service => true
    :parked | :pit(_) => is_overdue(boards, bus, m)
    :continued(_) => is_still_on_started_job(boards, bus, m)
      or any k in 0..m { runs_into(boards, bus, k, m) and is_overdue(boards, bus, k) }
  }
}

// Returns a board for each of the calendar's first `days`.
pub fn plan(garage: Garage, buses: [Bus], calendar: [Day], days: Size) -> List<Board> {
  require days <= calendar.size
  proved require runs_forward(calendar)
  proved require every bus in buses { days == 0 or fleet.loses_no_days(bus, calendar[0], garage) }
  claim never panics
  claim result.size == days
  claim every k, board in result { is_for(board, calendar[k], garage) }
  claim if result.size > 0 { result[0].buses == buses }
  claim every k in 1..result.size {
    follows(result[k - 1], calendar[k - 1], garage, result[k].buses)
  }

  // So each due date is the one that the bus began with, or comes from a visit that includes it.
  claim every k, board in result {
    every i, bus in board.buses {
      has_earned_limits(bus, buses[i], result[..k], i, garage, calendar)
    }
  }

  // Once a job has begun, its bus doesn't run, and has no due date reset, until exactly the job's
  // hours have been worked.
  claim every m in 0..result.size {
    every k in 0..m {
      every bus in 0..buses.size { holds_its_bus(result, bus, k, m) }
    }
  }

  // A job that the plan begins ends within its `max_days`, even if that's after the plan's last
  // day.
  claim every k, board in result {
    every duty in board.duties {
      if duty is :pit(work) {
        later = calendar[k + 1..].first_items(garage.inspections.at(work.level).max_days - 1)
        work.left.units <= spread.hours_in(later)
      }
    }
  }

  claim every m in 0..result.size {
    every k in 0..m {
      every bus in 0..buses.size {
        if runs_into(result, bus, k, m) { is_sound_on(result, bus, k, m, garage) }
      }
    }
  }

  // The plan never begins a job that falls on a listed date, unless that bus is already overdue.
  claim every m, board in result {
    every i, bus in buses {
      board.buses[i].charters == bus.charters
        and if bus.charters.has(board.day) { goes_out_if_it_can(result, i, m) }
    }
  }

  // No visit is made needless by the bus's next one, or by any after that.
  claim every k, first in result {
    every later in k + 1..result.size {
      every bus in 0..buses.size {
        not is_needless(first, bus, later - k, result[later].duties[bus])
      }
    }
  }

  // Each visit is in good time, does all that's due, and does nothing that's far from due.
  claim every board in result {
    every i, duty in board.duties {
      if duty is :pit(work) { is_worthwhile(board.buses[i], board.day, work.level, garage) }
    }
  }

  // Only needless visits are left out, and that parks no bus.
  claim first_pass.tentative_plan(garage, buses, calendar, days) returns _
  claim if first_pass.tentative_plan(garage, buses, calendar, days) returns first {
    second_pass.is_second_pass(result, first.duties)
  }

  // Leaving one out never puts a due date off.
  claim if first_pass.tentative_plan(garage, buses, calendar, days) returns first {
    every k, board in result {
      every i, bus in board.buses { bus.due() <= first.boards[k].buses[i].due() }
    }
  }

  // For each that's left out, the bus's next visit does the job in time, unless the plan ends
  // first.
  claim if first_pass.tentative_plan(garage, buses, calendar, days) returns first {
    every k, board in result {
      every bus, duty in first.duties[k] {
        if duty is :pit(work) and board.buses[bus].due() < calendar[0].number + days {
          is_done_next(result, k, bus, work.level)
        }
      }
    }
  }

  // A bus that's due or overdue goes in, unless the tentative visits had left no room for it.
  claim if first_pass.tentative_plan(garage, buses, calendar, days) returns first {
    every k, board in result {
      every i, bus in board.buses {
        if bus.due() <= board.day {
          board.duties[i] is :pit(_) | :continued(_) or is_kept_out(bus, i, first.boards[k])
        }
      }
    }
  }

  tentative = first_pass.tentative_plan(garage, buses, calendar, days)
  boards = second_pass.final_plan(garage, buses, calendar, days, tentative)

  prove every k, board in boards {
    (every i, duty in board.duties {
      if duty is :pit(work) { is_worthwhile(board.buses[i], board.day, work.level, garage) }
    })
      and every i, bus in board.buses {
        if bus.due() <= board.day {
          board.duties[i] is :pit(_) | :continued(_) or is_kept_out(bus, i, tentative.boards[k])
        }
      }
  } by {
    keeps_the_policy(board, k, tentative, garage, buses, calendar)
  }

  prove every k, board in boards {
    every bus, duty in tentative.duties[k] {
      if duty is :pit(work) and board.buses[bus].due() < calendar[0].number + days {
        is_done_next(boards, k, bus, work.level)
      }
    }
  } by {
    if duty is :pit(work) {
      next_visit_does_it(boards, k, bus, work.level, k, tentative.duties, garage, buses, calendar)
    }
  }

  prove every k, board in boards {
    every i, bus in board.buses {
      has_earned_limits(bus, buses[i], boards[..k], i, garage, calendar)
    }
  } by {
    limits_are_earned(boards, k, i, garage, buses, calendar)
  }

  prove every m in 0..boards.size {
    every k in 0..m {
      every bus in 0..buses.size { holds_its_bus(boards, bus, k, m) }
    }
  } by {
    job_holds_its_bus(boards, bus, k, m, garage, buses, calendar)
  }

  prove every k, board in boards {
    every i, duty in board.duties {
      if duty is :pit(work) {
        later = calendar[k + 1..].first_items(garage.inspections.at(work.level).max_days - 1)
        work.left.units <= spread.hours_in(later)
      }
    }
  } by {
    if duty is :pit(work) { prove tentative.boards[k].duties[i] == duty }
  }

  prove every m in 0..boards.size {
    every k in 0..m {
      every bus in 0..buses.size {
        if runs_into(boards, bus, k, m) { is_sound_on(boards, bus, k, m, garage) }
      }
    }
  } by {
    stays_sound(boards, bus, k, m, tentative, garage, buses, calendar)
  }

  prove every m, board in boards {
    every i, bus in buses {
      board.buses[i].charters == bus.charters
        and if bus.charters.has(board.day) { goes_out_if_it_can(boards, i, m) }
    }
  } by {
    listed_bus_goes_out_if_it_can(boards, i, m, tentative, garage, buses, calendar)
  }

  boards
}

// A day's board is the same however many days are asked for.
pub proof fn length_changes_no_day(
  garage: Garage,
  buses: [Bus],
  start: CalendarDate,
  short: [Day],
  long: [Day],
  fewer: Size,
  more: Size,
) {
  require 0 < fewer <= more, is_calendar(garage, start, short), is_calendar(garage, start, long)
  require runs_forward(short), runs_forward(long)
  require short.size == fewer + margin(garage), long.size == more + margin(garage)
  require every bus in buses { fleet.loses_no_days(bus, long[0], garage) }
  claim if plan(garage, buses, short, fewer) returns a
      and plan(garage, buses, long, more) returns b {
    a == b[..fewer]
  }

  if plan(garage, buses, short, fewer) returns a and plan(garage, buses, long, more) returns b {
    prove every k, day in short { day == long[k] }
    prove short.is_prefix_of(long)
    first = first_pass.tentative_plan(garage, buses, short, fewer)
    second = first_pass.tentative_plan(garage, buses, long, more)
    shared = min(min(first.boards.size, second.boards.size), fewer + garage.pull_days)
    first_passes_agree(first.boards, second.boards, shared, garage, buses, short, long)
    prove every k, board in a { looks_within(shared, board, k, first.duties[k]) }
    second_passes_agree(
      a, b, fewer, first.duties, second.duties, shared, garage, buses, short, long,
    )
  }
}
