// Books one day's board from the policy's requests.
import ./board { Board }
import ./fleet { Bus }
import ./garage { Day, Garage }
import ./levels { Level }
import ./overnight { begins, follows, is_for, is_unfinished, next_morning }
import ./policy { Request, Requests, Spread }
import ./spread
import ./upcoming

// Whether each job that begins is timely, and of a size that its bus is due for.
pub spec fn books_nothing_early(board: Board, garage: Garage) -> Bool {
  every i, duty in board.duties {
    if duty is :pit(work) {
      policy.is_timely(garage, board.buses[i], board.day, work.level)
    }
  }
}

// Whether the pit's free hours are too few to give the bus this inspection in place of any that it
// has, or the morning can't spare it, or it goes out on charter.
spec fn lacks_room(board: Board, bus: Int, level: Level) -> Bool {
  others = board.booked - board.duties[bus].hours()
  others + board.inspections.at(level).hours > board.shift.pit_hours
    or (board.duties[bus] is :service and board.ready <= board.shift.buses_needed)
    or (board.duties[bus] is :service and board.buses[bus].charters.has(board.day))
}

// Whether there's no room for what the bus needs.
pub spec fn has_no_room(board: Board, bus: Int) -> Bool {
  lacks_room(board, bus, upcoming.needed_level(board.buses[bus], board.day))
}

// Whether each bus that's due or overdue is in the pit, unless there's no room for it.
pub spec fn books_all_due(board: Board) -> Bool {
  every i, bus in board.buses {
    if bus.due() <= board.day {
      board.duties[i] is :pit(_) | :continued(_) or has_no_room(board, i)
    }
  }
}

// Whether a job begins that won't be done by the evening.
pub spec fn begins_spread_job(board: Board) -> Bool {
  any duty in board.duties { duty is :pit(work) and work.left > 0 }
}

// Whether each visit also does all that's worth folding in, as far as the day's free hours allow.
pub spec fn folds_all_that_fits(board: Board, garage: Garage, ahead: [Day]) -> Bool {
  every i, duty in board.duties {
    every fold: Level {
      if duty is :pit(_) and policy.is_worth_folding(garage, board.buses[i], ahead, fold) {
        begins(duty, fold) or lacks_room(board, i, fold)
      }
    }
  }
}

// Whether the jobs under way get the pit before all others, each taking all that it can in its
// turn.
pub spec fn serves_jobs_under_way(board: Board) -> Bool {
  every i, duty in board.duties {
    if duty is :continued(work) and work.left > 0 {
      board.booked == board.shift.pit_hours and every j, other in board.duties {
        other is not :pit(_)
          and if board.buses[j].turn() > board.buses[i].turn() { other.hours() == 0 }
      }
    }
  }
}

// Whether a job that the board begins and doesn't finish is the only one left, has all the free
// hours, can be done within its `max_days`, and leaves no morning short before its bus is due. It
// also has to end before the bus's next charter, unless the bus is overdue.
pub spec fn spreads_soundly(board: Board, garage: Garage, ahead: [Day]) -> Bool {
  ahead.size > 0 and every i, duty in board.duties {
    if duty is :pit(work) and work.left > 0 {
      later = spread.later_days(garage, work.level, ahead)
      board.booked == board.shift.pit_hours
        and (every j, other in board.duties { j == i or not is_unfinished(other) })
        and work.left.units <= spread.hours_in(later)
        and (board.buses[i].due() < board.day
          or spread.keeps_charters(board.buses[i], work.left.units, later))
        and every tomorrow: List<Bus> {
          if follows(board, ahead[0], garage, tomorrow) {
            spread.are_enough(tomorrow, board.buses[i].due(), work.left, board.day + 1, later)
          }
        }
    }
  }
}

// Whether the bus is in time, and this inspection would run into its charter if it began with the
// day's free hours.
spec fn meets_charter(board: Board, bus: Bus, level: Level, garage: Garage, ahead: [Day]) -> Bool {
  left = garage.hours_for(level).units - (board.shift.pit_hours.units - board.booked.units)
  ahead.size > 0
    and board.day <= bus.due()
    and not spread.keeps_charters(bus, left, spread.later_days(garage, level, ahead))
}

// Whether no bus that's due or overdue is left out, if its job could be spread from the free hours.
pub spec fn spreads_all_due(board: Board, garage: Garage, ahead: [Day]) -> Bool {
  every i, bus in board.buses {
    if bus.due() <= board.day and board.can_spare(i) {
      level = upcoming.needed_level(bus, board.day)
      not spread.can_begin(garage, board, level, board.shift.pit_hours - board.booked, ahead)
        or meets_charter(board, bus, level, garage, ahead)
    }
  }
}

// The day's board, with just the jobs that are under way.
fn with_jobs_under_way(garage: Garage, take buses: List<Bus>, day: Day) -> Board {
  claim is_for(result, day, garage) and result.buses == old buses
  claim serves_jobs_under_way(result) and every duty in result.duties { duty is not :pit(_) }

  queue = fleet.queue(buses)
  var board = Board.new(day.number, day.shift, garage.inspections, buses)
  for done, bus in queue {
    invariant is_for(board, day, garage) and board.buses == old buses
    invariant every i, duty in board.duties {
      duty is not :pit(_) and (duty.hours() == 0 or any at in 0..done { queue[at] == i })
    }

    invariant every at in 0..done {
      if is_unfinished(board.duties[queue[at]]) {
        board.booked == board.shift.pit_hours and every j, other in board.duties {
          if board.buses[j].turn() > board.buses[queue[at]].turn() { other.hours() == 0 }
        }
      }
    }

    job = board.buses[bus].under_way else panic("a bus in the queue has no job")
    board.carry_on(bus, min(job.left, board.hours_open_to(bus)))
  }

  board
}

// The board with this job begun on it, if the rules allow that.
fn with_spread(garage: Garage, take board: Board, job: Spread, ahead: [Day]) -> Board? {
  require ahead.size > 0
  proved require is_for(board, ahead[0], garage) and serves_jobs_under_way(board)
  proved require every duty in board.duties { duty is not :pit(_) }
  proved require policy.is_fair(job, garage, board.buses, board.day)
  claim never panics
  claim if result is some(full) {
    is_for(full, ahead[0], garage)
      and full.buses == old board.buses
      and begins_spread_job(full)
      and full.booked == full.shift.pit_hours
      and books_nothing_early(full, garage)
      and serves_jobs_under_way(full)
  }

  claim if result is some(full) { spreads_soundly(full, garage, ahead) }

  for request in job.urgent {
    invariant is_for(board, ahead[0], garage) and board.buses == old board.buses
    invariant books_nothing_early(board, garage) and serves_jobs_under_way(board)
    invariant every i, duty in board.duties {
      if duty is :pit(work) { i == job.bus or work.left == 0 }
    }

    if request.bus == job.bus {
      if not board.begin(job.bus, job.level, job.least_hours) { return none }
      continue
    }

    left = max(garage.hours_for(job.level) - board.hours_open_to(job.bus), 0)
    if spread.is_firm(garage, board.buses[request.bus], request.level, left, ahead) {
      _ = board.book(request.bus, request.level)
    }
  }

  hours = board.hours_open_to(job.bus)
  if not spread.fits(garage, board, job.level, hours, ahead) { return none }
  if not spread.charters_allow(garage, board.buses[job.bus], job.level, hours, ahead) {
    return none
  }

  if not board.begin(job.bus, job.level, hours) { return none }
  tomorrow = next_morning(board, ahead[0], garage)
  prove every other: List<Bus> {
    if follows(board, ahead[0], garage, other) { other == tomorrow }
  }

  later = spread.later_days(garage, job.level, ahead)
  if spread.spares_mornings(tomorrow, tomorrow[job.bus], board.day + 1, later) {
    board
  } else {
    none
  }
}

// Gives the free hours to a bus that's due or overdue, if its job can begin with them.
fn spread_what_is_due(garage: Garage, edit board: Board, ahead: [Day]) {
  require ahead.size > 0
  proved require is_for(board, ahead[0], garage) and serves_jobs_under_way(board)
  proved require books_nothing_early(board, garage) and not begins_spread_job(board)
  claim never panics
  claim is_for(board, ahead[0], garage) and board.buses == old board.buses
  claim books_nothing_early(board, garage) and serves_jobs_under_way(board)
  claim board == old board or (begins_spread_job(board) and board.booked == board.shift.pit_hours)
  claim spreads_soundly(board, garage, ahead) and spreads_all_due(board, garage, ahead)

  free = board.shift.pit_hours - board.booked
  fitting = levels.each_level(level => spread.fits(garage, board, level, free, ahead))
  if not Level.all.any(level => fitting.at(level)) { return }

  var waiting = List<Request>()
  for at, bus in board.buses {
    invariant every each in waiting {
      each.bus < at
        and board.buses[each.bus].due() <= board.day
        and board.can_spare(each.bus)
        and fitting.at(each.level)
        and not meets_charter(board, board.buses[each.bus], each.level, garage, ahead)
        and policy.is_timely(garage, board.buses[each.bus], board.day, each.level)
    }

    invariant waiting.size > 0 or every i, each in board.buses[..at] {
      if each.due() <= board.day and board.can_spare(i) {
        needed = upcoming.needed_level(each, board.day)
        not fitting.at(needed) or meets_charter(board, each, needed, garage, ahead)
      }
    }

    level = upcoming.need_of(bus, board.day)
    if bus.due() <= board.day
        and board.can_spare(at)
        and fitting.at(level)
        and spread.charters_allow(garage, bus, level, free, ahead) {
      waiting.push(Request { bus: at, level })
    }
  }

  first =
    waiting.min_by(each => (board.buses[each.bus].due(), garage.hours_for(each.level))) else return
  _ = board.begin(first.bus, first.level, free)
}

// Whether it's these buses' board for `ahead[0]`, and keeps the rules that every day has to.
pub spec fn is_well_booked(board: Board, garage: Garage, buses: [Bus], ahead: [Day]) -> Bool {
  ahead.size > 0
    and is_for(board, ahead[0], garage)
    and board.buses == buses
    and books_nothing_early(board, garage)
    and books_all_due(board)
    and (begins_spread_job(board) or folds_all_that_fits(board, garage, ahead))
    and serves_jobs_under_way(board)
    and spreads_soundly(board, garage, ahead)
}

// The board with as much of what's asked as it has room for.
pub fn booked_day(
  garage: Garage,
  take buses: List<Bus>,
  ahead: [Day],
  asked: Requests,
  may_spread: Bool,
) -> Board {
  proved require policy.are_sound(asked, garage, buses, ahead)
  claim is_well_booked(result, garage, old buses, ahead)
  claim if may_spread { spreads_all_due(result, garage, ahead) }

  var board = with_jobs_under_way(garage, buses, ahead[0])
  if may_spread
      and asked.spread is some(job)
      and with_spread(garage, board, job, ahead) is some(full) {
    return full
  }

  requests = asked.whole
  for at, request in requests {
    invariant serves_jobs_under_way(board)
    invariant every i, duty in board.duties {
      if duty is :pit(work) {
        work.left == 0 and any made in 0..at {
          requests[made].bus == i and requests[made].level == work.level
        }
      }
    }

    invariant every made in requests[..at] {
      begins(board.duties[made.bus], made.level) or lacks_room(board, made.bus, made.level)
    }

    _ = board.book(request.bus, request.level)
  }

  if may_spread { spread_what_is_due(garage, edit board, ahead) }
  board
}
