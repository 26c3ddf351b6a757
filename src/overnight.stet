// Carries the buses from one day's board to the next morning.
import ./board { Board, Duty }
import ./fleet { Bus, UnderWay }
import ./garage { Day, Garage }
import ./levels { Level }

// Whether the board is this day's, in this garage.
pub spec fn is_for(board: Board, day: Day, garage: Garage) -> Bool {
  board.day == day.number and board.shift == day.shift and board.inspections == garage.inspections
}

// The nesting rule, spelled out apart from `Level.includes`.
pub spec fn covers(done: Level, level: Level) -> Bool {
  match done {
    :large => true
    :medium => level is :medium | :small
    :small => level is :small
  }
}

// Whether the duty is the first day of a job that includes this inspection.
pub spec fn begins(duty: Duty, level: Level) -> Bool {
  duty is :pit(work) and covers(work.level, level)
}

// Whether it's the last day of one.
pub spec fn resets(duty: Duty, level: Level) -> Bool {
  duty is :pit(work) | :continued(work) and work.left == 0 and covers(work.level, level)
}

pub spec fn is_unfinished(duty: Duty) -> Bool {
  duty is :pit(work) | :continued(work) and work.left > 0
}

// Whether the bus has a job the next morning just if its duty left some, and that's what was left.
spec fn keeps_its_job(before: Bus, duty: Duty, day: Day, after: Bus) -> Bool {
  job = after.under_way else return not is_unfinished(duty)
  match duty {
    :pit(work) =>
      job.level == work.level and job.left == work.left and job.origin == :planned(day.number)
    :continued(work) => job.level == work.level
      and job.left == work.left
      and before.under_way is some(same)
      and job.origin == same.origin
    :service | :parked => false
  }
}

// Whether `after` is the same bus the next morning: with the limits that its duty resets worked out
// afresh, and every other one as it was.
pub spec fn is_carried(before: Bus, duty: Duty, day: Day, garage: Garage, after: Bus) -> Bool {
  keeps_its_job(before, duty, day, after)
    and after.name == before.name
    and after.daily_miles == before.daily_miles
    and after.charters == before.charters
    and every level: Level {
      if resets(duty, level) {
        fleet.is_reset(
          after.limits.at(level),
          level,
          day,
          garage.inspections.at(level),
          before.daily_miles,
        )
      } else {
        after.limits.at(level) == before.limits.at(level)
      }
    }
}

// Whether `buses` are the board's own, on the morning after it.
pub spec fn follows(board: Board, day: Day, garage: Garage, buses: [Bus]) -> Bool {
  buses.size == board.buses.size and every i, bus in buses {
    is_carried(board.buses[i], board.duties[i], day, garage, bus)
  }
}

pub fn next_morning(board: Board, day: Day, garage: Garage) -> List<Bus> {
  claim follows(board, day, garage, result)

  List.filled_by(board.buses.size, i => {
    var bus = copy board.buses[i]
    work = board.duties[i].work() else return bus
    if work.left > 0 {
      origin = bus.under_way?.origin else :planned(day.number)
      bus.under_way = UnderWay { level: work.level, left: work.left, origin }
    } else {
      bus.under_way = none
      bus.inspect(work.level, day, garage.inspections)
    }

    bus
  })
}

// Whether there's a board for each of the calendar's first days, with `buses` carried through them.
pub spec fn is_run(boards: [Board], garage: Garage, buses: [Bus], calendar: [Day]) -> Bool {
  boards.size <= calendar.size and every k, board in boards {
    is_for(board, calendar[k], garage)
      and board.buses.size == buses.size
      and if k == 0 {
        board.buses == buses
      } else {
        follows(boards[k - 1], calendar[k - 1], garage, board.buses)
      }
  }
}
