// Makes the plan a day at a time, carrying each bus's limits from one board to the next.
import ./almanac { CalendarDate }
import ./board { Board }
import ./fleet { Bus }
import ./garage { Day, Garage, Positive }
import ./levels { Level }
import ./policy

spec fn is_for(board: Board, day: Day, garage: Garage) -> Bool {
  board.day == day.number and board.shift == day.shift and board.inspections == garage.inspections
}

// The nesting rule, spelled out apart from `Level.includes`.
spec fn resets(duty: board.Duty, level: Level) -> Bool {
  match duty {
    :pit(:large) => true
    :pit(:medium) => level is :medium | :small
    :pit(:small) => level is :small
    :service | :parked => false
  }
}

// Whether `after` is the same bus the next morning: with the limits that its duty resets worked out
// afresh, and every other one as it was.
spec fn is_carried(before: Bus, duty: board.Duty, day: Day, garage: Garage, after: Bus) -> Bool {
  after.name == before.name and after.daily_miles == before.daily_miles and every level: Level {
    if resets(duty, level) {
      fleet.is_reset(
        after.limits.at(level),
        level,
        day,
        garage.inspections.at(level),
        before.daily_miles,
      )
    } else {
      after.limits.at(level) == before.limits.at(level)
    }
  }
}

spec fn follows(board: Board, day: Day, garage: Garage, buses: [Bus]) -> Bool {
  buses.size == board.buses.size and every i, bus in buses {
    is_carried(board.buses[i], board.duties[i], day, garage, bus)
  }
}

// Whether the bus's visit on `first` is needless, given its duty `days_later`: that includes the
// inspection, and the bus could have run until then without it.
spec fn is_needless(first: Board, bus: Int, days_later: Int, later: board.Duty) -> Bool {
  first.duties[bus] is :pit(level)
    and resets(later, level)
    and board.is_within_limits(first.buses[bus], first.day + days_later)
}

fn next_morning(board: Board, day: Day, garage: Garage) -> List<Bus> {
  claim follows(board, day, garage, result)

  List.filled_by(board.buses.size, i => {
    var bus = copy board.buses[i]
    if board.duties[i] is :pit(level) { bus.inspect(level, day, garage.inspections) }
    bus
  })
}

fn plan_day(garage: Garage, take buses: List<Bus>, calendar: [Day]) -> Board {
  require calendar.size > 0
  claim is_for(result, calendar[0], garage) and result.buses == old buses

  day = calendar[0]
  requests = policy.requests(garage, buses, calendar)
  var board = Board.new(day.number, day.shift, garage.inspections, buses)
  for request in requests { _ = board.book(request.bus, request.level) }
  board
}

// The calendar for a plan of `days`. It runs on past them, so that the plan's last days are ready
// for a crowd just after it.
pub fn calendar_for(garage: Garage, start: CalendarDate, days: Positive) -> List<Day> {
  garage.calendar(start, Int(days) + policy.lookahead(garage))
}

// Returns a board for each of the calendar's first `days`.
pub fn plan(garage: Garage, buses: [Bus], calendar: [Day], days: Size) -> List<Board> {
  require days <= calendar.size
  claim result.size == days
  claim every k, board in result { is_for(board, calendar[k], garage) }
  claim if result.size > 0 { result[0].buses == buses }
  claim every k in 1..result.size {
    follows(result[k - 1], calendar[k - 1], garage, result[k].buses)
  }

  // No visit is made needless by the bus's next one, or by any after that.
  claim every k, first in result {
    every later in k + 1..result.size {
      every bus in 0..buses.size {
        not is_needless(first, bus, later - k, result[later].duties[bus])
      }
    }
  }

  var boards = List<Board>()
  for k in 0..days {
    morning = if k == 0 { copy buses } else { next_morning(boards[k - 1], calendar[k - 1], garage) }
    boards.push(plan_day(garage, morning, calendar[k..]))
  }

  boards
}
