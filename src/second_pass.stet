// Leaves out each tentative visit that a later one does in time, and changes nothing else.
part proofs/second_pass

import ./board { Board, Duty }
import ./first_pass { Tentative, are_duties_of }
import ./fleet { Bus }
import ./garage { Day, Garage, runs_forward }
import ./levels { Level }
import ./overnight { begins, covers, follows, is_carried, is_for, is_run, next_morning }

// Whether the bus begins this inspection, or a larger one, on any of these days.
fn is_inspected(days: [List<Duty>], bus: Size, level: Level) -> Bool {
  proved require every duties in days { bus < duties.size }
  claim never panics
  claim result == any duties in days { begins(duties[bus], level) }

  days.any(duties => duties[bus] is :pit(work) and work.level.includes(level))
}

// Whether a day after `tentative[0]`, which is the board's, begins this inspection in time.
pub spec fn is_done_later(first: Board, bus: Int, level: Level, tentative: [List<Duty>]) -> Bool {
  any later in 1..tentative.size {
    begins(tentative[later][bus], level)
      and board.is_within_limits(first.buses[bus], first.day + later)
  }
}

// Whether the board has each of `tentative[0]`'s visits that isn't needless, and no other. A
// job that goes on gets the same hours in both.
pub spec fn keeps_just_needed(board: Board, tentative: [List<Duty>]) -> Bool {
  every bus, duty in board.duties {
    if tentative[0][bus] is :pit(work) and not is_done_later(board, bus, work.level, tentative) {
      duty == tentative[0][bus]
    } else if duty is :continued(_) {
      duty == tentative[0][bus]
    } else {
      duty is not :pit(_)
    }
  }
}

// Whether the day has the hours and the spare buses for all these duties.
spec fn has_room(duties: [Duty], garage: Garage, buses: [Bus], day: Day) -> Bool {
  duties.sum(duty => duty.hours()) <= day.shift.pit_hours and every i, duty in duties {
    could_run = board.is_within_limits(buses[i], day.number)
    match duty {
      :service => could_run and buses[i].under_way is none
      :pit(work) => buses[i].under_way is none
        and not (could_run and buses[i].charters.has(day.number))
        and board.is_first_day(work, garage.inspections)
        and (not could_run or duties.count(each => each is :service) >= day.shift.buses_needed)
      :continued(work) => buses[i].under_way is none or board.is_later_day(work, buses[i])
      :parked => buses[i].under_way is none
    }
  }
}

// Books the visits in `tentative[0]`, apart from those that a later day makes needless. The hours
// that this frees are left free, since a new booking could change the later days that it relies on.
fn final_day(garage: Garage, take buses: List<Bus>, day: Day, tentative: [List<Duty>]) -> Board {
  require tentative.size > 0
  proved require every duties in tentative { duties.size == buses.size }
  proved require has_room(tentative[0], garage, buses, day)
  claim never panics
  claim is_for(result, day, garage) and result.buses == old buses
  claim keeps_just_needed(result, tentative)

  var board = Board.new(day.number, day.shift, garage.inspections, buses)
  for bus, duty in tentative[0] {
    invariant every i, booked in board.duties {
      if i < bus
          and tentative[0][i] is :pit(work)
          and not is_done_later(board, i, work.level, tentative) {
        booked == tentative[0][i]
      } else {
        booked is not :pit(_)
      }
    }

    invariant every i, booked in board.duties {
      if booked is :continued(work) {
        if i < bus { booked == tentative[0][i] } else { work.hours == 0 }
      }
    }

    // The hours booked so far are among those that the tentative day had room for.
    invariant board.booked <= tentative[0][..bus].sum(each => each.hours())

    proof part_takes_no_longer(tentative[0], bus + 1)
    if board.buses[bus].under_way is not none { board.carry_on(bus, duty.hours()) }
    :pit(work) = duty else continue
    days_left = board.buses[bus].due() - day.number
    if days_left > 0 and is_inspected(tentative[1..].first_items(days_left), bus, work.level) {
      continue
    }

    prove if board.duties[bus] is :service { board.ready > day.shift.buses_needed } by {
      more_are_ready(board.duties, tentative[0], bus)
    }

    if not board.begin(bus, work.level, work.hours) {
      panic("a visit lost its room when others were left out")
    }
  }

  board
}

// Whether each board has the same buses parked as the tentative one, and just its needed visits.
pub spec fn is_second_pass(boards: [Board], tentative: [List<Duty>]) -> Bool {
  boards.size <= tentative.size and every k, board in boards {
    (every duties in tentative { duties.size == board.duties.size })
      and keeps_just_needed(board, tentative[k..])
      and every bus, duty in board.duties { (duty is :parked) == (tentative[k][bus] is :parked) }
  }
}

// Whether the tentative plan begins this inspection from day `k` on, before the bus would be
// parked.
pub spec fn is_coming(level: Level, bus: Bus, i: Int, k: Int, tentative: [Board]) -> Bool {
  any later in k..tentative.size {
    begins(tentative[later].duties[i], level) and board.is_within_limits(bus, tentative[later].day)
  }
}

// How a bus on the morning of day `k` compares with its tentative self, at position `i`. Its job
// and each due date are the same, unless a visit was left out. Then a due date is no later, and the
// inspection is under way or coming.
pub spec fn is_in_step(bus: Bus, i: Int, k: Int, tentative: [Board]) -> Bool {
  twin = tentative[k].buses[i]
  bus.daily_miles == twin.daily_miles
    and bus.charters == twin.charters
    and (bus.under_way == twin.under_way
      or (bus.under_way is none
        and twin.under_way is some(left_out)
        and is_coming(left_out.level, bus, i, k, tentative)))
    and every level: Level {
      own = bus.limits.at(level).last_day
      own == twin.limits.at(level).last_day
        or (own < twin.limits.at(level).last_day
          and ((bus.under_way is some(job) and covers(job.level, level))
            or is_coming(level, bus, i, k, tentative)))
    }
}

pub spec fn are_in_step(
  buses: [Bus],
  k: Int,
  tentative: [Board],
  garage: Garage,
  calendar: [Day],
) -> Bool {
  0 <= k < tentative.size <= calendar.size
    and (every board in tentative { board.buses.size == buses.size })
    and every i, bus in buses {
      is_in_step(bus, i, k, tentative) and fleet.loses_no_days(bus, calendar[k], garage)
    }
}

// A board for each of the calendar's first `days`.
pub fn final_plan(
  garage: Garage,
  buses: [Bus],
  calendar: [Day],
  days: Size,
  tentative: Tentative,
) -> List<Board> {
  proved require runs_forward(calendar), is_run(tentative.boards, garage, buses, calendar)
  proved require are_duties_of(tentative.duties, tentative.boards), days <= tentative.boards.size
  proved require every bus in buses { days == 0 or fleet.loses_no_days(bus, calendar[0], garage) }
  claim never panics
  claim result.size == days and is_run(result, garage, buses, calendar)
  claim is_second_pass(result, tentative.duties)
  claim every k, board in result {
    are_in_step(board.buses, k, tentative.boards, garage, calendar)
  }

  var boards = List<Board>()
  for k in 0..days {
    invariant is_run(boards, garage, buses, calendar) and is_second_pass(boards, tentative.duties)

    // Each bus stays close enough to its tentative self that the tentative visits still fit.
    invariant every at, board in boards {
      are_in_step(board.buses, at, tentative.boards, garage, calendar)
    }

    morning = if k == 0 { copy buses } else { next_morning(boards[k - 1], calendar[k - 1], garage) }
    prove are_in_step(morning, k, tentative.boards, garage, calendar) by {
      if k > 0 {
        stay_in_step(boards[k - 1], k - 1, morning, tentative, garage, buses, calendar)
      }
    }

    proof still_has_room(morning, k, tentative.boards, garage, buses, calendar)
    boards.push(final_day(garage, morning, calendar[k], tentative.duties[k..]))
  }

  boards
}
