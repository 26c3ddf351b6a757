// From the garage's records to its plan.
import time { Date, epoch_day }
import ./almanac { CalendarDate }
import ./board { Board }
import ./charters { Charter }
import ./fleet { Bus }
import ./garage {
  Day, Garage, Positive, calendar_runs_forward, is_calendar, runs_forward, shift_for,
}
import ./levels { Level }
import ./overnight
import ./planner
import ./records { Logbook }
import ./rules
import ./started { Started }

fn project_all(
  garage: Garage,
  books: [Logbook],
  started_rows: [Started],
  charter_rows: [Charter],
  start: CalendarDate,
) -> List<Bus> {
  claim if succeeds {
    result.size == books.size and every i, bus in result {
      fleet.is_projected(bus, garage, books[i], start)
        and started.is_job_of(bus.name, bus.under_way, started_rows)
        and charters.are_of(bus.name, bus.charters, charter_rows, start)
    }
  }

  jobs = started.jobs(started_rows, books)
  of_each = charters.by_bus(charter_rows, books, start)
  List.filled_by(books.size, i => Bus {
    ..fleet.project(garage, books[i], start),
    under_way: jobs.get(books[i].bus),
    charters: of_each[i],
  })
}

// Whether an inspection of this size or larger, on record or in the plan, lets bus `i` finish day
// `k` within both its months and its miles. This goes by the odometer, and not by any due date.
spec fn is_inspected_for(
  boards: [Board],
  k: Int,
  i: Int,
  level: Level,
  garage: Garage,
  book: Logbook,
) -> Bool {
  day = boards[k].day
  pace = boards[0].buses[i].daily_miles
  interval = garage.inspections.at(level)
  (any service in book.services {
    service.inspection.includes(level) and fleet.is_covered(day, service, interval, book, pace)
  })
    or any visit in boards[..k] {
      visit.duties.get(i) is some(duty)
        and overnight.resets(duty, level)
        and day <= almanac.month_step(time.date_of_epoch_day(visit.day), interval.months)
        and (day - visit.day) * pace <= interval.miles
    }
}

pub fn plan(
  garage: Garage,
  books: [Logbook],
  started_rows: [Started],
  charter_rows: [Charter],
  start: CalendarDate,
  days: Positive,
) -> List<Board> {
  proved require every book in books { records.is_past(book.services, book.readings, start) }
  claim if succeeds { result.size == days }

  // Each board has its own date's pit hours and needs, and the whole fleet.
  claim if succeeds {
    every k, board in result {
      board.day == epoch_day(start) + k
        and board.shift == shift_for(garage, time.date_of_epoch_day(board.day))
        and board.inspections == garage.inspections
        and board.buses.size == books.size
        and every i, bus in board.buses { bus.name == books[i].bus }
    }
  }

  // It's the planner's plan, from the due dates that the records give and the jobs that are listed.
  claim if succeeds {
    every i, bus in result[0].buses {
      fleet.is_projected(bus, garage, books[i], start)
        and started.is_job_of(bus.name, bus.under_way, started_rows)
    }
  }

  claim if succeeds {
    any calendar: List<Day> {
      is_calendar(garage, start, calendar)
        and runs_forward(calendar)
        and calendar.size == days + planner.margin(garage)
        and (every bus in result[0].buses { fleet.loses_no_days(bus, calendar[0], garage) })
        and planner.plan(garage, result[0].buses, calendar, days) returns _
        and result == planner.plan(garage, result[0].buses, calendar, days)
    }
  }

  // No bus is in service without each of its inspections.
  claim if succeeds {
    every k, board in result {
      every i, duty in board.duties {
        every level: Level {
          if duty is :service { is_inspected_for(result, k, i, level, garage, books[i]) }
        }
      }
    }
  }

  // Each bus has the charters that the file lists for it, and goes out on them if it can.
  claim if succeeds {
    every k, board in result {
      every i, bus in board.buses {
        is_listed = charters.is_listed(books[i].bus, board.day, charter_rows)
        bus.charters.has(board.day) == is_listed
          and if is_listed { rules.goes_out_if_it_can(result, i, k) }
      }
    }
  }

  // A parked bus only gets back on the road by way of the pit.
  claim if succeeds {
    every k in 1..result.size {
      every i, duty in result[k].duties {
        if duty is :service { result[k - 1].duties[i] is not :parked }
      }
    }
  }

  buses = project_all(garage, books, started_rows, charter_rows, start)
  calendar = planner.calendar_for(garage, start, days)
  proof calendar_runs_forward(garage, start, calendar)
  prove every i, bus in buses { fleet.loses_no_days(bus, calendar[0], garage) } by {
    fleet.projected_bus_loses_no_days(bus, garage, books[i], start, calendar[0])
  }

  boards = planner.plan(garage, buses, calendar, days)
  prove every k, board in boards {
    every i, duty in board.duties {
      every level: Level {
        if duty is :service { is_inspected_for(boards, k, i, level, garage, books[i]) }
      }
    }
  } by {
    due_dates_are_safe(boards, k, i, level, garage, books[i], start, calendar)
  }

  prove every k in 1..boards.size {
    every i, duty in boards[k - 1].duties {
      if duty is :parked { boards[k].buses[i].limits == boards[k - 1].buses[i].limits }
    }
  }

  boards
}

proof fn due_dates_are_safe(
  boards: [Board],
  k: Int,
  i: Int,
  level: Level,
  garage: Garage,
  book: Logbook,
  start: Date,
  calendar: [Day],
) {
  require is_calendar(garage, start, calendar), 0 <= k < boards.size <= calendar.size
  require every at, board in boards {
    board.day == calendar[at].number and 0 <= i < board.buses.size
  }

  require fleet.is_projected(boards[0].buses[i], garage, book, start),
    records.is_past(book.services, book.readings, start)
  require rules.has_earned_limits(
    boards[k].buses[i],
    boards[0].buses[i],
    boards[..k],
    i,
    garage,
    calendar,
  )
  require boards[k].day <= boards[k].buses[i].limits.at(level).last_day
  claim is_inspected_for(boards, k, i, level, garage, book)
}
