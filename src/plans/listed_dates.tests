// A bus's listed dates are no days for its jobs, while it's in time.
import random
import time { DayNumber }
import server/scenarios
import ../garage { Garage }
import ../helpers { bus_due, date, days_of, with_charters, with_started_job }
import ../planner
import ./charts { planned, soonest_end, uneven_days }
import ./garages { charter_garage, long_garage, plain_garage }
import ./runs { Inputs }

test "a job is pulled ahead of its bus's charters, or else goes in after them" {
  expect planned([with_charters(bus_due(4), [4, 3, 1])], days_of([8; 6])) == "..S..."
  expect planned([with_charters(bus_due(1), [0, 1])], days_of([8; 4])) == "..S."
  expect planned([with_charters(bus_due(1), [1]), bus_due(1)], days_of([8; 3])) == "S.. .S."
}

test "a charter doesn't send out a bus that's overdue, or in the middle of a job" {
  expect planned([with_charters(bus_due(-1), [0, 2])], days_of([8; 3])) == "S.."
  expect planned([with_charters(bus_due(-1), [0, 2])], days_of([0, 8, 8])) == "pS."
  expect planned([with_charters(bus_due(0), [0, 1])], days_of([8; 3])) == ".S."
  started = with_started_job(bus_due(50), :large, 9)
  expect planned([with_charters(started, [0, 1, 2])], days_of([8; 3])) == "--."
}

test "a medium isn't left for a large whose only day is a charter's" {
  bus = with_charters(bus_due(0, medium: 2, large: 10), [2])
  expect planned([bus], days_of([6, 0, 8, 0])) == "M..."
}

test "a spread job doesn't run into a charter, even on a closed day, unless its bus is overdue" {
  calendar = days_of([8, 8, 0, 8, 8, 8])
  due = with_charters(bus_due(50, large: 1), [2])
  expect planned([due], calendar, long_garage(3)) == "L-...."
  expect planned([due], calendar, long_garage(3, pull_days: 0)) == "..pL-."
  expect planned([with_charters(bus_due(50, large: -1), [1])], calendar, long_garage(3)) == "L-...."
}

test "a fold that would run into a charter is dropped" {
  expect planned([with_charters(bus_due(0, large: 3), [1])], days_of([8; 5]), long_garage(2))
    == "S..L-"
  expect planned([with_charters(bus_due(-1, large: 3), [1])], days_of([8; 5]), long_garage(2))
    == "S..L-"
}

test "other jobs don't lengthen a spread one into its charter" {
  buses = [with_charters(bus_due(50, large: -5), [2]), bus_due(-1)]
  expect planned(buses, days_of([8; 4]), long_garage(3)) == "L-.. ppS."
}

test "an overdue bus misses just the charters that come before its job could be done" (seed: u32) {
  var rng = random.new(seed)
  for _ in 0..10 {
    max_days = 2 + rng.below(4)
    calendar = uneven_days(edit rng)
    charters = List.filled_by(1 + rng.below(8), _ => DayNumber(rng.below(9)))

    // Either it needs its large, or that could be folded in. The others could share its first day.
    needs_large = rng.below(2) == 0
    bus = with_charters(bus_due(-5, large: if needs_large { -5 } else { 12 }), charters)
    others = List.filled_by(rng.below(4), _ => bus_due(rng.below(3) - 1))
    boards = planner.plan(long_garage(max_days), [bus] + others, calendar, 9)
    end = if needs_large {
      soonest_end(bus, 16, max_days, calendar)
    } else {
      soonest_end(bus, 2, 1, calendar)
    }

    for day in charters { expect (boards[day].duties[0] is :service) == (day > end) }
  }
}

test "with no charters listed, a bus goes in on its due date" with scenarios {
  setup = charter_garage()
  services = """
    101,2026-11-14,large,1000
    102,2027-01-04,large,1000
    """
  readings = "101,2027-01-11,6800\n102,2027-01-11,1700"
  charters = ""
  inputs = Inputs { setup, services, readings, charters, start: "2027-01-11", days: 5 }
  expect inputs.plan() == """
    PIT PLAN, Mon 2027-01-11 to Fri 2027-01-15
      2 buses, 1 inspection, 0 short mornings

    BUSES TO PARK
      none

    DAILY LIST
    Mon 2027-01-11  pit 0 of 8 h, 2 ready for 1 needed
    Tue 2027-01-12  pit 0 of 8 h, 2 ready for 1 needed
    Wed 2027-01-13  pit 0 of 8 h, 2 ready for 1 needed
    Thu 2027-01-14  pit 2 of 8 h, 1 ready for 1 needed
      101  small  2 h  on the day  small due 2027-01-14 by months
    Fri 2027-01-15  pit 0 of 8 h, 2 ready for 1 needed

    DUE DATES
      bus  miles a day  small                 medium                large
      101          100  2027-01-14 by months  2027-05-14 by months  2027-11-14 by months
      102          100  2027-03-04 by months  2027-07-04 by months  2028-01-04 by months

    """
}

test "a job that's due on a charter's date is done the day before" with scenarios {
  setup = charter_garage()
  services = """
    101,2026-11-14,large,1000
    102,2027-01-04,large,1000
    """
  readings = "101,2027-01-11,6800\n102,2027-01-11,1700"
  charters = "101,2027-01-14"
  inputs = Inputs { setup, services, readings, charters, start: "2027-01-11", days: 5 }
  expect inputs.plan() == """
    PIT PLAN, Mon 2027-01-11 to Fri 2027-01-15
      2 buses, 1 inspection, 0 short mornings

    BUSES TO PARK
      none

    DAILY LIST
    Mon 2027-01-11  pit 0 of 8 h, 2 ready for 1 needed
    Tue 2027-01-12  pit 0 of 8 h, 2 ready for 1 needed
    Wed 2027-01-13  pit 2 of 8 h, 1 ready for 1 needed
      101  small  2 h  1 day early  small due 2027-01-14 by months
    Thu 2027-01-14  pit 0 of 8 h, 2 ready for 1 needed, on charter: 101
    Fri 2027-01-15  pit 0 of 8 h, 2 ready for 1 needed

    DUE DATES
      bus  miles a day  small                 medium                large
      101          100  2027-01-14 by months  2027-05-14 by months  2027-11-14 by months
      102          100  2027-03-04 by months  2027-07-04 by months  2028-01-04 by months

    """
}

test "charters after the plan's last day still pull a job into it" with scenarios {
  setup = charter_garage()
  services = """
    101,2026-11-18,large,1000
    102,2027-01-04,large,1000
    """
  readings = "101,2027-01-11,6400\n102,2027-01-11,1700"
  charters = "101,2027-01-18\n101,2027-01-15"
  inputs = Inputs { setup, services, readings, charters, start: "2027-01-11", days: 4 }
  expect inputs.plan() == """
    PIT PLAN, Mon 2027-01-11 to Thu 2027-01-14
      2 buses, 1 inspection, 0 short mornings

    BUSES TO PARK
      none

    DAILY LIST
    Mon 2027-01-11  pit 0 of 8 h, 2 ready for 1 needed
    Tue 2027-01-12  pit 0 of 8 h, 2 ready for 1 needed
    Wed 2027-01-13  pit 0 of 8 h, 2 ready for 1 needed
    Thu 2027-01-14  pit 2 of 8 h, 1 ready for 1 needed
      101  small  2 h  4 days early  small due 2027-01-18 by months

    DUE DATES
      bus  miles a day  small                 medium                large
      101          100  2027-01-18 by months  2027-05-18 by months  2027-11-18 by months
      102          100  2027-03-04 by months  2027-07-04 by months  2028-01-04 by months

    """
}

test "with no earlier day, a bus goes in after its charter" with scenarios {
  setup = Garage { ..charter_garage(), pull_days: 0 }
  services = """
    101,2026-11-14,large,1000
    102,2027-01-04,large,1000
    """
  readings = "101,2027-01-11,6800\n102,2027-01-11,1700"
  charters = "101,2027-01-14"
  inputs = Inputs { setup, services, readings, charters, start: "2027-01-11", days: 5 }
  expect inputs.plan() == """
    PIT PLAN, Mon 2027-01-11 to Fri 2027-01-15
      2 buses, 1 inspection, 0 short mornings

    BUSES TO PARK
      none

    DAILY LIST
    Mon 2027-01-11  pit 0 of 8 h, 2 ready for 1 needed
    Tue 2027-01-12  pit 0 of 8 h, 2 ready for 1 needed
    Wed 2027-01-13  pit 0 of 8 h, 2 ready for 1 needed
    Thu 2027-01-14  pit 0 of 8 h, 2 ready for 1 needed, on charter: 101
    Fri 2027-01-15  pit 2 of 8 h, 1 ready for 1 needed
      101  small  2 h  OVERDUE  small due 2027-01-14 by months

    DUE DATES
      bus  miles a day  small                 medium                large
      101          100  2027-01-14 by months  2027-05-14 by months  2027-11-14 by months
      102          100  2027-03-04 by months  2027-07-04 by months  2028-01-04 by months

    """
}

test "a charter closes the pit for its own bus alone" with scenarios {
  setup = Garage { ..charter_garage(pit_hours: 2), pull_days: 1 }
  services = """
    101,2026-11-14,large,1000
    102,2026-11-14,large,1000
    """
  readings = "101,2027-01-11,6800\n102,2027-01-11,6800"
  charters = "101,2027-01-13"
  inputs = Inputs { setup, services, readings, charters, start: "2027-01-11", days: 5 }
  expect inputs.plan() == """
    PIT PLAN, Mon 2027-01-11 to Fri 2027-01-15
      2 buses, 2 inspections, 0 short mornings

    BUSES TO PARK
      none

    DAILY LIST
    Mon 2027-01-11  pit 0 of 2 h, 2 ready for 1 needed
    Tue 2027-01-12  pit 0 of 2 h, 2 ready for 1 needed
    Wed 2027-01-13  pit 2 of 2 h, 1 ready for 1 needed, on charter: 101
      102  small  2 h  1 day early  small due 2027-01-14 by months
    Thu 2027-01-14  pit 2 of 2 h, 1 ready for 1 needed
      101  small  2 h  on the day  small due 2027-01-14 by months
    Fri 2027-01-15  pit 0 of 2 h, 2 ready for 1 needed

    DUE DATES
      bus  miles a day  small                 medium                large
      101          100  2027-01-14 by months  2027-05-14 by months  2027-11-14 by months
      102          100  2027-01-14 by months  2027-05-14 by months  2027-11-14 by months

    """
}

test "a spread job is pulled so that it ends before a charter" with scenarios {
  setup = charter_garage(large_hours: 16, large_days: 2)
  services = """
    101,2026-01-14,large,1000
    101,2026-12-01,medium,33100
    102,2027-01-04,large,1000
    """
  readings = "101,2027-01-11,37200\n102,2027-01-11,1700"
  charters = "101,2027-01-15"
  inputs = Inputs { setup, services, readings, charters, start: "2027-01-11", days: 5 }
  expect inputs.plan() == """
    PIT PLAN, Mon 2027-01-11 to Fri 2027-01-15
      2 buses, 1 inspection, 0 short mornings

    BUSES TO PARK
      none

    DAILY LIST
    Mon 2027-01-11  pit 0 of 8 h, 2 ready for 1 needed
    Tue 2027-01-12  pit 0 of 8 h, 2 ready for 1 needed
    Wed 2027-01-13  pit 8 of 8 h, 1 ready for 1 needed
      101  large  8 h, 8 to go  1 day early  large due 2027-01-14 by months
    Thu 2027-01-14  pit 8 of 8 h, 1 ready for 1 needed
      101  large  8 h  continued
    Fri 2027-01-15  pit 0 of 8 h, 2 ready for 1 needed, on charter: 101

    DUE DATES
      bus  miles a day  small                 medium                large
      101          100  2027-02-01 by months  2027-06-01 by months  2027-01-14 by months
      102          100  2027-03-04 by months  2027-07-04 by months  2028-01-04 by months

    """
}

// Charters for bus 1 on these days of the week, from Monday 2027-03-01 to `last`. Monday is 0.
fn regular_charters(weekdays: [Int], last: Str) -> Text {
  var rows = ""
  for count, each in date("2027-03-01").through(date(last)) {
    if weekdays.has(count % 7) { rows.add("1,{each}\n") }
  }

  rows
}

test "a bus that's listed every weekday misses one date for its small" with scenarios {
  setup = plain_garage()
  services = "1,2027-01-03,large,0"
  readings = "1,2027-03-01,0"
  charters = regular_charters([0, 1, 2, 3, 4], last: "2027-04-29")
  inputs = Inputs { setup, services, readings, charters, days: 8 }
  expect inputs.plan() == """
    PIT PLAN, Mon 2027-03-01 to Mon 2027-03-08
      1 bus, 1 inspection, 0 short mornings

    BUSES TO PARK
      none

    CHARTERS TO COVER
      1  Thu 2027-03-04

    DAILY LIST
    Mon 2027-03-01  pit 0 of 8 h, 1 ready for 0 needed, on charter: 1
    Tue 2027-03-02  pit 0 of 8 h, 1 ready for 0 needed, on charter: 1
    Wed 2027-03-03  pit 0 of 8 h, 1 ready for 0 needed, on charter: 1
    Thu 2027-03-04  pit 2 of 8 h, 0 ready for 0 needed
      1  small  2 h  OVERDUE  small due 2027-03-03 by months
    Fri 2027-03-05  pit 0 of 8 h, 1 ready for 0 needed, on charter: 1
    Sat 2027-03-06  pit closed, 1 ready for 0 needed
    Sun 2027-03-07  pit closed, 1 ready for 0 needed
    Mon 2027-03-08  pit 0 of 8 h, 1 ready for 0 needed, on charter: 1

    DUE DATES
      bus  miles a day  small                 medium                large
      1             10  2027-03-03 by months  2027-07-03 by months  2028-01-03 by months

    """
}

test "a bus that's listed every Wednesday misses one for its five-day large" with scenarios {
  setup = plain_garage(large_hours: 40, large_days: 7)
  services = "1,2026-03-04,large,0\n1,2027-02-20,medium,0"
  readings = "1,2027-03-01,0"
  charters = regular_charters([2], last: "2027-08-25")
  inputs = Inputs { setup, services, readings, charters, days: 17 }
  expect inputs.plan() == """
    PIT PLAN, Mon 2027-03-01 to Wed 2027-03-17
      1 bus, 1 inspection, 0 short mornings

    BUSES TO PARK
      none

    CHARTERS TO COVER
      1  Wed 2027-03-10

    DAILY LIST
    Mon 2027-03-01  pit 0 of 8 h, 1 ready for 0 needed
    Tue 2027-03-02  pit 0 of 8 h, 1 ready for 0 needed
    Wed 2027-03-03  pit 0 of 8 h, 1 ready for 0 needed, on charter: 1
    Thu 2027-03-04  pit 0 of 8 h, 1 ready for 0 needed
    Fri 2027-03-05  pit 8 of 8 h, 0 ready for 0 needed
      1  large  8 h, 32 to go  OVERDUE  large due 2027-03-04 by months
    Sat 2027-03-06  pit closed, 0 ready for 0 needed
      1  large  0 h, 32 to go  continued
    Sun 2027-03-07  pit closed, 0 ready for 0 needed
      1  large  0 h, 32 to go  continued
    Mon 2027-03-08  pit 8 of 8 h, 0 ready for 0 needed
      1  large  8 h, 24 to go  continued
    Tue 2027-03-09  pit 8 of 8 h, 0 ready for 0 needed
      1  large  8 h, 16 to go  continued
    Wed 2027-03-10  pit 8 of 8 h, 0 ready for 0 needed
      1  large  8 h, 8 to go  continued
    Thu 2027-03-11  pit 8 of 8 h, 0 ready for 0 needed
      1  large  8 h  continued
    Fri 2027-03-12  pit 0 of 8 h, 1 ready for 0 needed
    Sat 2027-03-13  pit closed, 1 ready for 0 needed
    Sun 2027-03-14  pit closed, 1 ready for 0 needed
    Mon 2027-03-15  pit 0 of 8 h, 1 ready for 0 needed
    Tue 2027-03-16  pit 0 of 8 h, 1 ready for 0 needed
    Wed 2027-03-17  pit 0 of 8 h, 1 ready for 0 needed, on charter: 1

    DUE DATES
      bus  miles a day  small                 medium                large
      1             10  2027-04-20 by months  2027-08-20 by months  2027-03-04 by months

    """
}

test "an overdue bus's fold doesn't cost it a charter" with scenarios {
  setup = plain_garage(large_hours: 16, large_days: 3)
  services = "1,2026-03-12,large,0\n1,2026-12-28,medium,0"
  readings = "1,2027-03-01,0"
  charters = "1,2027-03-02"
  inputs = Inputs { setup, services, readings, charters, days: 2 }
  expect inputs.plan() == """
    PIT PLAN, Mon 2027-03-01 to Tue 2027-03-02
      1 bus, 1 inspection, 0 short mornings

    BUSES TO PARK
      none

    DAILY LIST
    Mon 2027-03-01  pit 2 of 8 h, 0 ready for 0 needed
      1  small  2 h  OVERDUE  small due 2027-02-28 by months
    Tue 2027-03-02  pit 0 of 8 h, 1 ready for 0 needed, on charter: 1

    DUE DATES
      bus  miles a day  small                 medium                large
      1             10  2027-02-28 by months  2027-06-28 by months  2027-03-12 by months

    """
}
