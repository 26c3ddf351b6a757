// Visits that are left out, since a later one does the job in time.
import random
import server/scenarios
import ../first_pass
import ../fleet { Bus }
import ../garage { Garage, Hours }
import ../helpers { bus_due, date, days_of, example_garage }
import ../planner
import ./garages { garage_of, long_garage }
import ./runs { Inputs, readings_on }

// A few buses with their due dates close together. The fast ones come back every few days.
fn crowded_fleet(edit rng: random.Rng) -> List<Bus> {
  List.filled_by(2 + rng.below(5), _ => {
    bus = bus_due(rng.below(4), rng.below(12) - 1, rng.below(16) - 1)
    Bus { ..bus, daily_miles: if rng.below(3) == 0 { 1500 } else { 60 } }
  })
}

test "only needless visits are left out, however long the plan is" (seed: u32) {
  var rng = random.new(seed)
  setup = Garage { ..example_garage(), fold_days: u32(7 * rng.below(3)) }
  buses = crowded_fleet(edit rng)
  pit_hours = List.filled_by(50, _ => Hours.units(200 * rng.below(6)))
  calendar = days_of(pit_hours, buses_needed: u32(rng.below(buses.size)))
  tentative = first_pass.tentative_plan(setup, buses, calendar, 20).duties
  boards = planner.plan(setup, buses, calendar, 20)

  one_day_calendar = planner.calendar_for(setup, date("2027-03-01"), 1)
  for day, board in boards[..12] {
    expect planner.plan(setup, buses, calendar[..one_day_calendar.size + day], day + 1)
      == boards[..=day]
    for bus, duty in board.duties {
      if duty == tentative[day][bus] { continue }
      expect duty == :service
      in_time = boards[day + 1..=board.buses[bus].due()].map(later => later.duties[bus])
      expect tentative[day][bus] is :pit(work)
        and in_time.first_where(later => later != :service) is some(:pit(next))
        and next.level.includes(work.level)
    }
  }
}

test "leaving out needless visits never leaves hours that a spread job should have had" (
  seed: u32,
) {
  var rng = random.new(seed)
  for _ in 0..10 {
    var setup = Garage { ..long_garage(2 + rng.below(4)), fold_days: u32(7 * rng.below(3)) }
    setup.inspections.medium.max_days = 1 + rng.below(3)
    buses = crowded_fleet(edit rng)
    pit_hours = List.filled_by(50, _ => Hours.units(200 * rng.below(6)))
    calendar = days_of(pit_hours, buses_needed: u32(rng.below(buses.size)))
    boards = planner.plan(setup, buses, calendar, 12)
    for board in boards {
      if board.duties.any(duty => duty.work() is some(work) and work.left > 0) {
        expect board.booked == board.shift.pit_hours
      }
    }

    days = 1 + rng.below(12)
    expect planner.plan(setup, buses, calendar[..days + planner.margin(setup)], days)
      == boards[..days]
  }
}

// The plan for this many buses, each at 90,000 miles on its first morning.
fn march_plan(weekdays: [(Hours, u32); 5], buses: Size, services: Str, days: Int) -> Text {
  readings = readings_on("2027-03-01", 90_000, buses)
  Inputs { setup: garage_of(weekdays, min_daily_miles: 50), services, readings, days }.plan()
}

test "a small isn't booked on the day before a large that's in time for it" with scenarios {
  weekdays: [(Hours, u32); 5] = [(6, 0), (8, 1), (0, 1), (4, 1), (0, 1)]
  services = """
    101,2026-03-04,large,71900
    101,2026-11-10,medium,84450
    101,2027-01-02,small,87100
    102,2026-06-29,large,77750
    102,2026-11-10,medium,84450
    102,2027-01-03,small,87150
    """
  expect march_plan(weekdays, buses: 2, services: services, days: 7) == """
    PIT PLAN, Mon 2027-03-01 to Sun 2027-03-07
      2 buses, 2 inspections, 0 short mornings

    BUSES TO PARK
      none

    DAILY LIST
    Mon 2027-03-01  pit 2 of 6 h, 1 ready for 0 needed
      102  small  2 h  2 days early  small due 2027-03-03 by months
    Tue 2027-03-02  pit 8 of 8 h, 1 ready for 1 needed
      101  large  8 h  on the day  small due 2027-03-02 by months, with large due 2027-03-04 by months
    Wed 2027-03-03  pit closed, 2 ready for 1 needed
    Thu 2027-03-04  pit 0 of 4 h, 2 ready for 1 needed
    Fri 2027-03-05  pit closed, 2 ready for 1 needed
    Sat 2027-03-06  pit closed, 2 ready for 0 needed
    Sun 2027-03-07  pit closed, 2 ready for 0 needed

    DUE DATES
      bus  miles a day  small                 medium                large
      101           50  2027-03-02 by months  2027-05-10 by months  2027-03-04 by months
      102           50  2027-03-03 by months  2027-05-10 by months  2027-06-29 by months

    """
}

test "a small isn't booked for a large that comes after the plan's last day" with scenarios {
  weekdays: [(Hours, u32); 5] = [(6, 0), (8, 1), (0, 1), (4, 1), (0, 1)]
  services = """
    101,2026-03-04,large,71900
    101,2026-11-10,medium,84450
    101,2027-01-02,small,87100
    102,2026-06-29,large,77750
    102,2026-11-10,medium,84450
    102,2027-01-03,small,87150
    """
  expect march_plan(weekdays, buses: 2, services: services, days: 1) == """
    PIT PLAN, Mon 2027-03-01 to Mon 2027-03-01
      2 buses, 1 inspection, 0 short mornings

    BUSES TO PARK
      none

    DAILY LIST
    Mon 2027-03-01  pit 2 of 6 h, 1 ready for 0 needed
      102  small  2 h  2 days early  small due 2027-03-03 by months

    DUE DATES
      bus  miles a day  small                 medium                large
      101           50  2027-03-02 by months  2027-05-10 by months  2027-03-04 by months
      102           50  2027-03-03 by months  2027-05-10 by months  2027-06-29 by months

    """
}

test "a small isn't booked before a medium that's in time for it" with scenarios {
  weekdays: [(Hours, u32); 5] = [(4, 0), (0, 1), (8, 1), (0, 1), (0, 1)]
  services = """
    101,2026-06-29,large,77750
    101,2026-09-07,medium,81250
    101,2027-01-06,small,87300
    102,2026-06-29,large,77750
    102,2026-11-10,medium,84450
    102,2027-01-07,small,87350
    """
  expect march_plan(weekdays, buses: 2, services: services, days: 7) == """
    PIT PLAN, Mon 2027-03-01 to Sun 2027-03-07
      2 buses, 2 inspections, 0 short mornings

    BUSES TO PARK
      none

    DAILY LIST
    Mon 2027-03-01  pit 2 of 4 h, 1 ready for 0 needed
      102  small  2 h  6 days early  small due 2027-03-07 by months
    Tue 2027-03-02  pit closed, 2 ready for 1 needed
    Wed 2027-03-03  pit 4.5 of 8 h, 1 ready for 1 needed
      101  medium  4.5 h  3 days early  small due 2027-03-06 by months, with medium due 2027-03-07 by months
    Thu 2027-03-04  pit closed, 2 ready for 1 needed
    Fri 2027-03-05  pit closed, 2 ready for 1 needed
    Sat 2027-03-06  pit closed, 2 ready for 0 needed
    Sun 2027-03-07  pit closed, 2 ready for 0 needed

    DUE DATES
      bus  miles a day  small                 medium                large
      101           50  2027-03-06 by months  2027-03-07 by months  2027-06-29 by months
      102           50  2027-03-07 by months  2027-05-10 by months  2027-06-29 by months

    """
}

test "a small isn't booked before a large that's in time for its miles" with scenarios {
  weekdays: [(Hours, u32); 5] = [(8, 1), (4, 1), (6, 1), (8, 1), (0, 1)]
  services = """
    101,2026-06-29,large,77750
    101,2026-09-01,medium,80950
    101,2027-01-01,small,87050
    102,2026-05-10,large,54600
    102,2026-11-16,medium,77400
    102,2027-01-14,small,84480
    103,2026-06-29,large,77750
    103,2026-09-07,medium,81250
    103,2027-01-07,small,87350
    """
  expect march_plan(weekdays, buses: 3, services: services, days: 7) == """
    PIT PLAN, Mon 2027-03-01 to Sun 2027-03-07
      3 buses, 3 inspections, 0 short mornings

    BUSES TO PARK
      none

    DAILY LIST
    Mon 2027-03-01  pit 4.5 of 8 h, 2 ready for 1 needed
      101  medium  4.5 h  on the day  medium due 2027-03-01 by months
    Tue 2027-03-02  pit 0 of 4 h, 3 ready for 1 needed
    Wed 2027-03-03  pit 4.5 of 6 h, 2 ready for 1 needed
      103  medium  4.5 h  4 days early  medium due 2027-03-07 by months
    Thu 2027-03-04  pit 8 of 8 h, 2 ready for 1 needed
      102  large  8 h  on the day  small due 2027-03-04 by miles, with large due 2027-03-05 by miles
    Fri 2027-03-05  pit closed, 3 ready for 1 needed
    Sat 2027-03-06  pit closed, 3 ready for 0 needed
    Sun 2027-03-07  pit closed, 3 ready for 0 needed

    DUE DATES
      bus  miles a day  small                 medium                large
      101           50  2027-03-01 by months  2027-03-01 by months  2027-06-29 by months
      102          120  2027-03-04 by miles   2027-04-14 by miles   2027-03-05 by miles
      103           50  2027-03-07 by months  2027-03-07 by months  2027-06-29 by months

    """
}

test "a medium isn't booked before a large that's in time for it" with scenarios {
  weekdays: [(Hours, u32); 5] = [(7, 0), (8, 1), (0, 1), (4, 1), (0, 1)]
  services = """
    101,2026-03-04,large,71900
    101,2026-09-02,medium,81000
    101,2027-01-02,small,87100
    102,2026-06-29,large,77750
    102,2026-11-10,medium,84450
    102,2027-01-03,small,87150
    """
  expect march_plan(weekdays, buses: 2, services: services, days: 7) == """
    PIT PLAN, Mon 2027-03-01 to Sun 2027-03-07
      2 buses, 2 inspections, 0 short mornings

    BUSES TO PARK
      none

    DAILY LIST
    Mon 2027-03-01  pit 2 of 7 h, 1 ready for 0 needed
      102  small  2 h  2 days early  small due 2027-03-03 by months
    Tue 2027-03-02  pit 8 of 8 h, 1 ready for 1 needed
      101  large  8 h  on the day  medium due 2027-03-02 by months, with large due 2027-03-04 by months
    Wed 2027-03-03  pit closed, 2 ready for 1 needed
    Thu 2027-03-04  pit 0 of 4 h, 2 ready for 1 needed
    Fri 2027-03-05  pit closed, 2 ready for 1 needed
    Sat 2027-03-06  pit closed, 2 ready for 0 needed
    Sun 2027-03-07  pit closed, 2 ready for 0 needed

    DUE DATES
      bus  miles a day  small                 medium                large
      101           50  2027-03-02 by months  2027-03-02 by months  2027-03-04 by months
      102           50  2027-03-03 by months  2027-05-10 by months  2027-06-29 by months

    """
}

test "two visits stand if the larger is one day too late for the smaller" with scenarios {
  weekdays: [(Hours, u32); 5] = [(2, 1), (8, 1), (6, 1), (8, 1), (2, 1)]
  services = """
    101,2026-06-29,large,77750
    101,2026-09-07,medium,81250
    101,2027-01-05,small,87250
    102,2026-06-29,large,77750
    102,2026-09-02,medium,81000
    102,2027-01-01,small,87050
    103,2026-03-07,large,72050
    103,2026-11-10,medium,84450
    103,2027-01-04,small,87200
    """
  expect march_plan(weekdays, buses: 3, services: services, days: 7) == """
    PIT PLAN, Mon 2027-03-01 to Sun 2027-03-07
      3 buses, 4 inspections, 0 short mornings

    BUSES TO PARK
      none

    DAILY LIST
    Mon 2027-03-01  pit 2 of 2 h, 2 ready for 1 needed
      102  small  2 h  on the day  small due 2027-03-01 by months
    Tue 2027-03-02  pit 4.5 of 8 h, 2 ready for 1 needed
      102  medium  4.5 h  on the day  medium due 2027-03-02 by months
    Wed 2027-03-03  pit 4.5 of 6 h, 2 ready for 1 needed
      101  medium  4.5 h  2 days early  small due 2027-03-05 by months, with medium due 2027-03-07 by months
    Thu 2027-03-04  pit 8 of 8 h, 2 ready for 1 needed
      103  large  8 h  on the day  small due 2027-03-04 by months, with large due 2027-03-07 by months
    Fri 2027-03-05  pit 0 of 2 h, 3 ready for 1 needed
    Sat 2027-03-06  pit closed, 3 ready for 0 needed
    Sun 2027-03-07  pit closed, 3 ready for 0 needed

    DUE DATES
      bus  miles a day  small                 medium                large
      101           50  2027-03-05 by months  2027-03-07 by months  2027-06-29 by months
      102           50  2027-03-01 by months  2027-03-02 by months  2027-06-29 by months
      103           50  2027-03-04 by months  2027-05-10 by months  2027-03-07 by months

    """
}

test "two visits stand if the larger is two days too late for the smaller" with scenarios {
  weekdays: [(Hours, u32); 5] = [(0, 0), (2, 0), (0, 0), (8, 0), (0, 0)]
  services = """
    101,2026-03-04,large,71900
    101,2026-11-10,medium,84450
    101,2027-01-02,small,87100
    """
  expect march_plan(weekdays, buses: 1, services: services, days: 7) == """
    PIT PLAN, Mon 2027-03-01 to Sun 2027-03-07
      1 bus, 2 inspections, 0 short mornings

    BUSES TO PARK
      none

    DAILY LIST
    Mon 2027-03-01  pit closed, 1 ready for 0 needed
    Tue 2027-03-02  pit 2 of 2 h, 0 ready for 0 needed
      101  small  2 h  on the day  small due 2027-03-02 by months
    Wed 2027-03-03  pit closed, 1 ready for 0 needed
    Thu 2027-03-04  pit 8 of 8 h, 0 ready for 0 needed
      101  large  8 h  on the day  large due 2027-03-04 by months
    Fri 2027-03-05  pit closed, 1 ready for 0 needed
    Sat 2027-03-06  pit closed, 1 ready for 0 needed
    Sun 2027-03-07  pit closed, 1 ready for 0 needed

    DUE DATES
      bus  miles a day  small                 medium                large
      101           50  2027-03-02 by months  2027-05-10 by months  2027-03-04 by months

    """
}
