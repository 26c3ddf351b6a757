// Jobs that take several days.
import time { DayNumber }
import server/scenarios
import ../garage { Garage, Hours, Shift }
import ../helpers { bus_due, date, days_of, example_garage, with_charters }
import ../planner
import ./charts { Due, PitHours, Slots, planned }
import ./garages { long_garage, short_friday_garage }
import ./runs { Inputs, readings_on }

test "a spread job needs some hours on its first day, and has to end within max_days" {
  overdue = [bus_due(50, large: -1)]
  expect planned(overdue, days_of([0, 8, 8, 8]), long_garage(3)) == "pL-."
  expect planned(overdue, days_of([0.01, 8, 7.99, 8]), long_garage(3)) == "L--."
  expect planned(overdue, days_of([0.01, 8, 7.98, 8]), long_garage(3)) == "pL--"
  expect planned(overdue, days_of([8; 4]), long_garage(1)) == "pppp"
}

test "a spread job may leave a morning short once its bus is past its due date" {
  var calendar = days_of([8; 4], buses_needed: 1)
  expect planned([bus_due(50, large: 0)], calendar, long_garage(2)) == ".L-."
  calendar[0].shift = Shift { pit_hours: 8, buses_needed: 0 }
  expect planned([bus_due(50, large: 0)], calendar, long_garage(2)) == "L-.."
}

test "a spread job takes the fewest days, and then the latest" {
  expect planned([bus_due(50, large: 2)], days_of([8; 5]), long_garage(5)) == "..L-."
  expect planned([bus_due(50, large: 3)], days_of([8, 8, 8, 6, 8, 8]), long_garage(5)) == ".L-..."
}

test "a spread job isn't begun if a morning would be short before its due date" {
  var calendar = days_of([8, 8, 0, 8, 8])
  calendar[1].shift = Shift { pit_hours: 8, buses_needed: 1 }
  expect planned([bus_due(50, large: 1)], calendar, long_garage(2)) == "..pL-"
}

test "a morning counts the buses that a spread job would leave parked" {
  var calendar = days_of([4, 0, 12, 0])
  calendar[2].shift = Shift { pit_hours: 12, buses_needed: 1 }
  buses = [bus_due(50, large: 2), bus_due(50, medium: 1)]
  expect planned(buses, calendar, long_garage(3)) == "...p ..M."
}

test "a fold is dropped if a morning of it can't spare the bus" {
  var calendar = days_of([8; 5])
  expect planned([bus_due(0, large: 3)], calendar, long_garage(2)) == "L-..."
  calendar[1].shift = Shift { pit_hours: 8, buses_needed: 1 }
  expect planned([bus_due(0, large: 3)], calendar, long_garage(2)) == "S..L-"
}

test "an overdue bus shares its first day only as far as max_days allows" {
  buses = [bus_due(50, large: -5), bus_due(-1)]
  expect planned(buses, days_of([8; 4]), long_garage(2)) == "L-.. ppS."
  expect planned(buses, days_of([8; 4]), long_garage(3)) == "L--. S..."
}

test "jobs move out of the way of an overdue bus's later days" {
  buses = [bus_due(50, large: -1), bus_due(3)]
  expect planned(buses, days_of([4, 0, 8, 8, 8]), long_garage(2)) == "ppL-. S...."
}

test "a spread job moves up for one that can't be pulled ahead of it" {
  buses = [bus_due(50, large: 2), bus_due(3)]
  expect planned(buses, days_of([8; 5]), long_garage(2)) == "..L-. .S..."
  expect planned(buses, days_of([8; 5]), long_garage(2, pull_days: 1)) == ".L-.. ...S."
}

test "a spread fold shares its first day with a job that can't wait, or else is dropped" {
  buses = [bus_due(0, large: 3), bus_due(1)]
  expect planned(buses, days_of([8; 5]), long_garage(3)) == "L--.. S...."
  expect planned(buses, days_of([8; 5]), long_garage(2)) == "S..L- .S..."
}

test "a job that fits one day keeps it whole, if others can move" {
  var setup = example_garage()
  setup.inspections.large.max_days = 5
  buses = [bus_due(50, large: 2), bus_due(3)]
  expect planned(buses, days_of([4, 4, 8, 0]), setup) == "..L. .S.."
}

test "one spread job can begin on the last day of another" {
  buses = [bus_due(50, large: 0), bus_due(50, large: 2)]
  expect planned(buses, days_of([6, 8, 8, 8, 8]), long_garage(3)) == "L--.. ..L--"
}

test "of two spread jobs that can't both be in time, the one that's due first is" {
  buses = [bus_due(50, large: 1), bus_due(50, large: 0), bus_due(4)]
  expect planned(buses, days_of([8; 5]), long_garage(2)) == "..L-. L-... ....S"
}

test "a spread job that's due today doesn't give way to one that's due later" {
  buses = [bus_due(50, large: 0), bus_due(50, large: 2), bus_due(50, large: 2), bus_due(1)]
  expect planned(buses, days_of([8; 4]), long_garage(2)).starts_with("L-.. ")
}

test "a job is spread if the quicker one that would include it can't be" {
  var setup = example_garage()
  setup.inspections.medium.hours = 12
  setup.inspections.medium.max_days = 2
  expect planned([bus_due(50, 2, 9)], days_of([6, 6, 6, 0]), setup) == ".M-."
  expect planned([bus_due(50, -1, 9), bus_due(1)], days_of([6, 6, 6]), setup) == "M-. ..S"
}

test "an overdue bus's fold is spread, unless another bus needs its hours" {
  folding = bus_due(-1, large: 5)
  expect planned([folding], days_of([8; 4], buses_needed: 1), long_garage(3)) == "L-.."
  expect planned([folding, bus_due(-1)], days_of([8; 4]), long_garage(3)) == "L--. S..."
  expect planned([folding, bus_due(-1)], days_of([8; 7]), long_garage(2)) == "S....L- S......"
  expect planned([folding, bus_due(50, -1)], days_of([6, 10, 0]), long_garage(2)) == "S.. pM."
}

test "an overdue bus begins its fold on a day that's too short for what it needs" {
  expect planned([bus_due(50, -1, 5)], days_of([4, 8, 8]), long_garage(3)) == "L--"
}

type FewDays = Int where 1 <= it <= 5
type Morning = Int where 0 <= it <= 4

// A morning of 0 can't spare the bus. The bus has no charters, or has them on `dates`.
test "a lone bus begins on the day that spares the mornings, is shortest and is latest" (
  due: Slots,
  max_days: FewDays,
  hours: [PitHours; 8],
  mornings: [Morning; 8],
  dates: [Due; 2],
) {
  charters = dates[..each(0, 2)]
  var calendar = days_of(hours.map(each => Hours.units(200 * each)))
  for day, morning in mornings {
    calendar[day].shift.buses_needed = if morning == 0 { 1 } else { 0 }
  }

  // Each choice is whether some morning is short, the days off the road, and how early it is.
  var choices = List<(Bool, Int, Int)>()
  for first in 0..=due {
    var last = first
    while last < first + max_days and hours[first..=last].sum() < 8 { last += 1 }
    if hours[first] > 0
        and last < first + max_days
        and not charters.any(day => first <= day <= last)
        and not mornings[first..=min(last, due)].has(0) {
      choices.push((mornings[first..=last].has(0), last - first + 1, due - first))
    }
  }

  bus = with_charters(bus_due(50, large: due), charters.map(day => DayNumber(day)))
  boards = planner.plan(long_garage(max_days), [bus], calendar, 8)
  begun = boards[..=due].find_where(board => board.duties[0] is :pit(_))
  expect begun == choices.min().map(best => due - best.2)
}

test "a spread job resets its due dates from its last day" with scenarios {
  var setup = Garage { ..short_friday_garage(large_days: 2, needed: 0), pull_days: 2 }
  setup.inspections.small.miles = 400
  services = """
    101,2026-01-12,large,81800
    101,2026-10-05,medium,95100
    101,2027-01-08,small,99850
    """
  readings = readings_on("2027-01-11", 100_000, buses: 1)
  inputs = Inputs { setup, services, readings, start: "2027-01-11", days: 12 }
  expect inputs.plan() == """
    PIT PLAN, Mon 2027-01-11 to Fri 2027-01-22
      1 bus, 2 inspections, 0 short mornings

    BUSES TO PARK
      none

    DAILY LIST
    Mon 2027-01-11  pit 0 of 8 h, 1 ready for 0 needed
    Tue 2027-01-12  pit 8 of 8 h, 0 ready for 0 needed
      101  large  8 h, 8 to go  on the day  large due 2027-01-12 by months
    Wed 2027-01-13  pit 8 of 8 h, 0 ready for 0 needed
      101  large  8 h  continued
    Thu 2027-01-14  pit 0 of 8 h, 1 ready for 0 needed
    Fri 2027-01-15  pit 0 of 6 h, 1 ready for 0 needed
    Sat 2027-01-16  pit closed, 1 ready for 0 needed
    Sun 2027-01-17  pit closed, 1 ready for 0 needed
    Mon 2027-01-18  pit 0 of 8 h, 1 ready for 0 needed
    Tue 2027-01-19  pit 0 of 8 h, 1 ready for 0 needed
    Wed 2027-01-20  pit 0 of 8 h, 1 ready for 0 needed
    Thu 2027-01-21  pit 2 of 8 h, 0 ready for 0 needed
      101  small  2 h  on the day  small due 2027-01-21 by miles
    Fri 2027-01-22  pit 0 of 6 h, 1 ready for 0 needed

    DUE DATES
      bus  miles a day  small                medium                large
      101           50  2027-01-15 by miles  2027-04-05 by months  2027-01-12 by months

    """
}

test "a spread job takes the hours that others leave, and then comes first" with scenarios {
  setup = short_friday_garage(large_days: 3, needed: 2)
  services = """
    101,2026-01-10,large,81700
    101,2026-10-05,medium,95100
    101,2027-01-08,small,99850
    102,2026-01-09,large,81650
    102,2026-10-05,medium,95100
    102,2027-01-08,small,99850
    103,2026-10-05,large,95100
    103,2026-11-09,small,96850
    104,2026-10-05,large,95100
    104,2027-01-08,small,99850
    """
  readings = readings_on("2027-01-11", 100_000, buses: 4)
  inputs = Inputs { setup, services, readings, start: "2027-01-11", days: 6 }
  expect inputs.plan() == """
    PIT PLAN, Mon 2027-01-11 to Sat 2027-01-16
      4 buses, 3 inspections, 1 short morning

    BUSES TO PARK
      101  from Mon 2027-01-11  until its inspection on Wed 2027-01-13  large due 2027-01-10 by months

    DAILY LIST
    Mon 2027-01-11  pit 8 of 8 h, 1 ready for 2 needed, SHORT BY 1
      102  large  6 h, 10 to go  OVERDUE  large due 2027-01-09 by months
      103  small  2 h            OVERDUE  small due 2027-01-09 by months
      101  PARK                  OVERDUE  large due 2027-01-10 by months
    Tue 2027-01-12  pit 8 of 8 h, 2 ready for 2 needed
      102  large  8 h, 2 to go  continued
      101  PARK                 OVERDUE    large due 2027-01-10 by months
    Wed 2027-01-13  pit 8 of 8 h, 2 ready for 2 needed
      101  large  6 h, 10 to go  OVERDUE    large due 2027-01-10 by months
      102  large  2 h            continued
    Thu 2027-01-14  pit 8 of 8 h, 3 ready for 2 needed
      101  large  8 h, 2 to go  continued
    Fri 2027-01-15  pit 2 of 6 h, 3 ready for 2 needed
      101  large  2 h  continued
    Sat 2027-01-16  pit closed, 4 ready for 1 needed

    DUE DATES
      bus  miles a day  small                 medium                large
      101           50  2027-03-08 by months  2027-04-05 by months  2027-01-10 by months
      102           50  2027-03-08 by months  2027-04-05 by months  2027-01-09 by months
      103           50  2027-01-09 by months  2027-04-05 by months  2027-10-05 by months
      104           50  2027-03-08 by months  2027-04-05 by months  2027-10-05 by months

    """
}

test "a job isn't begun if closed days would take it past max_days" with scenarios {
  setup = short_friday_garage(large_days: 3, needed: 1)
  services = """
    101,2026-01-14,large,81700
    101,2026-10-05,medium,94900
    101,2027-01-12,small,99850
    102,2026-10-05,large,94900
    102,2027-01-12,small,99850
    """
  readings = readings_on("2027-01-15", 100_000, buses: 2)
  inputs = Inputs { setup, services, readings, start: "2027-01-15", days: 6 }
  expect inputs.plan() == """
    PIT PLAN, Fri 2027-01-15 to Wed 2027-01-20
      2 buses, 1 inspection, 0 short mornings

    BUSES TO PARK
      101  from Fri 2027-01-15  until its inspection on Mon 2027-01-18  large due 2027-01-14 by months

    DAILY LIST
    Fri 2027-01-15  pit 0 of 6 h, 1 ready for 1 needed
      101  PARK    OVERDUE  large due 2027-01-14 by months
    Sat 2027-01-16  pit closed, 1 ready for 1 needed
      101  PARK    OVERDUE  large due 2027-01-14 by months
    Sun 2027-01-17  pit closed, 1 ready for 1 needed
      101  PARK    OVERDUE  large due 2027-01-14 by months
    Mon 2027-01-18  pit 8 of 8 h, 1 ready for 1 needed
      101  large  8 h, 8 to go  OVERDUE  large due 2027-01-14 by months
    Tue 2027-01-19  pit 8 of 8 h, 1 ready for 1 needed
      101  large  8 h  continued
    Wed 2027-01-20  pit 0 of 8 h, 2 ready for 1 needed

    DUE DATES
      bus  miles a day  small                 medium                large
      101           50  2027-03-12 by months  2027-04-05 by months  2027-01-14 by months
      102           50  2027-03-12 by months  2027-04-05 by months  2027-10-05 by months

    """
}

test "a fold may be spread, over closed days and past the plan's end" with scenarios {
  setup = Garage { ..short_friday_garage(large_days: 5, needed: 1), pull_days: 0 }
  services = """
    101,2026-01-22,large,82150
    101,2026-10-05,medium,94950
    101,2026-11-15,small,97000
    102,2026-10-05,large,94950
    102,2027-01-11,small,99850
    """
  readings = readings_on("2027-01-14", 100_000, buses: 2)
  inputs = Inputs { setup, services, readings, start: "2027-01-14", days: 5 }
  expect inputs.plan() == """
    PIT PLAN, Thu 2027-01-14 to Mon 2027-01-18
      2 buses, 1 inspection, 0 short mornings

    BUSES TO PARK
      none

    DAILY LIST
    Thu 2027-01-14  pit 0 of 8 h, 2 ready for 1 needed
    Fri 2027-01-15  pit 6 of 6 h, 1 ready for 1 needed
      101  large  6 h, 10 to go  on the day  small due 2027-01-15 by months, with large due 2027-01-22 by months
    Sat 2027-01-16  pit closed, 1 ready for 1 needed
      101  large  0 h, 10 to go  continued
    Sun 2027-01-17  pit closed, 1 ready for 1 needed
      101  large  0 h, 10 to go  continued
    Mon 2027-01-18  pit 8 of 8 h, 1 ready for 1 needed
      101  large  8 h, 2 to go  continued

    DUE DATES
      bus  miles a day  small                 medium                large
      101           50  2027-01-15 by months  2027-04-05 by months  2027-01-22 by months
      102           50  2027-03-11 by months  2027-04-05 by months  2027-10-05 by months

    """
}

test "a job is aimed at the fewest days whose mornings can spare its bus" with scenarios {
  var setup = short_friday_garage(large_days: 5, needed: 1)
  setup.inspections.medium.max_days = 4
  setup.special_days[date("2027-01-20")] = Shift { pit_hours: 8, buses_needed: 2 }
  services = """
    101,2026-04-06,large,86000
    101,2026-07-15,medium,91000
    101,2027-01-08,small,99850
    102,2026-01-19,large,82150
    102,2026-10-05,medium,95100
    102,2027-01-08,small,99850
    """
  readings = readings_on("2027-01-11", 100_000, buses: 2)
  inputs = Inputs { setup, services, readings, start: "2027-01-11", days: 10 }
  expect inputs.plan() == """
    PIT PLAN, Mon 2027-01-11 to Wed 2027-01-20
      2 buses, 2 inspections, 0 short mornings

    BUSES TO PARK
      none

    DAILY LIST
    Mon 2027-01-11  pit 0 of 8 h, 2 ready for 1 needed
    Tue 2027-01-12  pit 0 of 8 h, 2 ready for 1 needed
    Wed 2027-01-13  pit 0 of 8 h, 2 ready for 1 needed
    Thu 2027-01-14  pit 8 of 8 h, 1 ready for 1 needed
      101  medium  8 h  1 day early  medium due 2027-01-15 by months
    Fri 2027-01-15  pit 0 of 6 h, 2 ready for 1 needed
    Sat 2027-01-16  pit closed, 2 ready for 1 needed
    Sun 2027-01-17  pit closed, 2 ready for 1 needed
    Mon 2027-01-18  pit 8 of 8 h, 1 ready for 1 needed
      102  large  8 h, 8 to go  1 day early  large due 2027-01-19 by months
    Tue 2027-01-19  pit 8 of 8 h, 1 ready for 1 needed
      102  large  8 h  continued
    Wed 2027-01-20  pit 0 of 8 h, 2 ready for 2 needed

    DUE DATES
      bus  miles a day  small                 medium                large
      101           50  2027-03-08 by months  2027-01-15 by months  2027-04-06 by months
      102           50  2027-03-08 by months  2027-04-05 by months  2027-01-19 by months

    """
}

test "a job is pulled ahead of the days that a spread one will fill" with scenarios {
  var setup = short_friday_garage(large_days: 2, needed: 1)
  setup.special_days[date("2027-01-11")] = Shift { pit_hours: 2, buses_needed: 1 }
  setup.special_days[date("2027-01-12")] = Shift { pit_hours: 0, buses_needed: 1 }
  services = """
    101,2026-01-13,large,81850
    101,2026-10-05,medium,95100
    101,2027-01-08,small,99850
    102,2026-10-05,large,95100
    102,2026-11-14,small,97100
    103,2026-10-05,large,95100
    103,2027-01-08,small,99850
    """
  readings = readings_on("2027-01-11", 100_000, buses: 3)
  inputs = Inputs { setup, services, readings, start: "2027-01-11", days: 5 }
  expect inputs.plan() == """
    PIT PLAN, Mon 2027-01-11 to Fri 2027-01-15
      3 buses, 2 inspections, 0 short mornings

    BUSES TO PARK
      none

    DAILY LIST
    Mon 2027-01-11  pit 2 of 2 h, 2 ready for 1 needed
      102  small  2 h  3 days early  small due 2027-01-14 by months
    Tue 2027-01-12  pit closed, 3 ready for 1 needed
    Wed 2027-01-13  pit 8 of 8 h, 2 ready for 1 needed
      101  large  8 h, 8 to go  on the day  large due 2027-01-13 by months
    Thu 2027-01-14  pit 8 of 8 h, 2 ready for 1 needed
      101  large  8 h  continued
    Fri 2027-01-15  pit 0 of 6 h, 3 ready for 1 needed

    DUE DATES
      bus  miles a day  small                 medium                large
      101           50  2027-03-08 by months  2027-04-05 by months  2027-01-13 by months
      102           50  2027-01-14 by months  2027-04-05 by months  2027-10-05 by months
      103           50  2027-03-08 by months  2027-04-05 by months  2027-10-05 by months

    """
}
