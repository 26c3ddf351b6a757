// A promised bus is put ahead of others, so that it can go out.
import random
import time { DayNumber }
import server/scenarios
import ../fleet { Bus }
import ../garage { Garage, Hours }
import ../helpers { bus_due, days_of, example_garage, with_charters }
import ../planner
import ./charts { planned, soonest_end, uneven_days }
import ./garages { long_garage, plain_garage }
import ./runs { Inputs }

test "a bus goes first if it would otherwise be overdue for a charter" {
  expect planned([bus_due(0), with_charters(bus_due(0), [1])], days_of([2; 3])) == ".S. S.."
  expect planned([bus_due(-9), with_charters(bus_due(-1), [1])], days_of([2; 3])) == "pS. S.."
  expect planned([bus_due(0), with_charters(bus_due(1), [1, 2])], days_of([2; 4])) == ".S.. S..."

  // The morning can only spare one of them.
  expect planned([bus_due(0), with_charters(bus_due(0), [1])], days_of([8; 3], buses_needed: 1))
    == ".S. S.."
}

test "a bus goes first if the days before its charter are taken, and the soonest charter wins" {
  promised = with_charters(bus_due(-1), [2])
  expect planned([bus_due(-9), bus_due(-8), promised], days_of([2; 4])) == "pS.. ppS. S..."
  buses = [bus_due(-9), bus_due(-8), promised, with_charters(bus_due(0), [1])]
  expect planned(buses, days_of([2; 4])) == "ppS. pppS pS.. S..."
}

test "a bus keeps its turn while a later day has room before its charter" {
  buses = [bus_due(-9), bus_due(-8), with_charters(bus_due(-1), [2])]
  expect planned(buses, days_of([2, 4, 2, 2])) == "S... pS.. pS.."
  distant = [bus_due(0), with_charters(bus_due(0), [100])]
  expect planned(distant, days_of([2; 3]), long_garage(1, pull_days: 0)) == "S.. .S."
}

test "a spread job goes first too, if that keeps its charter" {
  promised = with_charters(bus_due(50, large: -1), [2])
  expect planned([bus_due(50, large: -9), promised], days_of([8; 4]), long_garage(2)) == "ppL- L-.."
  expect planned([bus_due(-9), promised], days_of([8; 4]), long_garage(2)) == "ppS. L-.."
}

test "a charter doesn't make a morning short to get its bus inspected" {
  expect planned([with_charters(bus_due(0), [1])], days_of([8; 3], buses_needed: 1)) == ".S."
}

test "a charter that can't be kept gives its bus no priority" {
  too_soon = with_charters(bus_due(50, large: -1), [1])
  expect planned([bus_due(50, large: -9), too_soon], days_of([8; 4]), long_garage(2)) == "L-.. ppL-"

  // Its small could be done, but no day has the hours for its large.
  expect planned([bus_due(-9), with_charters(bus_due(-1, large: 1), [2])], days_of([2, 0, 8]))
    == "S.. ppL"
}

test "a fold for a charter gives way to a sooner charter, or if a later day will do" {
  folding = with_charters(bus_due(0, large: 1), [2])
  expect planned([folding, bus_due(-1)], days_of([8, 6, 8])) == "L.. pS."
  expect planned([folding, with_charters(bus_due(-1), [1])], days_of([8, 6, 8])) == "S.L S.."
  expect planned([folding, with_charters(bus_due(-1), [3])], days_of([8, 6, 0])) == "L.. pS."
  expect planned([folding, bus_due(-1)], days_of([8, 8, 8])) == "SL. S.."
}

test "a fold for a charter doesn't give way to another charter on the same day" {
  buses = [with_charters(bus_due(0, large: 1), [2]), with_charters(bus_due(-1), [2])]
  expect planned(buses, days_of([8, 0, 8])) == "L.. ppS"
  expect planned(buses, days_of([8, 2, 8])) == "L.. pS."
}

test "a bus takes the one spare place if tomorrow's parked buses would cost it a charter" {
  buses = [with_charters(bus_due(1), [2]), bus_due(0), bus_due(0)]
  expect planned(buses, days_of([8; 3], buses_needed: 2)) == "S.. .S. .S."
}

test "a small doesn't lengthen one spread job into the days that a promised bus needs" {
  buses = [with_charters(bus_due(50, large: -1), [4]), bus_due(50, large: -3), bus_due(1)]
  expect planned(buses, days_of([8; 5]), long_garage(3)) == "L--.. ppL-- S...."
}

test "a spread job waits for a promised bus that can't begin yet" {
  var setup = long_garage(3)
  setup.inspections.large.hours = 24
  buses = [with_charters(bus_due(50, large: 6), [1, 7]), bus_due(50, large: 0)]
  expect planned(buses, days_of([8, 8, 8, 8, 8, 0, 0, 8, 8, 8]), setup) == "..L--..... .ppppppL--"
}

test "a spread job begins without sharing its day, if that leaves enough for a charter" {
  buses = [with_charters(bus_due(50, large: 3), [1, 4]), bus_due(50, large: -1), bus_due(-1)]
  expect planned(buses, days_of([8; 5]), long_garage(3)) == "..L-. L-... ppppS"
}

test "a lone promised bus goes out if any earlier day could take it, however busy the pit is" (
  seed: u32,
) {
  var rng = random.new(seed)
  for _ in 0..10 {
    var buses = List.filled_by(2 + rng.below(6), _ => bus_due(rng.below(10) - 3))
    promised = rng.below(buses.size)
    due = buses[promised].due()
    last = max(due, 0) + 1 + rng.below(4)
    charters: List<DayNumber> = [rng.below(max(due, 0) + 1) - 1, due, last]
    buses[promised] = with_charters(buses[promised], charters)
    calendar = days_of(List.filled_by(30, _ => Hours.units(200 * rng.below(2))))
    boards = planner.plan(example_garage(), buses, calendar, last + 1)
    has_a_day =
      calendar[..last].any(day => day.shift.pit_hours > 0 and not charters.has(day.number))
    expect (boards[last].duties[promised] is :service) == has_a_day
  }
}

test "of overdue buses that all need today, the one with the soonest charter gets it" (seed: u32) {
  var rng = random.new(seed)
  for _ in 0..10 {
    // Each large takes the first two days, and then there are no more hours. A charter on day 1 is
    // lost whatever is done.
    var dates: List<DayNumber> = [1, 2, 3, 4, 5, 6]
    rng.shuffle(edit dates)
    dates.truncate(2 + rng.below(3))
    buses = dates.map(day => with_charters(bus_due(50, large: -1 - rng.below(9)), [day]))
    boards = planner.plan(long_garage(2), buses, days_of([8, 8, 0, 0, 0, 0, 0]), 7)
    soonest = dates.filter(day => day > 1).min()
    for at, day in dates {
      expect (boards[day].duties[at] is :service) == (day == soonest)
    }
  }
}

// A bus that's due soon or is overdue. A larger inspection may fall due just after that.
fn bus_due_soon(edit rng: random.Rng) -> Bus {
  due = rng.below(10) - 3
  match rng.below(5) {
    0 => bus_due(due)
    1 => bus_due(50, medium: due)
    2 => bus_due(50, large: due)
    3 => bus_due(due, large: due + rng.below(6))
    else => bus_due(due, medium: due + rng.below(6), large: due + rng.below(9))
  }
}

// Draws a crowded fleet, in which bus 0 has a charter, and any other bus's is later.
fn expect_soonest_charter_kept(setup: Garage, edit rng: random.Rng) {
  calendar = uneven_days(edit rng)
  first = bus_due_soon(edit rng)
  day = max(first.due(), 0) + 1 + rng.below(6)
  var buses: List<Bus> = [with_charters(first, [day])]
  for _ in 0..=rng.below(4) {
    other = bus_due_soon(edit rng)
    later: DayNumber = day + 1 + rng.below(4)
    buses.push(if rng.below(2) == 0 { other } else { with_charters(other, [later]) })
  }

  if planner.plan(setup, buses[..1], calendar, day + 1)[day].duties[0] is :service {
    expect planner.plan(setup, buses, calendar, day + 1)[day].duties[0] is :service
  }
}

test "with one-day jobs, other buses never cost the soonest charter its bus" (seed: u32) {
  var rng = random.new(seed)
  for _ in 0..20 { expect_soonest_charter_kept(example_garage(), edit rng) }
}

test "with spread jobs, other buses never cost the soonest charter its bus" (seed: u32) {
  var rng = random.new(seed)
  for _ in 0..20 {
    expect_soonest_charter_kept(long_garage(2 + rng.below(4)), edit rng)
  }
}

test "two buses both go out if their spread jobs fit one after the other" (seed: u32) {
  var rng = random.new(seed)
  for _ in 0..20 {
    max_days = 2 + rng.below(4)
    calendar = uneven_days(edit rng)
    dues = [rng.below(10) - 3, rng.below(10) - 3]
    dates = dues.map(due => max(due, 0) + 1 + rng.below(7))

    // An earlier charter may keep a bus from beginning.
    buses = List.filled_by(2, at => {
      with_charters(bus_due(50, large: dues[at]), [dates[at], min(rng.below(4), dues[at])])
    })

    boards = planner.plan(long_garage(max_days), buses, calendar, 14)
    for (first, second) in [(0, 1), (1, 0)] {
      end = soonest_end(buses[first], 16, max_days, calendar)
      next_end = soonest_end(buses[second], 16, max_days, calendar, from: end + 1)
      if end < dates[first] and next_end < dates[second] {
        expect boards[dates[0]].duties[0] is :service and boards[dates[1]].duties[1] is :service
      }
    }
  }
}

test "of two overdue buses, the one with the sooner charter goes out" with scenarios {
  setup = plain_garage(large_hours: 16, large_days: 2)
  services = "1,2026-02-27,large,0\n2,2026-02-28,large,0"
  readings = "1,2027-03-01,0\n2,2027-03-01,0"
  charters = "1,2027-03-04\n2,2027-03-03"
  inputs = Inputs { setup, services, readings, charters, days: 5 }
  expect inputs.plan() == """
    PIT PLAN, Mon 2027-03-01 to Fri 2027-03-05
      2 buses, 2 inspections, 0 short mornings

    BUSES TO PARK
      1  from Mon 2027-03-01  until its inspection on Wed 2027-03-03  small due 2026-04-27 by months, with large due 2027-02-27 by months

    CHARTERS TO COVER
      1  Thu 2027-03-04

    DAILY LIST
    Mon 2027-03-01  pit 8 of 8 h, 0 ready for 0 needed
      2  large  8 h, 8 to go  OVERDUE  small due 2026-04-28 by months, with large due 2027-02-28 by months
      1  PARK                 OVERDUE  small due 2026-04-27 by months, with large due 2027-02-27 by months
    Tue 2027-03-02  pit 8 of 8 h, 0 ready for 0 needed
      2  large  8 h  continued
      1  PARK        OVERDUE    small due 2026-04-27 by months, with large due 2027-02-27 by months
    Wed 2027-03-03  pit 8 of 8 h, 1 ready for 0 needed, on charter: 2
      1  large  8 h, 8 to go  OVERDUE  small due 2026-04-27 by months, with large due 2027-02-27 by months
    Thu 2027-03-04  pit 8 of 8 h, 1 ready for 0 needed
      1  large  8 h  continued
    Fri 2027-03-05  pit 0 of 8 h, 2 ready for 0 needed

    DUE DATES
      bus  miles a day  small                 medium                large
      1             10  2026-04-27 by months  2026-08-27 by months  2027-02-27 by months
      2             10  2026-04-28 by months  2026-08-28 by months  2027-02-28 by months

    """
}

test "a fold that a bus needs for its charter comes before another bus's job" with scenarios {
  var setup = plain_garage()
  setup.week.tue.pit_hours = 6
  services = "1,2026-03-02,large,0\n1,2027-01-01,medium,0\n2,2026-12-28,large,0"
  readings = "1,2027-03-01,0\n2,2027-03-01,0"
  charters = "1,2027-03-03"
  inputs = Inputs { setup, services, readings, charters, days: 4 }
  expect inputs.plan() == """
    PIT PLAN, Mon 2027-03-01 to Thu 2027-03-04
      2 buses, 2 inspections, 0 short mornings

    BUSES TO PARK
      2  from Mon 2027-03-01  until its inspection on Tue 2027-03-02  small due 2027-02-28 by months

    DAILY LIST
    Mon 2027-03-01  pit 8 of 8 h, 0 ready for 0 needed
      1  large  8 h  on the day  small due 2027-03-01 by months, with large due 2027-03-02 by months
      2  PARK        OVERDUE     small due 2027-02-28 by months
    Tue 2027-03-02  pit 2 of 6 h, 1 ready for 0 needed
      2  small  2 h  OVERDUE  small due 2027-02-28 by months
    Wed 2027-03-03  pit 0 of 8 h, 2 ready for 0 needed, on charter: 1
    Thu 2027-03-04  pit 0 of 8 h, 2 ready for 0 needed

    DUE DATES
      bus  miles a day  small                 medium                large
      1             10  2027-03-01 by months  2027-07-01 by months  2027-03-02 by months
      2             10  2027-02-28 by months  2027-06-28 by months  2027-12-28 by months

    """
}

test "a spread job leaves another bus the days for its sooner charter" with scenarios {
  setup = plain_garage(large_hours: 24, large_days: 5)
  services = """
    1,2026-03-07,large,0
    1,2027-02-20,medium,0
    2,2026-03-09,large,0
    2,2027-02-20,medium,0
    """
  readings = "1,2027-03-01,0\n2,2027-03-01,0"
  charters = "1,2027-03-09\n2,2027-03-10"
  inputs = Inputs { setup, services, readings, charters, start: "2027-03-02", days: 9 }
  expect inputs.plan() == """
    PIT PLAN, Tue 2027-03-02 to Wed 2027-03-10
      2 buses, 2 inspections, 0 short mornings

    BUSES TO PARK
      none

    DAILY LIST
    Tue 2027-03-02  pit 8 of 8 h, 1 ready for 0 needed
      1  large  8 h, 16 to go  5 days early  large due 2027-03-07 by months
    Wed 2027-03-03  pit 8 of 8 h, 1 ready for 0 needed
      1  large  8 h, 8 to go  continued
    Thu 2027-03-04  pit 8 of 8 h, 1 ready for 0 needed
      1  large  8 h  continued
    Fri 2027-03-05  pit 8 of 8 h, 1 ready for 0 needed
      2  large  8 h, 16 to go  4 days early  large due 2027-03-09 by months
    Sat 2027-03-06  pit closed, 1 ready for 0 needed
      2  large  0 h, 16 to go  continued
    Sun 2027-03-07  pit closed, 1 ready for 0 needed
      2  large  0 h, 16 to go  continued
    Mon 2027-03-08  pit 8 of 8 h, 1 ready for 0 needed
      2  large  8 h, 8 to go  continued
    Tue 2027-03-09  pit 8 of 8 h, 1 ready for 0 needed, on charter: 1
      2  large  8 h  continued
    Wed 2027-03-10  pit 0 of 8 h, 2 ready for 0 needed, on charter: 2

    DUE DATES
      bus  miles a day  small                 medium                large
      1             10  2027-04-20 by months  2027-08-20 by months  2027-03-07 by months
      2             10  2027-04-20 by months  2027-08-20 by months  2027-03-09 by months

    """
}

test "a promised bus takes the only spare place from buses that are due today" with scenarios {
  setup = plain_garage(needed: 2)
  services = "1,2027-01-02,large,0\n2,2027-01-01,large,0\n3,2027-01-01,large,0"
  readings = "1,2027-03-01,0\n2,2027-03-01,0\n3,2027-03-01,0"
  charters = "1,2027-03-03"
  inputs = Inputs { setup, services, readings, charters, days: 3 }
  expect inputs.plan() == """
    PIT PLAN, Mon 2027-03-01 to Wed 2027-03-03
      3 buses, 3 inspections, 1 short morning

    BUSES TO PARK
      none

    DAILY LIST
    Mon 2027-03-01  pit 2 of 8 h, 2 ready for 2 needed
      1  small  2 h  1 day early  small due 2027-03-02 by months
    Tue 2027-03-02  pit 4 of 8 h, 1 ready for 2 needed, SHORT BY 1
      2  small  2 h  OVERDUE  small due 2027-03-01 by months
      3  small  2 h  OVERDUE  small due 2027-03-01 by months
    Wed 2027-03-03  pit 0 of 8 h, 3 ready for 2 needed, on charter: 1

    DUE DATES
      bus  miles a day  small                 medium                large
      1             10  2027-03-02 by months  2027-07-02 by months  2028-01-02 by months
      2             10  2027-03-01 by months  2027-07-01 by months  2028-01-01 by months
      3             10  2027-03-01 by months  2027-07-01 by months  2028-01-01 by months

    """
}

test "a due bus is parked beside an empty pit, to leave a promised one its days" with scenarios {
  setup = plain_garage(large_hours: 24, large_days: 3)
  services = """
    1,2026-03-07,large,0
    1,2027-02-20,medium,0
    2,2026-03-01,large,0
    2,2027-02-20,medium,0
    """
  readings = "1,2027-03-01,0\n2,2027-03-01,0"
  charters = "1,2027-03-02\n1,2027-03-08"
  inputs = Inputs { setup, services, readings, charters, days: 8 }
  expect inputs.plan() == """
    PIT PLAN, Mon 2027-03-01 to Mon 2027-03-08
      2 buses, 2 inspections, 0 short mornings

    BUSES TO PARK
      2  from Tue 2027-03-02  until its inspection on Mon 2027-03-08  large due 2027-03-01 by months

    DAILY LIST
    Mon 2027-03-01  pit 0 of 8 h, 2 ready for 0 needed
    Tue 2027-03-02  pit 0 of 8 h, 1 ready for 0 needed, on charter: 1
      2  PARK    OVERDUE  large due 2027-03-01 by months
    Wed 2027-03-03  pit 8 of 8 h, 0 ready for 0 needed
      1  large  8 h, 16 to go  4 days early  large due 2027-03-07 by months
      2  PARK                  OVERDUE       large due 2027-03-01 by months
    Thu 2027-03-04  pit 8 of 8 h, 0 ready for 0 needed
      1  large  8 h, 8 to go  continued
      2  PARK                 OVERDUE    large due 2027-03-01 by months
    Fri 2027-03-05  pit 8 of 8 h, 0 ready for 0 needed
      1  large  8 h  continued
      2  PARK        OVERDUE    large due 2027-03-01 by months
    Sat 2027-03-06  pit closed, 1 ready for 0 needed
      2  PARK    OVERDUE  large due 2027-03-01 by months
    Sun 2027-03-07  pit closed, 1 ready for 0 needed
      2  PARK    OVERDUE  large due 2027-03-01 by months
    Mon 2027-03-08  pit 8 of 8 h, 1 ready for 0 needed, on charter: 1
      2  large  8 h, 16 to go  OVERDUE  large due 2027-03-01 by months

    DUE DATES
      bus  miles a day  small                 medium                large
      1             10  2027-04-20 by months  2027-08-20 by months  2027-03-07 by months
      2             10  2027-04-20 by months  2027-08-20 by months  2027-03-01 by months

    """
}

test "an overdue small waits, so that two spread jobs end before a charter" with scenarios {
  setup = plain_garage(large_hours: 16, large_days: 3)
  services = """
    1,2026-03-04,large,0
    1,2027-02-20,medium,0
    2,2026-02-24,large,0
    2,2027-02-20,medium,0
    3,2026-12-28,large,0
    """
  readings = "1,2027-03-01,0\n2,2027-03-01,0\n3,2027-03-01,0"
  charters = "1,2027-03-02\n1,2027-03-05"
  inputs = Inputs { setup, services, readings, charters, days: 5 }
  expect inputs.plan() == """
    PIT PLAN, Mon 2027-03-01 to Fri 2027-03-05
      3 buses, 3 inspections, 0 short mornings

    BUSES TO PARK
      3  from Mon 2027-03-01  until its inspection on Fri 2027-03-05  small due 2027-02-28 by months

    DAILY LIST
    Mon 2027-03-01  pit 8 of 8 h, 1 ready for 0 needed
      2  large  8 h, 8 to go  OVERDUE  large due 2027-02-24 by months
      3  PARK                 OVERDUE  small due 2027-02-28 by months
    Tue 2027-03-02  pit 8 of 8 h, 1 ready for 0 needed, on charter: 1
      2  large  8 h  continued
      3  PARK        OVERDUE    small due 2027-02-28 by months
    Wed 2027-03-03  pit 8 of 8 h, 1 ready for 0 needed
      1  large  8 h, 8 to go  1 day early  large due 2027-03-04 by months
      3  PARK                 OVERDUE      small due 2027-02-28 by months
    Thu 2027-03-04  pit 8 of 8 h, 1 ready for 0 needed
      1  large  8 h  continued
      3  PARK        OVERDUE    small due 2027-02-28 by months
    Fri 2027-03-05  pit 2 of 8 h, 2 ready for 0 needed, on charter: 1
      3  small  2 h  OVERDUE  small due 2027-02-28 by months

    DUE DATES
      bus  miles a day  small                 medium                large
      1             10  2027-04-20 by months  2027-08-20 by months  2027-03-04 by months
      2             10  2027-04-20 by months  2027-08-20 by months  2027-02-24 by months
      3             10  2027-02-28 by months  2027-06-28 by months  2027-12-28 by months

    """
}

test "of two charters on one date, the one that needs a fold is kept" with scenarios {
  var setup = plain_garage()
  setup.week.tue.pit_hours = 0
  services = "1,2026-03-02,large,0\n1,2027-01-01,medium,0\n2,2026-12-28,large,0"
  readings = "1,2027-03-01,0\n2,2027-03-01,0"
  charters = "1,2027-03-03\n2,2027-03-03"
  inputs = Inputs { setup, services, readings, charters, days: 3 }
  expect inputs.plan() == """
    PIT PLAN, Mon 2027-03-01 to Wed 2027-03-03
      2 buses, 2 inspections, 0 short mornings

    BUSES TO PARK
      2  from Mon 2027-03-01  until its inspection on Wed 2027-03-03  small due 2027-02-28 by months

    CHARTERS TO COVER
      2  Wed 2027-03-03

    DAILY LIST
    Mon 2027-03-01  pit 8 of 8 h, 0 ready for 0 needed
      1  large  8 h  on the day  small due 2027-03-01 by months, with large due 2027-03-02 by months
      2  PARK        OVERDUE     small due 2027-02-28 by months
    Tue 2027-03-02  pit closed, 1 ready for 0 needed
      2  PARK    OVERDUE  small due 2027-02-28 by months
    Wed 2027-03-03  pit 2 of 8 h, 1 ready for 0 needed, on charter: 1
      2  small  2 h  OVERDUE  small due 2027-02-28 by months

    DUE DATES
      bus  miles a day  small                 medium                large
      1             10  2027-03-01 by months  2027-07-01 by months  2027-03-02 by months
      2             10  2027-02-28 by months  2027-06-28 by months  2027-12-28 by months

    """
}
