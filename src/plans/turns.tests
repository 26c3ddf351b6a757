// When a bus goes in, what that resets, and which overdue bus goes first.
import server/scenarios
import ../fleet { Bus }
import ../helpers { bus_due, days_of, example_garage }
import ../planner
import ./charts { planned }
import ./garages { plain_garage }
import ./runs { Inputs }

test "a bus goes in on its due date" {
  expect planned([bus_due(2), bus_due(50, medium: 3)], days_of([8; 5])) == "..S.. ...M."
}

test "an inspection resets the smaller ones, and never the larger" {
  buses = [bus_due(0, 40, 50), bus_due(30, 0, 50), bus_due(30, 40, 0)]
  limits =
    planner.plan(example_garage(), buses, days_of([24, 24]), 2)[1].buses.map(bus => bus.limits)
  expect limits.map(each => (each.small.last_day, each.medium.last_day, each.large.last_day))
    == [(60, 40, 50), (60, 180, 50), (60, 180, 360)]
}

test "a fast bus comes back when its miles run out" {
  fast = Bus { ..bus_due(0), daily_miles: 2000 }
  expect planned([fast], days_of([8; 8])) == "S..S..S."
}

test "overdue buses are parked until there's room, and the longest overdue goes first" {
  expect planned([bus_due(-1), bus_due(-5), bus_due(-3)], days_of([0, 2, 2, 2])) == "pppS pS.. ppS."
}

test "of two buses that are equally overdue, the shorter job goes first" {
  expect planned([bus_due(50, large: -1), bus_due(-1)], days_of([8, 8])) == "pL S."
}

test "a fold doesn't make an overdue bus's job count as the longer" {
  buses = [bus_due(50, medium: -1), bus_due(-1, large: 5), bus_due(-1, large: 5)]
  expect planned(buses, days_of([4.5, 4.5])) == "pM S. S."
}

test "overdue buses keep their order as they wait, so that others can plan around them" {
  buses = [bus_due(50, large: -1), bus_due(50, -1, 15), bus_due(1)]
  expect planned(buses, days_of([2, 8, 0])) == "ppp pM. .S."
}

test "an overdue bus gets all that it's overdue for, or waits" {
  expect planned([bus_due(-9, large: -1)], days_of([6, 6, 8, 8])) == "ppL."
}

test "with no spare, a bus runs to its limit and goes in the next day" {
  expect planned([bus_due(1)], days_of([8; 4], buses_needed: 1)) == "..S."
}

test "a bus stays parked if no day has the hours for its job" with scenarios {
  setup = plain_garage(large_hours: 16)
  services = "1,2027-02-20,medium,0\n2,2027-01-02,large,0"
  readings = "1,2027-03-01,0\n2,2027-03-01,0\n3,2027-03-01,0"
  inputs = Inputs { setup, services, readings, days: 3 }
  expect inputs.plan() == """
    PIT PLAN, Mon 2027-03-01 to Wed 2027-03-03
      3 buses, 1 inspection, 0 short mornings

    BUSES TO PARK
      1  from Mon 2027-03-01  with no room for it in this plan  no large on record
      3  from Mon 2027-03-01  with no room for it in this plan  no large on record

    DAILY LIST
    Mon 2027-03-01  pit 0 of 8 h, 1 ready for 0 needed
      1  PARK    OVERDUE  no large on record
      3  PARK    OVERDUE  no large on record
    Tue 2027-03-02  pit 2 of 8 h, 0 ready for 0 needed
      2  small  2 h  on the day  small due 2027-03-02 by months
      1  PARK        OVERDUE     no large on record
      3  PARK        OVERDUE     no large on record
    Wed 2027-03-03  pit 0 of 8 h, 1 ready for 0 needed
      1  PARK    OVERDUE  no large on record
      3  PARK    OVERDUE  no large on record

    DUE DATES
      bus  miles a day  small                 medium                large
      1             10  2027-04-20 by months  2027-08-20 by months  none on record
      2             10  2027-03-02 by months  2027-07-02 by months  2028-01-02 by months
      3             10  none on record        none on record        none on record

    """
}

test "the morning wins until a bus is overdue, and is then marked as short" with scenarios {
  setup = plain_garage(needed: 2)
  services = "1,2027-01-02,large,0\n2,2027-02-01,large,0"
  readings = "1,2027-03-01,0\n2,2027-03-01,0"
  inputs = Inputs { setup, services, readings, days: 4 }
  expect inputs.plan() == """
    PIT PLAN, Mon 2027-03-01 to Thu 2027-03-04
      2 buses, 1 inspection, 1 short morning

    BUSES TO PARK
      none

    DAILY LIST
    Mon 2027-03-01  pit 0 of 8 h, 2 ready for 2 needed
    Tue 2027-03-02  pit 0 of 8 h, 2 ready for 2 needed
    Wed 2027-03-03  pit 2 of 8 h, 1 ready for 2 needed, SHORT BY 1
      1  small  2 h  OVERDUE  small due 2027-03-02 by months
    Thu 2027-03-04  pit 0 of 8 h, 2 ready for 2 needed

    DUE DATES
      bus  miles a day  small                 medium                large
      1             10  2027-03-02 by months  2027-07-02 by months  2028-01-02 by months
      2             10  2027-04-01 by months  2027-08-01 by months  2028-02-01 by months

    """
}
