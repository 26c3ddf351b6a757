// When a bus goes in, what that resets, and which overdue bus goes first.
import ../fleet { Bus }
import ../helpers { bus_due, days_of, example_garage }
import ../planner
import ./charts { planned }

test "a bus goes in on its due date" {
  expect planned([bus_due(2), bus_due(50, medium: 3)], days_of([8; 5])) == "..S.. ...M."
}

test "an inspection resets the smaller ones, and never the larger" {
  buses = [bus_due(0, 40, 50), bus_due(30, 0, 50), bus_due(30, 40, 0)]
  limits =
    planner.plan(example_garage(), buses, days_of([24, 24]), 2)[1].buses.map(bus => bus.limits)
  expect limits.map(each => (each.small.last_day, each.medium.last_day, each.large.last_day))
    == [(60, 40, 50), (60, 180, 50), (60, 180, 360)]
}

test "a fast bus comes back when its miles run out" {
  fast = Bus { ..bus_due(0), daily_miles: 2000 }
  expect planned([fast], days_of([8; 8])) == "S..S..S."
}

test "overdue buses are parked until there's room, and the longest overdue goes first" {
  expect planned([bus_due(-1), bus_due(-5), bus_due(-3)], days_of([0, 2, 2, 2])) == "pppS pS.. ppS."
}

test "of two buses that are equally overdue, the shorter job goes first" {
  expect planned([bus_due(50, large: -1), bus_due(-1)], days_of([8, 8])) == "pL S."
}

test "a fold doesn't make an overdue bus's job count as the longer" {
  buses = [bus_due(50, medium: -1), bus_due(-1, large: 5), bus_due(-1, large: 5)]
  expect planned(buses, days_of([4.5, 4.5])) == "pM S. S."
}

test "overdue buses keep their order as they wait, so that others can plan around them" {
  buses = [bus_due(50, large: -1), bus_due(50, -1, 15), bus_due(1)]
  expect planned(buses, days_of([2, 8, 0])) == "ppp pM. .S."
}

test "an overdue bus gets all that it's overdue for, or waits" {
  expect planned([bus_due(-9, large: -1)], days_of([6, 6, 8, 8])) == "ppL."
}

test "with no spare, a bus runs to its limit and goes in the next day" {
  expect planned([bus_due(1)], days_of([8; 4], buses_needed: 1)) == "..S."
}
