import ./garage { Shift }
import ./helpers { bus_due, days_of, example_garage, with_charters, with_started_job }
import ./planner

// Day 10 is Sunday 1970-01-11.
fn board_of(take buses: List<Bus>, pit_hours: Hours, buses_needed: u32) -> Board {
  Board.new(10, Shift { pit_hours, buses_needed }, example_garage().inspections, buses)
}

test "a day lists its jobs, and then its parked buses" {
  var board = board_of([bus_due(9), bus_due(11, medium: 20), bus_due(10)], 7.25, 0)
  expect board.book(1, :medium) and board.book(2, :small)
  expect day_list(board) == """
    Sun 1970-01-11  pit 6.5 of 7.25 h, 0 ready for 0 needed
      bus  medium  4.5 h  1 day early  small due 1970-01-12 by months, with medium due 1970-01-21 by months
      bus  small   2 h    on the day   small due 1970-01-11 by months
      bus  PARK           OVERDUE      small due 1970-01-10 by months

    """
}

test "a job that isn't done by the evening says what's left" {
  var board = board_of([bus_due(50, large: 10)], 6, 0)
  expect board.begin(0, :large, 5.75)
  expect day_list(board) == """
    Sun 1970-01-11  pit 5.75 of 6 h, 0 ready for 0 needed
      bus  large  5.75 h, 2.25 to go  on the day  large due 1970-01-11 by months

    """
}

test "a parked bus's reason has what's overdue, and not what's only due today" {
  expect overdue_reason(bus_due(8, medium: 9, large: 10), 10)
    == "small due 1970-01-09 by months, with medium due 1970-01-10 by months"
}

test "a morning without enough buses is marked" {
  expect day_list(board_of([bus_due(20)], 0, 3))
    == "Sun 1970-01-11  pit closed, 1 ready for 3 needed, SHORT BY 2\n"
  expect day_list(board_of([bus_due(20)], 0, 30)).ends_with("SHORT BY 29\n")
}

test "a heading names only the buses that can go out on their charters" {
  buses = [bus_due(9), with_started_job(bus_due(20), :small, 1), Bus { ..bus_due(10), name: "7" }]
  expect day_heading(board_of(buses.map(bus => with_charters(bus, [10])), 0, 2))
    == "Sun 1970-01-11  pit closed, 1 ready for 2 needed, SHORT BY 1, on charter: 7\n"
}

fn planned(buses: [Bus], pit_hours: [Hours]) -> List<Board> {
  planner.plan(example_garage(), buses, days_of(pit_hours, buses_needed: 1), pit_hours.size)
}

test "each stretch of parking is listed, with how it ends" {
  fast = Bus { ..bus_due(-1), name: "7", daily_miles: 6000 }
  boards = planned([fast], [0, 0, 2, 0, 0, 0])
  expect buses_to_park(boards) == """
    BUSES TO PARK
      7  from Thu 1970-01-01  until its inspection on Sat 1970-01-03  small due 1969-12-31 by months
      7  from Mon 1970-01-05  with no room for it in this plan        small due 1970-01-04 by miles

    """
  expect summary(boards)
    == "PIT PLAN, Thu 1970-01-01 to Tue 1970-01-06\n  1 bus, 1 inspection, 5 short mornings\n"
}

test "a plan that parks no bus says so" {
  expect buses_to_park(planned([bus_due(5)], [8, 8])) == "BUSES TO PARK\n  none\n"
}
