// Larger inspections that join a visit.
import server/scenarios
import ../garage { Garage, Hours }
import ../helpers { bus_due, days_of, example_garage, whole }
import ../levels { Level }
import ../planner
import ./charts { Due, PitHours, Soon, planned }
import ./garages { plain_garage }
import ./runs { Inputs }

test "a larger inspection that's due within 14 days is folded in" {
  expect planned([bus_due(1, medium: 15)], days_of([8; 3])) == ".M."
  expect planned([bus_due(1, medium: 16)], days_of([8; 3])) == ".S."
  expect planned([bus_due(1, medium: 300, large: 15)], days_of([8; 3])) == ".L."
}

test "an overdue bus folds from the day that it goes in" {
  expect planned([bus_due(-30, medium: 14)], days_of([8; 2])) == "M."
}

test "a fold that doesn't fit is left for later" {
  expect planned([bus_due(0, large: 3)], days_of([6, 6, 8, 8])) == "S..L"
}

test "a medium is still folded in when a large that's due after it doesn't fit" {
  expect planned([bus_due(0, medium: 1, large: 10)], days_of([6, 0, 0, 8])) == "M..."
  expect planned([bus_due(1, medium: 2, large: 10)], days_of([6, 4, 0, 0])) == "M..."

  // Here the large's own visit does the medium too.
  expect planned([bus_due(0, medium: 3, large: 3)], days_of([6, 6, 8, 8])) == "S..L"
  expect planned([bus_due(0, medium: 2, large: 10)], days_of([6, 0, 8, 0])) == "S.L."
}

test "a fold doesn't take the hours that another bus needs" {
  expect planned([bus_due(0, large: 2), bus_due(0)], days_of([8; 3])) == "S.L S.."
}

test "a fold that's quicker than the job leaves its hours for another bus" {
  var setup = example_garage()
  setup.inspections.small.hours = 5
  buses = [bus_due(-2, medium: 5), bus_due(50, medium: -1, large: 5)]
  expect planned(buses, days_of([9]), setup) == "M M"
}

test "a lone bus gets the largest fold that fits a day in time, on the last such day" (
  small: Due,
  medium: Soon,
  large: Soon,
  hours: [PitHours; 15],
) {
  due = min(small, min(medium, large))
  var large_can_follow = false
  for day in max(due + 1, medium - 7)..min(medium + 1, hours.size) {
    if large <= due + 14 and hours[day] == 8 { large_can_follow = true }
  }

  choices = [
    (Level.large, 8, large <= due + 14),
    (Level.medium, 5, medium <= due + 14 and medium < large and not large_can_follow),
    (Level.small, 2, small < min(medium, large)),
  ]

  calendar = days_of(hours.map(each => Hours.units(100 * each)))
  boards = planner.plan(example_garage(), [bus_due(small, medium, large)], calendar, due + 1)
  visit = boards.find_where(board => board.duties[0] is :pit(_))
  for (level, whole_hours, is_wanted) in choices {
    for day in reverse max(due - 7, 0)..due + 1 {
      if is_wanted and hours[day] >= whole_hours {
        expect visit == day and boards[day].duties[0] == whole(level)
        return
      }
    }
  }

  expect visit is none
}

test "a fold reaches just as far as fold_days, across a leap day" with scenarios {
  setup = Garage { ..plain_garage(), fold_days: 3 }
  services = """
    1,2027-03-03,large,0
    1,2027-12-31,medium,0
    2,2027-06-30,large,0
    2,2027-09-06,medium,0
    2,2028-01-02,small,0
    """
  readings = "1,2028-02-21,0\n2,2028-02-21,0"
  inputs = Inputs { setup, services, readings, start: "2028-02-21", days: 28 }
  expect inputs.plan() == """
    PIT PLAN, Mon 2028-02-21 to Sun 2028-03-19
      2 buses, 3 inspections, 0 short mornings

    BUSES TO PARK
      none

    DAILY LIST
    Mon 2028-02-21  pit 0 of 8 h, 2 ready for 0 needed
    Tue 2028-02-22  pit 0 of 8 h, 2 ready for 0 needed
    Wed 2028-02-23  pit 0 of 8 h, 2 ready for 0 needed
    Thu 2028-02-24  pit 0 of 8 h, 2 ready for 0 needed
    Fri 2028-02-25  pit 0 of 8 h, 2 ready for 0 needed
    Sat 2028-02-26  pit closed, 2 ready for 0 needed
    Sun 2028-02-27  pit closed, 2 ready for 0 needed
    Mon 2028-02-28  pit 0 of 8 h, 2 ready for 0 needed
    Tue 2028-02-29  pit 8 of 8 h, 1 ready for 0 needed
      1  large  8 h  on the day  small due 2028-02-29 by months, with large due 2028-03-03 by months
    Wed 2028-03-01  pit 0 of 8 h, 2 ready for 0 needed
    Thu 2028-03-02  pit 2 of 8 h, 1 ready for 0 needed
      2  small  2 h  on the day  small due 2028-03-02 by months
    Fri 2028-03-03  pit 0 of 8 h, 2 ready for 0 needed
    Sat 2028-03-04  pit closed, 2 ready for 0 needed
    Sun 2028-03-05  pit closed, 2 ready for 0 needed
    Mon 2028-03-06  pit 4 of 8 h, 1 ready for 0 needed
      2  medium  4 h  on the day  medium due 2028-03-06 by months
    Tue 2028-03-07  pit 0 of 8 h, 2 ready for 0 needed
    Wed 2028-03-08  pit 0 of 8 h, 2 ready for 0 needed
    Thu 2028-03-09  pit 0 of 8 h, 2 ready for 0 needed
    Fri 2028-03-10  pit 0 of 8 h, 2 ready for 0 needed
    Sat 2028-03-11  pit closed, 2 ready for 0 needed
    Sun 2028-03-12  pit closed, 2 ready for 0 needed
    Mon 2028-03-13  pit 0 of 8 h, 2 ready for 0 needed
    Tue 2028-03-14  pit 0 of 8 h, 2 ready for 0 needed
    Wed 2028-03-15  pit 0 of 8 h, 2 ready for 0 needed
    Thu 2028-03-16  pit 0 of 8 h, 2 ready for 0 needed
    Fri 2028-03-17  pit 0 of 8 h, 2 ready for 0 needed
    Sat 2028-03-18  pit closed, 2 ready for 0 needed
    Sun 2028-03-19  pit closed, 2 ready for 0 needed

    DUE DATES
      bus  miles a day  small                 medium                large
      1             10  2028-02-29 by months  2028-06-30 by months  2028-03-03 by months
      2             10  2028-03-02 by months  2028-03-06 by months  2028-06-30 by months

    """
}
