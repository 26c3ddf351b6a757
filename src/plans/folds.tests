// Larger inspections that join a visit.
import ../garage { Hours }
import ../helpers { bus_due, days_of, example_garage, whole }
import ../levels { Level }
import ../planner
import ./charts { Due, PitHours, Soon, planned }

test "a larger inspection that's due within 14 days is folded in" {
  expect planned([bus_due(1, medium: 15)], days_of([8; 3])) == ".M."
  expect planned([bus_due(1, medium: 16)], days_of([8; 3])) == ".S."
  expect planned([bus_due(1, medium: 300, large: 15)], days_of([8; 3])) == ".L."
}

test "an overdue bus folds from the day that it goes in" {
  expect planned([bus_due(-30, medium: 14)], days_of([8; 2])) == "M."
}

test "a fold that doesn't fit is left for later" {
  expect planned([bus_due(0, large: 3)], days_of([6, 6, 8, 8])) == "S..L"
}

test "a medium is still folded in when a large that's due after it doesn't fit" {
  expect planned([bus_due(0, medium: 1, large: 10)], days_of([6, 0, 0, 8])) == "M..."
  expect planned([bus_due(1, medium: 2, large: 10)], days_of([6, 4, 0, 0])) == "M..."

  // Here the large's own visit does the medium too.
  expect planned([bus_due(0, medium: 3, large: 3)], days_of([6, 6, 8, 8])) == "S..L"
  expect planned([bus_due(0, medium: 2, large: 10)], days_of([6, 0, 8, 0])) == "S.L."
}

test "a fold doesn't take the hours that another bus needs" {
  expect planned([bus_due(0, large: 2), bus_due(0)], days_of([8; 3])) == "S.L S.."
}

test "a fold that's quicker than the job leaves its hours for another bus" {
  var setup = example_garage()
  setup.inspections.small.hours = 5
  buses = [bus_due(-2, medium: 5), bus_due(50, medium: -1, large: 5)]
  expect planned(buses, days_of([9]), setup) == "M M"
}

test "a lone bus gets the largest fold that fits a day in time, on the last such day" (
  small: Due,
  medium: Soon,
  large: Soon,
  hours: [PitHours; 15],
) {
  due = min(small, min(medium, large))
  var large_can_follow = false
  for day in max(due + 1, medium - 7)..min(medium + 1, hours.size) {
    if large <= due + 14 and hours[day] == 8 { large_can_follow = true }
  }

  choices = [
    (Level.large, 8, large <= due + 14),
    (Level.medium, 5, medium <= due + 14 and medium < large and not large_can_follow),
    (Level.small, 2, small < min(medium, large)),
  ]

  calendar = days_of(hours.map(each => Hours.units(100 * each)))
  boards = planner.plan(example_garage(), [bus_due(small, medium, large)], calendar, due + 1)
  visit = boards.find_where(board => board.duties[0] is :pit(_))
  for (level, whole_hours, is_wanted) in choices {
    for day in reverse max(due - 7, 0)..due + 1 {
      if is_wanted and hours[day] >= whole_hours {
        expect visit == day and boards[day].duties[0] == whole(level)
        return
      }
    }
  }

  expect visit is none
}
