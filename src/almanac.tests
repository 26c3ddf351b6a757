import sim
import tasks
import ./helpers { date, day }

test "a month step keeps the day of the month" {
  expect months_after(date("2027-01-07"), 1) == day("2027-02-07")
  expect months_after(date("2027-11-15"), 3) == day("2028-02-15")
}

test "a month step into a shorter month ends on its last day" {
  expect months_after(date("2027-01-31"), 1) == day("2027-02-28")
  expect months_after(date("2028-01-31"), 1) == day("2028-02-29")
  expect months_after(date("2028-02-29"), 12) == day("2029-02-28")
}

test "the calendar ends with the year 9999" {
  expect months_after(date("9999-11-30"), 1) == day("9999-12-30")
  expect months_after(date("9999-12-01"), 1) fails EndOfCalendar {}
  expect months_after(date("2027-01-07"), u32.max_value()) fails EndOfCalendar {}
}

test "Python's calendar agrees with Stet's" (from: CalendarDate, months: u16) {
  expect Almanac.add_months(from, months) == from.plus_months(months)
  expect Int(Almanac.weekday(from)) + 1 == from.weekday()
}

test "a wrong month step from Python stops the plan" {
  sim.allow_panics(1)
  Almanac.add_months.answer_next(each(some(date("2027-03-01")), none))
  expect tasks.isolated(() => months_after(date("2027-01-31"), 1)) fails tasks.StopReport { .. }
}

test "a wrong weekday from Python stops the plan" {
  sim.allow_panics(1)
  Almanac.weekday.answer_next(:fri)
  expect tasks.isolated(() => Almanac.weekday(date("2027-01-07"))) fails tasks.StopReport { .. }
}
