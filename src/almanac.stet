// Month steps and days of the week, from Python's calendar module. almanac.py answers the port.
import time { Date, DayNumber }

pub type CalendarDate = Date where it.year >= 1, "can't be before the year 1"
pub type Weekday = mon | tue | wed | thu | fri | sat | sun

// Nothing can be proved of Python, so each of its answers is checked before a plan relies on it.
pub port Almanac {
  // The same day of the month, `months` later, or that month's last day if it has no such day.
  // It's none if that's after the year 9999.
  add_months(day: CalendarDate, months: u32) readonly -> Date?
    guarded claim result == day.plus_months(months)

  weekday(day: CalendarDate) readonly -> Weekday
    guarded claim Int(result) + 1 == day.weekday()
}

pub data EndOfCalendar {}

EndOfCalendar is Shown {
  fn text(self) -> LogLine { "the plan needs dates after the year 9999" }
}

// The number of the day that's `months` later. All that's after the year 9999 counts as one day.
pub spec fn month_step(from: Date, months: u32) -> Int {
  if from.plus_months(months) is some(later) { time.epoch_day(later) } else { 2_932_897 }
}

pub fn months_after(day: CalendarDate, months: u32) -> DayNumber {
  claim fails == (day.year * 12 + day.month + months > 9999 * 12 + 12)
  claim if succeeds { result == month_step(day, months) }

  later = Almanac.add_months(day, months) else fail EndOfCalendar {}
  later.day_number()
}

pub proof fn month_steps_keep_order(earlier: Date, later: Date, months: u32) {
  require time.epoch_day(earlier) <= time.epoch_day(later)
  claim month_step(earlier, months) <= month_step(later, months)
}
