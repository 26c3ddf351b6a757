// Month steps and days of the week, from Python's calendar module. almanac.py answers the port.
import time { Date, DayNumber }

pub type CalendarDate = Date where it.year >= 1, "can't be before the year 1"
pub type Weekday = mon | tue | wed | thu | fri | sat | sun

pub port Almanac {
  // The same day of the month, `months` later, or that month's last day if it has no such day.
  // It's none if that's after the year 9999.
  add_months(day: CalendarDate, months: u32) readonly -> Date?

  weekday(day: CalendarDate) readonly -> Weekday
}

pub data EndOfCalendar {}

EndOfCalendar is Shown {
  fn text(self) -> LogLine { "the plan needs dates after the year 9999" }
}

pub fn months_after(day: CalendarDate, months: u32) -> DayNumber {
  later = Almanac.add_months(day, months) else fail EndOfCalendar {}
  later.day_number()
}
