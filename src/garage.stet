// The garage's file: its intervals, its pit hours and the buses that each morning needs.
import json { Json }
import time { Date, DayNumber }
import ./almanac { Almanac, CalendarDate, EndOfCalendar, Weekday }
import ./levels { Level, PerLevel }

pub type Hours = Decimal(2)
pub type Positive = u32 where it >= 1
pub type MaxDays = Int where 1 <= it <= 31

// `hours` is for the whole job, with the smaller inspections that it includes. `max_days` is the
// most calendar days that it may last, counting closed ones.
pub data Inspection { months: Positive, miles: Positive, hours: Hours, max_days: MaxDays = 1 }
  where hours > 0, "hours must be more than 0"

// A working day is one with some pit hours.
pub data Shift { pit_hours: Hours, buses_needed: u32 }
  where pit_hours >= 0, "pit_hours can't be negative"

// No day has a default, since a forgotten one would look like a morning that needs no buses.
pub data Week { mon: Shift, tue: Shift, wed: Shift, thu: Shift, fri: Shift, sat: Shift, sun: Shift }

pub data Garage {
  inspections: PerLevel<Inspection>,
  week: Week,
  special_days: Map<Date, Shift> = Map(),
  min_daily_miles: Positive,
  fold_days: u32 = 14,  // A larger inspection that falls due this soon after a job joins it.
  pull_days: u32 = 7,   // A job may be done this long before it's due.
}

Garage is Json

pub fn parse(source: [u8]) -> Garage { json.decode_strict<Garage>(source) }

fn Week.on(self, weekday: Weekday) -> Shift {
  match weekday {
    :mon => @mon
    :tue => @tue
    :wed => @wed
    :thu => @thu
    :fri => @fri
    :sat => @sat
    :sun => @sun
  }
}

// A date's own shift if it has one, and otherwise its weekday's.
pub spec fn shift_for(garage: Garage, date: Date) -> Shift {
  week = garage.week
  from_monday = [week.mon, week.tue, week.wed, week.thu, week.fri, week.sat, week.sun]
  garage.special_days.get(date) else from_monday[time.weekday_of(date) - 1]
}

pub fn Garage.shift_on(self, date: CalendarDate) -> Shift {
  claim result == shift_for(self, date)

  if @special_days.get(date) is some(special) { special } else { @week.on(Almanac.weekday(date)) }
}

pub fn Garage.hours_for(self, level: Level) -> Hours { @inspections.at(level).hours }

// The most days that any job may run on after its first.
pub fn Garage.most_extra_days(self) -> Int {
  max(@inspections.small.max_days, max(@inspections.medium.max_days, @inspections.large.max_days))
    - 1
}

// A date, with all that the planner needs to know of it. `by_months` is when each inspection is
// next due by months, if it's done on this day.
pub data Day { number: DayNumber, shift: Shift, by_months: PerLevel<DayNumber> }

// Whether the day has its own date's pit hours, needs and month steps.
pub spec fn is_true_to_date(garage: Garage, day: Day) -> Bool {
  date = time.date_of_epoch_day(day.number)
  day.shift == shift_for(garage, date)
    and day.by_months.small == almanac.month_step(date, garage.inspections.small.months)
    and day.by_months.medium == almanac.month_step(date, garage.inspections.medium.months)
    and day.by_months.large == almanac.month_step(date, garage.inspections.large.months)
}

// Whether these are the garage's days from `start`, with none skipped or repeated.
pub spec fn is_calendar(garage: Garage, start: Date, days: [Day]) -> Bool {
  every k, day in days {
    day.number == time.epoch_day(start) + k and is_true_to_date(garage, day)
  }
}

fn Garage.day_of(self, date: CalendarDate) -> Day {
  claim if succeeds {
    result.number == time.epoch_day(date) and is_true_to_date(self, result)
  }

  Day {
    number: date.day_number(),
    shift: @shift_on(date),
    by_months: levels.each_level(
      level => almanac.months_after(date, @inspections.at(level).months)
    ),
  }
}

pub fn Garage.calendar(self, start: CalendarDate, days: Int) -> List<Day> {
  require days >= 1
  claim if succeeds { result.size == days and is_calendar(self, start, result) }

  last = start.plus_days(days - 1) else fail EndOfCalendar {}
  start.through(last).map(date => @day_of(date))
}

// Whether both the dates and their month steps run forward: the days are consecutive, and a later
// inspection never falls due sooner by months.
pub spec fn runs_forward(calendar: [Day]) -> Bool {
  every k, day in calendar {
    day.number == calendar[0].number + k
      and if k > 0 {
        every level: Level {
          calendar[k - 1].by_months.at(level) <= day.by_months.at(level)
        }
      }
  }
}

pub proof fn calendar_runs_forward(garage: Garage, start: Date, days: [Day]) {
  require is_calendar(garage, start, days)
  claim runs_forward(days)
}
