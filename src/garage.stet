// The garage's file: its intervals, its pit hours and the buses that each morning needs.
import json { Json }
import time { Date, DayNumber }
import ./almanac { Almanac, CalendarDate, EndOfCalendar, Weekday }
import ./levels { Level, PerLevel }

pub type Hours = Decimal(2)
pub type Positive = u32 where it >= 1

// `hours` is for the whole job, with the smaller inspections that it includes.
pub data Inspection { months: Positive, miles: Positive, hours: Hours }
  where hours > 0, "hours must be more than 0"

// A working day is one with some pit hours.
pub data Shift { pit_hours: Hours, buses_needed: u32 }
  where pit_hours >= 0, "pit_hours can't be negative"

// No day has a default, since a forgotten one would look like a morning that needs no buses.
pub data Week { mon: Shift, tue: Shift, wed: Shift, thu: Shift, fri: Shift, sat: Shift, sun: Shift }

pub data Garage {
  inspections: PerLevel<Inspection>,
  week: Week,
  special_days: Map<Date, Shift> = Map(),
  min_daily_miles: Positive,
  fold_days: u32 = 14,  // A larger inspection that falls due this soon after a job joins it.
  pull_days: u32 = 7,   // A job may be done this long before it's due.
}

Garage is Json

pub fn parse(source: [u8]) -> Garage { json.decode_strict<Garage>(source) }

fn Week.on(self, weekday: Weekday) -> Shift {
  match weekday {
    :mon => @mon
    :tue => @tue
    :wed => @wed
    :thu => @thu
    :fri => @fri
    :sat => @sat
    :sun => @sun
  }
}

pub fn Garage.shift_on(self, date: CalendarDate) -> Shift {
  if @special_days.get(date) is some(special) { special } else { @week.on(Almanac.weekday(date)) }
}

pub fn Garage.hours_for(self, level: Level) -> Hours { @inspections.at(level).hours }

// A date, with all that the planner needs to know of it. `by_months` is when each inspection is
// next due by months, if it's done on this day.
pub data Day { number: DayNumber, shift: Shift, by_months: PerLevel<DayNumber> }

pub fn Garage.calendar(self, start: CalendarDate, days: Int) -> List<Day> {
  require days >= 1

  last = start.plus_days(days - 1) else fail EndOfCalendar {}
  start.through(last).map(date => Day {
    number: date.day_number(),
    shift: @shift_on(date),
    by_months: levels.each_level(
      level => almanac.months_after(date, @inspections.at(level).months)
    ),
  })
}
