import time { Date, DayNumber }
import ./board { Duty, Work }
import ./charters { Charters }
import ./fleet { Bus, Limit, UnderWay }
import ./garage { Day, Garage, Hours, Shift }
import ./levels { Level, PerLevel }

pub fn date(text: Str) -> Date { Date.read(text) else panic("a test's date is malformed") }
pub fn day(text: Str) -> DayNumber { date(text).day_number() }

pub const example_json: [u8] = embed "../example/garage.json"

pub fn example_garage() -> Garage { garage.parse(example_json) }

// One of the example's inspections, done in a day.
pub fn whole(level: Level) -> Duty {
  :pit(Work { level, hours: example_garage().hours_for(level), left: 0 })
}

// A slow bus whose inspections are due on these day numbers.
pub fn bus_due(small: DayNumber, medium: DayNumber = 500, large: DayNumber = 600) -> Bus {
  limits = PerLevel {
    small: Limit { last_day: small, cause: :months },
    medium: Limit { last_day: medium, cause: :months },
    large: Limit { last_day: large, cause: :months },
  }

  Bus { name: "bus", daily_miles: 60, limits }
}

// The bus, with a job from this row of the file of started jobs.
pub fn with_started_job(bus: Bus, level: Level, left: Hours, row: Size = 0) -> Bus {
  Bus { ..bus, under_way: UnderWay { level, left, origin: :listed(row) } }
}

pub fn with_charters(bus: Bus, days: [DayNumber]) -> Bus {
  Bus { ..bus, charters: Charters { days: Frozen.of(copy days) } }
}

// Days that are numbered from 0, with these pit hours, in months of 30 days.
pub fn days_of(pit_hours: [Hours], buses_needed: u32 = 0) -> List<Day> {
  List.filled_by(pit_hours.size, number => Day {
    number,
    shift: Shift { pit_hours: pit_hours[number], buses_needed },
    by_months: PerLevel { small: number + 60, medium: number + 180, large: number + 360 },
  })
}
