// The garages that the tests share.
import ../garage { Garage, Hours, Inspection, MaxDays, Positive, Shift, Week }
import ../helpers { example_garage }
import ../levels { PerLevel }

// A garage with the example's inspections, whose pit is closed at weekends. `weekdays` has the pit
// hours and the buses needed for Monday to Friday.
pub fn garage_of(
  weekdays: [(Hours, u32); 5],
  min_daily_miles: Positive,
  weekend_needs: u32 = 0,
) -> Garage {
  days = weekdays.map(((pit_hours, buses_needed)) => Shift { pit_hours, buses_needed })
  closed = Shift { pit_hours: 0, buses_needed: weekend_needs }
  week = Week {
    mon: days[0],
    tue: days[1],
    wed: days[2],
    thu: days[3],
    fri: days[4],
    sat: closed,
    sun: closed,
  }

  Garage { inspections: example_garage().inspections, week, min_daily_miles }
}

// Its pit is open all day from Monday to Friday, and every bus can be spared.
pub fn quiet_garage() -> Garage { garage_of([(8, 0); 5], min_daily_miles: 60) }

// Its large inspection takes two whole days, and its Fridays are short. It needs one bus at
// weekends, unless it never needs any.
pub fn short_friday_garage(large_days: MaxDays, needed: u32) -> Garage {
  var setup = garage_of([(8, needed); 5], min_daily_miles: 50, weekend_needs: min(needed, 1))
  setup.week.fri.pit_hours = 6
  setup.inspections.medium = Inspection { months: 6, miles: 30_000, hours: 8 }
  setup.inspections.large = Inspection {
    months: 12,
    miles: 60_000,
    hours: 16,
    max_days: large_days,
  }

  setup
}

// It's open on weekdays, and needs one bus every morning. Its inspections only fall due by months.
pub fn charter_garage(
  pit_hours: Hours = 8,
  large_hours: Hours = 8,
  large_days: MaxDays = 1,
) -> Garage {
  var setup = garage_of([(pit_hours, 1); 5], min_daily_miles: 100, weekend_needs: 1)
  setup.inspections = PerLevel {
    small: Inspection { months: 2, miles: 60_000, hours: 2 },
    medium: Inspection { months: 6, miles: 180_000, hours: 4 },
    large: Inspection { months: 12, miles: 360_000, hours: large_hours, max_days: large_days },
  }

  setup
}

// Its pit is open all day from Monday to Friday, and only those mornings need buses.
pub fn plain_garage(needed: u32 = 0, large_hours: Hours = 8, large_days: MaxDays = 1) -> Garage {
  var setup = garage_of([(8, needed); 5], min_daily_miles: 10)
  setup.inspections.medium.hours = 4
  setup.inspections.large.hours = large_hours
  setup.inspections.large.max_days = large_days
  setup
}

// The example, with a large that takes 16 hours over this many days at most.
pub fn long_garage(max_days: MaxDays, pull_days: u32 = 7) -> Garage {
  var setup = Garage { ..example_garage(), pull_days }
  setup.inspections.large.hours = 16
  setup.inspections.large.max_days = max_days
  setup
}
