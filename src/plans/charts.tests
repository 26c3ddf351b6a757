// Helpers that show a plan as a short chart. Its days are numbered from 0.
import random
import ../board { Board }
import ../fleet { Bus }
import ../garage { Day, Garage, Hours }
import ../helpers { days_of, example_garage }
import ../planner

// A word for each bus, with a letter for each day: S, M or L when a job begins, - while it goes on,
// p if parked, or a dot. The inspections take 2, 4.5 and 8 hours.
fn chart(boards: [Board]) -> Text {
  rows = List.filled_by(
    boards[0].buses.size,
    bus => boards
      .map(board => match board.duties[bus] {
        :service => "."
        :parked => "p"
        :continued(_) => "-"
        :pit(work) => work.level.name[..1].upper_ascii()
      })
      .join(""),
  )

  rows.join(" ")
}

// The chart for all of the calendar's days.
pub fn planned(buses: [Bus], calendar: [Day], setup: Garage = example_garage()) -> Text {
  chart(planner.plan(setup, buses, calendar, calendar.size))
}

// Up to 8 pit hours on each day, and 8 on most.
pub fn uneven_days(edit rng: random.Rng) -> List<Day> {
  days_of(List.filled_by(45, _ => Hours.units(200 * min(rng.below(8), 4))))
}

// The last day of the soonest job of these hours that has the pit to itself from `from` on. Its bus
// may only be in on a charter's day if it's overdue on the job's first.
pub fn soonest_end(bus: Bus, hours: Hours, max_days: Int, calendar: [Day], from: Int = 0) -> Int {
  for first in max(from, bus.due() - 7)..calendar.size {
    if calendar[first].shift.pit_hours == 0 { continue }
    var left = hours
    for day in calendar[first..].first_items(max_days) {
      if first <= bus.due() and bus.charters.has(day.number) { break }
      left -= day.shift.pit_hours
      if left <= 0 { return day.number }
    }
  }

  calendar.size
}

// Small numbers for tests to generate.
pub type Due = Int where 0 <= it <= 14
pub type Slots = Int where 0 <= it <= 3
pub type Soon = Int where 0 <= it <= 20
pub type PitHours = Int where 0 <= it <= 8
