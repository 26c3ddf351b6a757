// Helpers that show a plan as a short chart. Its days are numbered from 0.
import ../board { Board }
import ../fleet { Bus }
import ../garage { Day, Garage, MaxDays }
import ../helpers { example_garage }
import ../planner

// A word for each bus, with a letter for each day: S, M or L when a job begins, - while it goes on,
// p if parked, or a dot. The inspections take 2, 4.5 and 8 hours.
fn chart(boards: [Board]) -> Text {
  rows = List.filled_by(
    boards[0].buses.size,
    bus => boards
      .map(board => match board.duties[bus] {
        :service => "."
        :parked => "p"
        :continued(_) => "-"
        :pit(work) => work.level.name[..1].upper_ascii()
      })
      .join(""),
  )

  rows.join(" ")
}

// The chart for all of the calendar's days.
pub fn planned(buses: [Bus], calendar: [Day], setup: Garage = example_garage()) -> Text {
  chart(planner.plan(setup, buses, calendar, calendar.size))
}

// Its large takes 16 hours, over this many days at most.
pub fn long_garage(max_days: MaxDays, pull_days: u32 = 7) -> Garage {
  var setup = Garage { ..example_garage(), pull_days }
  setup.inspections.large.hours = 16
  setup.inspections.large.max_days = max_days
  setup
}
