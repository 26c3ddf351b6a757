// Makes the plan in two passes. The first books each day's visits, and the second leaves out those
// that turn out to be needless.
part proofs/planner

import ./almanac { CalendarDate }
import ./board { Board, Duty }
import ./booking
import ./first_pass { Tentative, are_duties_of, days_ahead }
import ./fleet { Bus }
import ./garage { Day, Garage, Positive, is_calendar, runs_forward }
import ./levels { Level }
import ./overnight { begins, follows, is_carried, is_for, is_run, is_unfinished }
import ./rules
import ./second_pass
import ./spread
import ./upcoming

// How far the calendar runs on past a plan. The last day's visits depend on the tentative ones up
// to `pull_days` later, and those have to be ready for a crowd after that.
pub fn margin(garage: Garage) -> Int { garage.pull_days + upcoming.lookahead(garage) }

pub fn calendar_for(garage: Garage, start: CalendarDate, days: Positive) -> List<Day> {
  claim if succeeds {
    is_calendar(garage, start, result) and result.size == days + margin(garage)
  }

  garage.calendar(start, Int(days) + margin(garage))
}

// Returns a board for each of the calendar's first `days`. rules.stet spells out what it claims.
pub fn plan(garage: Garage, buses: [Bus], calendar: [Day], days: Size) -> List<Board> {
  require days <= calendar.size
  proved require runs_forward(calendar)
  proved require every bus in buses { days == 0 or fleet.loses_no_days(bus, calendar[0], garage) }
  claim never panics
  claim result.size == days
  claim is_run(result, garage, buses, calendar)
  claim rules.due_dates_are_earned(result, garage, buses, calendar)
  claim rules.jobs_hold_their_buses(result, buses)
  claim rules.jobs_can_end_in_time(result, garage, calendar)
  claim rules.later_days_are_sound(result, garage, buses)
  claim rules.listed_buses_go_out_if_they_can(result, buses)
  claim rules.visits_are_worthwhile(result, garage)
  claim rules.no_visit_is_needless(result, buses)

  // Only needless visits are left out, and that parks no bus.
  claim first_pass.tentative_plan(garage, buses, calendar, days) returns _
  claim if first_pass.tentative_plan(garage, buses, calendar, days) returns first {
    second_pass.is_second_pass(result, first.duties)
      and rules.no_due_date_is_put_off(result, first)
      and rules.tentative_jobs_get_done(result, first, calendar)
      and rules.due_buses_go_in(result, first)
  }

  tentative = first_pass.tentative_plan(garage, buses, calendar, days)
  boards = second_pass.final_plan(garage, buses, calendar, days, tentative)
  proof passes_keep_the_rules(boards, tentative, garage, buses, calendar)
  boards
}

// A day's board is the same however many days are asked for.
pub proof fn length_changes_no_day(
  garage: Garage,
  buses: [Bus],
  start: CalendarDate,
  short: [Day],
  long: [Day],
  fewer: Size,
  more: Size,
) {
  require 0 < fewer <= more, is_calendar(garage, start, short), is_calendar(garage, start, long)
  require runs_forward(short), runs_forward(long)
  require short.size == fewer + margin(garage), long.size == more + margin(garage)
  require every bus in buses { fleet.loses_no_days(bus, long[0], garage) }
  claim if plan(garage, buses, short, fewer) returns a
      and plan(garage, buses, long, more) returns b {
    a == b[..fewer]
  }

  if plan(garage, buses, short, fewer) returns a and plan(garage, buses, long, more) returns b {
    prove every k, day in short { day == long[k] }
    prove short.is_prefix_of(long)
    first = first_pass.tentative_plan(garage, buses, short, fewer)
    second = first_pass.tentative_plan(garage, buses, long, more)
    shared = min(min(first.boards.size, second.boards.size), fewer + garage.pull_days)
    first_passes_agree(first.boards, second.boards, shared, garage, buses, short, long)
    prove every k, board in a { looks_within(shared, board, k, first.duties[k]) }
    second_passes_agree(
      a, b, fewer, first.duties, second.duties, shared, garage, buses, short, long,
    )
  }
}
