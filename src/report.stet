// The printed plan.
import time { Date, DayNumber }
import unicode
import zone
import ./board { Board }
import ./fleet { Bus, Limit }
import ./garage { Hours }
import ./levels { Level }

fn date_text(day: DayNumber) -> Text { "{Date.from_day_number(day)}" }

fn weekday_text(day: DayNumber) -> Text {
  zone.format("%a %Y-%m-%d", Date.from_day_number(day).start_of_day())
}

fn hours_text(hours: Hours) -> Text { hours.text().without_trailing_zeros() }

fn indented_table(rows: [List<Text>]) -> Text {
  unicode.format_table(rows, []).lines().map(line => "  {line}\n").join("")
}

fn limit_cell(limit: Limit) -> Text {
  match limit.cause {
    :months | :miles => "{date_text(limit.last_day)} by {limit.cause.name}"
    :no_record => "none on record"
  }
}

fn due_dates(buses: [Bus]) -> Text {
  var rows: List<List<Text>> = [["bus", "miles a day", "small", "medium", "large"]]
  for bus in buses {
    var row: List<Text> = [bus.name, "{bus.daily_miles}"]
    for level in Level.all { row.push(limit_cell(bus.limits.at(level))) }
    rows.push(row)
  }

  "DUE DATES\n" + unicode.format_table(rows, [:left, :right])
}

fn limit_text(bus: Bus, level: Level) -> Text {
  limit = bus.limits.at(level)
  match limit.cause {
    :months | :miles => "{level.name} due {limit_cell(limit)}"
    :no_record => "no {level.name} on record"
  }
}

// Names the limit that the bus reaches first, and the larger one too if that's what is being done.
fn reason(bus: Bus, level: Level) -> Text {
  first = bus.level_due_by(bus.due())
  if first.includes(level) { return limit_text(bus, first) }
  "{limit_text(bus, first)}, with {limit_text(bus, level)}"
}

fn timing(bus: Bus, day: DayNumber) -> Text {
  days_early = bus.due() - day
  if days_early < 0 { return "OVERDUE" }
  if days_early == 0 { "on the day" } else { "{days_early.with_noun("day", "days")} early" }
}

fn day_heading(board: Board) -> Text {
  pit = if board.shift.pit_hours == 0 {
    "pit closed"
  } else {
    "pit {hours_text(board.booked)} of {hours_text(board.shift.pit_hours)} h"
  }

  missing = board.shift.buses_needed - board.ready
  warning = if missing > 0 { ", SHORT BY {missing}" } else { "" }
  "{weekday_text(board.day)}  {pit}, {board.ready} ready for {board.shift.buses_needed} needed{warning}\n"
}

fn day_list(board: Board) -> Text {
  var jobs = List<List<Text>>(), parked = List<List<Text>>()
  for i, bus in board.buses {
    match board.duties[i] {
      :service => {}
      :parked =>
        parked.push([bus.name, "PARK", "", "OVERDUE", reason(bus, bus.level_due_by(board.day - 1))])
      :pit(level) => {
        hours = "{hours_text(board.inspections.at(level).hours)} h"
        jobs.push([bus.name, level.name, hours, timing(bus, board.day), reason(bus, level)])
      }
    }
  }

  day_heading(board) + indented_table(jobs + parked)
}

pub fn render(boards: [Board]) -> Text {
  require boards.size > 0

  daily_list = "DAILY LIST\n" + boards.map(day_list).join("")
  [daily_list, due_dates(boards[0].buses)].join("\n")
}
