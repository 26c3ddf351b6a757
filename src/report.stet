// The printed plan.
import time { Date, DayNumber, epoch_day }
import unicode
import zone
import ./board { Board, Duty, Work }
import ./fleet { Bus, Limit }
import ./garage { Hours }
import ./levels { Level }
import ./records { Logbook }

fn date_text(day: DayNumber) -> Text { "{Date.from_day_number(day)}" }

fn weekday_text(day: DayNumber) -> Text {
  zone.format("%a %Y-%m-%d", Date.from_day_number(day).start_of_day())
}

fn hours_text(hours: Hours) -> Text { hours.text().without_trailing_zeros() }

fn indented_table(rows: [List<Text>], alignments: [unicode.Align] = []) -> Text {
  unicode.format_table(rows, alignments).lines().map(line => "  {line}\n").join("")
}

fn limit_cell(limit: Limit) -> Text {
  match limit.cause {
    :months | :miles => "{date_text(limit.last_day)} by {limit.cause.name}"
    :no_record => "none on record"
  }
}

fn due_dates(buses: [Bus]) -> Text {
  var rows: List<List<Text>> = [["bus", "miles a day", "small", "medium", "large"]]
  for bus in buses {
    var row: List<Text> = [bus.name, "{bus.daily_miles}"]
    for level in Level.all { row.push(limit_cell(bus.limits.at(level))) }
    rows.push(row)
  }

  "DUE DATES\n" + indented_table(rows, [:left, :right])
}

fn limit_text(bus: Bus, level: Level) -> Text {
  limit = bus.limits.at(level)
  match limit.cause {
    :months | :miles => "{level.name} due {limit_cell(limit)}"
    :no_record => "no {level.name} on record"
  }
}

// Names the limit that the bus reaches first, and the larger one too if that's what is being done.
fn reason(bus: Bus, level: Level) -> Text {
  first = bus.level_due_by(bus.due())
  if first.includes(level) { return limit_text(bus, first) }
  "{limit_text(bus, first)}, with {limit_text(bus, level)}"
}

fn overdue_reason(bus: Bus, day: DayNumber) -> Text { reason(bus, bus.level_due_by(day - 1)) }

fn timing(bus: Bus, day: DayNumber) -> Text {
  days_early = bus.due() - day
  if days_early < 0 { return "OVERDUE" }
  if days_early == 0 { "on the day" } else { "{days_early.with_noun("day", "days")} early" }
}

// The names of the buses that go out on charter, which one that's off the road can't do.
fn on_charter(board: Board) -> List<Text> {
  spec going = range_list(0, board.buses.size)
    .filter(i => board.duties[i] is :service and board.buses[i].charters.has(board.day))
  claim result == going.map(i => board.buses[i].name)

  var names = List<Text>()
  for i, bus in board.buses {
    if board.duties[i] is :service and bus.charters.has(board.day) { names.push(bus.name) }
  }

  names
}

fn day_heading(board: Board) -> Text {
  pit = if board.shift.pit_hours == 0 {
    "pit closed"
  } else {
    "pit {hours_text(board.booked)} of {hours_text(board.shift.pit_hours)} h"
  }

  missing = board.shift.buses_needed - board.ready
  warning = if missing > 0 { ", SHORT BY {missing}" } else { "" }
  morning = "{board.ready} ready for {board.shift.buses_needed} needed{warning}"
  names = on_charter(board)
  charters = if names.is_empty() { "" } else { ", on charter: {names.join(", ")}" }
  "{weekday_text(board.day)}  {pit}, {morning}{charters}\n"
}

// Whether the row names the bus, and its inspection or that it's parked.
spec fn is_row_for(row: [Text], bus: Bus, duty: Duty) -> Bool {
  row.size >= 2 and row[0] == bus.name and match duty {
    :service => false
    :parked => row[1] == "PARK"
    :pit(work) | :continued(work) => row[1] == work.level.name
  }
}

fn job_cells(bus: Bus, work: Work) -> List<Text> {
  to_go = if work.left > 0 { ", {hours_text(work.left)} to go" } else { "" }
  [bus.name, work.level.name, "{hours_text(work.hours)} h{to_go}"]
}

// One row for each bus that's off the road.
fn day_rows(board: Board) -> List<List<Text>> {
  claim result.size == board.buses.size - board.ready
  claim every i, duty in board.duties {
    duty is :service or any row in result { is_row_for(row, board.buses[i], duty) }
  }

  var jobs = List<List<Text>>(), parked = List<List<Text>>()
  for i, bus in board.buses {
    invariant jobs.size + parked.size + board.duties[..i].count(duty => duty is :service) == i
    invariant every at, duty in board.duties[..i] {
      duty is :service
        or (any row in jobs { is_row_for(row, board.buses[at], duty) })
        or any row in parked { is_row_for(row, board.buses[at], duty) }
    }

    match board.duties[i] {
      :service => {}
      :parked => parked.push([bus.name, "PARK", "", "OVERDUE", overdue_reason(bus, board.day)])
      :pit(work) =>
        jobs.push(job_cells(bus, work) + [timing(bus, board.day), reason(bus, work.level)])
      :continued(work) => jobs.push(job_cells(bus, work) + ["continued"])
    }
  }

  jobs + parked
}

fn day_list(board: Board) -> Text { day_heading(board) + indented_table(day_rows(board)) }

// A run of days, by their positions in the plan, on which a bus is parked. `end` is the day after.
data Stretch { bus: Size, first: Size, end: Size }

spec fn is_parked(boards: [Board], day: Int, bus: Int) -> Bool {
  0 <= day < boards.size
    and 0 <= bus < boards[day].duties.size
    and boards[day].duties[bus] is :parked
}

// Whether the bus is parked on all of the stretch's days, and not just before or after them.
spec fn is_whole(stretch: Stretch, boards: [Board]) -> Bool {
  stretch.first < stretch.end
    and (every day in stretch.first..stretch.end { is_parked(boards, day, stretch.bus) })
    and not is_parked(boards, stretch.first - 1, stretch.bus)
    and not is_parked(boards, stretch.end, stretch.bus)
}

spec fn is_listed(stretches: [Stretch], day: Int, bus: Int) -> Bool {
  any stretch in stretches { stretch.bus == bus and stretch.first <= day < stretch.end }
}

fn parked_stretches(boards: [Board]) -> List<Stretch> {
  claim every stretch in result { is_whole(stretch, boards) }
  claim every day, board in boards {
    every bus, duty in board.duties {
      if duty is :parked { is_listed(result, day, bus) }
    }
  }

  var stretches = List<Stretch>()
  for first, board in boards {
    for bus, duty in board.duties {
      invariant every stretch in stretches { is_whole(stretch, boards) }
      invariant every day, done in boards[..first] {
        every other, each in done.duties {
          if each is :parked { is_listed(stretches, day, other) }
        }
      }

      invariant every other, each in board.duties[..bus] {
        if each is :parked { is_listed(stretches, first, other) }
      }

      if duty is not :parked or (first > 0 and boards[first - 1].duties[bus] is :parked) {
        continue
      }

      var end = first + 1
      while end < boards.size and boards[end].duties[bus] is :parked { end += 1 }
      stretches.push(Stretch { bus, first, end })
    }
  }

  stretches
}

// Whether the row names the stretch's bus, its first day, and the day after it if the plan has
// that.
spec fn tells_of(row: [Text], stretch: Stretch, boards: [Board]) -> Bool {
  row.size >= 3
    and boards.get(stretch.first) is some(first)
    and first.buses.get(stretch.bus) is some(bus)
    and row[0] == bus.name
    and row[1] == "from {weekday_text(first.day)}"
    and row[2]
      == if boards.get(stretch.end) is some(next) {
        "until its inspection on {weekday_text(next.day)}"
      } else {
        "with no room for it in this plan"
      }
}

fn stretch_row(boards: [Board], stretch: Stretch) -> List<Text> {
  claim tells_of(result, stretch, boards)

  board = boards[stretch.first]
  bus = board.buses[stretch.bus]
  until = if boards.get(stretch.end) is some(next) {
    "until its inspection on {weekday_text(next.day)}"
  } else {
    "with no room for it in this plan"
  }

  [bus.name, "from {weekday_text(board.day)}", until, overdue_reason(bus, board.day)]
}

fn parking_rows(boards: [Board]) -> List<List<Text>> {
  // Each day on which a bus is parked is in some row, and no row has any other day.
  claim every day, board in boards {
    every bus, duty in board.duties {
      if duty is :parked {
        any row in result {
          any stretch: Stretch {
            tells_of(row, stretch, boards)
              and stretch.bus == bus
              and stretch.first <= day < stretch.end
          }
        }
      }
    }
  }

  claim every row in result {
    any stretch: Stretch { tells_of(row, stretch, boards) and is_whole(stretch, boards) }
  }

  parked_stretches(boards).map(stretch => stretch_row(boards, stretch))
}

fn buses_to_park(boards: [Board]) -> Text {
  rows = parking_rows(boards)
  "BUSES TO PARK\n" + if rows.is_empty() { "  none\n" } else { indented_table(rows) }
}

// The rows for the buses that have a charter on the board's day, and don't go out.
fn cover_rows(board: Board) -> List<List<Text>> {
  // These are just the charters that the day's heading leaves out.
  spec missing = range_list(0, board.buses.size)
    .filter(i => board.duties[i] is not :service and board.buses[i].charters.has(board.day))
  claim result.size == missing.size and every at, row in result {
    row == [board.buses[missing[at]].name, weekday_text(board.day)]
  }

  var rows = List<List<Text>>()
  for i, bus in board.buses {
    if board.duties[i] is not :service and bus.charters.has(board.day) {
      rows.push([bus.name, weekday_text(board.day)])
    }
  }

  rows
}

// A reading is old if it's dated more than this many days before the plan's first day.
const max_reading_age = 31

spec fn has_only_old_readings(book: Logbook, start: DayNumber) -> Bool {
  every reading in book.readings { start - epoch_day(reading.date) > 31 }
}

fn needs_reading(book: Logbook, start: DayNumber) -> Bool {
  claim result == has_only_old_readings(book, start)

  start - book.latest().date.day_number() > max_reading_age
}

// Whether the row names the bus, and the last date on which it was read.
spec fn tells_last_read(row: [Text], book: Logbook) -> Bool {
  row.size == 2 and row[0] == book.bus and any last in book.readings {
    row[1] == "last read {last.date}"
      and every reading in book.readings { epoch_day(reading.date) <= epoch_day(last.date) }
  }
}

fn odometer_row(book: Logbook) -> List<Text> {
  claim tells_last_read(result, book)

  [book.bus, "last read {book.latest().date}"]
}

fn odometer_rows(books: [Logbook], start: DayNumber) -> List<List<Text>> {
  // There's one row for each bus with no recent reading, in the books' order, and no other.
  spec unread = books.filter(book => has_only_old_readings(book, start))
  claim result.size == unread.size and every i, row in result { tells_last_read(row, unread[i]) }

  books.filter(book => needs_reading(book, start)).map(odometer_row)
}

fn summary(boards: [Board]) -> Text {
  started = boards[0].duties.count(duty => duty is :continued(_))
  jobs = started + boards.sum(board => board.duties.count(duty => duty is :pit(_)))
  short = boards.count(board => board.ready < board.shift.buses_needed)
  totals = [
    boards[0].buses.size.with_noun("bus", "buses"),
    jobs.with_noun("inspection", "inspections"),
    short.with_noun("short morning", "short mornings"),
  ]

  span = "{weekday_text(boards[0].day)} to {weekday_text(boards[boards.size - 1].day)}"
  "PIT PLAN, {span}\n  {totals.join(", ")}\n"
}

// `books` has the records of the boards' buses, in the same order.
pub fn render(boards: [Board], books: [Logbook]) -> Text {
  require boards.size > 0

  var sections: List<Text> = [summary(boards), buses_to_park(boards)]
  to_cover = boards.flat_map(cover_rows)
  if not to_cover.is_empty() {
    sections.push("CHARTERS TO COVER\n" + indented_table(to_cover))
  }

  to_read = odometer_rows(books, boards[0].day)
  if not to_read.is_empty() {
    sections.push("ODOMETERS TO READ\n" + indented_table(to_read))
  }

  sections.push("DAILY LIST\n" + boards.map(day_list).join(""))
  sections.push(due_dates(boards[0].buses))
  sections.join("\n")
}
