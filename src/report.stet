// The printed plan.
import time { Date, DayNumber }
import unicode
import ./fleet { Bus, Limit }
import ./levels { Level }

fn date_text(day: DayNumber) -> Text { "{Date.from_day_number(day)}" }

fn limit_cell(limit: Limit) -> Text {
  match limit.cause {
    :months | :miles => "{date_text(limit.last_day)} by {limit.cause.name}"
    :no_record => "none on record"
  }
}

pub fn due_dates(buses: [Bus]) -> Text {
  var rows: List<List<Text>> = [["bus", "miles a day", "small", "medium", "large"]]
  for bus in buses {
    var row: List<Text> = [bus.name, "{bus.daily_miles}"]
    for level in Level.all { row.push(limit_cell(bus.limits.at(level))) }
    rows.push(row)
  }

  "DUE DATES\n" + unicode.format_table(rows, [:left, :right])
}
