import ./helpers { date, day, example_garage }

// Bus 1 on 2027-01-07, from rows without their first cell. The intervals are 2, 6 and 12 months,
// and 6,000, 18,000 and 36,000 miles.
fn projected(history: [Str], readings: [Str]) -> Bus {
  start = date("2027-01-07")
  books = records.logbooks(
    records.parse_history("bus,date,inspection,odometer\n" + history.map(r => "1,{r}\n").join("")),
    records.parse_readings("bus,date,odometer\n" + readings.map(r => "1,{r}\n").join("")),
    start,
  )

  project(example_garage(), books[0], start)
}

fn due(text: Str, cause: Cause) -> Limit { Limit { last_day: day(text), cause } }

test "a slow bus falls due by months" {
  expect projected(["2026-12-31,large,0"], ["2027-01-07,490"]).limits == PerLevel {
    small: due("2027-02-28", :months),
    medium: due("2027-06-30", :months),
    large: due("2027-12-31", :months),
  }
}

test "a busy bus falls due by miles, on the last day that it can finish" {
  bus = projected(["2026-12-28,large,0"], ["2027-01-07,2000"])
  expect bus.daily_miles == 200 and bus.limits.small == due("2027-01-26", :miles)
}

test "a day may end exactly on the limit, but not a mile over" {
  history = ["2026-12-10,large,0"]
  expect projected(history, ["2027-01-07,5600"]).limits.small == due("2027-01-08", :miles)
  expect projected(history, ["2026-12-10,1", "2027-01-07,5601"]).limits.small
    == due("2027-01-07", :miles)
}

test "a bus keeps running after an old reading" {
  expect projected(["2026-12-01,large,0"], ["2026-12-11,2000"]).limits.small
    == due("2026-12-30", :miles)
}

test "a past inspection resets the smaller ones, and not the larger" {
  history = ["2026-11-01,medium,9000", "2026-03-01,large,0", "2026-10-01,small,8000"]
  expect projected(history, ["2027-01-07,10000"]).limits == PerLevel {
    small: due("2027-01-01", :months),
    medium: due("2027-05-01", :months),
    large: due("2027-03-01", :months),
  }
}

test "of two inspections on one day, the one with more miles is the later" {
  history = ["2026-12-28,small,200", "2026-12-28,large,0", "2026-12-28,small,100"]
  expect projected(history, ["2027-01-07,2000"]).limits.small == due("2027-01-27", :miles)
}

test "an inspection with no record is already overdue" {
  limits = projected(["2027-01-01,medium,0"], ["2027-01-07,10"]).limits
  expect limits.large == due("2027-01-06", :no_record) and limits.medium.cause == :months
}

test "a bus that's far over its miles ran out no earlier than its inspection" {
  bus = projected(["2026-06-01,large,0"], ["2026-12-01,4000000000", "2027-01-07,4000000000"])
  expect bus.limits.large == due("2026-06-01", :miles)
}

test "after a quiet week, daily miles come from the last four weeks or more, rounded up" {
  readings = [
    "2026-01-01,0", "2026-12-10,1000", "2026-12-11,1000", "2026-12-31,3801", "2027-01-07,3801",
  ]
  expect projected([], readings).daily_miles == 101
}

test "daily miles come from the last week or more if that's faster, rounded up" {
  readings = ["2026-01-01,0", "2026-12-10,1000", "2026-12-11,1000", "2027-01-07,3801"]
  expect projected([], readings).daily_miles == 104
}

type DaysAgo = Int where 0 <= it <= 400
type DaysAtWork = Int where 7 <= it <= 40
type BusyPace = Int where 110 <= it <= 800  // It uses up a small's miles before its months.

// The bus stood still until its large, and has kept one pace since. This goes by the miles that it
// really runs, and not by any average.
test "after a week back at work, no rest lets a bus run past its miles" (
  days_at_work: DaysAtWork,
  pace: BusyPace,
  other_readings: List<DaysAgo>,
) {
  today = day("2027-01-07")
  back = today - days_at_work
  readings = (other_readings + [0]).map(
    ago => "{Date.from_day_number(today - ago)},{max(days_at_work - ago, 0) * pace}"
  )

  bus = projected(["{Date.from_day_number(back)},large,0"], readings.map(row => row[..]))
  miles_when_due = (bus.due() - back + 1) * pace
  expect miles_when_due <= 6000 and miles_when_due + pace > 6000
}

test "a new or idle bus is taken to run the minimum" {
  expect projected([], ["2027-01-07,500"]).daily_miles == 60
  expect projected([], ["2026-11-01,500", "2027-01-07,500"]).daily_miles == 60
}

test "a bus that would use up an interval in less than a day is refused" {
  expect projected([], ["2027-01-06,0", "2027-01-07,6000"]).daily_miles == 6000
  expect projected([], ["2027-01-06,0", "2027-01-07,6001"]) fails TooFast { level: :small, .. }
}
