import ./helpers { date }

fn gather(history: Str, readings: Str) -> List<Logbook> {
  logbooks(
    parse_history("bus,date,inspection,odometer\n{history}"),
    parse_readings("bus,date,odometer\n{readings}"),
    date("2027-01-07"),
  )
}

fn complaint(history: Str, readings: Str) -> Text {
  _ = gather(history, readings) catch e { return "{e}" }
  "nothing"
}

test "rows in any order are gathered by bus, oldest first" {
  books = gather("10, 2026-12-01, large, 50", "10,2027-01-07,90\n9,2027-01-01,5\n10,2026-11-01,20")
  expect books.map(book => book.bus) == ["9", "10"]
  expect books[0].services.is_empty() and books[1].services.size == 1
  expect books[1].readings.map(reading => reading.odometer) == [20, 50, 90]
}

test "a bus can be read twice in a day" {
  books = gather("", "1,2027-01-05,300\n1,2027-01-05,100")
  expect books[0].readings.map(reading => reading.odometer) == [100, 300]
}

test "records that can't be right are refused" {
  expect complaint("", "") == "there are no odometer readings, so there are no buses to plan for"
  expect complaint("2,2026-12-01,large,50", "1,2027-01-07,90")
    == "bus 2 has a service history but no odometer reading"
  expect complaint("1,2027-01-07,large,50", "1,2027-01-07,90")
    == "bus 1 was inspected on 2027-01-07, so the plan has to start after that"
  expect complaint("", "1,2027-01-08,90")
    == "bus 1 has a reading on 2027-01-08, which is after the plan starts"
  expect complaint("1,2026-12-01,large,500", "1,2027-01-07,90")
    == "bus 1 goes back from 500 miles on 2026-12-01 to 90 on 2027-01-07"
}

test "a bad cell is refused with its line and column" {
  expect gather("1,2026-12-01,huge,50", "") fails csv.RecordError {
    line: 2,
    column: "inspection",
    ..,
  }

  expect gather("", "1,2027-01-07,-5") fails csv.RecordError { line: 2, column: "odometer", .. }
  expect gather("", "1,0000-01-07,5") fails csv.RecordError { line: 2, column: "date", .. }
  name = each("", " ", "\"a\nb\"", "a\u{1b}[2J")
  expect gather("", "{name},2027-01-07,5") fails csv.RecordError { line: 2, column: "bus", .. }
}

fn fleet_of(first: Str, second: Str) -> Int {
  gather("", "{first},2027-01-06,5\n9,2027-01-06,5\n{second},2027-01-07,9").size
}

test "a name can't be taken for two buses by what doesn't show" {
  unseen =
    each("\u{a0}", "\u{2009}", "\u{3000}", "\u{ad}", "\u{200b}", "\u{2060}", "\u{feff}", "\u{fe0f}")
  other = each("{unseen}Bé 1", "Bé{unseen} 1", "Bé 1{unseen}", "Bé\u{a0}1", "Bé  1", "Be\u{301} 1")
  expect fleet_of("Bé 1", other) fails LookAlikes { .. }
  expect fleet_of(other, "Bé 1") fails LookAlikes { .. }

  // Any one spelling will do, and names that look different are different buses.
  expect fleet_of(other, other) == 2
  expect fleet_of(other, each("Bé1", "Be 1", "bé 1", "Bé 01")) == 3
}
