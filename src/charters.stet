// The file of dates for which particular buses are promised.
import csv
import time { DayNumber, epoch_day }
import ./almanac { CalendarDate }
import ./garage { Day }
import ./records { BusName, Logbook }

pub data Charter { bus: BusName, date: CalendarDate }

Charter is csv.Csv

pub fn parse(text: Str) -> List<Charter> {
  if text.is_blank() { return [] }
  csv.decode<Charter>(text, ',', records.trimmed)
}

pub data NotInFleet { bus: Text }

NotInFleet is Shown {
  fn text(self) -> LogLine { "bus {@bus} has a charter but isn't in the fleet" }
}

// The days for which one bus is promised, in any order. Each day's board has its own copy of the
// bus, and they all share this list.
pub data Charters { days: Frozen<List<DayNumber>>? = none }

pub fn Charters.has(self, day: DayNumber) -> Bool { @days is some(days) and days.has(day) }

// Those that are later than `after` and no later than `last`, in order and once each.
pub fn Charters.between(self, after: Int, last: Int) -> List<DayNumber> {
  claim every day in result { after < day <= last and @has(day) }

  days = @days else return []
  if after >= last { return [] }
  var found = days.filter(day => after < day <= last).sorted()
  found.dedup()
  found
}

// These days, up to the first that has a charter and without it.
pub fn Charters.until_next(self, days: [Day]) -> [Day] {
  days[..days.find_where(day => @has(day.number)) else days.size]
}

// Whether some row promises this bus for this day.
pub spec fn is_listed(bus: Text, day: Int, rows: [Charter]) -> Bool {
  any row in rows { row.bus == bus and epoch_day(row.date) == day }
}

// Whether these are just the bus's days in the file, from `start` on.
pub spec fn are_of(bus: Text, found: Charters, rows: [Charter], start: CalendarDate) -> Bool {
  every day: DayNumber {
    found.has(day) == (day >= epoch_day(start) and is_listed(bus, day, rows))
  }
}

// Each bus's charters, in the books' order.
pub fn by_bus(rows: [Charter], books: [Logbook], start: CalendarDate) -> List<Charters> {
  claim succeeds == every row in rows {
    any book in books { book.bus == row.bus }
  }

  claim if succeeds {
    result.size == books.size
      and every i, book in books { are_of(book.bus, result[i], rows, start) }
  }

  names = Set.of(books.map(book => book.bus))
  var by_name = Map<Text, List<DayNumber>>()
  for at, row in rows {
    invariant every bus: Text {
      every day: DayNumber {
        (by_name.get(bus) is some(days) and days.has(day))
          == (day >= epoch_day(start) and is_listed(bus, day, rows[..at]))
      }
    }

    if not names.has(row.bus) { fail NotInFleet { bus: row.bus } }
    if row.date >= start {
      by_name.get_or_insert(row.bus, []).push(row.date.day_number())
    }
  }

  books.map(book => {
    days = by_name.get(book.bus) else return Charters {}
    Charters { days: Frozen.of(days) }
  })
}
