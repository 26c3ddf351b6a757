// The service history and the odometer readings, checked and gathered by bus.
import csv
import time { Date, epoch_day }
import unicode
import ./almanac { CalendarDate }
import ./levels { Level }

pub type BusName = Text where is_bus_name(it), "must be one line of text, and not blank"

fn is_bus_name(text: Str) -> Bool {
  not text.is_blank() and not text.char_list().any(c => c.is_unsafe_to_print() or c is '\n' | '\t')
}

pub data Service { bus: BusName, date: CalendarDate, inspection: Level, odometer: u32 }
pub data Reading { bus: BusName, date: CalendarDate, odometer: u32 }

Service is csv.Csv
Reading is csv.Csv

pub const trimmed = csv.RecordOptions { trim_cells: true }

pub fn parse_history(text: Str) -> List<Service> { csv.decode<Service>(text, ',', trimmed) }

// A name without what a reader can't see, such as which kind of space it has.
fn as_seen(name: Str) -> Text {
  var shown = ""
  for c in name.chars {
    if not unicode.is_default_ignorable(c) { shown.push_char(c) }
  }

  unicode.words(unicode.nfc(shown)).join(" ")
}

pub data LookAlikes { first: Reading, second: Reading }

LookAlikes is Shown {
  fn text(self) -> LogLine {
    "bus {as_seen(@first.bus)} is written in two ways that look the same, on {@first.date} and {@second.date}"
  }
}

// Each name here becomes a bus, so a second spelling would add one and take readings from another.
// In the history it would be refused anyway, as a bus with no reading.
pub fn parse_readings(text: Str) -> List<Reading> {
  readings = csv.decode<Reading>(text, ',', trimmed)
  var names = Set<Text>(), first_seen = Map<Text, Reading>()
  for reading in readings {
    if not names.add(reading.bus) { continue }
    first = first_seen.get_or_insert(as_seen(reading.bus), reading)
    if first.bus != reading.bus { fail LookAlikes { first, second: reading } }
  }

  readings
}

// The reading that's taken at an inspection.
pub fn Service.reading(self) -> Reading { Reading { bus: @bus, date: @date, odometer: @odometer } }

// Whether neither the dates nor the miles ever go backward.
pub spec fn is_in_order(readings: [Reading]) -> Bool {
  every j, later in readings {
    every i in 0..j {
      epoch_day(readings[i].date) <= epoch_day(later.date)
        and readings[i].odometer <= later.odometer
    }
  }
}

// One bus's records. Its readings are oldest first, and include those taken at inspections.
pub type Logbook {
  pub readonly bus: Text,
  pub readonly services: List<Service>,
  pub readonly readings: List<Reading>,
} where readings.size > 0
  claim is_in_order(@readings)
  claim every service in @services { @readings.has(service.reading()) }

pub fn Logbook.latest(self) -> read Reading { @readings[@readings.size - 1] }

pub type Problem =
  | no_buses
  | never_read(bus: Text)
  | future_service(Service)
  | future_reading(Reading)
  | runs_backward(earlier: Reading, later: Reading)

Problem is Shown {
  fn text(self) -> LogLine {
    match self {
      :no_buses => "there are no odometer readings, so there are no buses to plan for"
      :never_read(bus) => "bus {bus} has a service history but no odometer reading"
      :future_service(service) =>
        "bus {service.bus} was inspected on {service.date}, so the plan has to start after that"
      :future_reading(reading) =>
        "bus {reading.bus} has a reading on {reading.date}, which is after the plan starts"
      :runs_backward(earlier, later) => "bus {later.bus} goes back from {earlier.odometer} miles on {earlier.date} to {later.odometer} on {later.date}"
    }
  }
}

// One bus's rows, as they're gathered.
data Rows { bus: Text, services: List<Service>, readings: List<Reading> } where readings.size > 0

spec fn services_of(bus: Text, history: [Service]) -> [Service] {
  history.filter(service => service.bus == bus)
}

// The bus's rows in the odometer file, and then the readings at its inspections.
spec fn readings_of(bus: Text, history: [Service], readings: [Reading]) -> [Reading] {
  readings.filter(reading => reading.bus == bus)
    + services_of(bus, history).map(service => service.reading())
}

pub spec fn is_in_fleet(bus: Text, readings: [Reading]) -> Bool {
  any reading in readings { reading.bus == bus }
}

// Whether the book has all of its bus's records from the two files, and no others.
pub spec fn is_complete(book: Logbook, history: [Service], readings: [Reading]) -> Bool {
  book.services == services_of(book.bus, history)
    and is_permutation(book.readings, readings_of(book.bus, history, readings))
}

// Whether nothing is recorded after the morning of `start`.
pub spec fn is_past(services: [Service], readings: [Reading], start: Date) -> Bool {
  (every service in services { epoch_day(service.date) < epoch_day(start) })
    and every reading in readings { epoch_day(reading.date) <= epoch_day(start) }
}

// Whether no reading has fewer miles than one from an earlier day.
spec fn never_goes_back(readings: [Reading]) -> Bool {
  every a in readings {
    every b in readings {
      if epoch_day(a.date) < epoch_day(b.date) { a.odometer <= b.odometer }
    }
  }
}

fn Logbook.new(take rows: Rows) -> Logbook {
  proved require every service in rows.services { rows.readings.has(service.reading()) }
  claim succeeds == never_goes_back(old rows.readings)
  claim if succeeds {
    result.bus == old rows.bus
      and result.services == old rows.services
      and is_permutation(result.readings, old rows.readings)
  }

  Rows { bus, services, readings } = take rows
  sorted = readings.sorted_by(reading => (reading.date.day_number(), reading.odometer))
  for i in 1..sorted.size {
    invariant is_in_order(sorted[..i])

    if sorted[i].odometer < sorted[i - 1].odometer {
      fail Problem.runs_backward(sorted[i - 1], sorted[i])
    }
  }

  Logbook { bus, services, readings: sorted }
}

spec fn is_gathered(books: Map<Text, Rows>, history: [Service], readings: [Reading]) -> Bool {
  (every reading in readings { books.has(reading.bus) }) and every bus, rows in books {
    rows.bus == bus
      and is_in_fleet(bus, readings)
      and rows.services == services_of(bus, history)
      and rows.readings == readings_of(bus, history, readings)
  }
}

fn rows_by_bus(history: [Service], readings: [Reading], start: Date) -> Map<Text, Rows> {
  claim succeeds
    == (is_past(history, readings, start)
      and every service in history { is_in_fleet(service.bus, readings) })
  claim if succeeds { is_gathered(result, history, readings) }

  var books = Map<Text, Rows>()
  for at, reading in readings {
    invariant is_past([], readings[..at], start) and is_gathered(books, [], readings[..at])

    if reading.date > start { fail Problem.future_reading(reading) }
    if edit books.get(reading.bus) is some(book) {
      book.readings.push(reading)
    } else {
      books[reading.bus] = Rows { bus: reading.bus, services: [], readings: [reading] }
    }
  }

  for at, service in history {
    invariant is_past(history[..at], readings, start)
      and is_gathered(books, history[..at], readings)
    invariant every each in history[..at] { is_in_fleet(each.bus, readings) }

    // Work that's been done on the first day would have used pit hours that the plan books again.
    if service.date >= start { fail Problem.future_service(service) }
    edit book = books.get(service.bus) else fail Problem.never_read(service.bus)
    book.services.push(service)
    book.readings.push(service.reading())
  }

  books
}

// Whether there's one complete book for each bus in the odometer file.
pub spec fn are_books_of(books: [Logbook], history: [Service], readings: [Reading]) -> Bool {
  (every reading in readings {
    any book in books { book.bus == reading.bus }
  })
    and every i, book in books {
      is_in_fleet(book.bus, readings)
        and is_complete(book, history, readings)
        and every other in 0..i { books[other].bus != book.bus }
    }
}

// Returns a logbook for each bus that has a reading, with bus 9 before bus 10.
pub fn logbooks(history: [Service], readings: [Reading], start: Date) -> List<Logbook> {
  claim succeeds
    == (readings.size > 0
      and is_past(history, readings, start)
      and (every service in history { is_in_fleet(service.bus, readings) })
      and every reading in readings {
        never_goes_back(readings_of(reading.bus, history, readings))
      })

  claim if succeeds { are_books_of(result, history, readings) }
  claim if succeeds {
    every book in result { is_past(book.services, book.readings, start) }
  }

  if readings.is_empty() { fail Problem.no_buses }
  by_bus = rows_by_bus(history, readings, start)
  sorted = by_bus.values().sorted_by(rows => (rows.bus.size, rows.bus[..]))
  prove every rows in sorted {
    is_in_fleet(rows.bus, readings)
      and rows.services == services_of(rows.bus, history)
      and rows.readings == readings_of(rows.bus, history, readings)
  }

  prove every reading in readings {
    any rows in sorted { rows.bus == reading.bus }
  }

  prove every i, rows in sorted {
    every other in 0..i { sorted[other].bus != rows.bus }
  }

  spec all = sorted
  var books = List<Logbook>()
  for rows in take sorted {
    invariant every i, book in books {
      book.bus == all[i].bus
        and is_complete(book, history, readings)
        and never_goes_back(readings_of(book.bus, history, readings))
    }

    books.push(Logbook.new(rows))
  }

  prove every book in books { is_past(book.services, book.readings, start) } by {
    own_records_are_past(book, history, readings, start)
  }

  books
}

proof fn own_records_are_past(book: Logbook, history: [Service], readings: [Reading], start: Date) {
  require is_complete(book, history, readings), is_past(history, readings, start)
  claim is_past(book.services, book.readings, start)
}
