// The service history and the odometer readings, checked and gathered by bus.
import csv
import time { Date }
import ./almanac { CalendarDate }
import ./levels { Level }

pub type BusName = Text where is_bus_name(it), "must be one line of text, and not blank"

fn is_bus_name(text: Str) -> Bool {
  not text.is_blank() and not text.char_list().any(c => c.is_unsafe_to_print() or c is '\n' | '\t')
}

pub data Service { bus: BusName, date: CalendarDate, inspection: Level, odometer: u32 }
pub data Reading { bus: BusName, date: CalendarDate, odometer: u32 }

Service is csv.Csv
Reading is csv.Csv

const trimmed = csv.RecordOptions { trim_cells: true }

pub fn parse_history(text: Str) -> List<Service> { csv.decode<Service>(text, ',', trimmed) }
pub fn parse_readings(text: Str) -> List<Reading> { csv.decode<Reading>(text, ',', trimmed) }

// One bus's records. Its readings are oldest first, and include those taken at inspections.
pub data Logbook { bus: Text, services: List<Service>, readings: List<Reading> }
  where readings.size > 0

pub type Problem =
  | no_buses
  | never_read(bus: Text)
  | future_service(Service)
  | future_reading(Reading)
  | runs_backward(earlier: Reading, later: Reading)

Problem is Shown {
  fn text(self) -> LogLine {
    match self {
      :no_buses => "there are no odometer readings, so there are no buses to plan for"
      :never_read(bus) => "bus {bus} has a service history but no odometer reading"
      :future_service(service) =>
        "bus {service.bus} was inspected on {service.date}, so the plan has to start after that"
      :future_reading(reading) =>
        "bus {reading.bus} has a reading on {reading.date}, which is after the plan starts"
      :runs_backward(earlier, later) => "bus {later.bus} goes back from {earlier.odometer} miles on {earlier.date} to {later.odometer} on {later.date}"
    }
  }
}

// Returns a logbook for each bus that has a reading, with bus 9 before bus 10.
pub fn logbooks(history: [Service], readings: [Reading], start: Date) -> List<Logbook> {
  if readings.is_empty() { fail Problem.no_buses }

  var books = Map<Text, Logbook>()
  for reading in readings {
    if reading.date > start { fail Problem.future_reading(reading) }
    if edit books.get(reading.bus) is some(book) {
      book.readings.push(reading)
    } else {
      books[reading.bus] = Logbook { bus: reading.bus, services: [], readings: [reading] }
    }
  }

  for service in history {
    // Work that's been done on the first day would have used pit hours that the plan books again.
    if service.date >= start { fail Problem.future_service(service) }
    edit book = books.get(service.bus) else fail Problem.never_read(service.bus)
    book.services.push(service)
    book.readings.push(Reading { bus: service.bus, date: service.date, odometer: service.odometer })
  }

  var sorted = books.values().sorted_by(book => (book.bus.size, book.bus[..]))
  for edit book in sorted {
    book.readings.sort_by(reading => (reading.date, reading.odometer))
    check_rising(book.readings)
  }

  sorted
}

fn check_rising(readings: [Reading]) {
  for i in 1..readings.size {
    if readings[i].odometer < readings[i - 1].odometer {
      fail Problem.runs_backward(readings[i - 1], readings[i])
    }
  }
}
