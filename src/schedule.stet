// From the garage's records to its plan.
import ./almanac { CalendarDate }
import ./board { Board }
import ./fleet { Bus }
import ./garage { Garage, Positive, calendar_is_consecutive }
import ./planner
import ./records { Logbook }

fn project_all(garage: Garage, books: [Logbook], start: CalendarDate) -> List<Bus> {
  claim if succeeds {
    result.size == books.size
      and every i, bus in result { fleet.is_projected(bus, garage, books[i], start) }
  }

  books.map(book => fleet.project(garage, book, start))
}

pub fn plan(garage: Garage, books: [Logbook], start: CalendarDate, days: Positive) -> List<Board> {
  proved require every book in books { records.is_past(book.services, book.readings, start) }
  claim if succeeds { result.size == days }

  buses = project_all(garage, books, start)
  calendar = planner.calendar_for(garage, start, days)
  proof calendar_is_consecutive(garage, start, calendar)
  prove every i, bus in buses { fleet.loses_no_days(bus, calendar[0], garage) } by {
    fleet.projected_bus_loses_no_days(bus, garage, books[i], start, calendar[0])
  }

  planner.plan(garage, buses, calendar, days)
}
