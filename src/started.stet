// The file of jobs that are half done on the plan's first morning.
import csv
import ./fleet { UnderWay }
import ./garage { Hours }
import ./levels { Level }
import ./records { BusName, Logbook }

pub type HoursLeft = Hours where it > 0, "must be more than 0"
pub data Started { bus: BusName, inspection: Level, hours_left: HoursLeft }

Started is csv.Csv

pub fn parse(text: Str) -> List<Started> {
  if text.is_blank() { return [] }
  csv.decode<Started>(text, ',', records.trimmed)
}

pub type Problem = not_in_fleet(bus: Text) | listed_twice(bus: Text)

Problem is Shown {
  fn text(self) -> LogLine {
    match self {
      :not_in_fleet(bus) => "bus {bus} has a started job but isn't in the fleet"
      :listed_twice(bus) => "bus {bus} is listed twice among the started jobs"
    }
  }
}

// Whether `job` is the one in the bus's row, or is none if the bus has no row.
pub spec fn is_job_of(bus: Text, job: UnderWay?, rows: [Started]) -> Bool {
  listed = job else return every row in rows { row.bus != bus }
  listed.origin is :listed(at)
    and rows.get(at) is some(row)
    and row.bus == bus
    and row.inspection == listed.level
    and row.hours_left == listed.left
}

// The jobs, by their buses' names.
pub fn jobs(rows: [Started], books: [Logbook]) -> Map<Text, UnderWay> {
  claim succeeds == every at, row in rows {
    (any book in books { book.bus == row.bus })
      and every other in 0..at { rows[other].bus != row.bus }
  }

  claim if succeeds {
    every bus: Text { is_job_of(bus, result.get(bus), rows) }
  }

  names = Set.of(books.map(book => book.bus))
  var by_bus = Map<Text, UnderWay>()
  for at, row in rows {
    if not names.has(row.bus) { fail Problem.not_in_fleet(row.bus) }
    if by_bus.has(row.bus) { fail Problem.listed_twice(row.bus) }
    by_bus[row.bus] = UnderWay { level: row.inspection, left: row.hours_left, origin: :listed(at) }
  }

  by_bus
}
