// pit-planner GARAGE HISTORY ODOMETER [--start DATE] [--days N] [--started FILE] [--charters FILE]
//
// Reads the garage's files, and prints the plan. It changes nothing.
import cli
import io
import system
import zone
import ./almanac { CalendarDate }
import ./charters
import ./garage { Positive }
import ./records
import ./report
import ./schedule
import ./started

// Plans bus inspections around the pit's hours and each morning's needs.
data Options {
  garage: cli.File,      // JSON: intervals, pit hours and buses needed
  history: cli.File,     // CSV: bus,date,inspection,odometer
  odometer: cli.File,    // CSV: bus,date,odometer
  start: CalendarDate?,  // the plan's first day, if it isn't today
  days: Positive = 28,   // how many days to plan
  started: cli.File?,    // CSV of jobs under way: bus,inspection,hours_left
  charters: cli.File?,   // CSV of days on which a bus has to go out: bus,date
}

Options is cli.Cli {
  garage as "GARAGE",
  history as "HISTORY",
  odometer as "ODOMETER",
  start as "--start DATE",
  days as "--days N",
  started as "--started FILE",
  charters as "--charters FILE"
}

// A second file would replace the first, and its buses would be lost. The library can only refuse
// repeats of all the options or of none.
fn read_options() -> Options {
  options = cli.read<Options>("pit-planner")
  var names = List<Text>()
  for word in Env.args() {
    if word == "--" { break }
    names.push(word.cut('=').0)
  }

  for option in ["--started", "--charters"] {
    if names.count(name => name == option) > 1 {
      fail cli.invalid("pit-planner", "{system.unquoted_line(option)} was given twice")
    }
  }

  options
}

type BadFile { message: Text }

BadFile is Shown {
  fn text(self) -> LogLine { system.unquoted_line(@message) }
}

fn load<T: Owned, E: Shown>(file: cli.File, parse: fn(Str) -> T fails E) -> T {
  text = io.read_text(file.path())
  parse(text) catch e { fail BadFile { message: "{file}: {e}" } }
}

fn today() -> CalendarDate { zone.local(system.time_zone()).to_local(Clock.now()).date }

fn planned_report(options: Options) -> Text {
  setup = load(options.garage, text => garage.parse(text))
  history = load(options.history, records.parse_history)
  readings = load(options.odometer, records.parse_readings)
  started_rows = if options.started is some(file) { load(file, started.parse) } else { [] }
  charter_rows = if options.charters is some(file) { load(file, charters.parse) } else { [] }
  start = options.start else today()
  books = records.logbooks(history, readings, start)
  report.render(schedule.plan(setup, books, started_rows, charter_rows, start, options.days), books)
}

fn main() -> u8 {
  options = read_options() catch e { return cli.report(e) }
  text = planned_report(options) catch e { return io.report(2, "pit-planner: {e}") }
  io.write_stdout(text) catch e {
    return io.report(3, "pit-planner: the plan is incomplete: {e}")
  }

  0
}
