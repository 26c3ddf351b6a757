// Helpers that run the real main on a simulated machine, for tests that read what it prints.
import json
import server/scenarios { CommandResult, run_command, write_file }
import ../garage { Garage }
import ../main { example_command, with_example }
import ./garages { quiet_garage }

// Readings for this many buses, which are numbered from 101.
pub fn readings_on(date: Str, miles: Int, buses: Size) -> Text {
  List.filled_by(buses, i => "{101 + i},{date},{miles}\n").join("")
}

// All that a run is given. Each text has the rows of a CSV file, without its header. The plan
// starts on a Monday by default.
pub data Inputs {
  setup: Garage,
  services: Text,
  readings: Text,
  started: Text? = none,
  charters: Text? = none,
  start: Text = "2027-03-01",
  days: Int,
}

pub fn Inputs.run(self) -> CommandResult {
  var command = "garage history odometer --start {@start} --days {@days}", run = CommandResult {}
  with_example(() => {
    write_file("garage", json.encode(@setup))
    write_file("history", "bus,date,inspection,odometer\n{@services}")
    write_file("odometer", "bus,date,odometer\n{@readings}")
    if @started is some(rows) {
      write_file("started", "bus,inspection,hours_left\n{rows}")
      command.add(" --started started")
    }

    if @charters is some(rows) {
      write_file("charters", "bus,date\n{rows}")
      command.add(" --charters charters")
    }

    run = run_command(command)
  })

  run
}

// What's printed by a run that has to succeed.
pub fn Inputs.plan(self) -> Text {
  run = @run()
  expect run.exit_code == 0 and run.stderr == ""
  run.stdout
}

// Runs the example, inside `with_example`, with one more option, whose file has this text.
pub fn run_example_with(option: Str, text: Str) -> CommandResult {
  write_file(option, text)
  run_command("{example_command} --{option} {option}")
}

// The plan for the quiet garage.
pub fn quiet_plan(services: Str, readings: Str, days: Int) -> Text {
  Inputs { setup: quiet_garage(), services, readings, days }.plan()
}
