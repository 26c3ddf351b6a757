// Jobs that are under way on the first morning.
import server/scenarios { CommandResult }
import ../helpers { bus_due, days_of, example_garage, with_started_job }
import ../main { example_plan, refusal, with_example }
import ../planner
import ./charts { planned }
import ./garages { short_friday_garage }
import ./runs { Inputs, readings_on, run_example_with }

test "jobs under way come first, in their order, whatever the morning needs" {
  buses = [
    with_started_job(bus_due(50), :small, 3, row: 1),
    with_started_job(bus_due(-9), :large, 10),
    bus_due(-20),
  ]
  expect planned(buses, days_of([8, 0, 4, 3, 8], buses_needed: 3)) == "----. ---.. pppS."
}

test "a job under way resets its due dates from its last day, and no sooner" {
  boards = planner.plan(
    example_garage(),
    [with_started_job(bus_due(1, 2), :medium, 9)],
    days_of([8, 0, 8, 8]),
    4,
  )
  expect boards.map(board => board.buses[0].limits.medium.last_day) == [2, 2, 2, 182]
  expect boards[3].buses[0].limits.large.last_day == 600
}

test "a job under way isn't enlarged, or dropped for a visit that's in time for it" {
  expect planned([with_started_job(bus_due(-1, large: -1), :small, 1)], days_of([24, 0, 8]))
    == "-pL"
  expect planned([with_started_job(bus_due(5, large: 1), :small, 1)], days_of([8; 3])) == "-L."
}

test "jobs move into the hours that those under way leave" {
  buses = [with_started_job(bus_due(50), :large, 9), bus_due(3)]
  expect planned(buses, days_of([8, 3, 0, 0, 8])) == "--... .S..."
}

test "started jobs get the pit in the file's order" with scenarios {
  setup = short_friday_garage(large_days: 1, needed: 2)
  services = """
    101,2026-10-05,large,94900
    101,2027-01-12,small,99850
    102,2026-01-14,large,81700
    102,2026-10-05,medium,94900
    102,2027-01-12,small,99850
    103,2026-10-05,large,94900
    103,2027-01-12,small,99850
    """
  readings = readings_on("2027-01-15", 100_000, buses: 3)
  started = "102,large,10.5\n101,small,4.25"
  inputs = Inputs { setup, services, readings, started, start: "2027-01-15", days: 6 }
  expect inputs.plan() == """
    PIT PLAN, Fri 2027-01-15 to Wed 2027-01-20
      3 buses, 2 inspections, 2 short mornings

    BUSES TO PARK
      none

    DAILY LIST
    Fri 2027-01-15  pit 6 of 6 h, 1 ready for 2 needed, SHORT BY 1
      101  small  0 h, 4.25 to go  continued
      102  large  6 h, 4.5 to go   continued
    Sat 2027-01-16  pit closed, 1 ready for 1 needed
      101  small  0 h, 4.25 to go  continued
      102  large  0 h, 4.5 to go   continued
    Sun 2027-01-17  pit closed, 1 ready for 1 needed
      101  small  0 h, 4.25 to go  continued
      102  large  0 h, 4.5 to go   continued
    Mon 2027-01-18  pit 8 of 8 h, 1 ready for 2 needed, SHORT BY 1
      101  small  3.5 h, 0.75 to go  continued
      102  large  4.5 h              continued
    Tue 2027-01-19  pit 0.75 of 8 h, 2 ready for 2 needed
      101  small  0.75 h  continued
    Wed 2027-01-20  pit 0 of 8 h, 3 ready for 2 needed

    DUE DATES
      bus  miles a day  small                 medium                large
      101           50  2027-03-12 by months  2027-04-05 by months  2027-10-05 by months
      102           50  2027-03-12 by months  2027-04-05 by months  2027-01-14 by months
      103           50  2027-03-12 by months  2027-04-05 by months  2027-10-05 by months

    """
}

test "a started job on an unknown bus is refused" with scenarios {
  setup = short_friday_garage(large_days: 2, needed: 1)
  services = """
    101,2026-10-05,large,95100
    101,2027-01-08,small,99850
    102,2026-10-05,large,95100
    102,2027-01-08,small,99850
    """
  readings = readings_on("2027-01-11", 100_000, buses: 2)
  started = "999,large,8"
  inputs = Inputs { setup, services, readings, started, start: "2027-01-11", days: 5 }
  expect inputs.run() == refusal("bus 999 has a started job but isn't in the fleet")
}

fn run_with_started(rows: Str) -> CommandResult {
  run_example_with("started", "bus,inspection,hours_left\n{rows}")
}

test "a wrong row among the started jobs is refused" with scenarios {
  with_example(() => {
    expect run_with_started("102,small,1\n103,small,1\n102,large,1")
      == refusal("bus 102 is listed twice among the started jobs")
    expect run_with_started("102,small,0")
      == refusal("started: hours_left: must be more than 0, on line 2")
    for row in ["102,small,-1", "102,small,1.005", "102,small,", "102,huge,1", ",small,1"] {
      run = run_with_started(row)
      expect run.exit_code == 2 and run.stdout == "" and run.stderr.contains("on line 2")
    }
  })
}

test "a file with no started jobs changes nothing" with scenarios {
  with_example(() => {
    as_usual = CommandResult { stdout: example_plan.utf8_lossy() }
    expect run_with_started("") == as_usual
    expect run_example_with("started", "") == as_usual
  })
}

test "started jobs may overrun by any number of hours" with scenarios {
  with_example(() => {
    printed = run_with_started("103,small,92233720368547758.07\n104,small,92233720368547758").stdout
    expect printed.contains("8 buses, 2 inspections")
    expect printed.contains("103  small  8 h, 92233720368547750.07 to go  continued\n")
  })
}
