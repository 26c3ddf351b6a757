// These tests run the real main on a simulated machine.
import time { Date }
import server/scenarios { CommandResult, run_command, start_command, write_file }
import ./garage { Garage, Hours, Shift }
import ./helpers { date, example_json }
import ./plans/garages { garage_of, quiet_garage, slow_garage }
import ./plans/runs { Inputs, readings_on, refusal, run_example_with }

const history: [u8] = embed "../example/history.csv"
const odometer: [u8] = embed "../example/odometer.csv"
pub const example_plan: [u8] = embed "../example/plan.txt"
pub const example_command = "garage history odometer --start 2027-01-07 --days 14"

pub fn with_example(scene: fn()) {
  files = [("garage", example_json), ("history", history), ("odometer", odometer)]
  scenarios.run(main, autostart: false, files: files, scene)
}

test "the example's plan" with scenarios {
  with_example(() => {
    expect run_command(example_command) == CommandResult { stdout: example_plan.utf8_lossy() }
  })
}

test "a plan covers 28 days by default" with scenarios {
  with_example(() => {
    printed = run_command("garage history odometer --start 2027-01-07").stdout
    expect printed.starts_with("PIT PLAN, Thu 2027-01-07 to Wed 2027-02-03\n")
  })
}

test "bad input is refused, with its place and no plan" with scenarios {
  with_example(() => {
    expect run_command("garage history x") == refusal(`"x": no such file or folder`)
    expect run_command("garage odometer history")
      == refusal("odometer: inspection: there's no column with this name, on line 1")
    expect run_command("garage history odometer --start 2027-01-05")
      == refusal("bus 101 has a reading on 2027-01-06, which is after the plan starts")
    write_file("garage", "\{}")
    expect run_command(example_command) == refusal(`garage: "inspections": is needed`)
  })
}

test "a pasted no-break space doesn't make a second bus" with scenarios {
  with_example(() => {
    write_file("odometer", concat([odometer, "105\u{a0},2027-01-07,79000\n"]))
    expect run_command(example_command) == refusal(
      "odometer: bus 105 is written in two ways that look the same, on 2027-01-06 and 2027-01-07"
    )
  })
}

test "a wrong option is refused" with scenarios {
  with_example(() => {
    expect run_command("garage history odometer --start 2027-02-30").exit_code == 2
    expect run_command("garage history odometer --start 0000-01-01").exit_code == 2
    expect run_command("garage history odometer --days 0").exit_code == 2
    expect run_command("garage history odometer --start 2027-01-07 --days 4000000000")
      == refusal("the plan needs dates after the year 9999")
    expect run_command("--help").stdout.contains("usage")
  })
}

test "a plan that can't be printed in full exits with 3" with scenarios {
  with_example(() => {
    process = start_command(example_command)
    process.close_output()
    expect process.wait_for_exit(1m) == 3
  })
}

test "the calendar's first day and the largest numbers can be planned" with scenarios {
  with_example(() => {
    extreme = example_json
      .replace(`"hours": 8`, `"hours": 92233720368547758`)
      .replace(`"pit_hours": 8`, `"pit_hours": 92233720368547758.07`)
      .replace("36000", "4294967295")
      .replace(`"min_daily_miles": 60`, `"min_daily_miles": 1, "fold_days": 4294967295`)
    write_file("garage", extreme)
    write_file("history", "bus,date,inspection,odometer\n")
    write_file("odometer", "bus,date,odometer\r\nÖ 1,0001-01-01,4294967295\r\n")
    run = run_command("garage history odometer --start 0001-01-01")
    expect run.exit_code == 0
    expect run.stdout.contains("Ö 1  large  92233720368547758 h  OVERDUE  no large on record")
  })
}

type Input = garage | history | odometer

// Changes one byte of an example file, or cuts the file off there.
test "a damaged file gets a plan or a refusal, and never a crash" (
  input: Input,
  position: u16,
  new_byte: u8?,
) with scenarios {
  var bytes = copy match input {
    :garage => example_json
    :history => history
    :odometer => odometer
  }

  at = Int(position) % bytes.size
  if new_byte is some(byte) { bytes[at] = byte } else { bytes.truncate(at) }
  with_example(() => {
    write_file(input.name, bytes)
    run = run_command(example_command)
    if run.exit_code == 0 {
      expect run.stdout.starts_with("PIT PLAN") and run.stderr == ""
    } else {
      expect run.exit_code == 2 and run.stdout == "" and run.stderr.starts_with("pit-planner: ")
    }
  })
}

// The plan for this many buses, each at 90,000 miles on its first morning.
fn march_plan(weekdays: [(Hours, u32); 5], buses: Size, services: Str, days: Int) -> Text {
  readings = readings_on("2027-03-01", 90_000, buses)
  Inputs { setup: garage_of(weekdays, min_daily_miles: 50), services, readings, days }.plan()
}

test "a small isn't booked on the day before a large that's in time for it" with scenarios {
  weekdays: [(Hours, u32); 5] = [(6, 0), (8, 1), (0, 1), (4, 1), (0, 1)]
  services = """
    101,2026-03-04,large,71900
    101,2026-11-10,medium,84450
    101,2027-01-02,small,87100
    102,2026-06-29,large,77750
    102,2026-11-10,medium,84450
    102,2027-01-03,small,87150
    """
  expect march_plan(weekdays, buses: 2, services: services, days: 7) == """
    PIT PLAN, Mon 2027-03-01 to Sun 2027-03-07
      2 buses, 2 inspections, 0 short mornings

    BUSES TO PARK
      none

    DAILY LIST
    Mon 2027-03-01  pit 2 of 6 h, 1 ready for 0 needed
      102  small  2 h  2 days early  small due 2027-03-03 by months
    Tue 2027-03-02  pit 8 of 8 h, 1 ready for 1 needed
      101  large  8 h  on the day  small due 2027-03-02 by months, with large due 2027-03-04 by months
    Wed 2027-03-03  pit closed, 2 ready for 1 needed
    Thu 2027-03-04  pit 0 of 4 h, 2 ready for 1 needed
    Fri 2027-03-05  pit closed, 2 ready for 1 needed
    Sat 2027-03-06  pit closed, 2 ready for 0 needed
    Sun 2027-03-07  pit closed, 2 ready for 0 needed

    DUE DATES
      bus  miles a day  small                 medium                large
      101           50  2027-03-02 by months  2027-05-10 by months  2027-03-04 by months
      102           50  2027-03-03 by months  2027-05-10 by months  2027-06-29 by months

    """
}

test "a small isn't booked for a large that comes after the plan's last day" with scenarios {
  weekdays: [(Hours, u32); 5] = [(6, 0), (8, 1), (0, 1), (4, 1), (0, 1)]
  services = """
    101,2026-03-04,large,71900
    101,2026-11-10,medium,84450
    101,2027-01-02,small,87100
    102,2026-06-29,large,77750
    102,2026-11-10,medium,84450
    102,2027-01-03,small,87150
    """
  expect march_plan(weekdays, buses: 2, services: services, days: 1) == """
    PIT PLAN, Mon 2027-03-01 to Mon 2027-03-01
      2 buses, 1 inspection, 0 short mornings

    BUSES TO PARK
      none

    DAILY LIST
    Mon 2027-03-01  pit 2 of 6 h, 1 ready for 0 needed
      102  small  2 h  2 days early  small due 2027-03-03 by months

    DUE DATES
      bus  miles a day  small                 medium                large
      101           50  2027-03-02 by months  2027-05-10 by months  2027-03-04 by months
      102           50  2027-03-03 by months  2027-05-10 by months  2027-06-29 by months

    """
}

test "a small isn't booked before a medium that's in time for it" with scenarios {
  weekdays: [(Hours, u32); 5] = [(4, 0), (0, 1), (8, 1), (0, 1), (0, 1)]
  services = """
    101,2026-06-29,large,77750
    101,2026-09-07,medium,81250
    101,2027-01-06,small,87300
    102,2026-06-29,large,77750
    102,2026-11-10,medium,84450
    102,2027-01-07,small,87350
    """
  expect march_plan(weekdays, buses: 2, services: services, days: 7) == """
    PIT PLAN, Mon 2027-03-01 to Sun 2027-03-07
      2 buses, 2 inspections, 0 short mornings

    BUSES TO PARK
      none

    DAILY LIST
    Mon 2027-03-01  pit 2 of 4 h, 1 ready for 0 needed
      102  small  2 h  6 days early  small due 2027-03-07 by months
    Tue 2027-03-02  pit closed, 2 ready for 1 needed
    Wed 2027-03-03  pit 4.5 of 8 h, 1 ready for 1 needed
      101  medium  4.5 h  3 days early  small due 2027-03-06 by months, with medium due 2027-03-07 by months
    Thu 2027-03-04  pit closed, 2 ready for 1 needed
    Fri 2027-03-05  pit closed, 2 ready for 1 needed
    Sat 2027-03-06  pit closed, 2 ready for 0 needed
    Sun 2027-03-07  pit closed, 2 ready for 0 needed

    DUE DATES
      bus  miles a day  small                 medium                large
      101           50  2027-03-06 by months  2027-03-07 by months  2027-06-29 by months
      102           50  2027-03-07 by months  2027-05-10 by months  2027-06-29 by months

    """
}

test "a small isn't booked before a large that's in time for its miles" with scenarios {
  weekdays: [(Hours, u32); 5] = [(8, 1), (4, 1), (6, 1), (8, 1), (0, 1)]
  services = """
    101,2026-06-29,large,77750
    101,2026-09-01,medium,80950
    101,2027-01-01,small,87050
    102,2026-05-10,large,54600
    102,2026-11-16,medium,77400
    102,2027-01-14,small,84480
    103,2026-06-29,large,77750
    103,2026-09-07,medium,81250
    103,2027-01-07,small,87350
    """
  expect march_plan(weekdays, buses: 3, services: services, days: 7) == """
    PIT PLAN, Mon 2027-03-01 to Sun 2027-03-07
      3 buses, 3 inspections, 0 short mornings

    BUSES TO PARK
      none

    DAILY LIST
    Mon 2027-03-01  pit 4.5 of 8 h, 2 ready for 1 needed
      101  medium  4.5 h  on the day  medium due 2027-03-01 by months
    Tue 2027-03-02  pit 0 of 4 h, 3 ready for 1 needed
    Wed 2027-03-03  pit 4.5 of 6 h, 2 ready for 1 needed
      103  medium  4.5 h  4 days early  medium due 2027-03-07 by months
    Thu 2027-03-04  pit 8 of 8 h, 2 ready for 1 needed
      102  large  8 h  on the day  small due 2027-03-04 by miles, with large due 2027-03-05 by miles
    Fri 2027-03-05  pit closed, 3 ready for 1 needed
    Sat 2027-03-06  pit closed, 3 ready for 0 needed
    Sun 2027-03-07  pit closed, 3 ready for 0 needed

    DUE DATES
      bus  miles a day  small                 medium                large
      101           50  2027-03-01 by months  2027-03-01 by months  2027-06-29 by months
      102          120  2027-03-04 by miles   2027-04-14 by miles   2027-03-05 by miles
      103           50  2027-03-07 by months  2027-03-07 by months  2027-06-29 by months

    """
}

test "a medium isn't booked before a large that's in time for it" with scenarios {
  weekdays: [(Hours, u32); 5] = [(7, 0), (8, 1), (0, 1), (4, 1), (0, 1)]
  services = """
    101,2026-03-04,large,71900
    101,2026-09-02,medium,81000
    101,2027-01-02,small,87100
    102,2026-06-29,large,77750
    102,2026-11-10,medium,84450
    102,2027-01-03,small,87150
    """
  expect march_plan(weekdays, buses: 2, services: services, days: 7) == """
    PIT PLAN, Mon 2027-03-01 to Sun 2027-03-07
      2 buses, 2 inspections, 0 short mornings

    BUSES TO PARK
      none

    DAILY LIST
    Mon 2027-03-01  pit 2 of 7 h, 1 ready for 0 needed
      102  small  2 h  2 days early  small due 2027-03-03 by months
    Tue 2027-03-02  pit 8 of 8 h, 1 ready for 1 needed
      101  large  8 h  on the day  medium due 2027-03-02 by months, with large due 2027-03-04 by months
    Wed 2027-03-03  pit closed, 2 ready for 1 needed
    Thu 2027-03-04  pit 0 of 4 h, 2 ready for 1 needed
    Fri 2027-03-05  pit closed, 2 ready for 1 needed
    Sat 2027-03-06  pit closed, 2 ready for 0 needed
    Sun 2027-03-07  pit closed, 2 ready for 0 needed

    DUE DATES
      bus  miles a day  small                 medium                large
      101           50  2027-03-02 by months  2027-03-02 by months  2027-03-04 by months
      102           50  2027-03-03 by months  2027-05-10 by months  2027-06-29 by months

    """
}

test "two visits stand if the larger is one day too late for the smaller" with scenarios {
  weekdays: [(Hours, u32); 5] = [(2, 1), (8, 1), (6, 1), (8, 1), (2, 1)]
  services = """
    101,2026-06-29,large,77750
    101,2026-09-07,medium,81250
    101,2027-01-05,small,87250
    102,2026-06-29,large,77750
    102,2026-09-02,medium,81000
    102,2027-01-01,small,87050
    103,2026-03-07,large,72050
    103,2026-11-10,medium,84450
    103,2027-01-04,small,87200
    """
  expect march_plan(weekdays, buses: 3, services: services, days: 7) == """
    PIT PLAN, Mon 2027-03-01 to Sun 2027-03-07
      3 buses, 4 inspections, 0 short mornings

    BUSES TO PARK
      none

    DAILY LIST
    Mon 2027-03-01  pit 2 of 2 h, 2 ready for 1 needed
      102  small  2 h  on the day  small due 2027-03-01 by months
    Tue 2027-03-02  pit 4.5 of 8 h, 2 ready for 1 needed
      102  medium  4.5 h  on the day  medium due 2027-03-02 by months
    Wed 2027-03-03  pit 4.5 of 6 h, 2 ready for 1 needed
      101  medium  4.5 h  2 days early  small due 2027-03-05 by months, with medium due 2027-03-07 by months
    Thu 2027-03-04  pit 8 of 8 h, 2 ready for 1 needed
      103  large  8 h  on the day  small due 2027-03-04 by months, with large due 2027-03-07 by months
    Fri 2027-03-05  pit 0 of 2 h, 3 ready for 1 needed
    Sat 2027-03-06  pit closed, 3 ready for 0 needed
    Sun 2027-03-07  pit closed, 3 ready for 0 needed

    DUE DATES
      bus  miles a day  small                 medium                large
      101           50  2027-03-05 by months  2027-03-07 by months  2027-06-29 by months
      102           50  2027-03-01 by months  2027-03-02 by months  2027-06-29 by months
      103           50  2027-03-04 by months  2027-05-10 by months  2027-03-07 by months

    """
}

test "two visits stand if the larger is two days too late for the smaller" with scenarios {
  weekdays: [(Hours, u32); 5] = [(0, 0), (2, 0), (0, 0), (8, 0), (0, 0)]
  services = """
    101,2026-03-04,large,71900
    101,2026-11-10,medium,84450
    101,2027-01-02,small,87100
    """
  expect march_plan(weekdays, buses: 1, services: services, days: 7) == """
    PIT PLAN, Mon 2027-03-01 to Sun 2027-03-07
      1 bus, 2 inspections, 0 short mornings

    BUSES TO PARK
      none

    DAILY LIST
    Mon 2027-03-01  pit closed, 1 ready for 0 needed
    Tue 2027-03-02  pit 2 of 2 h, 0 ready for 0 needed
      101  small  2 h  on the day  small due 2027-03-02 by months
    Wed 2027-03-03  pit closed, 1 ready for 0 needed
    Thu 2027-03-04  pit 8 of 8 h, 0 ready for 0 needed
      101  large  8 h  on the day  large due 2027-03-04 by months
    Fri 2027-03-05  pit closed, 1 ready for 0 needed
    Sat 2027-03-06  pit closed, 1 ready for 0 needed
    Sun 2027-03-07  pit closed, 1 ready for 0 needed

    DUE DATES
      bus  miles a day  small                 medium                large
      101           50  2027-03-02 by months  2027-05-10 by months  2027-03-04 by months

    """
}

fn quiet_plan(services: Str, readings: Str, days: Int) -> Text {
  Inputs { setup: quiet_garage(), services, readings, days }.plan()
}

test "a bus that's back from a long rest is planned at its working pace" with scenarios {
  services = """
    101,2026-07-20,large,100000
    101,2027-02-07,medium,100000
    """
  readings = "101,2027-03-01,105280"
  expect quiet_plan(services, readings, days: 7) == """
    PIT PLAN, Mon 2027-03-01 to Sun 2027-03-07
      1 bus, 1 inspection, 0 short mornings

    BUSES TO PARK
      none

    DAILY LIST
    Mon 2027-03-01  pit 0 of 8 h, 1 ready for 0 needed
    Tue 2027-03-02  pit 0 of 8 h, 1 ready for 0 needed
    Wed 2027-03-03  pit 2 of 8 h, 0 ready for 0 needed
      101  small  2 h  on the day  small due 2027-03-03 by miles
    Thu 2027-03-04  pit 0 of 8 h, 1 ready for 0 needed
    Fri 2027-03-05  pit 0 of 8 h, 1 ready for 0 needed
    Sat 2027-03-06  pit closed, 1 ready for 0 needed
    Sun 2027-03-07  pit closed, 1 ready for 0 needed

    DUE DATES
      bus  miles a day  small                medium               large
      101          240  2027-03-03 by miles  2027-04-22 by miles  2027-07-06 by miles

    """
}

test "weekly readings from a rest don't slow a bus that's back at work" with scenarios {
  services = """
    101,2026-07-20,large,100000
    101,2027-01-08,medium,110000
    """
  readings = """
    101,2027-01-25,112400
    101,2027-02-01,112400
    101,2027-02-08,112400
    101,2027-02-15,112400
    101,2027-02-22,113800
    101,2027-03-01,115200
    """
  expect quiet_plan(services, readings, days: 7) == """
    PIT PLAN, Mon 2027-03-01 to Sun 2027-03-07
      1 bus, 1 inspection, 0 short mornings

    BUSES TO PARK
      none

    DAILY LIST
    Mon 2027-03-01  pit 0 of 8 h, 1 ready for 0 needed
    Tue 2027-03-02  pit 0 of 8 h, 1 ready for 0 needed
    Wed 2027-03-03  pit 0 of 8 h, 1 ready for 0 needed
    Thu 2027-03-04  pit 2 of 8 h, 0 ready for 0 needed
      101  small  2 h  on the day  small due 2027-03-04 by miles
    Fri 2027-03-05  pit 0 of 8 h, 1 ready for 0 needed
    Sat 2027-03-06  pit closed, 1 ready for 0 needed
    Sun 2027-03-07  pit closed, 1 ready for 0 needed

    DUE DATES
      bus  miles a day  small                medium               large
      101          200  2027-03-04 by miles  2027-05-03 by miles  2027-06-12 by miles

    """
}

test "a bus gets the greatest of its two averages and the minimum" with scenarios {
  services = """
    101,2027-01-20,large,50000
    102,2027-01-20,large,50000
    103,2027-01-20,large,50000
    104,2027-02-24,large,0
    """
  readings = """
    101,2027-02-01,51000
    101,2027-02-22,55200
    101,2027-03-01,55200
    102,2027-02-01,50100
    102,2027-02-22,50400
    102,2027-03-01,50750
    103,2027-02-01,51000
    103,2027-02-22,52000
    103,2027-03-01,52701
    104,2027-02-28,300
    104,2027-03-01,550
    """
  expect quiet_plan(services, readings, days: 2) == """
    PIT PLAN, Mon 2027-03-01 to Tue 2027-03-02
      4 buses, 0 inspections, 0 short mornings

    BUSES TO PARK
      none

    DAILY LIST
    Mon 2027-03-01  pit 0 of 8 h, 4 ready for 0 needed
    Tue 2027-03-02  pit 0 of 8 h, 4 ready for 0 needed

    DUE DATES
      bus  miles a day  small                 medium                large
      101          150  2027-03-05 by miles   2027-05-24 by miles   2027-09-21 by miles
      102           60  2027-03-20 by months  2027-07-20 by months  2028-01-20 by months
      103          101  2027-03-20 by months  2027-07-20 by months  2028-01-20 by months
      104          110  2027-04-18 by miles   2027-08-05 by miles   2028-01-16 by miles

    """
}

test "the one-week average starts at the last reading that's a week old, in either file"
    with scenarios {
  services = """
    101,2027-01-20,large,50000
    102,2027-01-20,large,50000
    103,2027-01-20,large,50000
    104,2027-01-20,large,50000
    104,2027-02-19,small,51000
    105,2027-01-20,large,50000
    """
  readings = """
    101,2027-02-01,51000
    101,2027-02-22,51000
    101,2027-03-01,52400
    102,2027-02-01,51000
    102,2027-02-15,51000
    102,2027-02-23,51000
    102,2027-03-01,52400
    103,2027-01-27,51000
    103,2027-02-17,51000
    103,2027-02-21,51100
    103,2027-02-24,52050
    104,2027-02-01,51000
    104,2027-03-01,52800
    105,2027-02-01,51000
    105,2027-02-22,51000
    105,2027-02-22,51140
    105,2027-03-01,52400
    """
  expect quiet_plan(services, readings, days: 2) == """
    PIT PLAN, Mon 2027-03-01 to Tue 2027-03-02
      5 buses, 0 inspections, 0 short mornings

    BUSES TO PARK
      none

    DAILY LIST
    Mon 2027-03-01  pit 0 of 8 h, 5 ready for 0 needed
    Tue 2027-03-02  pit 0 of 8 h, 5 ready for 0 needed

    DUE DATES
      bus  miles a day  small                 medium                large
      101          200  2027-03-18 by miles   2027-05-17 by miles   2027-08-15 by miles
      102          100  2027-03-20 by months  2027-07-20 by months  2028-01-20 by months
      103          150  2027-03-20 by months  2027-06-09 by miles   2027-10-07 by miles
      104          180  2027-03-23 by miles   2027-05-23 by miles   2027-08-31 by miles
      105          180  2027-03-20 by months  2027-05-25 by miles   2027-09-02 by miles

    """
}

test "a bus is refused if its last week alone is too fast" with scenarios {
  services = "101,2027-01-20,large,50000"
  readings = """
    101,2027-02-01,51000
    101,2027-02-22,53000
    101,2027-03-01,103000
    """
  expect Inputs { setup: quiet_garage(), services, readings, days: 3 }.run()
    == refusal("bus 101 runs 7143 miles a day, which is more than the small interval")
}

test "a bus is listed if neither file has a reading from the last 31 days" with scenarios {
  services = """
    9,2027-01-10,large,50000
    101,2027-01-10,large,50000
    102,2027-01-10,large,50000
    103,2027-01-10,large,50000
    103,2027-02-09,small,51500
    """
  readings = """
    102,2027-01-28,50900
    101,2027-01-29,50950
    103,2027-01-15,50250
    9,2027-01-12,50100
    """
  expect quiet_plan(services, readings, days: 2) == """
    PIT PLAN, Mon 2027-03-01 to Tue 2027-03-02
      4 buses, 0 inspections, 0 short mornings

    BUSES TO PARK
      none

    ODOMETERS TO READ
      9    last read 2027-01-12
      102  last read 2027-01-28

    DAILY LIST
    Mon 2027-03-01  pit 0 of 8 h, 4 ready for 0 needed
    Tue 2027-03-02  pit 0 of 8 h, 4 ready for 0 needed

    DUE DATES
      bus  miles a day  small                 medium                large
      9             60  2027-03-10 by months  2027-07-10 by months  2028-01-10 by months
      101           60  2027-03-10 by months  2027-07-10 by months  2028-01-10 by months
      102           60  2027-03-10 by months  2027-07-10 by months  2028-01-10 by months
      103           60  2027-04-09 by months  2027-07-10 by months  2028-01-10 by months

    """
}

test "a parked bus with an old reading is on both lists" with scenarios {
  services = """
    101,2026-11-02,large,50000
    102,2027-01-10,large,50000
    """
  readings = """
    101,2026-11-30,52800
    102,2027-03-01,53000
    """
  var setup = quiet_garage()
  setup.special_days[date("2027-03-01")] = Shift { pit_hours: 0, buses_needed: 0 }
  inputs = Inputs { setup, services, readings, days: 3 }
  expect inputs.plan() == """
    PIT PLAN, Mon 2027-03-01 to Wed 2027-03-03
      2 buses, 1 inspection, 0 short mornings

    BUSES TO PARK
      101  from Mon 2027-03-01  until its inspection on Tue 2027-03-02  small due 2026-12-31 by miles

    ODOMETERS TO READ
      101  last read 2026-11-30

    DAILY LIST
    Mon 2027-03-01  pit closed, 1 ready for 0 needed
      101  PARK    OVERDUE  small due 2026-12-31 by miles
    Tue 2027-03-02  pit 2 of 8 h, 1 ready for 0 needed
      101  small  2 h  OVERDUE  small due 2026-12-31 by miles
    Wed 2027-03-03  pit 0 of 8 h, 2 ready for 0 needed

    DUE DATES
      bus  miles a day  small                 medium                large
      101          100  2026-12-31 by miles   2027-04-30 by miles   2027-10-27 by miles
      102           60  2027-03-10 by months  2027-07-10 by months  2028-01-10 by months

    """
}

type DaysAgo = Int where 0 <= it <= 60

// Each bus has run 100 miles a day since its large, so a reading on the first morning tells the
// plan nothing new. They're all overdue, and the pit can't take them all at once.
test "old readings add their section, and change nothing else" (ages: [DaysAgo; 6]) with scenarios {
  today = helpers.day("2027-03-01")
  var services = "", readings = "", fresh = "", rows = ""
  for bus, age in ages {
    read_on = Date.from_day_number(today - age)
    services.add("{bus},{Date.from_day_number(today - 61)},large,0\n")
    readings.add("{bus},{read_on},{(61 - age) * 100}\n")
    fresh.add("{bus},2027-03-01,6100\n")
    if age > 31 { rows.add("  {bus}  last read {read_on}\n") }
  }

  section = if rows.is_empty() { "" } else { "ODOMETERS TO READ\n{rows}\n" }
  expect quiet_plan(services, readings, days: 7)
    == quiet_plan(services, fresh, days: 7).replace("DAILY LIST", "{section}DAILY LIST")
}

test "started jobs get the pit in the file's order" with scenarios {
  setup = slow_garage(large_days: 1, needed: 2)
  services = """
    101,2026-10-05,large,94900
    101,2027-01-12,small,99850
    102,2026-01-14,large,81700
    102,2026-10-05,medium,94900
    102,2027-01-12,small,99850
    103,2026-10-05,large,94900
    103,2027-01-12,small,99850
    """
  readings = readings_on("2027-01-15", 100_000, buses: 3)
  started = "102,large,10.5\n101,small,4.25"
  inputs = Inputs { setup, services, readings, started, start: "2027-01-15", days: 6 }
  expect inputs.plan() == """
    PIT PLAN, Fri 2027-01-15 to Wed 2027-01-20
      3 buses, 2 inspections, 2 short mornings

    BUSES TO PARK
      none

    DAILY LIST
    Fri 2027-01-15  pit 6 of 6 h, 1 ready for 2 needed, SHORT BY 1
      101  small  0 h, 4.25 to go  continued
      102  large  6 h, 4.5 to go   continued
    Sat 2027-01-16  pit closed, 1 ready for 1 needed
      101  small  0 h, 4.25 to go  continued
      102  large  0 h, 4.5 to go   continued
    Sun 2027-01-17  pit closed, 1 ready for 1 needed
      101  small  0 h, 4.25 to go  continued
      102  large  0 h, 4.5 to go   continued
    Mon 2027-01-18  pit 8 of 8 h, 1 ready for 2 needed, SHORT BY 1
      101  small  3.5 h, 0.75 to go  continued
      102  large  4.5 h              continued
    Tue 2027-01-19  pit 0.75 of 8 h, 2 ready for 2 needed
      101  small  0.75 h  continued
    Wed 2027-01-20  pit 0 of 8 h, 3 ready for 2 needed

    DUE DATES
      bus  miles a day  small                 medium                large
      101           50  2027-03-12 by months  2027-04-05 by months  2027-10-05 by months
      102           50  2027-03-12 by months  2027-04-05 by months  2027-01-14 by months
      103           50  2027-03-12 by months  2027-04-05 by months  2027-10-05 by months

    """
}

test "a started job on an unknown bus is refused" with scenarios {
  setup = slow_garage(large_days: 2, needed: 1)
  services = """
    101,2026-10-05,large,95100
    101,2027-01-08,small,99850
    102,2026-10-05,large,95100
    102,2027-01-08,small,99850
    """
  readings = readings_on("2027-01-11", 100_000, buses: 2)
  started = "999,large,8"
  inputs = Inputs { setup, services, readings, started, start: "2027-01-11", days: 5 }
  expect inputs.run() == refusal("bus 999 has a started job but isn't in the fleet")
}

fn run_with_started(rows: Str) -> CommandResult {
  run_example_with("started", "bus,inspection,hours_left\n{rows}")
}

test "a wrong row among the started jobs is refused" with scenarios {
  with_example(() => {
    expect run_with_started("102,small,1\n103,small,1\n102,large,1")
      == refusal("bus 102 is listed twice among the started jobs")
    expect run_with_started("102,small,0")
      == refusal("started: hours_left: must be more than 0, on line 2")
    for row in ["102,small,-1", "102,small,1.005", "102,small,", "102,huge,1", ",small,1"] {
      run = run_with_started(row)
      expect run.exit_code == 2 and run.stdout == "" and run.stderr.contains("on line 2")
    }
  })
}

test "a file with no started jobs changes nothing" with scenarios {
  with_example(() => {
    as_usual = CommandResult { stdout: example_plan.utf8_lossy() }
    expect run_with_started("") == as_usual
    expect run_example_with("started", "") == as_usual
  })
}

test "started jobs may overrun by any number of hours" with scenarios {
  with_example(() => {
    printed = run_with_started("103,small,92233720368547758.07\n104,small,92233720368547758").stdout
    expect printed.contains("8 buses, 2 inspections")
    expect printed.contains("103  small  8 h, 92233720368547750.07 to go  continued\n")
  })
}

test "a spread job resets its due dates from its last day" with scenarios {
  var setup = Garage { ..slow_garage(large_days: 2, needed: 0), pull_days: 2 }
  setup.inspections.small.miles = 400
  services = """
    101,2026-01-12,large,81800
    101,2026-10-05,medium,95100
    101,2027-01-08,small,99850
    """
  readings = readings_on("2027-01-11", 100_000, buses: 1)
  inputs = Inputs { setup, services, readings, start: "2027-01-11", days: 12 }
  expect inputs.plan() == """
    PIT PLAN, Mon 2027-01-11 to Fri 2027-01-22
      1 bus, 2 inspections, 0 short mornings

    BUSES TO PARK
      none

    DAILY LIST
    Mon 2027-01-11  pit 0 of 8 h, 1 ready for 0 needed
    Tue 2027-01-12  pit 8 of 8 h, 0 ready for 0 needed
      101  large  8 h, 8 to go  on the day  large due 2027-01-12 by months
    Wed 2027-01-13  pit 8 of 8 h, 0 ready for 0 needed
      101  large  8 h  continued
    Thu 2027-01-14  pit 0 of 8 h, 1 ready for 0 needed
    Fri 2027-01-15  pit 0 of 6 h, 1 ready for 0 needed
    Sat 2027-01-16  pit closed, 1 ready for 0 needed
    Sun 2027-01-17  pit closed, 1 ready for 0 needed
    Mon 2027-01-18  pit 0 of 8 h, 1 ready for 0 needed
    Tue 2027-01-19  pit 0 of 8 h, 1 ready for 0 needed
    Wed 2027-01-20  pit 0 of 8 h, 1 ready for 0 needed
    Thu 2027-01-21  pit 2 of 8 h, 0 ready for 0 needed
      101  small  2 h  on the day  small due 2027-01-21 by miles
    Fri 2027-01-22  pit 0 of 6 h, 1 ready for 0 needed

    DUE DATES
      bus  miles a day  small                medium                large
      101           50  2027-01-15 by miles  2027-04-05 by months  2027-01-12 by months

    """
}

test "a spread job takes the hours that others leave, and then comes first" with scenarios {
  setup = slow_garage(large_days: 3, needed: 2)
  services = """
    101,2026-01-10,large,81700
    101,2026-10-05,medium,95100
    101,2027-01-08,small,99850
    102,2026-01-09,large,81650
    102,2026-10-05,medium,95100
    102,2027-01-08,small,99850
    103,2026-10-05,large,95100
    103,2026-11-09,small,96850
    104,2026-10-05,large,95100
    104,2027-01-08,small,99850
    """
  readings = readings_on("2027-01-11", 100_000, buses: 4)
  inputs = Inputs { setup, services, readings, start: "2027-01-11", days: 6 }
  expect inputs.plan() == """
    PIT PLAN, Mon 2027-01-11 to Sat 2027-01-16
      4 buses, 3 inspections, 1 short morning

    BUSES TO PARK
      101  from Mon 2027-01-11  until its inspection on Wed 2027-01-13  large due 2027-01-10 by months

    DAILY LIST
    Mon 2027-01-11  pit 8 of 8 h, 1 ready for 2 needed, SHORT BY 1
      102  large  6 h, 10 to go  OVERDUE  large due 2027-01-09 by months
      103  small  2 h            OVERDUE  small due 2027-01-09 by months
      101  PARK                  OVERDUE  large due 2027-01-10 by months
    Tue 2027-01-12  pit 8 of 8 h, 2 ready for 2 needed
      102  large  8 h, 2 to go  continued
      101  PARK                 OVERDUE    large due 2027-01-10 by months
    Wed 2027-01-13  pit 8 of 8 h, 2 ready for 2 needed
      101  large  6 h, 10 to go  OVERDUE    large due 2027-01-10 by months
      102  large  2 h            continued
    Thu 2027-01-14  pit 8 of 8 h, 3 ready for 2 needed
      101  large  8 h, 2 to go  continued
    Fri 2027-01-15  pit 2 of 6 h, 3 ready for 2 needed
      101  large  2 h  continued
    Sat 2027-01-16  pit closed, 4 ready for 1 needed

    DUE DATES
      bus  miles a day  small                 medium                large
      101           50  2027-03-08 by months  2027-04-05 by months  2027-01-10 by months
      102           50  2027-03-08 by months  2027-04-05 by months  2027-01-09 by months
      103           50  2027-01-09 by months  2027-04-05 by months  2027-10-05 by months
      104           50  2027-03-08 by months  2027-04-05 by months  2027-10-05 by months

    """
}

test "a job isn't begun if closed days would take it past max_days" with scenarios {
  setup = slow_garage(large_days: 3, needed: 1)
  services = """
    101,2026-01-14,large,81700
    101,2026-10-05,medium,94900
    101,2027-01-12,small,99850
    102,2026-10-05,large,94900
    102,2027-01-12,small,99850
    """
  readings = readings_on("2027-01-15", 100_000, buses: 2)
  inputs = Inputs { setup, services, readings, start: "2027-01-15", days: 6 }
  expect inputs.plan() == """
    PIT PLAN, Fri 2027-01-15 to Wed 2027-01-20
      2 buses, 1 inspection, 0 short mornings

    BUSES TO PARK
      101  from Fri 2027-01-15  until its inspection on Mon 2027-01-18  large due 2027-01-14 by months

    DAILY LIST
    Fri 2027-01-15  pit 0 of 6 h, 1 ready for 1 needed
      101  PARK    OVERDUE  large due 2027-01-14 by months
    Sat 2027-01-16  pit closed, 1 ready for 1 needed
      101  PARK    OVERDUE  large due 2027-01-14 by months
    Sun 2027-01-17  pit closed, 1 ready for 1 needed
      101  PARK    OVERDUE  large due 2027-01-14 by months
    Mon 2027-01-18  pit 8 of 8 h, 1 ready for 1 needed
      101  large  8 h, 8 to go  OVERDUE  large due 2027-01-14 by months
    Tue 2027-01-19  pit 8 of 8 h, 1 ready for 1 needed
      101  large  8 h  continued
    Wed 2027-01-20  pit 0 of 8 h, 2 ready for 1 needed

    DUE DATES
      bus  miles a day  small                 medium                large
      101           50  2027-03-12 by months  2027-04-05 by months  2027-01-14 by months
      102           50  2027-03-12 by months  2027-04-05 by months  2027-10-05 by months

    """
}

test "a fold may be spread, over closed days and past the plan's end" with scenarios {
  setup = Garage { ..slow_garage(large_days: 5, needed: 1), pull_days: 0 }
  services = """
    101,2026-01-22,large,82150
    101,2026-10-05,medium,94950
    101,2026-11-15,small,97000
    102,2026-10-05,large,94950
    102,2027-01-11,small,99850
    """
  readings = readings_on("2027-01-14", 100_000, buses: 2)
  inputs = Inputs { setup, services, readings, start: "2027-01-14", days: 5 }
  expect inputs.plan() == """
    PIT PLAN, Thu 2027-01-14 to Mon 2027-01-18
      2 buses, 1 inspection, 0 short mornings

    BUSES TO PARK
      none

    DAILY LIST
    Thu 2027-01-14  pit 0 of 8 h, 2 ready for 1 needed
    Fri 2027-01-15  pit 6 of 6 h, 1 ready for 1 needed
      101  large  6 h, 10 to go  on the day  small due 2027-01-15 by months, with large due 2027-01-22 by months
    Sat 2027-01-16  pit closed, 1 ready for 1 needed
      101  large  0 h, 10 to go  continued
    Sun 2027-01-17  pit closed, 1 ready for 1 needed
      101  large  0 h, 10 to go  continued
    Mon 2027-01-18  pit 8 of 8 h, 1 ready for 1 needed
      101  large  8 h, 2 to go  continued

    DUE DATES
      bus  miles a day  small                 medium                large
      101           50  2027-01-15 by months  2027-04-05 by months  2027-01-22 by months
      102           50  2027-03-11 by months  2027-04-05 by months  2027-10-05 by months

    """
}

test "a job is aimed at the fewest days whose mornings can spare its bus" with scenarios {
  var setup = slow_garage(large_days: 5, needed: 1)
  setup.inspections.medium.max_days = 4
  setup.special_days[date("2027-01-20")] = Shift { pit_hours: 8, buses_needed: 2 }
  services = """
    101,2026-04-06,large,86000
    101,2026-07-15,medium,91000
    101,2027-01-08,small,99850
    102,2026-01-19,large,82150
    102,2026-10-05,medium,95100
    102,2027-01-08,small,99850
    """
  readings = readings_on("2027-01-11", 100_000, buses: 2)
  inputs = Inputs { setup, services, readings, start: "2027-01-11", days: 10 }
  expect inputs.plan() == """
    PIT PLAN, Mon 2027-01-11 to Wed 2027-01-20
      2 buses, 2 inspections, 0 short mornings

    BUSES TO PARK
      none

    DAILY LIST
    Mon 2027-01-11  pit 0 of 8 h, 2 ready for 1 needed
    Tue 2027-01-12  pit 0 of 8 h, 2 ready for 1 needed
    Wed 2027-01-13  pit 0 of 8 h, 2 ready for 1 needed
    Thu 2027-01-14  pit 8 of 8 h, 1 ready for 1 needed
      101  medium  8 h  1 day early  medium due 2027-01-15 by months
    Fri 2027-01-15  pit 0 of 6 h, 2 ready for 1 needed
    Sat 2027-01-16  pit closed, 2 ready for 1 needed
    Sun 2027-01-17  pit closed, 2 ready for 1 needed
    Mon 2027-01-18  pit 8 of 8 h, 1 ready for 1 needed
      102  large  8 h, 8 to go  1 day early  large due 2027-01-19 by months
    Tue 2027-01-19  pit 8 of 8 h, 1 ready for 1 needed
      102  large  8 h  continued
    Wed 2027-01-20  pit 0 of 8 h, 2 ready for 2 needed

    DUE DATES
      bus  miles a day  small                 medium                large
      101           50  2027-03-08 by months  2027-01-15 by months  2027-04-06 by months
      102           50  2027-03-08 by months  2027-04-05 by months  2027-01-19 by months

    """
}

test "a job is pulled ahead of the days that a spread one will fill" with scenarios {
  var setup = slow_garage(large_days: 2, needed: 1)
  setup.special_days[date("2027-01-11")] = Shift { pit_hours: 2, buses_needed: 1 }
  setup.special_days[date("2027-01-12")] = Shift { pit_hours: 0, buses_needed: 1 }
  services = """
    101,2026-01-13,large,81850
    101,2026-10-05,medium,95100
    101,2027-01-08,small,99850
    102,2026-10-05,large,95100
    102,2026-11-14,small,97100
    103,2026-10-05,large,95100
    103,2027-01-08,small,99850
    """
  readings = readings_on("2027-01-11", 100_000, buses: 3)
  inputs = Inputs { setup, services, readings, start: "2027-01-11", days: 5 }
  expect inputs.plan() == """
    PIT PLAN, Mon 2027-01-11 to Fri 2027-01-15
      3 buses, 2 inspections, 0 short mornings

    BUSES TO PARK
      none

    DAILY LIST
    Mon 2027-01-11  pit 2 of 2 h, 2 ready for 1 needed
      102  small  2 h  3 days early  small due 2027-01-14 by months
    Tue 2027-01-12  pit closed, 3 ready for 1 needed
    Wed 2027-01-13  pit 8 of 8 h, 2 ready for 1 needed
      101  large  8 h, 8 to go  on the day  large due 2027-01-13 by months
    Thu 2027-01-14  pit 8 of 8 h, 2 ready for 1 needed
      101  large  8 h  continued
    Fri 2027-01-15  pit 0 of 6 h, 3 ready for 1 needed

    DUE DATES
      bus  miles a day  small                 medium                large
      101           50  2027-03-08 by months  2027-04-05 by months  2027-01-13 by months
      102           50  2027-01-14 by months  2027-04-05 by months  2027-10-05 by months
      103           50  2027-03-08 by months  2027-04-05 by months  2027-10-05 by months

    """
}

test "a second file of charters or of started jobs is refused" with scenarios {
  with_example(() => {
    write_file("schools", "bus,date\n102,2027-01-12")
    write_file("weddings", "bus,date\n105,2027-01-12")
    write_file("blank", "")
    for (option, options) in [
      ("--charters", "--charters schools --charters weddings"),
      ("--charters", "--charters=schools --started blank --charters schools"),
      ("--started", "--started blank --charters schools --started blank"),
    ] {
      run = run_command("{example_command} {options}")
      expect run.exit_code == 2 and run.stdout == "" and run.stderr.contains(option)
    }
  })
}

test "the last --start or --days counts" with scenarios {
  with_example(() => {
    expect run_command("--days 3 --start 2027-02-01 {example_command}")
      == CommandResult { stdout: example_plan.utf8_lossy() }
  })
}
