// The command line, and input that's refused. These tests run the real main on a simulated machine.
// The tests of what a plan says are in plans/, by subject.
import server/scenarios { CommandResult, run_command, start_command, write_file }
import ./helpers { example_json }

const history: [u8] = embed "../example/history.csv"
const odometer: [u8] = embed "../example/odometer.csv"
pub const example_plan: [u8] = embed "../example/plan.txt"
pub const example_command = "garage history odometer --start 2027-01-07 --days 14"

pub fn with_example(scene: fn()) {
  files = [("garage", example_json), ("history", history), ("odometer", odometer)]
  scenarios.run(main, autostart: false, files: files, scene)
}

pub fn refusal(message: Str) -> CommandResult {
  CommandResult { exit_code: 2, stderr: "pit-planner: {message}\n" }
}

test "the example's plan" with scenarios {
  with_example(() => {
    expect run_command(example_command) == CommandResult { stdout: example_plan.utf8_lossy() }
  })
}

test "a plan covers 28 days by default" with scenarios {
  with_example(() => {
    printed = run_command("garage history odometer --start 2027-01-07").stdout
    expect printed.starts_with("PIT PLAN, Thu 2027-01-07 to Wed 2027-02-03\n")
  })
}

test "bad input is refused, with its place and no plan" with scenarios {
  with_example(() => {
    expect run_command("garage history x") == refusal(`"x": no such file or folder`)
    expect run_command("garage odometer history")
      == refusal("odometer: inspection: there's no column with this name, on line 1")
    expect run_command("garage history odometer --start 2027-01-05")
      == refusal("bus 101 has a reading on 2027-01-06, which is after the plan starts")
    write_file("garage", "\{}")
    expect run_command(example_command) == refusal(`garage: "inspections": is needed`)
  })
}

test "a pasted no-break space doesn't make a second bus" with scenarios {
  with_example(() => {
    write_file("odometer", concat([odometer, "105\u{a0},2027-01-07,79000\n"]))
    expect run_command(example_command) == refusal(
      "odometer: bus 105 is written in two ways that look the same, on 2027-01-06 and 2027-01-07"
    )
  })
}

test "a wrong option is refused" with scenarios {
  with_example(() => {
    expect run_command("garage history odometer --start 2027-02-30").exit_code == 2
    expect run_command("garage history odometer --start 0000-01-01").exit_code == 2
    expect run_command("garage history odometer --days 0").exit_code == 2
    expect run_command("garage history odometer --start 2027-01-07 --days 4000000000")
      == refusal("the plan needs dates after the year 9999")
    expect run_command("--help").stdout.contains("usage")
  })
}

test "a second file of charters or of started jobs is refused" with scenarios {
  with_example(() => {
    write_file("schools", "bus,date\n102,2027-01-12")
    write_file("weddings", "bus,date\n105,2027-01-12")
    write_file("blank", "")
    for (option, options) in [
      ("--charters", "--charters schools --charters weddings"),
      ("--charters", "--charters=schools --started blank --charters schools"),
      ("--started", "--started blank --charters schools --started blank"),
    ] {
      run = run_command("{example_command} {options}")
      expect run.exit_code == 2 and run.stdout == "" and run.stderr.contains(option)
    }
  })
}

test "the last --start or --days counts" with scenarios {
  with_example(() => {
    expect run_command("--days 3 --start 2027-02-01 {example_command}")
      == CommandResult { stdout: example_plan.utf8_lossy() }
  })
}

test "a plan that can't be printed in full exits with 3" with scenarios {
  with_example(() => {
    process = start_command(example_command)
    process.close_output()
    expect process.wait_for_exit(1m) == 3
  })
}

test "the calendar's first day and the largest numbers can be planned" with scenarios {
  with_example(() => {
    extreme = example_json
      .replace(`"hours": 8`, `"hours": 92233720368547758`)
      .replace(`"pit_hours": 8`, `"pit_hours": 92233720368547758.07`)
      .replace("36000", "4294967295")
      .replace(`"min_daily_miles": 60`, `"min_daily_miles": 1, "fold_days": 4294967295`)
    write_file("garage", extreme)
    write_file("history", "bus,date,inspection,odometer\n")
    write_file("odometer", "bus,date,odometer\r\nÖ 1,0001-01-01,4294967295\r\n")
    run = run_command("garage history odometer --start 0001-01-01")
    expect run.exit_code == 0
    expect run.stdout.contains("Ö 1  large  92233720368547758 h  OVERDUE  no large on record")
  })
}

type Input = garage | history | odometer
type Digit = u8 where '0' <= it <= '9'

// Changes one byte of the file, or cuts it off there. That's nearly always refused.
fn broken(file: [u8], position: Size, new_byte: u8?) -> List<u8> {
  var bytes = copy file
  at = position % bytes.size
  if new_byte is some(byte) { bytes[at] = byte } else { bytes.truncate(at) }
  bytes
}

// Changes one of the file's digits, which often leaves a file that can be planned.
fn mistyped(file: [u8], position: Size, digit: Digit) -> List<u8> {
  var bytes = copy file, digits = List<Size>()
  for at, byte in file {
    if byte.is_digit() { digits.push(at) }
  }

  bytes[digits[position % digits.size]] = digit
  bytes
}

test "a damaged file gets a plan or a refusal, and never a crash" (
  input: Input,
  position: u16,
  new_byte: u8?,
  digit: Digit,
) with scenarios {
  file = match input {
    :garage => example_json
    :history => history
    :odometer => odometer
  }

  with_example(() => {
    for damaged in [broken(file, position, new_byte), mistyped(file, position, digit)] {
      write_file(input.name, damaged)
      run = run_command(example_command)
      if run.exit_code == 0 {
        expect run.stdout.starts_with("PIT PLAN") and run.stderr == ""
      } else {
        expect run.exit_code == 2 and run.stdout == "" and run.stderr.starts_with("pit-planner: ")
      }
    }
  })
}
