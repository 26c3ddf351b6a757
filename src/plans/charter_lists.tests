// The file of charters, and how they are printed.
import server/scenarios { CommandResult }
import ../garage { Shift }
import ../helpers { date }
import ../main { example_plan, refusal, with_example }
import ./garages { charter_garage, plain_garage }
import ./runs { Inputs, run_example_with }

test "a charter for an unknown bus is refused" with scenarios {
  setup = charter_garage()
  services = """
    101,2026-11-14,large,1000
    102,2027-01-04,large,1000
    """
  readings = "101,2027-01-11,6800\n102,2027-01-11,1700"
  charters = "101,2027-01-14\n777,2027-01-15"
  inputs = Inputs { setup, services, readings, charters, start: "2027-01-11", days: 5 }
  expect inputs.run() == refusal("bus 777 has a charter but isn't in the fleet")
}

test "a wrong row among the charters is refused, even if it's past" with scenarios {
  with_example(() => {
    expect run_example_with("charters", "bus,date\n777,2020-01-01")
      == refusal("bus 777 has a charter but isn't in the fleet")
    for row in ["102,2027-02-30", "102,2026-13-01", "102,Friday", "102,", "102", ",2027-01-12"] {
      run = run_example_with("charters", "bus,date\n{row}")
      expect run.exit_code == 2 and run.stdout == "" and run.stderr.contains("line 2")
    }
  })
}

test "no charters, or only past or distant ones, change nothing" with scenarios {
  with_example(() => {
    for text in ["", "bus,date\n", "bus,date\n102,2027-01-06\n105,0001-01-01\n102,9999-12-31"] {
      expect run_example_with("charters", text)
        == CommandResult { stdout: example_plan.utf8_lossy() }
    }
  })
}

test "a heading ends with its charters, once each and in the fleet's order" with scenarios {
  var setup = charter_garage()
  setup.special_days[date("2027-01-16")] = Shift { pit_hours: 0, buses_needed: 4 }
  services = """
    9,2027-01-04,large,1000
    10,2027-01-04,large,1000
    11,2026-11-13,large,1000
    """
  readings = "9,2027-01-11,1700\n10,2027-01-11,1700\n11,2027-01-11,6900"
  charters =
    "10,2027-01-16\n9,2027-01-16\n10,2027-01-16\n9,2027-01-08\n11,2027-01-14\n10,2027-01-13"
  inputs = Inputs { setup, services, readings, charters, start: "2027-01-11", days: 7 }
  expect inputs.plan() == """
    PIT PLAN, Mon 2027-01-11 to Sun 2027-01-17
      3 buses, 1 inspection, 1 short morning

    BUSES TO PARK
      none

    DAILY LIST
    Mon 2027-01-11  pit 0 of 8 h, 3 ready for 1 needed
    Tue 2027-01-12  pit 0 of 8 h, 3 ready for 1 needed
    Wed 2027-01-13  pit 2 of 8 h, 2 ready for 1 needed, on charter: 10
      11  small  2 h  on the day  small due 2027-01-13 by months
    Thu 2027-01-14  pit 0 of 8 h, 3 ready for 1 needed, on charter: 11
    Fri 2027-01-15  pit 0 of 8 h, 3 ready for 1 needed
    Sat 2027-01-16  pit closed, 3 ready for 4 needed, SHORT BY 1, on charter: 9, 10
    Sun 2027-01-17  pit closed, 3 ready for 1 needed

    DUE DATES
      bus  miles a day  small                 medium                large
      9            100  2027-03-04 by months  2027-07-04 by months  2028-01-04 by months
      10           100  2027-03-04 by months  2027-07-04 by months  2028-01-04 by months
      11           100  2027-01-13 by months  2027-05-13 by months  2027-11-13 by months

    """
}

test "each charter whose bus doesn't go out is listed, by date and then by bus" with scenarios {
  setup = plain_garage()
  services = "9,2027-01-20,large,0\n10,2027-01-20,large,0\n11,2027-01-20,large,0"
  readings = "10,2027-03-01,0\n11,2027-01-20,0\n9,2027-03-01,0"
  started = "9,large,10\n10,small,1"
  charters = """
    10,2027-03-02
    9,2027-03-02
    10,2027-03-01
    11,2027-03-02
    10,2027-03-02
    9,2027-03-03
    9,2027-02-26
    10,2027-03-04
    """
  inputs = Inputs { setup, services, readings, started, charters, days: 3 }
  expect inputs.plan() == """
    PIT PLAN, Mon 2027-03-01 to Wed 2027-03-03
      3 buses, 2 inspections, 0 short mornings

    BUSES TO PARK
      none

    CHARTERS TO COVER
      10  Mon 2027-03-01
      9   Tue 2027-03-02
      10  Tue 2027-03-02

    ODOMETERS TO READ
      11  last read 2027-01-20

    DAILY LIST
    Mon 2027-03-01  pit 8 of 8 h, 1 ready for 0 needed
      9   large  8 h, 2 to go  continued
      10  small  0 h, 1 to go  continued
    Tue 2027-03-02  pit 3 of 8 h, 1 ready for 0 needed, on charter: 11
      9   large  2 h  continued
      10  small  1 h  continued
    Wed 2027-03-03  pit 0 of 8 h, 3 ready for 0 needed, on charter: 9

    DUE DATES
      bus  miles a day  small                 medium                large
      9             10  2027-03-20 by months  2027-07-20 by months  2028-01-20 by months
      10            10  2027-03-20 by months  2027-07-20 by months  2028-01-20 by months
      11            10  2027-03-20 by months  2027-07-20 by months  2028-01-20 by months

    """
}
